import ./legacy { Legacy }

const sample = Frame {
  frame_count: 5,
  tag_count: 2,
  body: :display(Display { numbers: Numbers { weight: 12_400, sack: 400 }, is_steady: true }),
}

const sample_tag = Frame { frame_count: 6, tag_count: 3, body: :tag(1042) }

test "the checksum has its published check value" { expect checksum("123456789") == 0x082d }

test "what the old encoder wrote reads back" (frame: Frame) {
  expect decode(Legacy.encode([frame])) == frame
}

test "a frame that's cut short, or has any one byte changed, is refused" {
  sent = Legacy.encode([each(sample, sample_tag)])
  for at in 0..frame_size {
    expect decode(sent[..at]) is none
    for flipped in 1..256 {
      var bytes = copy sent
      bytes[at] ^= u8(flipped)
      expect decode(bytes) is none
    }
  }
}

test "only ten of the patterns in any place are read, as the ten digits" {
  var bytes = Legacy.encode([sample]), seen = Set<Numbers>(), readable = 0
  place = each(4..13)
  for lit in 0..128 {
    bytes[place] = u8(lit)
    Legacy.seal(edit bytes)
    some(:display(display)) = decode(bytes)?.body else panic("the frame is intact")
    if display.numbers is some(numbers) {
      seen.add(numbers)
      readable += 1
    }
  }

  expect readable == 10 and seen.size == 10
}

test "both decoders agree on every value of every byte, under a good checksum" {
  var bytes = Legacy.encode([each(sample, sample_tag)])
  at = each(0..13)
  for value in 0..256 {
    bytes[at] = u8(value)
    Legacy.seal(edit bytes)
    expect [decode(bytes)] == Legacy.decode(bytes)
  }
}

test "both decoders agree on a frame with several bytes changed" (
  frame: Frame,
  changes: List<(u8, u8)>,
) {
  var bytes = Legacy.encode([frame])
  for (at, value) in changes {
    bytes[Int(at) % frame_size] = value
    Legacy.seal(edit bytes)
    expect [decode(bytes)] == Legacy.decode(bytes)
  }
}
