// These tests call the real C code.
import codec
import ./frames { Display, Numbers }

// The checksums below were worked out separately, by long division.
test "frames have the bytes that scale_frame.h describes" {
  numbers = Numbers { weight: -12_345, sack: 6_789 }
  display = Display { numbers, is_steady: true, is_net: true }
  expect codec.hex(Legacy.encode([Frame { frame_count: 5, tag_count: 2, body: :display(display) }]))
    == "f105020d065b4f666d7d077f6f5737"
  expect codec.hex(Legacy.encode([Frame { frame_count: 6, tag_count: 3, body: :tag(1042) }]))
    == "f20603003030303030313034323a41"
}

test "the old decoder reads what the old encoder wrote" (sent: List<Frame>) {
  expect Legacy.decode(Legacy.encode(sent)) == sent.map(frame => some(frame))
}

test "the old decoder refuses a frame with any one bit flipped" {
  var bytes = Legacy.encode([Frame { frame_count: 6, tag_count: 3, body: :tag(1042) }])
  bytes[each(0..frame_size)] ^= u8(1) << each(0..8)
  expect Legacy.decode(bytes) == [none]
}

test "the old decoder gives no numbers for segments that aren't a digit" {
  display = Display { numbers: Numbers { weight: 12_400, sack: 400 } }
  var bytes = Legacy.encode([Frame { frame_count: 0, tag_count: 0, body: :display(display) }])
  bytes[each(4..13)] = 0x5f  // A 2 and a 3 at once.
  Legacy.seal(edit bytes)
  expect Legacy.decode(bytes)[0]?.body == :display(Display { numbers: none })
}
