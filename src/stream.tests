import ./frames { Display }

fn tag(herder: frames.Herder) -> Frame {
  Frame { frame_count: 0, tag_count: 0, body: :tag(herder) }
}

fn read_all(bytes: [u8]) -> (List<(Size, Frame)>, Summary) {
  var accepted = List<(Size, Frame)>(), summary = Summary.unread(bytes), at: Size = 0
  while at <= bytes.size - frame_size {
    for found in next_agreed(bytes, edit at, edit summary) {
      accepted.push((found.at, found.frame))
    }
  }

  (accepted, summary)
}

test "an empty stream has no frames" { expect read_all([]) == ([], Summary {}) }

test "every frame is found, whatever piece of a frame comes before it" (sent: List<(u8, Frame)>) {
  var bytes = List<u8>(), expected = List<(Size, Frame)>()
  for (cut, frame) in sent {
    encoded = Legacy.encode([frame])
    bytes.extend(encoded[..Int(cut) % frame_size])
    expected.push((bytes.size, frame))
    bytes.extend(encoded)
  }

  (accepted, summary) = read_all(bytes)
  expect accepted == expected
  expect summary.damaged_bytes == sent.sum(((cut, _)) => Int(cut) % frame_size)
}

test "unreadable frames and a cut-off end are counted" {
  dashes = Frame { frame_count: 1, tag_count: 0, body: :display(Display { numbers: none }) }
  bytes = Legacy.encode([tag(7), dashes, tag(8)])
  expect read_all(bytes[..40]).1
    == Summary { valid_frames: 2, unreadable_frames: 1, damaged_bytes: 10 }
}

test "every valid frame reaches the old decoder, across batches" {
  sent = List.filled_by(frames_per_batch + each(-1, 0, 1), index => tag(index))
  bytes = Legacy.encode(sent)
  expect read_all(bytes).0.map(((_, frame)) => frame) == sent
  expect Legacy.decode.calls.flat_map(call => call.args.bytes) == bytes
}

test "a frame that the old decoder refuses, or reads differently, isn't used" {
  bytes = Legacy.encode([tag(7), tag(8), tag(9)])
  Legacy.decode.answer_next([some(tag(7)), each(none, some(tag(80))), some(tag(9))])
  (accepted, summary) = read_all(bytes)
  expect accepted == [(0, tag(7)), (30, tag(9))]
  expect summary == Summary { valid_frames: 3, disagreements: [15] }
}
