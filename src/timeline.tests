import ./fake_scale { Scale }

const full: View = :steady(Reading { gross: 12_400, sack: 400 })

fn views(bytes: [u8]) -> List<View> { read(bytes).0.map(sight => sight.view) }

fn visits(scale: Scale) -> List<Visit> { read(scale.bytes()).0.map(sight => sight.visit) }

test "a sack reads the same whether or not the scale has subtracted the empty one" {
  var scale = Scale { is_net: each(true, false) }
  scale.swing([13_000])
  scale.hold(12_400, 1)
  expect views(scale.bytes()) == [:moving(Reading { gross: 13_000, sack: 400 }), full]
}

test "a figure of up to 50 g reads as 0000, and is still added back to a net display" {
  var scale = Scale { sack: each(0..=50), is_net: each(true, false) }
  scale.hold(12_400, 1)
  expect views(scale.bytes()) == [:steady(Reading { gross: 12_400, sack: 0 })]
}

test "unreadable frames and zeroing give no weight" {
  var scale = Scale {}
  scale.garble(1, is_steady: false)
  scale.garble(1, is_steady: true)
  scale.press_zero(20)
  expect views(scale.bytes()) == [:moving(none), :unknown, :zeroing, :zeroing, :zeroing]
}

test "frames that vanish are noticed by their counter" {
  (lost, noticed) = each((0, 0), (1, 1), (2, 2), (3, 3), (127, 3))
  var scale = Scale { frame_count: each(0, 126, 127) }
  scale.hold(12_400, 1 + lost)
  scale.lose(lost)
  scale.hold(12_400, 1)
  expect views(scale.bytes()) == [full] + List.filled(noticed, View.unknown) + [full]
}

test "damage that the counter can't show is noticed by its size" {
  var scale = Scale {}
  scale.hold(12_400, 130)
  var bytes = scale.bytes()
  for at in frame_size..129 * frame_size { bytes[at] = 0 }
  expect views(bytes) == [full, :unknown, :unknown, :unknown, full]
  expect views(bytes[..3 * frame_size]) == [full, :unknown, :unknown]
  expect views(bytes[127 * frame_size..]) == [:unknown, :unknown, full]
}

test "each new herder's tag begins a visit, and the same tag twice doesn't" {
  var scale = Scale {}
  scale.hold(0, 1)
  for herder in [7, 7, 8, 7] {
    scale.tag(herder)
    scale.hold(0, 1)
  }

  expect visits(scale).map(visit => (visit.number, visit.herder))
    == [(0, none), (1, some(7)), (1, some(7)), (2, some(8)), (3, some(7))]
}

test "after a lost tag, it's nobody's turn" {
  var scale = Scale { tag_count: each(0, 126) }
  scale.tag(7)
  scale.tag(8)
  scale.lose(1)
  scale.hold(0, 1)
  expect visits(scale).last() == Visit { number: 2, herder: none }
}
