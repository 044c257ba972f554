import ./fake_scale { Scale }
import ./recording

fn spans(scale: Scale) -> List<(Int, Int)> {
  find_loads(recording.read(scale.bytes()).0).map(load => (Int(load.start), Int(load.end)))
}

test "a return to empty separates two sacks of the same weight" {
  var scale = Scale { is_net: each(true, false) }
  for _ in 0..2 {
    scale.hold(12_400)
    scale.hold(each(-50, 0, 50))
  }

  expect spans(scale) == [(0, 6), (6, 12)]
}

test "a sack that swings through zero is still one load" {
  var scale = Scale {}
  scale.hold(12_400)
  scale.swing([20_000, 0, 0, 0, 0, -300])
  scale.hold(0, 2)
  scale.hold(12_400)
  scale.hold(0)
  expect spans(scale) == [(0, 17)]
}

test "a hook that isn't quite bare doesn't end a load" {
  var scale = Scale {}
  scale.hold(12_400)
  scale.hold(each(-51, 51))
  scale.hold(12_400)
  expect spans(scale) == [(0, 9)]
}

test "the last digit may flicker while the scale is empty" {
  var scale = Scale {}
  scale.hold(12_400)
  scale.hold_each([0, 10, -10, 0], times: 1)
  expect spans(scale) == [(0, 6)]
}

test "a knock on the hook isn't a load" {
  var scale = Scale {}
  scale.swing([900, 300, 10])
  scale.garble(2, is_steady: true)
  scale.hold(0)
  expect spans(scale) == []
}

test "a gap that could hide a sack is a load" {
  var scale = Scale {}
  scale.hold(0, 4)
  scale.lose(3)
  scale.hold(0)
  expect spans(scale) == [(1, 7)]
}
