import server/scenarios { CommandResult, run_command }
import ./fake_scale { Scale }
import ./tool { run_on, with_tool }

const full: View = :steady(Reading { gross: 12_400, figure: :empty_sack(400) })

fn views(bytes: [u8]) -> List<View> { read(bytes).0.map(sight => sight.view) }

fn visits(scale: Scale) -> List<Visit> { read(scale.bytes()).0.map(sight => sight.visit) }

test "a sack reads the same whether or not the scale has subtracted the empty one" {
  var scale = Scale { is_net: each(true, false) }
  scale.swing([13_000])
  scale.hold(12_400, 1)
  expect views(scale.bytes())
    == [:moving(Reading { gross: 13_000, figure: :empty_sack(400) }), full]
}

test "a figure of up to 50 g reads as 0000, and is still added back to a net display" {
  var scale = Scale { sack: each(0..=50), is_net: each(true, false) }
  scale.hold(12_400, 1)
  expect views(scale.bytes()) == [:steady(Reading { gross: 12_400, figure: :unset })]
}

test "unreadable frames and zeroing give no weight" {
  var scale = Scale {}
  scale.garble(1, is_steady: false)
  scale.garble(1, is_steady: true)
  scale.press_zero(20)
  expect views(scale.bytes()) == [:moving(none), :unknown, :zeroing, :zeroing, :zeroing]
}

test "frames that vanish are noticed by their counter" {
  (lost, noticed) = each((0, 0), (1, 1), (2, 2), (3, 3), (127, 3))
  var scale = Scale { frame_count: each(0, 126, 127) }
  scale.hold(12_400, 1 + lost)
  scale.lose(lost)
  scale.hold(12_400, 1)
  expect views(scale.bytes()) == [full] + List.filled(noticed, View.unknown) + [full]
}

test "damage that the counter can't show is noticed by its size" {
  var scale = Scale {}
  scale.hold(12_400, 130)
  var bytes = scale.bytes()
  for at in frame_size..129 * frame_size { bytes[at] = 0 }
  expect views(bytes) == [full, :unknown, :unknown, :unknown, full]
  expect views(bytes[..3 * frame_size]) == [full, :unknown, :unknown]
  expect views(bytes[127 * frame_size..]) == [:unknown, :unknown, full]
}

test "each new herder's tag begins a visit, and the same tag twice doesn't" {
  var scale = Scale {}
  scale.hold(0, 1)
  for herder in [7, 7, 8, 7] {
    scale.tag(herder)
    scale.hold(0, 1)
  }

  expect visits(scale).map(visit => (visit.number, visit.herder))
    == [(0, none), (1, some(7)), (1, some(7)), (2, some(8)), (3, some(7))]
}

test "after a lost tag, it's nobody's turn" {
  var scale = Scale { tag_count: each(0, 126) }
  scale.tag(7)
  scale.tag(8)
  scale.lose(1)
  scale.hold(0, 1)
  expect visits(scale).last() == Visit { number: 2, herder: none }
}

// The tests below run the whole tool.

test "a long gap or a lost tag costs a sack its receipt, but noise or a short gap doesn't"
    with scenarios {
  var scale = Scale {}
  scale.tag(7)
  scale.hold(0)
  scale.hold(12_400, 6)
  scale.lose(3)
  scale.hold_each([12_400, 0])
  noise_at = scale.bytes().size
  scale.hold(9_400, 5)
  scale.lose(2)
  scale.hold_each([9_400, 0, 7_400])
  scale.tag(8)
  scale.lose(1)
  scale.hold_each([7_400, 0, 5_400, 0])
  scale.tag(9)
  scale.hold_each([6_400, 0])
  sent = scale.bytes()
  input = concat([sent[..noise_at], "noise", sent[noise_at..]])
  expected = """
    Receipt for herder 7
      sack 1      9400 g -   400 g =  9000 g
      total: 9000 g in 1 sack

    Receipt for herder 9
      sack 2      6400 g -   400 g =  6000 g
      total: 6000 g in 1 sack

    Weighings to repeat
      repeat 1: herder 7, before any sack (byte 60): frames were lost or unreadable, and may hide a sack
      repeat 2: herder 7 or an unknown herder, after sack 1 (byte 335): the herder's tag changed while it hung; 7400 g on the hook
      repeat 3: unknown herder, after sack 1 (byte 470): no herder's tag was read for it; 5400 g on the hook

    Stream
      valid frames: 44
      half-updated or unreadable: 0
      damaged bytes: 5
      disagreements with the old decoder: 0

    """
  with_tool(() => {
    expect run_command("", input: input) == CommandResult { exit_code: 1, stdout: expected }
  })
}

test "a gross display is paid as a net one is, and an unreadable digit is never guessed"
    with scenarios {
  var scale = Scale {}
  scale.tag(7)
  scale.hold(0)
  scale.is_net = false
  scale.hold(12_400)
  scale.is_net = true
  scale.hold_each([12_400, 0])
  scale.hold(9_400, 2)
  scale.garble(1, is_steady: true)
  scale.hold(9_400, 2)
  scale.hold(0)
  scale.garble(3, is_steady: true)
  scale.hold(0)
  scale.is_net = false
  scale.hold(6_400)
  scale.garble(1, is_steady: true)
  scale.hold(0)
  expected = """
    Receipt for herder 7
      sack 1     12400 g -   400 g = 12000 g
      sack 2      6400 g -   400 g =  6000 g
      total: 18000 g in 2 sacks

    Weighings to repeat
      repeat 1: herder 7, after sack 1 (byte 195): it never settled
      repeat 2: herder 7, after sack 1 (byte 315): frames were lost or unreadable, and may hide a sack

    Stream
      valid frames: 34
      half-updated or unreadable: 5
      damaged bytes: 0
      disagreements with the old decoder: 0

    """
  expect run_on(scale) == CommandResult { exit_code: 1, stdout: expected }
}
