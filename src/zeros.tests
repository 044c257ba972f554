import server/scenarios { CommandResult }
import ./fake_scale { Scale }
import ./tool { expect_report, run_on, zeroed_text }
import ./verdicts { after_holding, ready, verdicts }

test "zeroing an empty scale changes nothing" {
  var scale = ready()
  scale.hold(40)
  scale.press_zero(40)
  expect after_holding(scale, [40, 12_440, 40]) == "7: 12000"
}

test "zeroing under a sack isn't a return to empty, so leaning on it isn't a second sack" {
  var scale = ready()
  scale.hold(12_400)
  scale.press_zero(12_400)
  scale.hold_each([12_400, 14_000, 12_400, 0])
  scale.press_zero(0)
  expect after_holding(scale, [0, 9_400]) == "zeroed, 7: 9000"
}

test "zeroing a second time under the same sack doesn't put the zero right" {
  var scale = ready()
  for _ in 0..2 {
    scale.hold(400)
    scale.press_zero(400)
  }

  scale.hold_each([400, 12_400, 400, 0])
  scale.press_zero(0)
  expect after_holding(scale, []) == "zeroed"
}

test "an empty sack that was zeroed away isn't subtracted a second time" {
  var scale = ready()
  scale.hold(400)
  scale.press_zero(400)
  scale.hold_each(each([400, 12_400, 0, 9_400, 0], [400, 12_400, 400, 9_400, 0]))
  scale.press_zero(0)
  expect after_holding(scale, []) == "zeroed"
}

test "sacks count again once a drifted scale has been zeroed" {
  var scale = ready()
  drift = each(-300, 120, 300)
  scale.hold(drift)
  scale.press_zero(drift)
  scale.hold_each([drift, drift + 12_400, drift])
  expect verdicts(scale) == "zeroed, 7: 12000"
}

test "a sack isn't counted if the marks of its zeroing were lost" {
  var scale = ready()
  scale.hold(12_400)
  scale.press_zero(12_400)
  scale.lose(3)
  scale.hold(12_400)
  expect verdicts(scale) == "unreadable"
}

test "a light empty sack that was zeroed away isn't taken for drift" {
  sack = each(51, 150, 200)
  var scale = Scale { ..ready(), sack }
  scale.hold(sack)
  scale.press_zero(sack)
  scale.hold_each([sack, 12_000 + sack, sack, 0])
  scale.press_zero(0)
  expect after_holding(scale, [0, 9_000 + sack]) == "zeroed, 7: 9000"
}

test "an empty sack that was zeroed away is doubted though it never comes off" {
  var scale = ready()
  scale.hold(400, each(1, 2, 3))
  scale.press_zero(400)
  scale.hold(400, each(0, 3))
  scale.hold_each([12_400, 400])
  expect verdicts(scale) == "zeroed"
}

test "an empty sack that sways or can't be read as it's zeroed away is still doubted" {
  var scale = ready()
  scale.hold(400)
  scale.swing([each(100, 400, 700)])
  scale.garble(each(0, 1, 3), is_steady: each(true, false))
  scale.press_zero(400)
  scale.hold(400, each(0, 3))
  scale.hold_each([12_400, 400])
  expect verdicts(scale) == "zeroed"
}

test "an empty sack that's zeroed away in two steps is doubted" {
  var scale = ready()
  for load in [each(200, 12_400), 400] {
    scale.hold(load)
    scale.press_zero(load)
  }

  scale.hold_each([400, 12_400, 400])
  expect verdicts(scale) == "zeroed"
}

test "a zeroing is listed however briefly the load was shown, and drift ends 50 g short of a sack" {
  var scale = ready()
  (drift, expected) = each(
    (-51, "zeroed, 7: 12000"),
    (-50, "7: 12000"),
    (50, "7: 12000"),
    (51, "zeroed, 7: 12000"),
    (349, "zeroed, 7: 12000"),
    (350, "zeroed"),
  )

  scale.hold(drift, each(1, 2, 3))
  scale.press_zero(drift)
  scale.hold_each([drift, drift + 12_400, drift])
  expect verdicts(scale) == expected
}

test "many zeroings of a bare hook don't add up to a sack" {
  var scale = ready()
  for drift in 50..=500 by 50 {
    scale.hold(drift)
    scale.press_zero(drift)
  }

  scale.hold_each([12_900, 500])
  expect verdicts(scale) == "7: 12000"
}

test "a sling may be zeroed away, if the empty sack is then weighed in it" {
  var scale = Scale { ..ready(), sack: each(0, 400) }
  expected = if scale.sack == 0 { "zeroed, sack of 650, 7: 12000" } else { "zeroed, 7: 12000" }
  scale.hold(2_000)
  scale.press_zero(2_000)
  scale.hold_each([2_000, 2_650])
  scale.sack = 650
  scale.hold(2_650, each(0, 3))
  scale.hold_each([2_000, 14_650, 2_000])
  expect verdicts(scale) == expected
}

test "taking a zeroed sling down casts no doubt on the sacks that were weighed in it" {
  var scale = Scale { ..ready(), sack: 0 }
  scale.hold(2_000)
  scale.press_zero(2_000)
  scale.hold_each([2_000, 2_650])
  scale.sack = 650
  expect after_holding(scale, [2_650, 2_000, 14_650, 2_000])
    == "zeroed, sack of 650, 7: 12000, still_hanging"
}

test "an empty sack's weight that's set after it was zeroed away isn't subtracted a second time" {
  var scale = Scale { ..ready(), sack: each(0, 900) }
  scale.hold(400)
  scale.press_zero(400)
  scale.hold(400)
  scale.sack = 400
  scale.hold_each([12_400, 400])
  expect verdicts(scale) == "zeroed, zeroed"
}

test "taking a full sack as the empty one doesn't clear a zero that hides a sack" {
  var scale = ready()
  scale.hold(400)
  scale.press_zero(400)
  scale.tare(400 + each(2_001, 9_400))
  scale.hold_each([400, 12_400, 400])
  scale.sack = 400
  scale.hold_each([400, 12_400, 400])
  expect verdicts(scale) == "zeroed"
}

test "taking a full sack as the empty one doesn't keep a light zeroed sack from being found out" {
  var scale = ready()
  scale.hold(150)
  scale.press_zero(150)
  scale.tare(9_400)
  scale.sack = 400
  expect after_holding(scale, [150, 12_150, 150]) == "zeroed"
}

test "a zeroed sack that's lighter than the known one is found out when it comes off" {
  var scale = Scale { ..ready(), sack: 900 }
  sack = each(51, 150, 400)
  scale.hold(sack)
  scale.press_zero(sack)
  scale.hold_each([sack, 12_000 + sack, sack])
  scale.hold(0, each(1, 3))
  scale.press_zero(0)
  expect after_holding(scale, [0, 9_900]) == "zeroed, 7: 9000"
}

test "hanging a zeroed sack again after it was found out doesn't put the zero right" {
  var scale = Scale { ..ready(), sack: 900 }
  scale.hold(400)
  scale.press_zero(400)
  scale.hold_each([400, 0, 400, 12_400, 400])
  expect verdicts(scale) == "zeroed"
}

test "an empty sack that was zeroed away in lost frames is found out when it comes off" {
  var scale = ready()
  (lost_before, lost_marks) = each((0, 3), (1, 0), (1, 3))
  scale.hold(400, 1)
  scale.lose(lost_before)
  scale.press_zero(400)
  scale.lose(lost_marks)
  scale.hold_each([400, 12_400, 400, 0])
  scale.press_zero(0)
  expect after_holding(scale, [0, 9_400]) == "zeroed, 7: 9000"
}

test "an empty sack that was zeroed away before the stream began is found out when it comes off" {
  var scale = Scale { zero_point: 400 }
  scale.tag(7)
  scale.hold_each(each([400, 12_400, 400, 0], [400, 0, 400, 12_400, 400, 0]))
  scale.press_zero(0)
  expect after_holding(scale, [0, 9_400]) == "zeroed, 7: 9000"
}

test "a full sack that was zeroed away unseen isn't a second sack when someone leans on it" {
  var scale = ready()
  scale.hold(12_400)
  (swings, lost_marks) = each((1, 0), (0, 3))
  scale.swing(List.filled(swings, 0))
  scale.press_zero(12_400)
  scale.lose(lost_marks)
  scale.hold_each([12_400, 14_000, 12_400, 0])
  scale.press_zero(0)
  expect after_holding(scale, [0, 9_400]) == "zeroed, 7: 9000"
}

test "after a gap, a lifted hook or a glimpse below zero casts no doubt on other sacks" {
  var scale = ready()
  scale.garble(3, is_steady: true)
  scale.hold_each([0, 12_400, 0, each(-349, -451), 0])
  scale.hold(-400, 2)
  expect after_holding(scale, [0, 9_400]) == "unreadable, 7: 12000, below_zero, 7: 9000"
}

test "a lifted hook takes the scale at most 1 kg below zero" {
  var scale = ready()
  (lowest, expected) = each((-1_000, "unreadable, 7: 12000, below_zero"), (-1_001, "zeroed"))
  scale.garble(3, is_steady: true)
  expect after_holding(scale, [0, 12_400, 0, lowest]) == expected
}

test "a sack that's zeroed away as its weight is set, in lost frames, is found out" {
  var scale = Scale { ..ready(), sack: 0 }
  scale.hold(400)
  scale.sack = 400
  scale.press_zero(400)
  scale.lose(3)
  expect after_holding(scale, [400, 12_400, 400]) == "zeroed"
}

test "a false zero casts no doubt on the sacks before it" {
  var scale = ready()
  scale.garble(3, is_steady: true)
  scale.hold_each([0, 12_400, 0, 400])
  scale.press_zero(400)
  expect after_holding(scale, []) == "unreadable, 7: 12000, zeroed"
}

test "a zeroing of a hook that was seen to be empty is never doubted" {
  var scale = ready()
  scale.press_zero(0)
  expect after_holding(scale, [0, 12_400, 0, -400]) == "7: 12000, below_zero"
}

test "small zeroings do add up while a sack is zeroed away" {
  var scale = ready()
  for load in [12_400, 12_440, 12_480, 400] {
    scale.hold(load)
    scale.press_zero(load)
  }

  scale.hold_each([400, 12_400, 400])
  expect verdicts(scale) == "zeroed"
}

test "an unseen zeroing is doubted from the first gap that could have held it" {
  var scale = ready()
  sack = each(350, 450)
  scale.press_zero(sack)
  scale.lose(3)
  scale.hold_each([sack, 12_400, sack])
  scale.garble(3, is_steady: true)
  expect after_holding(scale, []) == "zeroed"
}

test "a zeroing at the very start of the stream may have hidden a sack" {
  var scale = Scale {}
  scale.press_zero(400)
  scale.tag(7)
  expect after_holding(scale, [400, 12_400, 400]) == "zeroed"
}

test "a gap that's too short to hold a zeroing casts no doubt" {
  var scale = ready()
  scale.garble(2, is_steady: true)
  expect after_holding(scale, [0, 12_400, 0, -400]) == "7: 12000, below_zero"
}

test "a scale that drifts down again casts no doubt on its last zeroing" {
  var scale = ready()
  scale.hold(-100)
  scale.press_zero(-100)
  scale.hold_each([-100, 12_300, -100, -200, -100])
  expect verdicts(scale) == "zeroed, 7: 12000, below_zero"
}

test "zeroing as a sack swings through zero isn't a return to empty" {
  var scale = ready()
  scale.hold(12_400)
  scale.swing([0])
  scale.press_zero(12_400)
  scale.hold(12_400)
  expect verdicts(scale) == "zeroed"
}

// The hook was lifted after a gap, so its zero has been found out.
fn found_out() -> Scale {
  var scale = ready()
  scale.garble(3, is_steady: true)
  scale.hold_each([0, -400, 0])
  scale
}

test "a sack is weighed afresh if it's over 50 g and within 50 g of its figure, before and after" {
  (before, sack, after, is_afresh) = each(
    (600, 650, 700, true),
    (700, 650, 600, true),
    (599, 650, 650, false),
    (701, 650, 650, false),
    (650, 650, 599, false),
    (650, 650, 701, false),
    (51, 1, 51, false),
    (51, 50, 51, false),
    (51, 51, 51, true),
    (50, 60, 60, false),
    (60, 60, 50, false),
    (2_050, 2_000, 2_050, true),
    (2_000, 2_001, 2_000, false),
    (400, 400, 400, false),
  )

  var scale = found_out()
  scale.hold(before)
  scale.sack = sack
  expect after_holding(scale, [after, 0, 9_000 + sack])
    == if is_afresh { "zeroed, 7: 9000" } else { "zeroed" }
}

test "a doubted zero's entry takes in the fresh sack, even if it's filled where it hangs" {
  var scale = found_out()
  scale.tare(650)
  expect after_holding(scale, [12_650, 0, 9_650]) == "zeroed, 7: 9000"
}

test "lifting the hook again doesn't bring back a doubt that has ended" {
  var scale = found_out()
  scale.tare(650)
  expect after_holding(scale, [0, 12_650, 0, each(-650, -1_001), 0, 9_650])
    == "zeroed, 7: 12000, below_zero, 7: 9000"
}

// The tests below run the whole tool.

// After herder 7's sack, the hook is lifted by just the empty sack's weight.
fn with_doubted_zero() -> Scale {
  var scale = Scale {}
  scale.tag(7)
  scale.hold_each([0, 12_400, 0, -400, 0])
  scale
}

test "clearing the tare and weighing an empty sack lets the day go on" with scenarios {
  var scale = with_doubted_zero()
  scale.press_zero(0)
  scale.hold(0)
  scale.sack = 0
  scale.hold(0)
  scale.tare(400)
  scale.hold(0)
  scale.tag(8)
  scale.hold_each([9_400, 0])
  expected = """
    Receipt for herder 8
      sack 1      9400 g -   400 g =  9000 g
      total: 9000 g in 1 sack

    Weighings to repeat
      repeat 1: herder 7, before any sack (byte 15): {zeroed_text}
    """
  expect_report(scale, expected, exit_code: 1)
}

test "an empty sack of a new weight ends a doubt, and zeroing it begins another" with scenarios {
  var scale = with_doubted_zero()
  scale.tare(650)
  scale.hold(0)
  scale.tag(8)
  scale.hold_each([9_400, 0, 650])
  scale.press_zero(650)
  scale.hold_each([650, 9_400, 650])
  expected = """
    Receipt for herder 8
      sack 1      9400 g -   650 g =  8750 g
      total: 8750 g in 1 sack

    Weighings to repeat
      repeat 1: herder 7, before any sack (byte 15): {zeroed_text}
      repeat 2: herder 8, after sack 1 (byte 480): {zeroed_text}
    """
  expect_report(scale, expected, exit_code: 1)
}

test "merely hanging an empty sack ends no doubt" with scenarios {
  var scale = with_doubted_zero()
  scale.press_zero(0)
  scale.hold_each([0, 400, 0])
  scale.tag(8)
  scale.hold_each([9_400, 0])
  expected =
    "Weighings to repeat\n  repeat 1: herder 7 or 8, before any sack (byte 15): {zeroed_text}"
  expect_report(scale, expected, exit_code: 1)
}

test "a tare under a full sack, or a figure with no load, ends no doubt" with scenarios {
  var scale = with_doubted_zero()
  scale.tare(9_400)
  scale.hold(0)
  scale.sack = 400
  scale.hold(0)
  scale.tag(8)
  scale.hold_each([8_400, 0])
  expected =
    "Weighings to repeat\n  repeat 1: herder 7 or 8, before any sack (byte 15): {zeroed_text}"
  expect_report(scale, expected, exit_code: 1)
}

test "wool that was zeroed away before the empty sack was weighed may fall off" with scenarios {
  var scale = Scale {}
  scale.hold_each([0, 60])
  scale.press_zero(60)
  scale.hold(60)
  scale.sack = 0
  scale.hold(60)
  scale.tare(460)
  scale.hold(60)
  scale.tag(7)
  scale.hold_each([12_460, 60, 0])
  scale.press_zero(0)
  scale.hold(0)
  scale.tag(8)
  scale.hold_each([9_400, 0])
  expected = """
    Receipt for herder 7
      sack 1     12400 g -   400 g = 12000 g
      total: 12000 g in 1 sack

    Receipt for herder 8
      sack 2      9400 g -   400 g =  9000 g
      total: 9000 g in 1 sack

    Weighings to repeat
      repeat 1: unknown herder, before any sack (byte 45): {zeroed_text}
      repeat 2: herder 7, after sack 1 (byte 465): {zeroed_text}

    Empty sacks weighed
      400 g, before any sack (byte 225)
    """
  expect_report(scale, expected, exit_code: 1)
}

test "zeroing a bare hook isn't listed, and zeroing wool is, though sacks still count"
    with scenarios {
  var scale = Scale {}
  scale.tag(7)
  scale.hold_each([0, 40])
  scale.press_zero(40)
  scale.hold_each([40, 12_440, 40, 140])
  scale.press_zero(140)
  scale.hold_each([140, 9_540, 140])
  expected = """
    Receipt for herder 7
      sack 1     12400 g -   400 g = 12000 g
      sack 2      9400 g -   400 g =  9000 g
      total: 21000 g in 2 sacks

    Weighings to repeat
      repeat 1: herder 7, after sack 1 (byte 285): {zeroed_text}

    Stream
      valid frames: 34
      half-updated or unreadable: 0
      damaged bytes: 0
      disagreements with the old decoder: 0

    """
  expect run_on(scale) == CommandResult { exit_code: 1, stdout: expected }
}
