import ./fake_scale { Scale }
import ./verdicts { after_holding, outcomes, ready, verdicts }

test "the empty sack is subtracted once, by the scale or here" {
  expect after_holding(ready(), [12_400, 0, 12_400]) == "7: 12000, 7: 12000"
}

test "switching between net and gross while a sack hangs changes nothing" {
  var scale = ready()
  scale.hold(12_400)
  scale.is_net = not scale.is_net
  expect after_holding(scale, [12_400]) == "7: 12000"
}

test "a sack that settles several times counts once, at its last weight" {
  var scale = ready()
  scale.hold(12_480)
  scale.swing([19_000, 0, 0, 0, 15_000])
  scale.garble(5, is_steady: false)
  expect after_holding(scale, [12_380, 12_400]) == "7: 12000"
}

test "weights more than 100 g apart are repeated" {
  expect after_holding(ready(), [12_400, 12_501]) == "weights_differ"
  expect after_holding(ready(), [12_501, 12_450, 12_400]) == "weights_differ"
}

// The scale is steady, but its last digit keeps changing, so it never settles.
fn Scale.flicker(edit self, load: Int, times: Int = 20) {
  for time in 0..times { @hold(load + time % 2, 1) }
}

test "a steady weight isn't passed over because its last digit flickers" {
  var scale = ready()
  scale.hold(5_000)
  scale.flicker(12_400)
  expect after_holding(scale, []) == "weights_differ"
}

test "a flickering sack isn't lost in the full or empty one that follows it" {
  var scale = ready()
  scale.flicker(12_400)
  scale.swing([3_000, 0, 0, 5_000])
  expect after_holding(scale, [each(9_400, 400)]) == "weights_differ"
}

test "a steady weight isn't passed over because one of its frames was lost" {
  var scale = ready()
  scale.hold(5_000)
  scale.hold(12_400)
  scale.lose(1)
  scale.hold(12_400, 2)
  expect after_holding(scale, []) == "weights_differ"
}

test "a flicker does no harm within 100 g, before the filling, or for two frames" {
  (load, times, expected) = each(
    (12_499, 20, "7: 12000"),
    (12_501, 3, "weights_differ"),
    (12_300, 20, "7: 12000"),
    (12_298, 3, "weights_differ"),
    (549, 20, "7: 12000"),
    (551, 3, "weights_differ"),
    (9_400, 2, "7: 12000"),
  )

  var scale = ready()
  scale.flicker(load, times)
  expect after_holding(scale, [12_400]) == expected
}

test "a half-updated display that looks like a number isn't believed" {
  var scale = ready()
  scale.hold(19_990)
  scale.hold(29_990, 1)
  scale.hold(20_000, 2)
  expect after_holding(scale, []) == "7: 19590"
}

test "a sack that never settles is repeated" {
  var scale = ready()
  scale.swing([12_400, 12_400, 12_400])
  scale.hold(12_400, 2)
  scale.garble(1, is_steady: true)
  scale.hold(12_400, 2)
  expect after_holding(scale, []) == "never_settled"
}

test "a steady display that can't be read is repeated" {
  var scale = ready()
  scale.garble(3, is_steady: true)
  expect after_holding(scale, []) == "unreadable"
}

test "a lost return to empty doesn't merge two sacks of the same weight" {
  var scale = ready()
  scale.hold(12_400)
  scale.hold(0)
  scale.lose(each(1, 2, 3))
  expect after_holding(scale, [12_400]) == "unreadable"
}

test "a short gap does no harm" {
  var scale = ready()
  scale.hold(12_400, 5)
  scale.lose(2)
  expect after_holding(scale, each([12_400], [0])) == "7: 12000"
}

test "a sack that's still hanging at the end is repeated" {
  var scale = ready()
  scale.hold(12_400)
  scale.hold(0, each(0, 2))
  expect verdicts(scale) == "still_hanging"
}

test "a scale that settles below zero is doubted" {
  expect after_holding(ready(), [12_400, -51]) == "below_zero"
}

test "a sack needs an empty sack's weight, and has to be heavier" {
  expect after_holding(Scale { ..ready(), sack: 0 }, [12_400]) == "no_empty_sack"
  expect after_holding(ready(), [300]) == "too_light"
}

test "a sack before the first tag, or after a lost one, goes to nobody" {
  expect after_holding(Scale {}, [12_400]) == "no_tag"

  var scale = ready()
  scale.tag(8)
  scale.lose(1)
  expect after_holding(scale, [0, 12_400]) == "no_tag"
}

test "a sack that hangs through a new tag goes to neither herder" {
  var scale = ready()
  scale.swing([9_000, 13_000, 12_000])
  scale.tag(8)
  expect after_holding(scale, [12_400, 0, 9_400]) == "tag_changed, 8: 9000"
}

test "a new tag spoils a sack that has settled, even if the first herder's tag is read again" {
  var scale = ready()
  scale.hold(12_400)
  for herder in each([8, 8], [8, 7]) { scale.tag(herder) }
  scale.swing([9_000])
  expect after_holding(scale, []) == "tag_changed"
}

test "the next tag may be read as soon as the sack is off" {
  var scale = ready()
  scale.hold(12_400)
  scale.swing([30])
  scale.tag(8)
  expect after_holding(scale, [0, 9_400]) == "7: 12000, 8: 9000"
}

test "weighing an empty sack isn't a sale, and the next sack uses its weight" {
  var scale = Scale { ..ready(), sack: each(0, 300, 650, 900) }
  scale.swing([800, 750, 500])
  scale.hold(650)
  scale.sack = 650
  scale.hold(650, each(0, 3))
  expect after_holding(scale, [0, 12_400]) == "sack of 650, 7: 11750"
}

test "a sack that's filled where it hangs counts once, for the tag that's read before the filling" {
  var scale = Scale { ..ready(), sack: 0 }
  scale.hold(650)
  scale.sack = 650
  scale.hold(650)
  scale.tag(8)
  scale.swing([650, 3_000, 9_000])
  expect after_holding(scale, [12_400]) == "8: 11750"
}

test "a filled sack that never settles isn't passed off as the empty one" {
  var scale = ready()
  scale.hold(400)
  scale.swing([3_000, 9_000, 12_000])
  expect after_holding(scale, []) == "never_settled"
}

test "an empty sack that's then unreadable may have been filled" {
  var scale = ready()
  scale.hold(400)
  scale.garble(3, is_steady: false)
  expect after_holding(scale, []) == "never_settled"
}

test "a load within 50 g of the empty sack is an empty sack, though it sways" {
  var scale = ready()
  load = each(350, 450)
  scale.hold(load)
  scale.swing([450, 450, 450])
  expect after_holding(scale, [0, 349, 0, 451]) == "sack of {load}, too_light, 7: 51"
}

test "a full sack isn't passed off as the empty one that follows it" {
  expect after_holding(ready(), [12_400, 400]) == "weights_differ"
}

test "an empty sack's weight that's set while the full one hangs is subtracted once" {
  var scale = Scale { ..ready(), sack: each(0, 300) }
  scale.hold(12_400)
  scale.sack = 650
  expect after_holding(scale, [12_400]) == "7: 11750"
}

test "a heavy empty sack refuses what would have been counted, an empty sack or too light" {
  sack = each(2_001, 9_999)
  expect after_holding(Scale { ..ready(), sack }, [each(12_400, sack, 400)]) == "heavy_tare"
}

test "every other reason to repeat comes before a heavy empty sack" {
  var scale = Scale { ..ready(), sack: 3_000 }
  expect after_holding(scale, [12_400, 9_400]) == "weights_differ"
  expect after_holding(scale, [12_400, -51]) == "below_zero"
  expect after_holding(Scale { sack: 3_000 }, [each(12_400, 400)]) == "no_tag"

  scale.flicker(9_400)
  expect after_holding(scale, [each(12_400, 3_000)]) == "weights_differ"
  scale.tag(8)
  expect after_holding(scale, [9_400]) == "tag_changed"
}

test "a sack is judged by the empty sack that would be subtracted, and not by a later one" {
  (sack, later, expected) = each((400, 5_000, "7: 12000"), (5_000, 400, "heavy_tare"))
  var scale = Scale { ..ready(), sack }
  scale.hold(12_400)
  scale.sack = later
  expect after_holding(scale, []) == expected
}

test "zeroing an empty scale changes nothing" {
  var scale = ready()
  scale.hold(40)
  scale.press_zero(40)
  expect after_holding(scale, [40, 12_440, 40]) == "7: 12000"
}

test "zeroing under a sack isn't a return to empty, so leaning on it isn't a second sack" {
  var scale = ready()
  scale.hold(12_400)
  scale.press_zero(12_400)
  scale.hold_each([12_400, 14_000, 12_400, 0])
  scale.press_zero(0)
  expect after_holding(scale, [0, 9_400]) == "zeroed, 7: 9000"
}

test "zeroing a second time under the same sack doesn't put the zero right" {
  var scale = ready()
  for _ in 0..2 {
    scale.hold(400)
    scale.press_zero(400)
  }

  scale.hold_each([400, 12_400, 400, 0])
  scale.press_zero(0)
  expect after_holding(scale, []) == "zeroed"
}

test "an empty sack that was zeroed away isn't subtracted a second time" {
  var scale = ready()
  scale.hold(400)
  scale.press_zero(400)
  scale.hold_each(each([400, 12_400, 0, 9_400, 0], [400, 12_400, 400, 9_400, 0]))
  scale.press_zero(0)
  expect after_holding(scale, []) == "zeroed"
}

test "sacks count again once a drifted scale has been zeroed" {
  var scale = ready()
  drift = each(-300, 120, 300)
  scale.hold(drift)
  scale.press_zero(drift)
  scale.hold_each([drift, drift + 12_400, drift])
  expect verdicts(scale) == "zeroed, 7: 12000"
}

test "a sack isn't counted if the marks of its zeroing were lost" {
  var scale = ready()
  scale.hold(12_400)
  scale.press_zero(12_400)
  scale.lose(3)
  scale.hold(12_400)
  expect verdicts(scale) == "unreadable"
}

test "a light empty sack that was zeroed away isn't taken for drift" {
  sack = each(51, 150, 200)
  var scale = Scale { ..ready(), sack }
  scale.hold(sack)
  scale.press_zero(sack)
  scale.hold_each([sack, 12_000 + sack, sack, 0])
  scale.press_zero(0)
  expect after_holding(scale, [0, 9_000 + sack]) == "zeroed, 7: 9000"
}

test "an empty sack that was zeroed away is doubted though it never comes off" {
  var scale = ready()
  scale.hold(400, each(1, 2, 3))
  scale.press_zero(400)
  scale.hold(400, each(0, 3))
  scale.hold_each([12_400, 400])
  expect verdicts(scale) == "zeroed"
}

test "an empty sack that sways or can't be read as it's zeroed away is still doubted" {
  var scale = ready()
  scale.hold(400)
  scale.swing([each(100, 400, 700)])
  scale.garble(each(0, 1, 3), is_steady: each(true, false))
  scale.press_zero(400)
  scale.hold(400, each(0, 3))
  scale.hold_each([12_400, 400])
  expect verdicts(scale) == "zeroed"
}

test "an empty sack that's zeroed away in two steps is doubted" {
  var scale = ready()
  for load in [each(200, 12_400), 400] {
    scale.hold(load)
    scale.press_zero(load)
  }

  scale.hold_each([400, 12_400, 400])
  expect verdicts(scale) == "zeroed"
}

test "a zeroing is listed however briefly the load was shown, and drift ends 50 g short of a sack" {
  var scale = ready()
  (drift, expected) = each(
    (-51, "zeroed, 7: 12000"),
    (-50, "7: 12000"),
    (50, "7: 12000"),
    (51, "zeroed, 7: 12000"),
    (349, "zeroed, 7: 12000"),
    (350, "zeroed"),
  )

  scale.hold(drift, each(1, 2, 3))
  scale.press_zero(drift)
  scale.hold_each([drift, drift + 12_400, drift])
  expect verdicts(scale) == expected
}

test "many zeroings of a bare hook don't add up to a sack" {
  var scale = ready()
  for drift in 50..=500 by 50 {
    scale.hold(drift)
    scale.press_zero(drift)
  }

  scale.hold_each([12_900, 500])
  expect verdicts(scale) == "7: 12000"
}

test "a sling may be zeroed away, if the empty sack is then weighed in it" {
  var scale = Scale { ..ready(), sack: each(0, 400) }
  expected = if scale.sack == 0 { "zeroed, sack of 650, 7: 12000" } else { "zeroed, 7: 12000" }
  scale.hold(2_000)
  scale.press_zero(2_000)
  scale.hold_each([2_000, 2_650])
  scale.sack = 650
  scale.hold(2_650, each(0, 3))
  scale.hold_each([2_000, 14_650, 2_000])
  expect verdicts(scale) == expected
}

test "taking a zeroed sling down casts no doubt on the sacks that were weighed in it" {
  var scale = Scale { ..ready(), sack: 0 }
  scale.hold(2_000)
  scale.press_zero(2_000)
  scale.hold_each([2_000, 2_650])
  scale.sack = 650
  expect after_holding(scale, [2_650, 2_000, 14_650, 2_000])
    == "zeroed, sack of 650, 7: 12000, still_hanging"
}

test "an empty sack's weight that's set after it was zeroed away isn't subtracted a second time" {
  var scale = Scale { ..ready(), sack: each(0, 900) }
  scale.hold(400)
  scale.press_zero(400)
  scale.hold(400)
  scale.sack = 400
  scale.hold_each([12_400, 400])
  expect verdicts(scale) == "zeroed, zeroed"
}

test "taking a full sack as the empty one doesn't clear a zero that hides a sack" {
  var scale = ready()
  scale.hold(400)
  scale.press_zero(400)
  scale.tare(400 + each(2_001, 9_400))
  scale.hold_each([400, 12_400, 400])
  scale.sack = 400
  scale.hold_each([400, 12_400, 400])
  expect verdicts(scale) == "zeroed"
}

test "taking a full sack as the empty one doesn't keep a light zeroed sack from being found out" {
  var scale = ready()
  scale.hold(150)
  scale.press_zero(150)
  scale.tare(9_400)
  scale.sack = 400
  expect after_holding(scale, [150, 12_150, 150]) == "zeroed"
}

test "a zeroed sack that's lighter than the known one is found out when it comes off" {
  var scale = Scale { ..ready(), sack: 900 }
  sack = each(51, 150, 400)
  scale.hold(sack)
  scale.press_zero(sack)
  scale.hold_each([sack, 12_000 + sack, sack])
  scale.hold(0, each(1, 3))
  scale.press_zero(0)
  expect after_holding(scale, [0, 9_900]) == "zeroed, 7: 9000"
}

test "hanging a zeroed sack again after it was found out doesn't put the zero right" {
  var scale = Scale { ..ready(), sack: 900 }
  scale.hold(400)
  scale.press_zero(400)
  scale.hold_each([400, 0, 400, 12_400, 400])
  expect verdicts(scale) == "zeroed"
}

test "an empty sack that was zeroed away in lost frames is found out when it comes off" {
  var scale = ready()
  (lost_before, lost_marks) = each((0, 3), (1, 0), (1, 3))
  scale.hold(400, 1)
  scale.lose(lost_before)
  scale.press_zero(400)
  scale.lose(lost_marks)
  scale.hold_each([400, 12_400, 400, 0])
  scale.press_zero(0)
  expect after_holding(scale, [0, 9_400]) == "zeroed, 7: 9000"
}

test "an empty sack that was zeroed away before the stream began is found out when it comes off" {
  var scale = Scale { zero_point: 400 }
  scale.tag(7)
  scale.hold_each(each([400, 12_400, 400, 0], [400, 0, 400, 12_400, 400, 0]))
  scale.press_zero(0)
  expect after_holding(scale, [0, 9_400]) == "zeroed, 7: 9000"
}

test "a full sack that was zeroed away unseen isn't a second sack when someone leans on it" {
  var scale = ready()
  scale.hold(12_400)
  (swings, lost_marks) = each((1, 0), (0, 3))
  scale.swing(List.filled(swings, 0))
  scale.press_zero(12_400)
  scale.lose(lost_marks)
  scale.hold_each([12_400, 14_000, 12_400, 0])
  scale.press_zero(0)
  expect after_holding(scale, [0, 9_400]) == "zeroed, 7: 9000"
}

test "after a gap, a lifted hook or a glimpse below zero casts no doubt on other sacks" {
  var scale = ready()
  scale.garble(3, is_steady: true)
  scale.hold_each([0, 12_400, 0, each(-349, -451), 0])
  scale.hold(-400, 2)
  expect after_holding(scale, [0, 9_400]) == "unreadable, 7: 12000, below_zero, 7: 9000"
}

test "a lifted hook takes the scale at most 1 kg below zero" {
  var scale = ready()
  (lowest, expected) = each((-1_000, "unreadable, 7: 12000, below_zero"), (-1_001, "zeroed"))
  scale.garble(3, is_steady: true)
  expect after_holding(scale, [0, 12_400, 0, lowest]) == expected
}

test "a sack that's zeroed away as its weight is set, in lost frames, is found out" {
  var scale = Scale { ..ready(), sack: 0 }
  scale.hold(400)
  scale.sack = 400
  scale.press_zero(400)
  scale.lose(3)
  expect after_holding(scale, [400, 12_400, 400]) == "zeroed"
}

test "a false zero casts no doubt on the sacks before it" {
  var scale = ready()
  scale.garble(3, is_steady: true)
  scale.hold_each([0, 12_400, 0, 400])
  scale.press_zero(400)
  expect after_holding(scale, []) == "unreadable, 7: 12000, zeroed"
}

test "a zeroing of a hook that was seen to be empty is never doubted" {
  var scale = ready()
  scale.press_zero(0)
  expect after_holding(scale, [0, 12_400, 0, -400]) == "7: 12000, below_zero"
}

test "small zeroings do add up while a sack is zeroed away" {
  var scale = ready()
  for load in [12_400, 12_440, 12_480, 400] {
    scale.hold(load)
    scale.press_zero(load)
  }

  scale.hold_each([400, 12_400, 400])
  expect verdicts(scale) == "zeroed"
}

test "an unseen zeroing is doubted from the first gap that could have held it" {
  var scale = ready()
  sack = each(350, 450)
  scale.press_zero(sack)
  scale.lose(3)
  scale.hold_each([sack, 12_400, sack])
  scale.garble(3, is_steady: true)
  expect after_holding(scale, []) == "zeroed"
}

test "a zeroing at the very start of the stream may have hidden a sack" {
  var scale = Scale {}
  scale.press_zero(400)
  scale.tag(7)
  expect after_holding(scale, [400, 12_400, 400]) == "zeroed"
}

test "a gap that's too short to hold a zeroing casts no doubt" {
  var scale = ready()
  scale.garble(2, is_steady: true)
  expect after_holding(scale, [0, 12_400, 0, -400]) == "7: 12000, below_zero"
}

test "a scale that drifts down again casts no doubt on its last zeroing" {
  var scale = ready()
  scale.hold(-100)
  scale.press_zero(-100)
  scale.hold_each([-100, 12_300, -100, -200, -100])
  expect verdicts(scale) == "zeroed, 7: 12000, below_zero"
}

test "zeroing as a sack swings through zero isn't a return to empty" {
  var scale = ready()
  scale.hold(12_400)
  scale.swing([0])
  scale.press_zero(12_400)
  scale.hold(12_400)
  expect verdicts(scale) == "zeroed"
}

// The hook was lifted after a gap, so its zero has been found out.
fn found_out() -> Scale {
  var scale = ready()
  scale.garble(3, is_steady: true)
  scale.hold_each([0, -400, 0])
  scale
}

test "a sack is weighed afresh if it's over 50 g and within 50 g of its figure, before and after" {
  (before, sack, after, is_afresh) = each(
    (600, 650, 700, true),
    (700, 650, 600, true),
    (599, 650, 650, false),
    (701, 650, 650, false),
    (650, 650, 599, false),
    (650, 650, 701, false),
    (51, 1, 51, false),
    (51, 50, 51, false),
    (51, 51, 51, true),
    (50, 60, 60, false),
    (60, 60, 50, false),
    (2_050, 2_000, 2_050, true),
    (2_000, 2_001, 2_000, false),
    (400, 400, 400, false),
  )

  var scale = found_out()
  scale.hold(before)
  scale.sack = sack
  expect after_holding(scale, [after, 0, 9_000 + sack])
    == if is_afresh { "zeroed, 7: 9000" } else { "zeroed" }
}

test "a doubted zero's entry takes in the fresh sack, even if it's filled where it hangs" {
  var scale = found_out()
  scale.tare(650)
  expect after_holding(scale, [12_650, 0, 9_650]) == "zeroed, 7: 9000"
}

test "lifting the hook again doesn't bring back a doubt that has ended" {
  var scale = found_out()
  scale.tare(650)
  expect after_holding(scale, [0, 12_650, 0, each(-650, -1_001), 0, 9_650])
    == "zeroed, 7: 12000, below_zero, 7: 9000"
}

// The one load's reason to be repeated and what's kept of it, once the scale is empty again.
fn salvaged(take scale: Scale, held: [Int]) -> Text {
  scale.hold_each(held + [0])
  [(:repeat(reason), kept)] = outcomes(scale) else panic("expected one load, to be repeated")
  draft = kept else return reason.name
  sack = draft.sack.map(grams => "{grams}") else "?"
  herder = draft.herder.map(number => "{number}") else "?"
  "{reason.name}: {draft.gross} - {sack} for {herder}"
}

test "a repeat keeps its last weight, and whichever of its tag and empty sack was good" {
  (has_tag, sack, expected) = each(
    (false, 400, "no_tag: 9400 - 400 for ?"),
    (false, 2_000, "no_tag: 9400 - 2000 for ?"),
    (false, 0, "no_tag: 9400 - ? for ?"),
    (false, 2_001, "no_tag: 9400 - ? for ?"),
    (false, 9_999, "no_tag: 9400 - ? for ?"),
    (false, 9_400, "heavy_tare: 9400 - ? for ?"),
    (true, 0, "no_empty_sack: 9400 - ? for 7"),
    (true, 2_001, "heavy_tare: 9400 - ? for 7"),
    (true, 9_999, "heavy_tare: 9400 - ? for 7"),
  )

  var scale = Scale { sack }
  if has_tag { scale.tag(7) }
  expect salvaged(scale, [9_500, 9_400]) == expected
}

test "a repeat has no weight if its reason hides another fault" {
  expect salvaged(Scale {}, [300]) == "no_tag"

  (sack, expected) = each((0, "no_empty_sack"), (9_000, "heavy_tare"))
  var scale = Scale { ..ready(), sack }
  scale.flicker(5_000)
  expect salvaged(scale, [12_400]) == expected
}

test "a full sack that's taken as the empty one can't be filled, or change hands unnoticed" {
  var scale = ready()
  scale.tare(9_400)
  expect salvaged(scale, [12_400]) == "heavy_tare"
  scale.tag(8)
  load = each(9_400, 9_480)
  expect salvaged(scale, [load]) == "heavy_tare: {load} - ? for ?"
}

test "a real empty sack that's filled where it hangs keeps its full weight" {
  expect salvaged(Scale {}, [400, 12_400]) == "no_tag: 12400 - 400 for ?"
}

test "a heavy figure that comes after the last settling is only at fault if it's the reason" {
  (later, expected) =
    each((9_400, "heavy_tare: 9400 - ? for ?"), (5_000, "no_tag: 9400 - 400 for ?"))
  var scale = Scale {}
  scale.hold(9_400)
  scale.sack = later
  expect salvaged(scale, []) == expected
}

type OneOfSix = Int where 0 <= it <= 5

type Step =
  | hold(OneOfSix)
  | weigh(OneOfSix)
  | flicker(OneOfSix)
  | set_figure(OneOfSix)
  | tag(OneOfSix)

const step_weights = [300, 400, 3_000, 9_400, 9_480, 12_400]
const step_figures = [0, 400, 2_000, 2_001, 3_000, 9_400]

fn scale_after(steps: [Step]) -> Scale {
  var scale = Scale { sack: each(0, 400, 9_400) }
  for step in steps {
    match step {
      :hold(choice) => scale.hold(step_weights[choice])
      :weigh(choice) => scale.hold_each([step_weights[choice], 0])
      :flicker(choice) => scale.flicker(step_weights[choice], 3)
      :set_figure(choice) => scale.sack = step_figures[choice]
      :tag(herder) => scale.tag(herder)
    }
  }

  scale
}

test "a repeat has a weight just if it would count with one tag and a possible figure" (
  steps: List<Step>,
) {
  var scale = scale_after(steps)
  scale.hold(0)
  (sights, _) = timeline.read(scale.bytes())
  var mended = copy sights
  for edit sight in mended {
    sight.visit = timeline.Visit { number: 1, herder: 7 }
    if sight.view is :steady(reading) and not (1 <= reading.sack <= 2_000) {
      sight.view = :steady(Reading { gross: reading.gross, sack: 1 })
    }
  }

  for load in loads.find_loads(sights) {
    :repeat(reason) = judge(sights, load) else continue
    shown = salvage(sights, load, reason)?.gross
    if reason is :tag_changed | :no_tag | :no_empty_sack | :heavy_tare
        and judge(mended, load) is :counted(weighing) {
      expect shown == weighing.reading.gross
    } else {
      expect shown is none
    }
  }
}

test "touching tare as a load comes off changes nothing, unless the figure is then its weight" (
  steps: List<Step>,
  last: OneOfSix,
  topped_up: OneOfSix?,
  later: OneOfSix,
) {
  if (step_figures[later] - step_weights[last]).abs() <= 50 { return }
  var scale = scale_after(steps + [Step.hold(last)])
  if topped_up is some(choice) { scale.flicker(step_weights[choice], 3) }
  var touched = Scale { ..scale, sack: step_figures[later] }
  touched.hold(0)
  scale.hold(0)
  expect outcomes(touched) == outcomes(scale)
}
