import server/scenarios { CommandResult }
import ./fake_scale { Scale }
import ./recording
import ./tool { run_on }
import ./verdicts { after_holding, outcomes, ready, verdicts }

test "the empty sack is subtracted once, by the scale or here" {
  expect after_holding(ready(), [12_400, 0, 12_400]) == "7: 12000, 7: 12000"
}

test "switching between net and gross while a sack hangs changes nothing" {
  var scale = ready()
  scale.hold(12_400)
  scale.is_net = not scale.is_net
  expect after_holding(scale, [12_400]) == "7: 12000"
}

test "a sack that settles several times counts once, at its last weight" {
  var scale = ready()
  scale.hold(12_480)
  scale.swing([19_000, 0, 0, 0, 15_000])
  scale.garble(5, is_steady: false)
  expect after_holding(scale, [12_380, 12_400]) == "7: 12000"
}

test "weights more than 100 g apart are repeated" {
  expect after_holding(ready(), [12_400, 12_501]) == "weights_differ"
  expect after_holding(ready(), [12_501, 12_450, 12_400]) == "weights_differ"
}

// The scale is steady, but its last digit keeps changing, so it never settles.
fn Scale.flicker(edit self, load: Int, times: Int = 20) {
  for time in 0..times { @hold(load + time % 2, 1) }
}

test "a steady weight isn't passed over because its last digit flickers" {
  var scale = ready()
  scale.hold(5_000)
  scale.flicker(12_400)
  expect after_holding(scale, []) == "weights_differ"
}

test "a flickering sack isn't lost in the full or empty one that follows it" {
  var scale = ready()
  scale.flicker(12_400)
  scale.swing([3_000, 0, 0, 5_000])
  expect after_holding(scale, [each(9_400, 400)]) == "weights_differ"
}

test "a steady weight isn't passed over because one of its frames was lost" {
  var scale = ready()
  scale.hold(5_000)
  scale.hold(12_400)
  scale.lose(1)
  scale.hold(12_400, 2)
  expect after_holding(scale, []) == "weights_differ"
}

test "a flicker does no harm within 100 g, before the filling, or for two frames" {
  (load, times, expected) = each(
    (12_499, 20, "7: 12000"),
    (12_501, 3, "weights_differ"),
    (12_300, 20, "7: 12000"),
    (12_298, 3, "weights_differ"),
    (549, 20, "7: 12000"),
    (551, 3, "weights_differ"),
    (9_400, 2, "7: 12000"),
  )

  var scale = ready()
  scale.flicker(load, times)
  expect after_holding(scale, [12_400]) == expected
}

test "a half-updated display that looks like a number isn't believed" {
  var scale = ready()
  scale.hold(19_990)
  scale.hold(29_990, 1)
  scale.hold(20_000, 2)
  expect after_holding(scale, []) == "7: 19590"
}

test "a sack that never settles is repeated" {
  var scale = ready()
  scale.swing([12_400, 12_400, 12_400])
  scale.hold(12_400, 2)
  scale.garble(1, is_steady: true)
  scale.hold(12_400, 2)
  expect after_holding(scale, []) == "never_settled"
}

test "a steady display that can't be read is repeated" {
  var scale = ready()
  scale.garble(3, is_steady: true)
  expect after_holding(scale, []) == "unreadable"
}

test "a lost return to empty doesn't merge two sacks of the same weight" {
  var scale = ready()
  scale.hold(12_400)
  scale.hold(0)
  scale.lose(each(1, 2, 3))
  expect after_holding(scale, [12_400]) == "unreadable"
}

test "a short gap does no harm" {
  var scale = ready()
  scale.hold(12_400, 5)
  scale.lose(2)
  expect after_holding(scale, each([12_400], [0])) == "7: 12000"
}

test "a sack that's still hanging at the end is repeated" {
  var scale = ready()
  scale.hold(12_400)
  scale.hold(0, each(0, 2))
  expect verdicts(scale) == "still_hanging"
}

test "a scale that settles below zero is doubted" {
  expect after_holding(ready(), [12_400, -51]) == "below_zero"
}

test "a sack needs an empty sack's weight, and has to be heavier" {
  expect after_holding(Scale { ..ready(), sack: 0 }, [12_400]) == "no_empty_sack"
  expect after_holding(ready(), [300]) == "too_light"
}

test "a sack before the first tag, or after a lost one, goes to nobody" {
  expect after_holding(Scale {}, [12_400]) == "no_tag"

  var scale = ready()
  scale.tag(8)
  scale.lose(1)
  expect after_holding(scale, [0, 12_400]) == "no_tag"
}

test "a sack that hangs through a new tag goes to neither herder" {
  var scale = ready()
  scale.swing([9_000, 13_000, 12_000])
  scale.tag(8)
  expect after_holding(scale, [12_400, 0, 9_400]) == "tag_changed, 8: 9000"
}

test "a new tag spoils a sack that has settled, even if the first herder's tag is read again" {
  var scale = ready()
  scale.hold(12_400)
  for herder in each([8, 8], [8, 7]) { scale.tag(herder) }
  scale.swing([9_000])
  expect after_holding(scale, []) == "tag_changed"
}

test "the next tag may be read as soon as the sack is off" {
  var scale = ready()
  scale.hold(12_400)
  scale.swing([30])
  scale.tag(8)
  expect after_holding(scale, [0, 9_400]) == "7: 12000, 8: 9000"
}

test "weighing an empty sack isn't a sale, and the next sack uses its weight" {
  var scale = Scale { ..ready(), sack: each(0, 300, 650, 900) }
  scale.swing([800, 750, 500])
  scale.hold(650)
  scale.sack = 650
  scale.hold(650, each(0, 3))
  expect after_holding(scale, [0, 12_400]) == "sack of 650, 7: 11750"
}

test "a sack that's filled where it hangs counts once, for the tag that's read before the filling" {
  var scale = Scale { ..ready(), sack: 0 }
  scale.hold(650)
  scale.sack = 650
  scale.hold(650)
  scale.tag(8)
  scale.swing([650, 3_000, 9_000])
  expect after_holding(scale, [12_400]) == "8: 11750"
}

test "a filled sack that never settles isn't passed off as the empty one" {
  var scale = ready()
  scale.hold(400)
  scale.swing([3_000, 9_000, 12_000])
  expect after_holding(scale, []) == "never_settled"
}

test "an empty sack that's then unreadable may have been filled" {
  var scale = ready()
  scale.hold(400)
  scale.garble(3, is_steady: false)
  expect after_holding(scale, []) == "never_settled"
}

test "a load within 50 g of the empty sack is an empty sack, though it sways" {
  var scale = ready()
  load = each(350, 450)
  scale.hold(load)
  scale.swing([450, 450, 450])
  expect after_holding(scale, [0, 349, 0, 451]) == "sack of {load}, too_light, 7: 51"
}

test "a full sack isn't passed off as the empty one that follows it" {
  expect after_holding(ready(), [12_400, 400]) == "weights_differ"
}

test "an empty sack's weight that's set while the full one hangs is subtracted once" {
  var scale = Scale { ..ready(), sack: each(0, 300) }
  scale.hold(12_400)
  scale.sack = 650
  expect after_holding(scale, [12_400]) == "7: 11750"
}

test "a heavy empty sack refuses what would have been counted, an empty sack or too light" {
  sack = each(2_001, 9_999)
  expect after_holding(Scale { ..ready(), sack }, [each(12_400, sack, 400)]) == "heavy_tare"
}

test "every other reason to repeat comes before a heavy empty sack" {
  var scale = Scale { ..ready(), sack: 3_000 }
  expect after_holding(scale, [12_400, 9_400]) == "weights_differ"
  expect after_holding(scale, [12_400, -51]) == "below_zero"
  expect after_holding(Scale { sack: 3_000 }, [each(12_400, 400)]) == "no_tag"

  scale.flicker(9_400)
  expect after_holding(scale, [each(12_400, 3_000)]) == "weights_differ"
  scale.tag(8)
  expect after_holding(scale, [9_400]) == "tag_changed"
}

test "a sack is judged by the empty sack that would be subtracted, and not by a later one" {
  (sack, later, expected) = each((400, 5_000, "7: 12000"), (5_000, 400, "heavy_tare"))
  var scale = Scale { ..ready(), sack }
  scale.hold(12_400)
  scale.sack = later
  expect after_holding(scale, []) == expected
}

// The one load's reason to be repeated and what's kept of it, once the scale is empty again.
fn salvaged(take scale: Scale, held: [Int]) -> Text {
  scale.hold_each(held + [0])
  [(:repeat(reason), kept)] = outcomes(scale) else panic("expected one load, to be repeated")
  draft = kept else return reason.name
  sack = draft.sack.map(grams => "{grams}") else "?"
  herder = draft.herder.map(number => "{number}") else "?"
  "{reason.name}: {draft.gross} - {sack} for {herder}"
}

test "a repeat keeps its last weight, and whichever of its tag and empty sack was good" {
  (has_tag, sack, expected) = each(
    (false, 400, "no_tag: 9400 - 400 for ?"),
    (false, 2_000, "no_tag: 9400 - 2000 for ?"),
    (false, 0, "no_tag: 9400 - ? for ?"),
    (false, 2_001, "no_tag: 9400 - ? for ?"),
    (false, 9_999, "no_tag: 9400 - ? for ?"),
    (false, 9_400, "heavy_tare: 9400 - ? for ?"),
    (true, 0, "no_empty_sack: 9400 - ? for 7"),
    (true, 2_001, "heavy_tare: 9400 - ? for 7"),
    (true, 9_999, "heavy_tare: 9400 - ? for 7"),
  )

  var scale = Scale { sack }
  if has_tag { scale.tag(7) }
  expect salvaged(scale, [9_500, 9_400]) == expected
}

test "a repeat has no weight if its reason hides another fault" {
  expect salvaged(Scale {}, [300]) == "no_tag"

  (sack, expected) = each((0, "no_empty_sack"), (9_000, "heavy_tare"))
  var scale = Scale { ..ready(), sack }
  scale.flicker(5_000)
  expect salvaged(scale, [12_400]) == expected
}

test "a full sack that's taken as the empty one can't be filled, or change hands unnoticed" {
  var scale = ready()
  scale.tare(9_400)
  expect salvaged(scale, [12_400]) == "heavy_tare"
  scale.tag(8)
  load = each(9_400, 9_480)
  expect salvaged(scale, [load]) == "heavy_tare: {load} - ? for ?"
}

test "a real empty sack that's filled where it hangs keeps its full weight" {
  expect salvaged(Scale {}, [400, 12_400]) == "no_tag: 12400 - 400 for ?"
}

test "a heavy figure that comes after the last settling is only at fault if it's the reason" {
  (later, expected) =
    each((9_400, "heavy_tare: 9400 - ? for ?"), (5_000, "no_tag: 9400 - 400 for ?"))
  var scale = Scale {}
  scale.hold(9_400)
  scale.sack = later
  expect salvaged(scale, []) == expected
}

type OneOfSix = Int where 0 <= it <= 5

type Step =
  | hold(OneOfSix)
  | weigh(OneOfSix)
  | flicker(OneOfSix)
  | set_figure(OneOfSix)
  | tag(OneOfSix)

const step_weights = [300, 400, 3_000, 9_400, 9_480, 12_400]
const step_figures = [0, 400, 2_000, 2_001, 3_000, 9_400]

fn scale_after(steps: [Step]) -> Scale {
  var scale = Scale { sack: each(0, 400, 9_400) }
  for step in steps {
    match step {
      :hold(choice) => scale.hold(step_weights[choice])
      :weigh(choice) => scale.hold_each([step_weights[choice], 0])
      :flicker(choice) => scale.flicker(step_weights[choice], 3)
      :set_figure(choice) => scale.sack = step_figures[choice]
      :tag(herder) => scale.tag(herder)
    }
  }

  scale
}

test "a repeat has a weight just if it would count with one tag and a possible figure" (
  steps: List<Step>,
) {
  var scale = scale_after(steps)
  scale.hold(0)
  (sights, _) = recording.read(scale.bytes())
  var mended = copy sights
  for edit sight in mended {
    sight.visit = timeline.Visit { number: 1, herder: 7 }
    if sight.view is :steady(reading) and reading.figure is not :empty_sack(_) {
      sight.view = :steady(Reading { gross: reading.gross, figure: :empty_sack(1) })
    }
  }

  for load in loads.find_loads(sights) {
    :repeat(reason) = judge(sights, load) else continue
    shown = salvage(sights, load, reason)?.gross
    if reason is :tag_changed | :no_tag | :no_empty_sack | :heavy_tare
        and judge(mended, load) is :counted(weighing) {
      expect shown == weighing.gross
    } else {
      expect shown is none
    }
  }
}

test "touching tare as a load comes off changes nothing, unless the figure is then its weight" (
  steps: List<Step>,
  last: OneOfSix,
  topped_up: OneOfSix?,
  later: OneOfSix,
) {
  if (step_figures[later] - step_weights[last]).abs() <= 50 { return }
  var scale = scale_after(steps + [Step.hold(last)])
  if topped_up is some(choice) { scale.flicker(step_weights[choice], 3) }
  var touched = Scale { ..scale, sack: step_figures[later] }
  touched.hold(0)
  scale.hold(0)
  expect outcomes(touched) == outcomes(scale)
}

// The tests below run the whole tool.

test "a sack is paid once for each return to empty, however it swings" with scenarios {
  var scale = Scale {}
  scale.tag(7)
  scale.hold_each([0, 12_480])
  scale.swing([19_000, 0, 0, 0, 15_000])
  scale.hold(0, 2)
  scale.hold_each([12_380, 12_400, 0])
  scale.tag(7)
  scale.hold_each([9_400, 50, 9_400, 0, 7_400, 7_501, 0])
  expected = """
    Receipt for herder 7
      sack 1     12400 g -   400 g = 12000 g
      sack 2      9400 g -   400 g =  9000 g
      sack 3      9400 g -   400 g =  9000 g
      total: 30000 g in 3 sacks

    Weighings to repeat
      repeat 1: herder 7, after sack 3 (byte 540): it settled at different weights without returning to empty

    Stream
      valid frames: 45
      half-updated or unreadable: 0
      damaged bytes: 0
      disagreements with the old decoder: 0

    """
  expect run_on(scale) == CommandResult { exit_code: 1, stdout: expected }
}

test "the report tells a light load from an empty sack, and lists one that ends badly"
    with scenarios {
  var scale = Scale {}
  scale.tag(7)
  scale.hold_each([0, 349, 0, 350, 0, 450, 0, 451, 0, 12_400, -51, 0, 9_400])
  scale.hold(0, 2)
  expected = """
    Receipt for herder 7
      sack 1       451 g -   400 g =    51 g
      total: 51 g in 1 sack

    Weighings to repeat
      repeat 1: herder 7, before any sack (byte 60): it weighed no more than the empty sack
      repeat 2: herder 7, after sack 1 (byte 420): the scale settled below zero
      repeat 3: herder 7, after sack 1 (byte 555): the stream ended before the scale returned to empty

    Empty sacks weighed
      350 g, before any sack (byte 150)
      450 g, before any sack (byte 240)

    Stream
      valid frames: 42
      half-updated or unreadable: 0
      damaged bytes: 0
      disagreements with the old decoder: 0

    """
  expect run_on(scale) == CommandResult { exit_code: 1, stdout: expected }
}
