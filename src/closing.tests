import server/scenarios { CommandResult }
import ./damp { Percent }
import ./fake_scale { Scale }
import ./tool { expect_report, run_on }
import ./weights { EmptyGrams }

fn with_late_tag() -> Scale {
  var scale = Scale {}
  scale.tag(7)
  scale.hold_each([0, 12_400, 0, 7_400, 0])
  scale.swing([9_900])
  scale.tag(8)
  scale.hold_each([9_400, 0])
  scale.swing([6_000, 6_900, 6_200])
  scale.hold_each([0, 6_400, 0, 650, 0])
  scale.sack = 650
  scale.tag(7)
  scale.hold_each([0, 5_650, 0])
  scale
}

fn with_forgotten_tare() -> Scale {
  var scale = Scale { sack: 0 }
  scale.hold_each([0, 8_400, 0])
  scale.tag(7)
  scale.hold_each([12_400, 0])
  scale.tare(9_400)
  scale.hold_each([0, 5_400, 0])
  scale
}

test "without rulings, each visit has its receipt and each repeat its number" with scenarios {
  expected = """
    Receipt for herder 7
      sack 1     12400 g -   400 g = 12000 g
      sack 2      7400 g -   400 g =  7000 g
      total: 19000 g in 2 sacks

    Receipt for herder 8
      sack 3      6400 g -   400 g =  6000 g
      sack 4       650 g -   400 g =   250 g
      total: 6250 g in 2 sacks

    Receipt for herder 7
      sack 5      5650 g -   650 g =  5000 g
      total: 5000 g in 1 sack

    Weighings to repeat
      repeat 1: herder 7 or 8, after sack 2 (byte 240): the herder's tag changed while it hung; 9400 g on the hook
      repeat 2: herder 8, after sack 2 (byte 360): it never settled
    """
  expect_report(with_late_tag(), expected, exit_code: 1)
}

test "rulings move a sack, pay a repeat and strike the rest" with scenarios {
  text = "# herder 8 showed the tag late\nrepeat 1 herder 8\nsack 2 herder 8\n\n"
    + "sack 4\tstrike  # an empty sack\r\nrepeat 2 strike # weighed again as sack 3"
  expected = """
    Receipt for herder 7
      sack 1     12400 g -   400 g = 12000 g
      sack 5      5650 g -   650 g =  5000 g
      total: 17000 g in 2 sacks

    Receipt for herder 8
      sack 2      7400 g -   400 g =  7000 g
      repeat 1    9400 g -   400 g =  9000 g
      sack 3      6400 g -   400 g =  6000 g
      total: 22000 g in 3 sacks

    Rulings
      before: 30250 g in 5 sacks
      sack 2: was 7000 g for herder 7, now 7000 g for herder 8
      repeat 1: now 9000 g for herder 8
      repeat 2: now struck
      sack 4: was 250 g for herder 8, now struck
      after: 39000 g in 5 sacks
    """
  expect_report(with_late_tag(), expected, exit_code: 0, rulings: text)
}

test "rulings supply the empty sack, and a repeat that's left keeps its number" with scenarios {
  text = "repeat 3 empty 400\nrepeat 1 empty 380\nrepeat 2 empty 400\nrepeat 1 herder 000000009\n"
  expected = """
    Receipt for herder 9
      repeat 1    8400 g -   380 g =  8020 g
      total: 8020 g in 1 sack

    Receipt for herder 7
      repeat 2   12400 g -   400 g = 12000 g
      repeat 3    9400 g -   400 g =  9000 g
      total: 21000 g in 2 sacks

    Rulings
      before: 0 g in 0 sacks
      repeat 1: now 8020 g for herder 9
      repeat 2: now 12000 g for herder 7
      repeat 3: now 9000 g for herder 7
      after: 29020 g in 3 sacks

    Weighings to repeat
      repeat 4: herder 7, before any sack (byte 375): the empty sack was over 2000 g; 5400 g on the hook
    """
  expect_report(with_forgotten_tare(), expected, exit_code: 1, rulings: text)
}

test "a ruling replaces the scale's figure, and is listed if it changes nothing" with scenarios {
  var scale = Scale { sack: 1_800 }
  scale.tag(7)
  scale.hold_each([0, 12_400, 0])
  scale.tag(8)
  scale.hold_each([9_400, 0])
  scale.tag(9)
  scale.hold_each([6_400, 0])
  text = "sack 1 empty 400\nsack 1 herder 9\nsack 2 herder 8\n"
  expected = """
    Receipt for herder 9
      sack 1     12400 g -   400 g = 12000 g
      sack 3      6400 g -  1800 g =  4600 g
      total: 16600 g in 2 sacks

    Receipt for herder 8
      sack 2      9400 g -  1800 g =  7600 g
      total: 7600 g in 1 sack

    Rulings
      before: 22800 g in 3 sacks
      sack 1: was 10600 g for herder 7, now 12000 g for herder 9
      sack 2: was 7600 g for herder 8, now 7600 g for herder 8
      after: 24200 g in 3 sacks
    """
  expect_report(scale, expected, exit_code: 0, rulings: text)
}

test "an empty file of rulings rules on nothing, and a repeat with another fault has no weight"
    with scenarios {
  var scale = Scale {}
  scale.hold_each([0, 12_400])
  scale.hold_each([9_400, 9_401, 9_400], times: 1)
  scale.hold_each([0, 300, 0, 5_400, 0])
  scale.tag(7)
  scale.hold(7_400)
  scale.tag(8)
  scale.hold_each([7_450, 0])
  expected = """
    Rulings
      before: 0 g in 0 sacks
      after: 0 g in 0 sacks

    Weighings to repeat
      repeat 1: unknown herder, before any sack (byte 45): no herder's tag was read for it
      repeat 2: unknown herder, before any sack (byte 180): no herder's tag was read for it
      repeat 3: unknown herder, before any sack (byte 270): no herder's tag was read for it; 5400 g on the hook
      repeat 4: herder 7 or 8, before any sack (byte 375): the herder's tag changed while it hung; 7450 g on the hook
    """
  expect_report(scale, expected, exit_code: 1, rulings: "")
}

test "a sack that's filled where it hangs can be paid, unless it was taken as the empty one"
    with scenarios {
  var scale = Scale {}
  scale.hold_each([0, 400])
  scale.swing([6_000])
  scale.hold_each([12_400, 0])
  scale.tag(7)
  scale.tare(9_400)
  scale.hold_each([12_400, 0, 9_400])
  scale.tag(8)
  scale.hold_each([9_480, 0])
  text = "repeat 1 herder 7\nrepeat 3 empty 380\nrepeat 3 herder 8\n"
  expected = """
    Receipt for herder 7, less 10% for damp
      repeat 1   12400 g -   400 g -  1200 g = 10800 g
      total: 10800 g in 1 sack

    Receipt for herder 8, less 10% for damp
      repeat 3    9480 g -   380 g -   910 g =  8190 g
      total: 8190 g in 1 sack

    Rulings
      before: 0 g in 0 sacks
      repeat 1: now 10800 g for herder 7
      repeat 3: now 8190 g for herder 8
      after: 18990 g in 2 sacks

    Weighings to repeat
      repeat 2: herder 7, before any sack (byte 210): the empty sack was over 2000 g

    Stream
      valid frames: 36
      half-updated or unreadable: 0
      damaged bytes: 0
      disagreements with the old decoder: 0

    """
  expect run_on(scale, rulings: text, damp: "10")
    == CommandResult { exit_code: 1, stdout: expected }
}

fn expect_refused(scale: Scale, text: Str, error: Str) {
  expect run_on(scale, rulings: text)
    == CommandResult { exit_code: 2, stderr: "cashmere-scale: rulings.txt: {error}\n" }
}

test "a repeat without a weight can't be paid" with scenarios {
  error = "line 2: a repeat without a weight can only be struck"
  expect_refused(with_late_tag(), "sack 2 herder 8\nrepeat 2 herder 8\n", error)
}

test "a repeat needs a ruling for each fault, whichever is printed" with scenarios {
  text = "# no empty sack was weighed\nrepeat 2 empty 400\nrepeat 1 herder 9\n"
  error = "line 3: this repeat's empty sack was at fault, so it needs an `empty` ruling too"
  expect_refused(with_forgotten_tare(), text, error)
}

test "a sack can't be both moved and struck" with scenarios {
  error = "line 4: it's already ruled on, and only a `herder` and an `empty` go together"
  expect_refused(with_late_tag(), "sack 2 herder 8\nsack 1 empty 380\n\nsack 2 strike\n", error)
}

test "a misworded ruling exits with 2, names its line and prints no report" with scenarios {
  error = "line 1: an empty sack is a number of grams from 1 to 2000"
  expect_refused(with_late_tag(), "sack 1 empty 2001", error)
}

// The ruling stands, though the same frames could be an empty sack that was zeroed away.
test "a sack that's weighed in a zeroed sling, with no tare, can be paid" with scenarios {
  var scale = Scale { sack: 0 }
  scale.tag(7)
  scale.hold(400)
  scale.press_zero(400)
  scale.hold_each([400, 12_800, 400])
  expect run_on(scale, rulings: "repeat 2 empty 400").stdout.contains("12400 g -   400 g")

  // Once what was zeroed comes off, the zero is found out, and there's no weight to pay.
  scale.hold(0)
  expect_refused(
    scale,
    "repeat 1 empty 400",
    "line 1: a repeat without a weight can only be struck",
  )
  expect_refused(scale, "repeat 2 empty 400", "line 1: this day has no such sack or repeat")
}

// The test below acts out a day on which the buyer rules on some loads, and compares the closed day
// with what the buyer meant.

type FewHerders = Int where 1 <= it <= 3
type FullGrams = Int where 2_001 <= it <= 90_000
type Fault = faultless | late_tag | no_tare | heavy_tare | late_tag_and_no_tare | unsettled
type Wish = leave | strike | pay(FewHerders?, EmptyGrams?)

// The ranks say where its rulings go in the file.
data Hanging { herder: FewHerders, gross: FullGrams, fault: Fault, wish: Wish, ranks: (u8, u8) }

data Paid { label: Text, herder: Int, gross: Int, sack: Int }

// Rounds the herder's share, where the code rounds the deduction.
fn less_damp(cashmere: Int, percent: Percent) -> Int {
  hundredths = cashmere * (100 - percent)
  hundredths / 100 + Int(hundredths % 100 >= 50)
}

fn Scale.hang(edit self, load: Hanging) {
  @sack = [400, 400, 0, 9_400, 0, 400][Int(load.fault)]
  @tag(load.herder)
  @swing([load.gross, load.gross, load.gross])
  if load.fault is :late_tag | :late_tag_and_no_tare { @tag(load.herder + 1) }
  if load.fault is not :unsettled { @hold(load.gross) }
  @hold(0)
}

fn lines_of(receipt: Receipt) -> List<Paid> {
  receipt.lines.map(line => {
    Weighing { gross, sack, .. } = line.weighing
    Paid { label: "{line.label}", herder: receipt.herder, gross, sack }
  })
}

test "a closed day is what the buyer meant, in whatever order it was written" (
  loads: List<Hanging>,
  wet: Percent,
) {
  var scale = Scale {}, written = List<(u8, Text)>()
  var paid = List<Paid>(), ruled = List<Text>(), left = List<Text>()
  for index, load in loads {
    scale.hang(load)
    is_sack = load.fault is :faultless
    number = loads[..=index].count(other => (other.fault is :faultless) == is_sack)
    label = if is_sack { "sack {number}" } else { "repeat {number}" }
    var line = Paid { label, herder: load.herder, gross: load.gross, sack: 400 }
    match load.wish {
      :leave => if is_sack { paid.push(line) } else { left.push(label) }
      :pay(herder, sack) if load.fault is not :unsettled => {
        if herder is not none or sack is none or load.fault is :late_tag | :late_tag_and_no_tare {
          line.herder = herder else 1
          written.push((load.ranks.0, "{label} herder {line.herder}"))
        }

        if sack is not none or load.fault is :no_tare | :heavy_tare | :late_tag_and_no_tare {
          line.sack = sack else 380
          written.push((load.ranks.1, "{label} empty {line.sack}"))
        }

        paid.push(line)
      }
      else => written.push((load.ranks.0, "{label} strike"))
    }

    if load.wish is not :leave { ruled.push(label) }
  }

  text = written.sorted().map(((_, line)) => line).join("\n")
  percent: Percent = each(0, wet)
  today = day.read(scale.bytes()).0.with_damp(percent)
  (closed, revision) = close(today, rulings.parse(text))

  herders = Set.of(paid.map(line => line.herder)).keys()
  expect closed.receipts.map(lines_of)
    == herders.map(herder => paid.filter(line => line.herder == herder))
  expect closed.repeats.map(repeat => "{repeat.label}") == left
  expect revision.changes.map(change => "{change.label}") == ruled

  sacks = loads.filter(load => load.fault is :faultless)
  before = sacks.sum(load => less_damp(load.gross - 400, percent))
  totals = herders.map(herder => {
    own = paid.filter(line => line.herder == herder)
    own.sum(line => less_damp(line.gross - line.sack, percent))
  })

  expect closed.receipts.map(receipt => receipt.total_grams) == totals
  expect revision.before == Total { grams: before, sacks: sacks.size }
  expect revision.after == Total { grams: totals.sum(), sacks: paid.size }
}
