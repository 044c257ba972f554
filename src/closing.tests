// This acts out a day on which the buyer rules on some loads, and compares the closed day with what
// the buyer meant.
import ./damp { Percent }
import ./fake_scale { Scale }
import ./timeline

type FewHerders = Int where 1 <= it <= 3
type FullGrams = Int where 2_001 <= it <= 90_000
type Fault = faultless | late_tag | no_tare | heavy_tare | late_tag_and_no_tare | unsettled
type Wish = leave | strike | pay(FewHerders?, timeline.EmptyGrams?)

// The ranks say where its rulings go in the file.
data Hanging { herder: FewHerders, gross: FullGrams, fault: Fault, wish: Wish, ranks: (u8, u8) }

data Paid { label: Text, herder: Int, gross: Int, sack: Int }

// Rounds the herder's share, where the code rounds the deduction.
fn less_damp(cashmere: Int, percent: Percent) -> Int {
  hundredths = cashmere * (100 - percent)
  hundredths / 100 + Int(hundredths % 100 >= 50)
}

fn Scale.hang(edit self, load: Hanging) {
  @sack = [400, 400, 0, 9_400, 0, 400][Int(load.fault)]
  @tag(load.herder)
  @swing([load.gross, load.gross, load.gross])
  if load.fault is :late_tag | :late_tag_and_no_tare { @tag(load.herder + 1) }
  if load.fault is not :unsettled { @hold(load.gross) }
  @hold(0)
}

fn lines_of(receipt: Receipt) -> List<Paid> {
  receipt.lines.map(line => {
    reading = line.weighing.reading
    Paid { label: "{line.label}", herder: receipt.herder, gross: reading.gross, sack: reading.sack }
  })
}

test "a closed day is what the buyer meant, in whatever order it was written" (
  loads: List<Hanging>,
  wet: Percent,
) {
  var scale = Scale {}, written = List<(u8, Text)>()
  var paid = List<Paid>(), ruled = List<Text>(), left = List<Text>()
  for index, load in loads {
    scale.hang(load)
    is_sack = load.fault is :faultless
    number = loads[..=index].count(other => (other.fault is :faultless) == is_sack)
    label = if is_sack { "sack {number}" } else { "repeat {number}" }
    var line = Paid { label, herder: load.herder, gross: load.gross, sack: 400 }
    match load.wish {
      :leave => if is_sack { paid.push(line) } else { left.push(label) }
      :pay(herder, sack) if load.fault is not :unsettled => {
        if herder is not none or sack is none or load.fault is :late_tag | :late_tag_and_no_tare {
          line.herder = herder else 1
          written.push((load.ranks.0, "{label} herder {line.herder}"))
        }

        if sack is not none or load.fault is :no_tare | :heavy_tare | :late_tag_and_no_tare {
          line.sack = sack else 380
          written.push((load.ranks.1, "{label} empty {line.sack}"))
        }

        paid.push(line)
      }
      else => written.push((load.ranks.0, "{label} strike"))
    }

    if load.wish is not :leave { ruled.push(label) }
  }

  text = written.sorted().map(((_, line)) => line).join("\n")
  percent: Percent = each(0, wet)
  today = day.account_for(timeline.read(scale.bytes()).0).with_damp(percent)
  (closed, revision) = close(today, rulings.parse(text))

  herders = Set.of(paid.map(line => line.herder)).keys()
  expect closed.receipts.map(lines_of)
    == herders.map(herder => paid.filter(line => line.herder == herder))
  expect closed.repeats.map(repeat => "{repeat.label}") == left
  expect revision.changes.map(change => "{change.label}") == ruled

  sacks = loads.filter(load => load.fault is :faultless)
  before = sacks.sum(load => less_damp(load.gross - 400, percent))
  totals = herders.map(herder => {
    own = paid.filter(line => line.herder == herder)
    own.sum(line => less_damp(line.gross - line.sack, percent))
  })

  expect closed.receipts.map(receipt => receipt.total_grams) == totals
  expect revision.before == Total { grams: before, sacks: sacks.size }
  expect revision.after == Total { grams: totals.sum(), sacks: paid.size }
}
