// Gathers the weighings that are paid into receipts.

import ./damp { Percent, deduction, paid_grams }
import ./frames { Herder }
import ./weighings { Weighing }

pub type Kind = sack | repeat

// How the report names an item. Each kind is numbered from 1 through the day.
pub data Label { kind: Kind, number: Int }

pub Label is Shown {
  fn text(self) -> Text { "{@kind.name} {@number}" }
}

pub data Line { label: Label, weighing: Weighing }

pub type Receipt {
  pub readonly herder: Herder,
  pub readonly lines: List<Line>,
  pub readonly damp_percent: Percent = 0,
  pub readonly total_grams: Int,
}
  // Each receipt equals the sum of its weighings, with each empty sack and its damp subtracted
  // once.
  claim @total_grams == @lines.sum(line => {
    line.weighing.gross - line.weighing.sack - deduction(line.weighing, @damp_percent)
  })

  // A sack never goes on another herder's receipt.
  claim every line in @lines { line.weighing.herder == @herder }

fn Receipt.new(take lines: List<Line>) -> Receipt {
  proved require lines.size > 0
  proved require every line in lines { line.weighing.herder == lines[0].weighing.herder }

  herder = lines[0].weighing.herder
  Receipt { herder, total_grams: lines.sum(line => line.weighing.grams()), lines }
}

fn Receipt.accepts(self, line: Line) -> Bool {
  line.weighing.herder == @herder and line.weighing.visit == @lines.first()?.weighing.visit
}

fn Receipt.add(edit self, line: Line) {
  require @accepts(line)

  @lines.push(line)
  @total_grams += paid_grams(line.weighing, @damp_percent)
}

// The total isn't rounded by itself, since it could then differ from the sum of the lines.
pub fn Receipt.with_damp(take self, damp_percent: Percent) -> Receipt {
  total_grams = @lines.sum(line => paid_grams(line.weighing, damp_percent))
  Receipt { ..self, damp_percent, total_grams }
}

// A total is within half a gram for each line of its cashmere less the exact percentage.
pub proof fn total_is_near_percentage(receipt: Receipt) {
  claim (
    100 * receipt.total_grams - cashmere_in(receipt.lines) * (100 - receipt.damp_percent)
  ).abs() <= 50 * receipt.lines.size

  rounding_adds_up(receipt.lines, receipt.damp_percent)
}

spec fn cashmere_in(lines: [Line]) -> Int {
  lines.sum(line => line.weighing.gross - line.weighing.sack)
}

proof fn rounding_adds_up(lines: [Line], percent: Percent) {
  spec paid = lines.sum(line => paid_grams(line.weighing, percent))
  claim (100 * paid - cashmere_in(lines) * (100 - percent)).abs() <= 50 * lines.size

  if lines.size > 0 { rounding_adds_up(lines[..lines.size - 1], percent) }
}

pub spec fn lines_on(receipts: [Receipt]) -> [Line] { receipts.flat_map(receipt => receipt.lines) }

pub fn by_visit(lines: [Line]) -> List<Receipt> {
  // Every line is on exactly one receipt, in order.
  claim lines_on(result) == lines

  claim every receipt in result {
    every line in receipt.lines { line.weighing.visit == receipt.lines[0].weighing.visit }
  }

  claim every receipt in result { receipt.damp_percent == 0 }

  var receipts = List<Receipt>()
  for at, line in lines {
    invariant lines_on(receipts) == lines[..at]

    if edit receipts.last() is some(open) and open.accepts(line) {
      open.add(line)
    } else {
      receipts.push(Receipt([line]))
    }
  }

  receipts
}

pub spec fn times_paid(lines: [Line], label: Label) -> Int {
  lines.sum(line => Int(line.label == label))
}

// The receipts are in the order of their first lines.
pub fn by_herder(lines: [Line]) -> List<Receipt> {
  claim result.all_distinct(receipt => receipt.herder)
  claim every line in lines_on(result) { lines.has(line) }
  claim every label: Label {
    times_paid(lines_on(result), label) == times_paid(lines, label)
  }

  groups = lines.group_by(line => line.weighing.herder)
  receipts = groups.values().map(own => Receipt(own))
  prove every label: Label {
    times_paid(lines_on(receipts), label) == times_paid(lines, label)
  } by {
    sum_by_groups(lines, line => line.weighing.herder, groups, line => Int(line.label == label))
    flat_map_same(receipts, receipt => receipt.lines, groups.values(), own => own)
    sum_by_pieces(lines_on(receipts), groups.values(), line => Int(line.label == label))
  }

  receipts
}
