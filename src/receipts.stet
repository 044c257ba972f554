// Gathers the weighings that are paid into receipts.

import ./frames { Herder }
import ./weighings { Weighing }

pub type Kind = sack | repeat

// How the report names an item. Each kind is numbered from 1 through the day.
pub data Label { kind: Kind, number: Int }

pub Label is Shown {
  fn text(self) -> Text { "{@kind.name} {@number}" }
}

pub data Line { label: Label, weighing: Weighing }

pub type Receipt {
  pub readonly herder: Herder,
  pub readonly lines: List<Line>,
  pub readonly total_grams: Int,
}
  // Each receipt equals the sum of its weighings, with each empty sack subtracted once.
  claim @total_grams == @lines.sum(line => line.weighing.reading.gross - line.weighing.reading.sack)

  // A sack never goes on another herder's receipt.
  claim every line in @lines { line.weighing.herder == @herder }

fn Receipt.new(take lines: List<Line>) -> Receipt {
  proved require lines.size > 0
  proved require every line in lines { line.weighing.herder == lines[0].weighing.herder }

  herder = lines[0].weighing.herder
  Receipt { herder, total_grams: lines.sum(line => line.weighing.grams()), lines }
}

fn Receipt.accepts(self, line: Line) -> Bool {
  line.weighing.herder == @herder and line.weighing.visit == @lines.first()?.weighing.visit
}

fn Receipt.add(edit self, line: Line) {
  require @accepts(line)

  @lines.push(line)
  @total_grams += line.weighing.grams()
}

pub fn by_visit(lines: [Line]) -> List<Receipt> {
  // Every line is on exactly one receipt, in order.
  claim result.flat_map(receipt => receipt.lines) == lines

  claim every receipt in result {
    every line in receipt.lines { line.weighing.visit == receipt.lines[0].weighing.visit }
  }

  var receipts = List<Receipt>()
  for at, line in lines {
    invariant receipts.flat_map(receipt => receipt.lines) == lines[..at]

    if edit receipts.last() is some(open) and open.accepts(line) {
      open.add(line)
    } else {
      receipts.push(Receipt([line]))
    }
  }

  receipts
}

// The receipts are in the order of their first lines.
pub fn by_herder(lines: [Line]) -> List<Receipt> {
  lines.group_by(line => line.weighing.herder).values().map(own => Receipt(own))
}
