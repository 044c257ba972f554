// Gathers the weighings of each herder's visit into a receipt.

import ./frames { Herder }
import ./weighings { Weighing }

pub type Receipt {
  pub readonly visit: Size,
  pub readonly herder: Herder,
  pub readonly weighings: List<Weighing>,
  pub readonly total_grams: Int,
}
  // Each receipt equals the sum of its weighings, with each empty sack subtracted once.
  claim @total_grams == @weighings.sum(weighing => weighing.reading.gross - weighing.reading.sack)

  // A sack never goes on another herder's receipt.
  claim every weighing in @weighings { weighing.herder == @herder and weighing.visit == @visit }

fn Receipt.new(first: Weighing) -> Receipt {
  Receipt {
    visit: first.visit,
    herder: first.herder,
    weighings: [first],
    total_grams: first.grams(),
  }
}

fn Receipt.accepts(self, weighing: Weighing) -> Bool {
  weighing.visit == @visit and weighing.herder == @herder
}

fn Receipt.add(edit self, weighing: Weighing) {
  require @accepts(weighing)

  @weighings.push(weighing)
  @total_grams += weighing.grams()
}

pub fn gather(counted: [Weighing]) -> List<Receipt> {
  // Every weighing is on exactly one receipt, in order.
  claim result.flat_map(receipt => receipt.weighings) == counted

  var receipts = List<Receipt>()
  for at, weighing in counted {
    invariant receipts.flat_map(receipt => receipt.weighings) == counted[..at]

    if edit receipts.last() is some(open) and open.accepts(weighing) {
      open.add(weighing)
    } else {
      receipts.push(Receipt(weighing))
    }
  }

  receipts
}
