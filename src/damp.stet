// Works out what comes off a weighing on a wet day.

import ./weighings { Weighing }

// This is 0 on a day with no damp.
pub type Percent = Int where 0 <= it <= 30

pub fn deduction(weighing: Weighing, percent: Percent) -> Int {
  // It's the nearest gram, and an exact half goes down, in the herder's favour.
  spec cashmere = weighing.gross - weighing.sack
  claim -50 <= 100 * result - cashmere * percent < 50
  claim if percent == 0 { result == 0 }

  (weighing.grams() * percent + 49).floor_div(100)
}

pub fn paid_grams(weighing: Weighing, percent: Percent) -> Int {
  spec cashmere = weighing.gross - weighing.sack
  claim result + deduction(weighing, percent) == cashmere

  // Damp never adds to a sack, or leaves the herder nothing for it.
  claim if cashmere > 0 { 0 < result <= cashmere }

  weighing.grams() - deduction(weighing, percent)
}
