// Works out what comes off a weighing on a wet day.

import ./weighings { Weighing }

// This is 0 on a day with no damp.
pub type Percent = Int where 0 <= it <= 30

// Rounds to the nearest gram, and an exact half down, in the herder's favour.
pub fn deduction(weighing: Weighing, percent: Percent) -> Int {
  (weighing.grams() * percent + 49).floor_div(100)
}

pub fn paid_grams(weighing: Weighing, percent: Percent) -> Int {
  weighing.grams() - deduction(weighing, percent)
}
