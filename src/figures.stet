// The figure that the scale shows for the empty sack.

import ./frames { SackGrams }
import ./weights { EmptyGrams, GrossGrams, are_alike, max_sack_grams }

// A figure of up to this many grams was taken from a bare hook.
const max_unset_grams = 50

pub type HeavyGrams = Int where max_sack_grams < it <= 9_999

pub type Figure =
  | unset  // It counts as 0000.
  | empty_sack(EmptyGrams)
  | too_heavy(HeavyGrams)  // Tare must have been pressed under a full sack.

pub fn Figure.new(shown: SackGrams) -> Figure {
  claim result.grams() == if shown <= 50 { 0 } else { shown }
  claim (result is :too_heavy(_)) == (shown > 2_000)

  if shown <= max_unset_grams { return :unset }
  if shown <= max_sack_grams { :empty_sack(shown) } else { :too_heavy(shown) }
}

pub fn Figure.grams(self) -> SackGrams {
  match self {
    :unset => 0
    :empty_sack(grams) => grams
    :too_heavy(grams) => grams
  }
}

// The weight that can be subtracted from a sack, if there is one.
pub fn Figure.usable(self) -> EmptyGrams? {
  if self is :empty_sack(grams) { grams } else { none }
}

pub fn Figure.is_like(self, gross: GrossGrams) -> Bool { are_alike(@grams(), gross) }
