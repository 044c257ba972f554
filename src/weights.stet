// The kinds of weight, and how they're compared.

// A hook is bare if it reads within this many grams of zero.
pub const max_bare_grams = 50

// Two weights are alike if they're within this many grams of each other.
pub const max_alike_grams = 50

// No empty sack weighs more than this.
pub const max_sack_grams = 2_000

pub type EmptyGrams = Int where 1 <= it <= max_sack_grams

// The weight of all that's on the hook, including the sack.
pub type GrossGrams = Int where -99_999 <= it <= 109_998

pub fn is_bare(grams: Int) -> Bool { -max_bare_grams <= grams <= max_bare_grams }

pub fn is_below_zero(grams: Int) -> Bool { grams < -max_bare_grams }

pub fn are_alike(one: GrossGrams, other: GrossGrams) -> Bool {
  (one - other).abs() <= max_alike_grams
}
