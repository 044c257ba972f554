// A day is a list of sights, each of which is what was seen on the hook at one moment, and whose
// turn it was.

import ./frames { Herder, SackGrams }

// How many frames in a row it takes to believe the scale. A half-updated display can look like a
// proper number, but it only lasts for one frame.
pub const frames_to_settle = 3

// A hook is bare if it reads within this many grams of zero.
pub const bare_grams = 50

// No empty sack weighs more than this.
const max_sack_grams = 2_000

pub type EmptyGrams = Int where 1 <= it <= max_sack_grams

// The weight of all that's on the hook, including the sack.
pub type GrossGrams = Int where -99_999 <= it <= 109_998

pub data Reading { gross: GrossGrams, sack: SackGrams }

pub type View =
  | steady(Reading)
  | moving(Reading?)  // This holds none if a digit was unreadable.
  | zeroing
  | unknown  // The frame was lost, or was steady but unreadable, so it could have shown anything.

pub fn View.reading(self) -> Reading? {
  match self {
    :steady(reading) => reading
    :moving(reading) => reading
    :zeroing | :unknown => none
  }
}

pub fn View.gross(self) -> GrossGrams? { @reading()?.gross }

// The time from one herder's tag to the next. The herder is none if the tag is missing.
pub data Visit { number: Size, herder: Herder? }

pub data Sight {
  at: Size,  // The frame's position in the stream, in bytes.
  visit: Visit,
  view: View,
  follows_lost_tag: Bool = false,  // A tag was lost between the last display frame and this one.
}

// A swinging sack can pass through zero, so only a steady frame shows that the scale is empty.
pub fn is_empty(view: View) -> Bool {
  claim result == (view is :steady(reading) and -50 <= reading.gross <= 50)

  view is :steady(reading) and reading.gross.abs() <= bare_grams
}

// Whether the frames just before `end` show that the scale has returned to empty.
pub fn has_emptied(sights: [Sight], end: Int) -> Bool {
  claim result
    == (3 <= end <= sights.size and every at in end - 3..end { is_empty(sights[at].view) })

  frames_to_settle <= end <= sights.size
    and sights[end - frames_to_settle..end].all(sight => is_empty(sight.view))
}

// Whether the scale's figure for the empty sack must have come from a full one.
pub fn is_heavy_tare(sack: SackGrams) -> Bool { sack > max_sack_grams }
