// A day is a list of sights, each of which is what was seen on the hook at one moment, and whose
// turn it was.

import ./figures { Figure }
import ./frames { Herder }
import ./weights { GrossGrams, is_bare }

// How many frames in a row it takes to believe the scale. A half-updated display can look like a
// proper number, but it only lasts for one frame.
pub const frames_to_settle = 3

pub data Reading { gross: GrossGrams, figure: Figure }

pub type View =
  | steady(Reading)
  | moving(Reading?)  // This holds none if a digit was unreadable.
  | zeroing
  | unknown  // The frame was lost, or was steady but unreadable, so it could have shown anything.

pub fn View.reading(self) -> Reading? {
  match self {
    :steady(reading) => reading
    :moving(reading) => reading
    :zeroing | :unknown => none
  }
}

pub fn View.gross(self) -> GrossGrams? { @reading()?.gross }

// The time from one herder's tag to the next. The herder is none if the tag is missing.
pub data Visit { number: Size, herder: Herder? }

pub data Sight {
  at: Size,  // The frame's position in the stream, in bytes.
  visit: Visit,
  view: View,
}

// The sights from `start` up to, but not including, `end`.
pub data Span { start: Size, end: Size }

// A run is enough frames in a row to be believed. This says whether one that passes the test begins
// at `start`.
pub fn is_run(sights: [Sight], start: Int, passes: fn(View) -> Bool) -> Bool {
  claim result
    == (0 <= start <= sights.size - 3 and every at in start..start + 3 { passes(sights[at].view) })

  0 <= start <= sights.size - frames_to_settle
    and sights[start..start + frames_to_settle].all(sight => passes(sight.view))
}

// The same, of a run that's just before `end`.
pub fn ends_run(sights: [Sight], end: Int, passes: fn(View) -> Bool) -> Bool {
  end >= frames_to_settle and is_run(sights, end - frames_to_settle, passes)
}

// Returns where the first run that passes the test begins, of those that are wholly in `span`.
pub fn first_run(sights: [Sight], span: Span, passes: fn(View) -> Bool) -> Size? {
  require span.end <= sights.size
  claim if result is some(at) {
    span.start <= at <= span.end - 3 and is_run(sights, at, passes)
  }

  claim every at in span.start..(result else span.end - 2) { not is_run(sights, at, passes) }

  for at in span.start..span.end - frames_to_settle + 1 {
    if is_run(sights, at, passes) { return at }
  }

  none
}

// The same, of the last.
pub fn last_run(sights: [Sight], span: Span, passes: fn(View) -> Bool) -> Size? {
  require span.end <= sights.size
  claim if result is some(at) {
    span.start <= at <= span.end - 3 and is_run(sights, at, passes)
  }

  claim every at in span.start..span.end - 2 {
    if is_run(sights, at, passes) { result is some(last) and at <= last }
  }

  for at in reverse span.start..span.end - frames_to_settle + 1 {
    if is_run(sights, at, passes) { return at }
  }

  none
}

// A swinging sack can pass through zero, so only a steady frame shows that the scale is empty.
pub fn is_empty(view: View) -> Bool {
  claim result == (view is :steady(reading) and -50 <= reading.gross <= 50)

  view is :steady(reading) and is_bare(reading.gross)
}

// Whether the frames just before `end` show that the scale has returned to empty.
pub fn has_emptied(sights: [Sight], end: Int) -> Bool {
  claim result
    == (3 <= end <= sights.size and every at in end - 3..end { is_empty(sights[at].view) })

  ends_run(sights, end, is_empty)
}
