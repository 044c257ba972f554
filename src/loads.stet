// Divides the day into loads. A load lasts from when something is hung on the hook until the scale
// has returned to empty, and is at most one sack.

import ./timeline { Sight, View, bare_grams, frames_to_settle }
import ./zeros

// Zeroing away no more than this corrects the scale's drift, and can't hide a sack.
const max_drift_grams = 200

// The sights from `start` up to, but not including, `end`.
pub data Load { start: Size, end: Size, is_zero_doubted: Bool = false }

// A swinging sack can pass through zero, so only a steady frame shows that the scale is empty.
pub fn is_empty(view: View) -> Bool {
  claim result == (view is :steady(reading) and -50 <= reading.gross <= 50)

  view is :steady(reading) and reading.gross.abs() <= bare_grams
}

// A frame that can't be read may be hiding a sack.
pub fn may_be_loaded(view: View) -> Bool {
  gross = view.gross() else return view is not :zeroing
  gross.abs() > bare_grams
}

// Whether the frames just before `end` show that the scale has returned to empty.
pub fn has_emptied(sights: [Sight], end: Int) -> Bool {
  claim result
    == (3 <= end <= sights.size and every at in end - 3..end { is_empty(sights[at].view) })

  frames_to_settle <= end <= sights.size
    and sights[end - frames_to_settle..end].all(sight => is_empty(sight.view))
}

// A shorter disturbance is a knock on the hook, or a half-updated digit.
fn begins_load(sights: [Sight], start: Size) -> Bool {
  start + frames_to_settle <= sights.size
    and sights[start..start + frames_to_settle].all(sight => may_be_loaded(sight.view))
}

// A scale that's zeroed under a load looks empty, until the load comes off and it reads that much
// below zero. Returns when that happens, or none if it doesn't before the zero is moved again.
fn end_of_false_zero(sights: [Sight], zeroed_at: Size, hidden_grams: Int) -> Size? {
  claim if result is some(at) { zeroed_at < at < sights.size }

  if hidden_grams <= max_drift_grams { return none }
  var latest_gross = 0
  for at in zeroed_at + 1..sights.size {
    view = sights[at].view
    if view.gross() is some(gross) { latest_gross = gross }
    if view is :zeroing and latest_gross.abs() > bare_grams { break }
    if view is :steady(reading) and (reading.gross + hidden_grams).abs() <= bare_grams { return at }
  }

  none
}

fn end_of_load(sights: [Sight], doubted: [Bool], start: Size) -> Size {
  require start < sights.size
  claim start < result <= sights.size
  claim result == sights.size or has_emptied(sights, result)

  var at = start, latest_gross = 0
  while at < sights.size {
    view = sights[at].view
    if view.gross() is some(gross) { latest_gross = gross }
    if view is :zeroing {
      hidden_grams = replace(edit latest_gross, 0)
      if end_of_false_zero(sights, at, hidden_grams) is some(unloaded_at) {
        at = unloaded_at
        continue
      }
    }

    at += 1
    if has_emptied(sights, at) and not doubted[at - 1] { break }
  }

  at
}

pub fn find_loads(sights: [Sight]) -> List<Load> {
  claim every load in result { load.start < load.end <= sights.size }

  // No frame is in two loads.
  claim every later in 0..result.size {
    every earlier in 0..later { result[earlier].end <= result[later].start }
  }

  doubted = zeros.find_doubted(sights)
  var loads = List<Load>(), at: Size = 0
  while at < sights.size {
    if doubted[at] or begins_load(sights, at) {
      end = end_of_load(sights, doubted, at)
      loads.push(Load { start: at, end, is_zero_doubted: doubted[at..end].has(true) })
      at = end
    } else {
      at += 1
    }
  }

  loads
}
