// Decides what each load was: a weighing that counts, one to repeat, or just an empty sack.

import ./frames { Herder }
import ./loads { Load }
import ./timeline { Reading, Sight, View, bare_grams, frames_to_settle, has_emptied, is_empty }

// One sack may settle at weights that are up to this far apart.
const max_settling_grams = 100

pub data Weighing {
  position: Size,  // The first of the sights in which it settled.
  visit: Size,
  herder: Herder,
  reading: Reading,
}

// The weight of the cashmere. This is the only place where the empty sack is subtracted.
pub fn Weighing.grams(self) -> Int { @reading.gross - @reading.sack }

pub table Reason | text: Str {
  zeroed         | "the scale was zeroed while it wasn't empty; repeat all until it was put right"
  still_hanging  | "the stream ended before the scale returned to empty"
  unreadable     | "frames were lost or unreadable, and may hide a sack"
  below_zero     | "the scale settled below zero"
  never_settled  | "it never settled"
  weights_differ | "it settled at different weights without returning to empty"
  tag_changed    | "the herder's tag changed while it hung"
  no_tag         | "no herder's tag was read for it"
  no_empty_sack  | "no empty sack had been weighed"
  too_light      | "it weighed no more than the empty sack"
}

pub type Verdict = counted(Weighing) | repeat(Reason) | empty_sack(Int)

// Whether three frames in a row were steady at this weighing's reading, in its herder's turn.
pub spec fn was_seen(sights: [Sight], weighing: Weighing) -> Bool {
  weighing.position + 3 <= sights.size and every at in weighing.position..weighing.position + 3 {
    sights[at].view == :steady(weighing.reading)
      and sights[at].visit.number == weighing.visit
      and sights[at].visit.herder == weighing.herder
  }
}

// Returns each position in `part` that begins enough frames in a row that pass the test.
fn runs(sights: [Sight], part: Load, passes: fn(View) -> Bool) -> List<Size> {
  claim every at in result { part.start <= at and at + 3 <= part.end }

  var starts = List<Size>()
  for at in part.start..part.end - frames_to_settle + 1 {
    if sights[at..at + frames_to_settle].all(sight => passes(sight.view)) { starts.push(at) }
  }

  starts
}

type Settled { position: Size, reading: Reading }

fn settled_readings(sights: [Sight], part: Load) -> List<Settled> {
  claim every settled in result {
    part.start <= settled.position
      and settled.position + 3 <= part.end
      and every at in settled.position..settled.position + 3 {
        sights[at].view == :steady(settled.reading)
      }
  }

  var found = List<Settled>()
  for position in part.start..part.end - frames_to_settle + 1 {
    :steady(reading) = sights[position].view else continue
    if sights[position..position + frames_to_settle].all(sight => sight.view == :steady(reading)) {
      found.push(Settled { position, reading })
    }
  }

  found
}

fn is_one_weight(settled: [Settled]) -> Bool {
  weights = settled.map(each_one => Int(each_one.reading.gross))
  lightest = weights.min() else return true
  weights.all(weight => weight - lightest <= max_settling_grams)
}

// Leaves off the end of a load, where only the bare hook is coming to rest.
pub fn while_hanging(sights: [Sight], load: Load) -> Load {
  claim result.start == load.start and result.end <= load.end

  last = runs(sights, load, loads.may_be_loaded).last() else return load
  Load { start: load.start, end: last + frames_to_settle }
}

// If the load began as an empty sack, returns the last time that it settled as one. The scale only
// learns a new sack's weight after it has settled, so `sack` is what it showed once the load was
// off.
fn last_as_empty_sack(settled: [Settled], sack: Int) -> Settled? {
  last =
    try settled.find_last_where(each_one => (each_one.reading.gross - sack).abs() <= bare_grams)
  if is_one_weight(settled[..=last]) { settled[last] } else { none }
}

fn may_hold_cashmere(view: View, sack: Int) -> Bool {
  gross = view.gross() else return true
  gross > sack + bare_grams
}

// Weighs the sack that hung throughout `part`.
fn weigh(sights: [Sight], part: Load) -> Verdict {
  claim if result is :counted(weighing) {
    was_seen(sights, weighing)
      and part.start <= weighing.position
      and weighing.position + 3 <= part.end
      and 0 < weighing.reading.sack < weighing.reading.gross
  }

  settled = settled_readings(sights, part)
  last = settled.last() else return :repeat(:never_settled)
  if not is_one_weight(settled) { return :repeat(:weights_differ) }

  visit = sights[last.position].visit
  if sights[part.start..part.end].any(sight => sight.visit != visit) {
    return :repeat(:tag_changed)
  }

  herder = visit.herder else return :repeat(:no_tag)

  if last.reading.sack == 0 { return :repeat(:no_empty_sack) }
  if last.reading.gross <= last.reading.sack { return :repeat(:too_light) }
  :counted(Weighing { position: last.position, visit: visit.number, herder, reading: last.reading })
}

pub fn judge(sights: [Sight], load: Load) -> Verdict {
  claim if result is :counted(weighing) {
    was_seen(sights, weighing)
      and load.start <= weighing.position
      and weighing.position + 3 <= load.end
      and has_emptied(sights, load.end)
      and not load.is_zero_doubted
      and 0 < weighing.reading.sack < weighing.reading.gross
  }

  if load.is_zero_doubted { return :repeat(:zeroed) }
  if sights[load.start..load.end].any(sight => sight.view is :zeroing) { return :repeat(:zeroed) }

  // Such a gap may have held a return to empty, which would make this two sacks.
  hanging = while_hanging(sights, load)
  gaps = runs(sights, hanging, view => view is :unknown or is_empty(view))
  if not gaps.is_empty() { return :repeat(:unreadable) }
  if not has_emptied(sights, load.end) { return :repeat(:still_hanging) }

  settled = settled_readings(sights, hanging)
  if settled.any(each_one => each_one.reading.gross < -bare_grams) { return :repeat(:below_zero) }

  :steady(Reading { sack, .. }) = sights[load.end - 1].view else panic("an empty scale is steady")
  empty = last_as_empty_sack(settled, sack) else return weigh(sights, hanging)

  // The empty sack may have been filled where it hung.
  rest = Load { start: empty.position + frames_to_settle, end: hanging.end }
  filled_at = runs(sights, rest, view => may_hold_cashmere(view, sack)).first()
    else return :empty_sack(empty.reading.gross)
  weigh(sights, Load { start: filled_at, end: hanging.end })
}
