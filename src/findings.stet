// Finds out what a load held: the weight that it settled at, and anything that speaks against it.

import ./figures { Figure }
import ./loads { Load }
import ./timeline {
  Reading, Sight, Span, View, first_run, frames_to_settle, has_emptied, is_empty, is_run, last_run,
}
import ./weights { max_alike_grams }

// One sack may settle at weights that are up to this far apart.
const max_settling_grams = 100

// Whether three frames in a row, from `at` on, were steady at the same reading.
spec fn settles_at(sights: [Sight], at: Int) -> Bool {
  0 <= at <= sights.size - 3
    and sights[at].view is :steady(_)
    and sights[at + 1].view == sights[at].view
    and sights[at + 2].view == sights[at].view
}

spec fn settles_loaded_at(sights: [Sight], at: Int) -> Bool {
  settles_at(sights, at) and not is_empty(sights[at].view)
}

pub spec fn reading_at(sights: [Sight], at: Int) -> Reading {
  if sights.get(at)?.view is some(:steady(reading)) {
    reading
  } else {
    Reading { gross: 0, figure: :unset }
  }
}

// Whether the weights that a load settled at, from `start` to `end`, were all within 100 g.
spec fn stayed_at_one_weight(sights: [Sight], start: Int, end: Int) -> Bool {
  every one in start..end {
    every other in start..end {
      if settles_loaded_at(sights, one) and settles_loaded_at(sights, other) {
        reading_at(sights, one).gross - reading_at(sights, other).gross <= 100
      }
    }
  }
}

// An empty sack last settles within 50 g of `sack`, and may have settled 100 g from there before.
spec fn held_no_cashmere(sights: [Sight], start: Int, end: Int, sack: Int) -> Bool {
  every at in start..end {
    if settles_loaded_at(sights, at) { reading_at(sights, at).gross <= sack + 150 }
  }
}

// Whether three frames in a row were each lost, or steady with cashmere on the hook and more than
// 100 g from `gross`. They needn't be the same.
spec fn may_show_other_weight(
  sights: [Sight],
  start: Int,
  end: Int,
  gross: Int,
  sack: Int,
) -> Bool {
  any first in start..end - 2 {
    0 <= first <= sights.size - 3 and every at in first..first + 3 {
      match sights[at].view {
        :steady(reading) =>
          reading.gross > sack + 150 and not (-100 <= reading.gross - gross <= 100)
        :unknown => true
        :moving(_) | :zeroing => false
      }
    }
  }
}

// Whether this is the last weight that a load settled at, and its only one once it was filled.
// That goes by the figure that it last settled with, which is the one that's subtracted from it.
pub spec fn is_final_weight(sights: [Sight], start: Int, end: Int, position: Int) -> Bool {
  last = reading_at(sights, position)
  sack = if last.figure.grams() <= 2_000 { last.figure.grams() } else { 0 }
  (every at in position + 1..end { not settles_loaded_at(sights, at) })
    and not may_show_other_weight(sights, start, end, last.gross, sack)
    and any filled_at in start..=position {
      held_no_cashmere(sights, start, filled_at, sack)
        and stayed_at_one_weight(sights, filled_at, position + 1)
    }
}

// Whether tare was pressed under a load that last settled at `gross`, and was off by `end`.
spec fn is_taken_as_tare(sights: [Sight], end: Int, gross: Int) -> Bool {
  -50 <= gross - reading_at(sights, end - 1).figure.grams() <= 50
}

// Whether a load that last settled at `position` was an empty sack of `grams`, and never hung
// steady with cashmere.
pub spec fn is_empty_sack(sights: [Sight], load: Load, position: Int, grams: Int) -> Bool {
  gross = reading_at(sights, position).gross
  shown_at = if is_taken_as_tare(sights, load.end, gross) { load.end - 1 } else { position }
  sack = reading_at(sights, shown_at).figure.grams()
  settles_at(sights, position)
    and (every at in position + 1..load.end { not settles_loaded_at(sights, at) })
    and -50 <= grams - sack <= 50
    and sack <= 2_000
    and not may_show_other_weight(sights, load.start, load.end, grams, sack)
}

spec fn may_hide_emptying(sights: [Sight], start: Int) -> Bool {
  0 <= start <= sights.size - 3
    and every at in start..start + 3 { sights[at].view is :unknown or is_empty(sights[at].view) }
}

// Whether there's no reason to repeat a sack that hung from `start`, last settled at `position`,
// and was off the hook for the three frames before `end`, unless its empty sack is too heavy.
pub spec fn is_faultless(sights: [Sight], start: Int, end: Int, position: Int) -> Bool {
  off = end - 3
  gross = reading_at(sights, position).gross
  sack = reading_at(sights, position).figure.grams()
  0 <= start <= position
    and position + 3 <= off
    and end <= sights.size
    and has_emptied(sights, end)
    and settles_at(sights, position)
    and sights[position].visit.herder is not none
    and sack > 0
    and gross > sack + 50
    and not is_taken_as_tare(sights, end, gross)
    and stayed_at_one_weight(sights, start, off)
    and not may_show_other_weight(sights, start, end, gross, sack)
    and every at in start..off {
      sights[at].visit == sights[position].visit
        and sights[at].view is not :zeroing
        and not may_hide_emptying(sights, at)
        and if settles_loaded_at(sights, at) {
          at <= position and reading_at(sights, at).gross > sack + 50
        }
    }
}

pub data Settled { position: Size, reading: Reading }

spec fn has_settled(sights: [Sight], span: Span, settled: Settled) -> Bool {
  span.start <= settled.position
    and settled.position + 3 <= span.end <= sights.size
    and every at in settled.position..settled.position + 3 {
      sights[at].view == :steady(settled.reading)
    }
}

fn settled_readings(sights: [Sight], part: Span) -> List<Settled> {
  require part.end <= sights.size
  claim every settled in result { has_settled(sights, part, settled) }

  claim every at in part.start..part.end - 2 {
    if settles_at(sights, at) {
      any settled in result { settled.position == at }
    }
  }

  claim every later in 0..result.size {
    every earlier in 0..later { result[earlier].position < result[later].position }
  }

  claim every at in part.start..part.end - 2 {
    if settles_at(sights, at) {
      not result.is_empty() and at <= result[result.size - 1].position
    }
  }

  var found = List<Settled>()
  for position in part.start..part.end - frames_to_settle + 1 {
    :steady(reading) = sights[position].view else continue
    if is_run(sights, position, view => view == :steady(reading)) {
      found.push(Settled { position, reading })
    }
  }

  found
}

fn is_one_weight(settled: [Settled]) -> Bool {
  claim result == every one in settled {
    every other in settled { one.reading.gross - other.reading.gross <= 100 }
  }

  weights = settled.map(each_one => Int(each_one.reading.gross))
  lightest = weights.min() else return true
  weights.all(weight => weight - lightest <= max_settling_grams)
}

// Leaves off the end of a load, where only the bare hook is coming to rest.
pub fn while_hanging(sights: [Sight], load: Load) -> Span {
  require load.end <= sights.size
  claim result.start == load.start and result.end <= load.end
  claim every at in max(load.start, result.end - 2)..load.end - 2 {
    not settles_loaded_at(sights, at)
  }

  claim if has_emptied(sights, load.end) {
    every at in load.start..load.end - 2 {
      if settles_loaded_at(sights, at) { result.end <= load.end - 3 }
    }
  }

  last = last_run(sights, load.span(), loads.may_be_loaded) else return load.span()
  Span { start: load.start, end: last + frames_to_settle }
}

// The figure for the empty sack that a load is judged by, given the reading that it last settled
// at. The scale only learns a new sack's weight after it has settled, so a later figure is used if
// it's this load's own weight.
fn judging_figure(sights: [Sight], load: Load, last: Reading) -> Figure {
  :steady(once_off) = sights[load.end - 1].view else panic("an empty scale is steady")
  if once_off.figure.is_like(last.gross) { once_off.figure } else { last.figure }
}

// If the load began as an empty sack, returns the index of the last time that it settled as one.
fn last_as_empty_sack(settled: [Settled], figure: Figure) -> Size? {
  last = try settled.find_last_where(each_one => figure.is_like(each_one.reading.gross))
  if is_one_weight(settled[..=last]) { last } else { none }
}

fn may_hold_cashmere(view: View, figure: Figure) -> Bool {
  gross = view.gross() else return true
  gross > figure.grams() + max_alike_grams
}

// A load may begin as an empty sack, and then be filled where it hangs.
type Stage { span: Span, settled: [Settled], is_empty_sack: Bool = false }

fn last_stage(sights: [Sight], hanging: Span, settled: [Settled], figure: Figure) -> Stage {
  empty = last_as_empty_sack(settled, figure) else return Stage { span: hanging, settled }
  rest = Span { start: settled[empty].position + frames_to_settle, end: hanging.end }
  filled_at = first_run(sights, rest, view => may_hold_cashmere(view, figure)) else {
    span = Span { start: hanging.start, end: rest.start }
    return Stage { span, settled: settled[..=empty], is_empty_sack: true }
  }

  full = settled.find_where(each_one => each_one.position >= filled_at) else settled.size
  Stage { span: Span { start: filled_at, end: hanging.end }, settled: settled[full..] }
}

// A weight whose last digit flickers never settles, but it isn't part of a swing either. One that
// the sack could have had before it was filled doesn't count as another.
fn may_be_other_weight(view: View, gross: Int, figure: Figure) -> Bool {
  :steady(reading) = view else return view is :unknown
  reading.gross > figure.grams() + max_alike_grams + max_settling_grams
    and (reading.gross - gross).abs() > max_settling_grams
}

fn may_have_other_weight(sights: [Sight], load: Load, gross: Int, figure: Figure) -> Bool {
  require load.end <= sights.size
  claim result == may_show_other_weight(sights, load.start, load.end, gross, figure.grams())

  first_run(sights, load.span(), view => may_be_other_weight(view, gross, figure)) is not none
}

// What a load held in its last stage.
pub data Findings {
  last: Settled,
  figure: Figure,  // The figure that it's judged by.
  is_empty_sack: Bool,
  is_one_weight: Bool,
  may_have_other_weight: Bool,
  has_tag_changed: Bool,
}

pub fn Findings.is_full_at_one_weight(self) -> Bool {
  not @is_empty_sack and @is_one_weight and not @may_have_other_weight
}

// Returns none if the load never settled, or was filled and then never settled.
pub fn examine(sights: [Sight], load: Load, ignores_heavy_figure: Bool) -> Findings? {
  require load.end <= sights.size
  proved require has_emptied(sights, load.end)
  claim if result is some(found) { has_settled(sights, load.span(), found.last) }

  // The weight that's found is the one to pay.
  claim if result is some(found) and found.is_full_at_one_weight() {
    if ignores_heavy_figure or found.figure is not :too_heavy(_) {
      is_final_weight(sights, load.start, load.end, found.last.position)
    }
  }

  // A full sack at one weight wasn't taken as the tare, so it's judged by its own figure.
  claim if result is some(found) and not ignores_heavy_figure {
    found.is_empty_sack
      or not found.is_one_weight
      or (found.figure == found.last.reading.figure
        and not (-50 <= found.last.reading.gross - found.figure.grams() <= 50))
  }

  // What's found to be an empty sack is one, unless the findings say otherwise.
  claim if result is some(found) and not ignores_heavy_figure and found.is_empty_sack {
    found.may_have_other_weight
      or found.figure is :too_heavy(_)
      or any position in load.start..load.end {
        is_empty_sack(sights, load, position, found.last.reading.gross)
      }
  }

  // Nothing is found against a faultless sack.
  claim every position: Size {
    if is_faultless(sights, load.start, load.end, position) and not ignores_heavy_figure {
      result is some(found)
        and found.last.position == position
        and found.is_full_at_one_weight()
        and not found.has_tag_changed
    }
  }

  hanging = while_hanging(sights, load)
  all_settled = settled_readings(sights, hanging)
  prove every each_one in all_settled {
    settles_at(sights, each_one.position)
      and reading_at(sights, each_one.position) == each_one.reading
  }

  shown = judging_figure(sights, load, (try all_settled.last()).reading)
  figure: Figure = if ignores_heavy_figure and shown is :too_heavy(_) { :unset } else { shown }

  stage = last_stage(sights, hanging, all_settled, figure)
  last = try stage.settled.last()
  prove held_no_cashmere(sights, load.start, stage.span.start, figure.grams())
  prove if not stage.is_empty_sack { last == all_settled[all_settled.size - 1] }
  prove if is_one_weight(stage.settled) {
    stayed_at_one_weight(sights, stage.span.start, last.position + 1)
  }

  visit = sights[last.position].visit
  Findings {
    last,
    figure,
    is_empty_sack: stage.is_empty_sack,
    is_one_weight: is_one_weight(stage.settled),
    may_have_other_weight: may_have_other_weight(sights, load, last.reading.gross, figure),
    has_tag_changed: sights[stage.span.start..stage.span.end].any(sight => sight.visit != visit),
  }
}
