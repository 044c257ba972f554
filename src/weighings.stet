// Decides what each load was: a weighing that counts, one to repeat, or just an empty sack.

import ./frames { Herder, SackGrams }
import ./loads { Load }
import ./timeline {
  EmptyGrams, GrossGrams, Reading, Sight, Span, View, bare_grams, frames_to_settle, has_emptied,
  is_empty, is_run, runs,
}

// One sack may settle at weights that are up to this far apart.
const max_settling_grams = 100

pub data Weighing {
  position: Size,  // The first of the sights in which it settled.
  visit: Size,
  herder: Herder,
  reading: Reading,
}

// The weight of the cashmere. This is the only place where the empty sack is subtracted.
pub fn Weighing.grams(self) -> Int { @reading.gross - @reading.sack }

// A weighing whose weight is good, though the buyer may have to supply the rest.
pub data Draft {
  position: Size,
  visit: Size,
  gross: GrossGrams,
  herder: Herder?,    // This is none if its tag was at fault.
  sack: EmptyGrams?,  // This is none if its empty sack was.
}

pub table Reason | text: Str {
  zeroed         | "the scale was zeroed while it wasn't empty; repeat all until it was put right"
  still_hanging  | "the stream ended before the scale returned to empty"
  unreadable     | "frames were lost or unreadable, and may hide a sack"
  below_zero     | "the scale settled below zero"
  never_settled  | "it never settled"
  weights_differ | "it settled at different weights without returning to empty"
  tag_changed    | "the herder's tag changed while it hung"
  no_tag         | "no herder's tag was read for it"
  no_empty_sack  | "no empty sack had been weighed"
  too_light      | "it weighed no more than the empty sack"
  heavy_tare     | "the empty sack was over 2000 g"
}

pub fn Reason.may_have_weight(self) -> Bool {
  self is :tag_changed | :no_tag | :no_empty_sack | :heavy_tare
}

pub type Verdict = counted(Weighing) | repeat(Reason) | empty_sack(Int)

// Whether three frames in a row were steady at this weighing's reading, in its herder's turn.
pub spec fn was_seen(sights: [Sight], weighing: Weighing) -> Bool {
  weighing.position + 3 <= sights.size and every at in weighing.position..weighing.position + 3 {
    sights[at].view == :steady(weighing.reading)
      and sights[at].visit.number == weighing.visit
      and sights[at].visit.herder == weighing.herder
  }
}

// The same of a draft's weight, and of its herder and its empty sack if it has them.
pub spec fn Draft.was_seen(self, sights: [Sight]) -> Bool {
  @position + 3 <= sights.size and every at in @position..@position + 3 {
    sights[at].view is :steady(reading)
      and reading.gross == @gross
      and (if @sack is some(sack) { sack == reading.sack and sack < @gross })
      and (@herder is none or sights[at].visit.herder == @herder)
  }
}

// Whether three frames in a row, from `at` on, were steady at the same reading.
spec fn settles_at(sights: [Sight], at: Int) -> Bool {
  0 <= at <= sights.size - 3
    and sights[at].view is :steady(_)
    and sights[at + 1].view == sights[at].view
    and sights[at + 2].view == sights[at].view
}

spec fn settles_loaded_at(sights: [Sight], at: Int) -> Bool {
  settles_at(sights, at) and not is_empty(sights[at].view)
}

spec fn reading_at(sights: [Sight], at: Int) -> Reading {
  if sights.get(at)?.view is some(:steady(reading)) {
    reading
  } else {
    Reading { gross: 0, sack: 0 }
  }
}

spec fn may_hide_emptying(sights: [Sight], start: Int) -> Bool {
  0 <= start <= sights.size - 3
    and every at in start..start + 3 { sights[at].view is :unknown or is_empty(sights[at].view) }
}

// Whether the weights that a load settled at, from `start` to `end`, were all within 100 g.
spec fn stayed_at_one_weight(sights: [Sight], start: Int, end: Int) -> Bool {
  every one in start..end {
    every other in start..end {
      if settles_loaded_at(sights, one) and settles_loaded_at(sights, other) {
        reading_at(sights, one).gross - reading_at(sights, other).gross <= 100
      }
    }
  }
}

// An empty sack last settles within 50 g of `sack`, and may have settled 100 g from there before.
spec fn held_no_cashmere(sights: [Sight], start: Int, end: Int, sack: Int) -> Bool {
  every at in start..end {
    if settles_loaded_at(sights, at) { reading_at(sights, at).gross <= sack + 150 }
  }
}

// Whether three frames in a row were each lost, or steady with cashmere on the hook and more than
// 100 g from `gross`. They needn't be alike.
spec fn may_show_other_weight(
  sights: [Sight],
  start: Int,
  end: Int,
  gross: Int,
  sack: Int,
) -> Bool {
  any first in start..end - 2 {
    0 <= first <= sights.size - 3 and every at in first..first + 3 {
      match sights[at].view {
        :steady(reading) =>
          reading.gross > sack + 150 and not (-100 <= reading.gross - gross <= 100)
        :unknown => true
        :moving(_) | :zeroing => false
      }
    }
  }
}

// Whether this is the last weight that a load settled at, and all were alike once it was filled.
// That goes by the figure that it last settled with, which is the one that's subtracted from it.
spec fn is_final_weight(sights: [Sight], start: Int, end: Int, position: Int) -> Bool {
  last = reading_at(sights, position)
  sack = if last.sack <= 2_000 { last.sack } else { 0 }
  (every at in position + 1..end { not settles_loaded_at(sights, at) })
    and not may_show_other_weight(sights, start, end, last.gross, sack)
    and any filled_at in start..=position {
      held_no_cashmere(sights, start, filled_at, sack)
        and stayed_at_one_weight(sights, filled_at, position + 1)
    }
}

// Whether this is the last weight that its sack settled at between two returns to empty.
pub spec fn is_last_settled(sights: [Sight], position: Int) -> Bool {
  any start in 0..=position {
    any end in position + 3..=sights.size {
      loads.is_fresh_start(sights, start)
        and has_emptied(sights, end)
        and is_final_weight(sights, start, end, position)
    }
  }
}

// Whether tare was pressed under a load that last settled at `gross`, and was off by `end`.
spec fn is_taken_as_tare(sights: [Sight], end: Int, gross: Int) -> Bool {
  -50 <= gross - reading_at(sights, end - 1).sack <= 50
}

// Whether a load that last settled at `position` was an empty sack of `grams`, and never hung
// steady with cashmere.
spec fn is_empty_sack(sights: [Sight], load: Load, position: Int, grams: Int) -> Bool {
  gross = reading_at(sights, position).gross
  shown_at = if is_taken_as_tare(sights, load.end, gross) { load.end - 1 } else { position }
  sack = reading_at(sights, shown_at).sack
  settles_at(sights, position)
    and (every at in position + 1..load.end { not settles_loaded_at(sights, at) })
    and -50 <= grams - sack <= 50
    and sack <= 2_000
    and not may_show_other_weight(sights, load.start, load.end, grams, sack)
}

// Whether there's no reason to repeat a sack that hung from `start`, last settled as `weighing`,
// and was off the hook for the three frames before `end`, unless its empty sack is too heavy.
pub spec fn is_faultless(sights: [Sight], start: Int, end: Int, weighing: Weighing) -> Bool {
  off = end - 3
  0 <= start <= weighing.position
    and weighing.position + 3 <= off
    and end <= sights.size
    and has_emptied(sights, end)
    and was_seen(sights, weighing)
    and weighing.reading.sack > 0
    and weighing.reading.gross > weighing.reading.sack + 50
    and not is_taken_as_tare(sights, end, weighing.reading.gross)
    and stayed_at_one_weight(sights, start, off)
    and not may_show_other_weight(sights, start, end, weighing.reading.gross, weighing.reading.sack)
    and every at in start..off {
      sights[at].visit == sights[weighing.position].visit
        and sights[at].view is not :zeroing
        and not may_hide_emptying(sights, at)
        and if settles_loaded_at(sights, at) {
          at <= weighing.position and reading_at(sights, at).gross > weighing.reading.sack + 50
        }
    }
}

// Nothing settles between a return to empty and the start of the next load.
pub proof fn final_weight_is_last(sights: [Sight], load: Load, position: Int) {
  require load.start <= position, position + 3 <= load.end
  require loads.is_first_hung(sights, load.start), has_emptied(sights, load.end)
  require is_final_weight(sights, load.start, load.end, position)
  claim is_last_settled(sights, position)

  prove every start in 0..=load.start {
    if every at in start..load.start { not loads.hangs_at(sights, at) } {
      is_final_weight(sights, start, load.end, position)
    }
  }
}

type Settled { position: Size, reading: Reading }

fn settled_readings(sights: [Sight], part: Span) -> List<Settled> {
  require part.end <= sights.size
  claim every settled in result {
    part.start <= settled.position
      and settled.position + 3 <= part.end
      and every at in settled.position..settled.position + 3 {
        sights[at].view == :steady(settled.reading)
      }
  }

  claim every at in part.start..part.end - 2 {
    if settles_at(sights, at) {
      any settled in result { settled.position == at }
    }
  }

  claim every later in 0..result.size {
    every earlier in 0..later { result[earlier].position < result[later].position }
  }

  claim every at in part.start..part.end - 2 {
    if settles_at(sights, at) {
      not result.is_empty() and at <= result[result.size - 1].position
    }
  }

  var found = List<Settled>()
  for position in part.start..part.end - frames_to_settle + 1 {
    :steady(reading) = sights[position].view else continue
    if is_run(sights, position, view => view == :steady(reading)) {
      found.push(Settled { position, reading })
    }
  }

  found
}

fn is_one_weight(settled: [Settled]) -> Bool {
  claim result == every one in settled {
    every other in settled { one.reading.gross - other.reading.gross <= 100 }
  }

  weights = settled.map(each_one => Int(each_one.reading.gross))
  lightest = weights.min() else return true
  weights.all(weight => weight - lightest <= max_settling_grams)
}

// Leaves off the end of a load, where only the bare hook is coming to rest.
pub fn while_hanging(sights: [Sight], load: Load) -> Span {
  require load.end <= sights.size
  claim result.start == load.start and result.end <= load.end
  claim every at in max(load.start, result.end - 2)..load.end - 2 {
    not settles_loaded_at(sights, at)
  }

  claim if has_emptied(sights, load.end) {
    every at in load.start..load.end - 2 {
      if settles_loaded_at(sights, at) { result.end <= load.end - 3 }
    }
  }

  last = runs(sights, load.span(), loads.may_be_loaded).last() else return load.span()
  Span { start: load.start, end: last + frames_to_settle }
}

// The figure for the empty sack that a load is judged by, given the reading that it last settled
// at. The scale only learns a new sack's weight after it has settled, so a later figure is used if
// it's this load's own weight.
fn judging_figure(sights: [Sight], load: Load, last: Reading) -> SackGrams {
  :steady(once_off) = sights[load.end - 1].view else panic("an empty scale is steady")
  if (last.gross - once_off.sack).abs() <= bare_grams { once_off.sack } else { last.sack }
}

// If the load began as an empty sack, returns the last time that it settled as one.
fn last_as_empty_sack(settled: [Settled], sack: Int) -> Settled? {
  last =
    try settled.find_last_where(each_one => (each_one.reading.gross - sack).abs() <= bare_grams)
  if is_one_weight(settled[..=last]) { settled[last] } else { none }
}

fn may_hold_cashmere(view: View, sack: Int) -> Bool {
  gross = view.gross() else return true
  gross > sack + bare_grams
}

// A load may begin as an empty sack, and then be filled where it hangs.
type Stage { span: Span, is_empty_sack: Bool }

fn last_stage(sights: [Sight], hanging: Span, settled: [Settled], sack: Int) -> Stage {
  empty = last_as_empty_sack(settled, sack)
    else return Stage { span: hanging, is_empty_sack: false }
  rest = Span { start: empty.position + frames_to_settle, end: hanging.end }
  filled_at = runs(sights, rest, view => may_hold_cashmere(view, sack)).first()
    else return Stage { span: Span { start: hanging.start, end: rest.start }, is_empty_sack: true }
  Stage { span: Span { start: filled_at, end: hanging.end }, is_empty_sack: false }
}

// A weight whose last digit flickers never settles, but it isn't part of a swing either. One that
// the sack could have had before it was filled doesn't count as another.
fn may_be_other_weight(view: View, gross: Int, sack: Int) -> Bool {
  :steady(reading) = view else return view is :unknown
  reading.gross > sack + bare_grams + max_settling_grams
    and (reading.gross - gross).abs() > max_settling_grams
}

fn may_have_other_weight(sights: [Sight], load: Load, gross: Int, sack: Int) -> Bool {
  require load.end <= sights.size
  claim result == may_show_other_weight(sights, load.start, load.end, gross, sack)

  not runs(sights, load.span(), view => may_be_other_weight(view, gross, sack)).is_empty()
}

// What a load held in its last stage.
data Findings {
  last: Settled,
  figure: SackGrams,  // The figure that it's judged by.
  is_empty_sack: Bool,
  is_one_weight: Bool,
  may_have_other_weight: Bool,
  has_tag_changed: Bool,
}

// Returns none if the load never settled, or was filled and then never settled.
fn examine(sights: [Sight], load: Load, ignores_heavy_figure: Bool) -> Findings? {
  require load.end <= sights.size
  proved require has_emptied(sights, load.end)

  hanging = while_hanging(sights, load)
  all_settled = settled_readings(sights, hanging)
  shown = judging_figure(sights, load, (try all_settled.last()).reading)
  figure = if ignores_heavy_figure and timeline.is_heavy_tare(shown) { 0 } else { shown }

  Stage { span, is_empty_sack } = last_stage(sights, hanging, all_settled, figure)
  settled = settled_readings(sights, span)
  last = try settled.last()
  visit = sights[last.position].visit
  Findings {
    last,
    figure,
    is_empty_sack,
    is_one_weight: is_one_weight(settled),
    may_have_other_weight: may_have_other_weight(sights, load, last.reading.gross, figure),
    has_tag_changed: sights[span.start..span.end].any(sight => sight.visit != visit),
  }
}

fn may_have_been_zeroed(sights: [Sight], load: Load) -> Bool {
  load.is_zero_doubted or sights[load.start..load.end].any(sight => sight.view is :zeroing)
}

// Whether a gap may have held a return to empty, which would make this two sacks.
fn may_have_emptied_unseen(sights: [Sight], load: Load) -> Bool {
  hanging = while_hanging(sights, load)
  not runs(sights, hanging, view => view is :unknown or is_empty(view)).is_empty()
}

fn settles_below_zero(sights: [Sight], load: Load) -> Bool {
  settled_readings(sights, load.span()).any(settled => settled.reading.gross < -bare_grams)
}

type Contents = empty_sack | too_light | cashmere(Herder)

// If a load has several faults, the first one here is its reason.
pub fn judge(sights: [Sight], load: Load) -> Verdict {
  require load.end <= sights.size
  claim if result is :counted(weighing) {
    was_seen(sights, weighing)
      and load.start <= weighing.position
      and weighing.position + 3 <= load.end
      and has_emptied(sights, load.end)
      and not load.is_zero_doubted
      and 0 < weighing.reading.sack <= 2_000
  }

  claim if result is :counted(weighing) {
    is_final_weight(sights, load.start, load.end, weighing.position)
  }

  claim if result is :repeat(reason) and reason.may_have_weight() { has_emptied(sights, load.end) }

  // No cashmere that hung steady is passed off as an empty sack.
  claim if result is :empty_sack(grams) {
    any position in load.start..load.end { is_empty_sack(sights, load, position, grams) }
  }

  // Nor is an empty sack paid as cashmere.
  claim if result is :counted(weighing) { weighing.reading.gross > weighing.reading.sack + 50 }

  claim every weighing: Weighing {
    if is_faultless(sights, load.start, load.end, weighing) and not load.is_zero_doubted {
      result
        == if weighing.reading.sack <= 2_000 { :counted(weighing) } else { :repeat(:heavy_tare) }
    }
  }

  if may_have_been_zeroed(sights, load) { return :repeat(:zeroed) }
  if may_have_emptied_unseen(sights, load) { return :repeat(:unreadable) }
  if not has_emptied(sights, load.end) { return :repeat(:still_hanging) }
  if settles_below_zero(sights, load) { return :repeat(:below_zero) }

  found = examine(sights, load, ignores_heavy_figure: false) else return :repeat(:never_settled)
  if not found.is_one_weight { return :repeat(:weights_differ) }

  Settled { position, reading } = found.last
  visit = sights[position].visit
  contents: Contents = if found.is_empty_sack {
    :empty_sack
  } else {
    if found.has_tag_changed { return :repeat(:tag_changed) }
    herder = visit.herder else return :repeat(:no_tag)
    if found.figure == 0 { return :repeat(:no_empty_sack) }
    if reading.gross <= found.figure { :too_light } else { :cashmere(herder) }
  }

  if found.may_have_other_weight and contents is not :too_light { return :repeat(:weights_differ) }
  if timeline.is_heavy_tare(found.figure) { return :repeat(:heavy_tare) }
  match contents {
    :empty_sack => :empty_sack(reading.gross)
    :too_light => :repeat(:too_light)
    :cashmere(herder) => :counted(Weighing { position, visit: visit.number, herder, reading })
  }
}

// What can be kept of a load that `judge` refused for this reason. It's none unless only the tag
// and the empty sack are at fault. A figure that no empty sack could weigh is taken as none, so it
// doesn't excuse an earlier weight as the sack's before it was filled.
pub fn salvage(sights: [Sight], load: Load, reason: Reason) -> Draft? {
  require load.end <= sights.size
  proved require if reason.may_have_weight() { has_emptied(sights, load.end) }
  claim if result is some(draft) {
    reason is :tag_changed | :no_tag | :no_empty_sack | :heavy_tare
      and draft.was_seen(sights)
      and load.start <= draft.position
      and draft.position + 3 <= load.end
  }

  claim if result is some(draft) {
    is_final_weight(sights, load.start, load.end, draft.position)
  }

  if not reason.may_have_weight() { return none }
  found = try examine(sights, load, ignores_heavy_figure: true)
  if found.is_empty_sack or not found.is_one_weight or found.may_have_other_weight { return none }

  Settled { position, reading } = found.last
  sack = EmptyGrams.of(reading.sack)
  if sack is some(grams) and reading.gross <= grams { return none }

  visit = sights[position].visit
  Draft {
    position,
    visit: visit.number,
    gross: reading.gross,
    herder: if found.has_tag_changed { none } else { visit.herder },
    sack: if reason is :heavy_tare { none } else { sack },
  }
}
