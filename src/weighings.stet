// Decides what each load was: a weighing that counts, one to repeat, or just an empty sack.

import ./findings {
  Settled, examine, is_empty_sack, is_faultless, is_final_weight, reading_at, while_hanging,
}
import ./frames { Herder }
import ./loads { Load }
import ./timeline { Reading, Sight, first_run, frames_to_settle, has_emptied, is_empty, is_run }
import ./weights { EmptyGrams, GrossGrams, is_below_zero }

pub data Weighing {
  position: Size,  // The first of the sights in which it settled.
  visit: Size,
  herder: Herder,
  gross: GrossGrams,
  sack: EmptyGrams,
}

// The weight of the cashmere. This is the only place where the empty sack is subtracted.
pub fn Weighing.grams(self) -> Int { @gross - @sack }

// A weighing whose weight is good, though the buyer may have to supply the rest.
pub data Draft {
  position: Size,
  visit: Size,
  gross: GrossGrams,
  herder: Herder?,    // This is none if its tag was at fault.
  sack: EmptyGrams?,  // This is none if its empty sack was.
}

pub table Reason | text: Str {
  zeroed         | "the scale was zeroed while it wasn't empty; repeat all until it was put right"
  still_hanging  | "the stream ended before the scale returned to empty"
  unreadable     | "frames were lost or unreadable, and may hide a sack"
  below_zero     | "the scale settled below zero"
  never_settled  | "it never settled"
  weights_differ | "it settled at different weights without returning to empty"
  tag_changed    | "the herder's tag changed while it hung"
  no_tag         | "no herder's tag was read for it"
  no_empty_sack  | "no empty sack had been weighed"
  too_light      | "it weighed no more than the empty sack"
  heavy_tare     | "the empty sack was over 2000 g"
}

pub fn Reason.may_have_weight(self) -> Bool {
  self is :tag_changed | :no_tag | :no_empty_sack | :heavy_tare
}

pub type Verdict = counted(Weighing) | repeat(Reason) | empty_sack(Int)

// Whether three frames in a row were steady at this weighing's weights, in its herder's turn.
pub spec fn was_seen(sights: [Sight], weighing: Weighing) -> Bool {
  weighing.position + 3 <= sights.size and every at in weighing.position..weighing.position + 3 {
    sights[at].view
        == :steady(Reading { gross: weighing.gross, figure: :empty_sack(weighing.sack) })
      and sights[at].visit.number == weighing.visit
      and sights[at].visit.herder == weighing.herder
  }
}

// The same of a draft's weight, and of its herder and its empty sack if it has them.
pub spec fn Draft.was_seen(self, sights: [Sight]) -> Bool {
  @position + 3 <= sights.size and every at in @position..@position + 3 {
    sights[at].view is :steady(reading)
      and reading.gross == @gross
      and (if @sack is some(sack) { reading.figure == :empty_sack(sack) and sack < @gross })
      and (@herder is none or sights[at].visit.herder == @herder)
  }
}

// Whether this is the last weight that its sack settled at between two returns to empty.
pub spec fn is_last_settled(sights: [Sight], position: Int) -> Bool {
  any start in 0..=position {
    any end in position + 3..=sights.size {
      loads.is_fresh_start(sights, start)
        and has_emptied(sights, end)
        and is_final_weight(sights, start, end, position)
    }
  }
}

// Nothing settles between a return to empty and the start of the next load.
pub proof fn final_weight_is_last(sights: [Sight], load: Load, position: Int) {
  require load.start <= position, position + 3 <= load.end
  require loads.is_first_hung(sights, load.start), has_emptied(sights, load.end)
  require is_final_weight(sights, load.start, load.end, position)
  claim is_last_settled(sights, position)

  prove every start in 0..=load.start {
    if every at in start..load.start { not loads.hangs_at(sights, at) } {
      is_final_weight(sights, start, load.end, position)
    }
  }
}

fn may_have_been_zeroed(sights: [Sight], load: Load) -> Bool {
  load.is_zero_doubted or sights[load.start..load.end].any(sight => sight.view is :zeroing)
}

// Whether a gap may have held a return to empty, which would make this two sacks.
fn may_have_emptied_unseen(sights: [Sight], load: Load) -> Bool {
  hanging = while_hanging(sights, load)
  first_run(sights, hanging, view => view is :unknown or is_empty(view)) is not none
}

fn settles_below_zero(sights: [Sight], load: Load) -> Bool {
  for at in load.start..load.end - frames_to_settle + 1 {
    :steady(reading) = sights[at].view else continue
    if is_below_zero(reading.gross) and is_run(sights, at, view => view == :steady(reading)) {
      return true
    }
  }

  false
}

type Contents = empty_sack | too_light | cashmere(Herder)

// If a load has several faults, the first one here is its reason.
pub fn judge(sights: [Sight], load: Load) -> Verdict {
  require load.end <= sights.size
  claim if result is :counted(weighing) {
    was_seen(sights, weighing)
      and load.start <= weighing.position
      and weighing.position + 3 <= load.end
      and has_emptied(sights, load.end)
      and not load.is_zero_doubted
      and 0 < weighing.sack <= 2_000
  }

  claim if result is :counted(weighing) {
    is_final_weight(sights, load.start, load.end, weighing.position)
  }

  claim if result is :repeat(reason) and reason.may_have_weight() { has_emptied(sights, load.end) }

  // No cashmere that hung steady is passed off as an empty sack.
  claim if result is :empty_sack(grams) {
    any position in load.start..load.end { is_empty_sack(sights, load, position, grams) }
  }

  // Nor is an empty sack paid as cashmere.
  claim if result is :counted(weighing) { weighing.gross > weighing.sack + 50 }

  claim every position: Size {
    if is_faultless(sights, load.start, load.end, position) and not load.is_zero_doubted {
      if reading_at(sights, position).figure.grams() <= 2_000 {
        result is :counted(weighing) and weighing.position == position
      } else {
        result == :repeat(:heavy_tare)
      }
    }
  }

  if may_have_been_zeroed(sights, load) { return :repeat(:zeroed) }
  if may_have_emptied_unseen(sights, load) { return :repeat(:unreadable) }
  if not has_emptied(sights, load.end) { return :repeat(:still_hanging) }
  if settles_below_zero(sights, load) { return :repeat(:below_zero) }

  found = examine(sights, load, ignores_heavy_figure: false) else return :repeat(:never_settled)
  if not found.is_one_weight { return :repeat(:weights_differ) }

  Settled { position, reading } = found.last
  visit = sights[position].visit
  contents: Contents = if found.is_empty_sack {
    :empty_sack
  } else {
    if found.has_tag_changed { return :repeat(:tag_changed) }
    herder = visit.herder else return :repeat(:no_tag)
    if reading.gross <= found.figure.grams() { :too_light } else { :cashmere(herder) }
  }

  if found.figure is :unset { return :repeat(:no_empty_sack) }

  // A load that's too light keeps that reason, whatever else it may have weighed.
  if found.may_have_other_weight and contents is not :too_light { return :repeat(:weights_differ) }
  sack = found.figure.usable() else return :repeat(:heavy_tare)
  match contents {
    :empty_sack => :empty_sack(reading.gross)
    :too_light => :repeat(:too_light)
    :cashmere(herder) =>
      :counted(Weighing { position, visit: visit.number, herder, gross: reading.gross, sack })
  }
}

// What can be kept of a load that `judge` refused for this reason. It's none unless only the tag
// and the empty sack are at fault. A figure that no empty sack could weigh is taken as none, so it
// doesn't excuse an earlier weight as the sack's before it was filled.
pub fn salvage(sights: [Sight], load: Load, reason: Reason) -> Draft? {
  require load.end <= sights.size
  proved require if reason.may_have_weight() { has_emptied(sights, load.end) }
  claim if result is some(draft) {
    reason is :tag_changed | :no_tag | :no_empty_sack | :heavy_tare
      and draft.was_seen(sights)
      and load.start <= draft.position
      and draft.position + 3 <= load.end
  }

  claim if result is some(draft) {
    is_final_weight(sights, load.start, load.end, draft.position)
  }

  if not reason.may_have_weight() { return none }
  found = try examine(sights, load, ignores_heavy_figure: true)
  if not found.is_full_at_one_weight() { return none }

  Settled { position, reading } = found.last
  sack = reading.figure.usable()
  if sack is some(grams) and reading.gross <= grams { return none }

  visit = sights[position].visit
  Draft {
    position,
    visit: visit.number,
    gross: reading.gross,
    herder: if found.has_tag_changed { none } else { visit.herder },
    sack: if reason is :heavy_tare { none } else { sack },
  }
}
