// Follows the scale's zero through the day. A scale that's zeroed under a sack looks empty, and
// has already taken that sack off every weight that it shows.

import ./frames { SackGrams }
import ./timeline { GrossGrams, Sight, View, bare_grams, frames_to_settle, has_emptied }

type Zero {
  hidden: Int = 0,  // How many grams have been zeroed away.
  last_shown: GrossGrams = 0,
  last_steady: GrossGrams = 0,
  sack: SackGrams = 0,
}

// What a zeroing would take away now. Pressing the button can make a load sway, and read light.
fn Zero.load(self) -> Int {
  if @last_shown > bare_grams { max(@last_shown, @last_steady) } else { @last_shown }
}

fn Zero.is_moved_by(self, view: View) -> Bool { view is :zeroing and @load().abs() > bare_grams }

fn Zero.see(edit self, view: View) {
  if @is_moved_by(view) or (view is :zeroing and @may_hide_sack()) {
    @hidden += @load()

    // Nothing weighs less than a bare hook, so a zero that's moved down that far is the true one.
    if @hidden <= bare_grams { @hidden = 0 }
  }

  match view {
    :steady(reading) => {
      // An empty sack that's weighed on top of this zero isn't part of it.
      was_weighed = @last_steady > bare_grams and (@last_steady - reading.sack).abs() <= bare_grams
      if reading.sack != @sack and was_weighed { @hidden = 0 }

      @last_shown = reading.gross
      @last_steady = reading.gross
      @sack = reading.sack
    }
    :moving(gross) => @last_shown = gross else @last_shown
    :zeroing => {
      @last_shown = 0
      @last_steady = 0
    }
    :unknown => {}
  }
}

// Anything lighter than the empty sack is taken to be the scale's drift.
fn Zero.may_hide_sack(self) -> Bool { @hidden > 0 and @sack > 0 and @hidden >= @sack - bare_grams }

// Whether enough frames in a row, ending with the one at `at`, pass the test.
fn ends_run(sights: [Sight], at: Size, passes: fn(View) -> Bool) -> Bool {
  at + 1 >= frames_to_settle
    and sights[at + 1 - frames_to_settle..=at].all(sight => passes(sight.view))
}

// Whether a load could have been zeroed away here without any frame showing it.
fn may_be_blind_zeroing(sights: [Sight], at: Size) -> Bool {
  if sights[at].view is not :zeroing { return ends_run(sights, at, view => view is :unknown) }
  is_first_mark = at == 0 or sights[at - 1].view is not :zeroing
  is_first_mark and not has_emptied(sights, at)
}

fn is_below_zero(view: View) -> Bool { view is :steady(reading) and reading.gross < -bare_grams }

fn lacks_empty_sack(view: View) -> Bool {
  view is :steady(reading) and (reading.gross + reading.sack).abs() <= bare_grams
}

// A zero that may yet turn out to be false.
type Suspect { since: Size, was_seen_loaded: Bool, is_false: Bool = false }

// When what was zeroed away comes off, the scale reads below zero. If no load was seen, that's
// likelier to be drift or a lifted hook, unless it's just the empty sack's weight.
fn Suspect.is_found_out(self, sights: [Sight], at: Size) -> Bool {
  is_below_zero(sights[at].view) and (@was_seen_loaded or ends_run(sights, at, lacks_empty_sack))
}

// Says for each sight whether the scale's zero can't be trusted there.
pub fn find_doubted(sights: [Sight]) -> List<Bool> {
  var doubted = List<Bool>(), zero = Zero {}, suspect: Suspect? = none
  for at, sight in sights {
    is_moved = zero.is_moved_by(sight.view)
    if is_moved or (suspect is none and may_be_blind_zeroing(sights, at)) {
      suspect = Suspect { since: at, was_seen_loaded: is_moved and zero.load() > 0 }
    }

    if edit suspect is some(open) and not open.is_false and open.is_found_out(sights, at) {
      open.is_false = true
      for earlier in open.since..at { doubted[earlier] = true }
    }

    zero.see(sight.view)
    doubted.push(is_moved or zero.may_hide_sack() or suspect?.is_false == true)
  }

  doubted
}
