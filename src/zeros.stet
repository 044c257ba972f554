// Follows the scale's zero through the day. A scale that's zeroed under a sack looks empty, and
// has already taken that sack off every weight that it shows.

import ./frames { SackGrams }
import ./timeline { GrossGrams, Sight, View, bare_grams }

type Zero {
  hidden: Int = 0,  // How many grams have been zeroed away.
  last_shown: GrossGrams = 0,
  last_steady: GrossGrams = 0,
  sack: SackGrams = 0,
}

// What a zeroing would take away now. Pressing the button can make a load sway, and read light.
fn Zero.load(self) -> Int {
  if @last_shown > bare_grams { max(@last_shown, @last_steady) } else { @last_shown }
}

fn Zero.is_moved_by(self, view: View) -> Bool { view is :zeroing and @load().abs() > bare_grams }

fn Zero.see(edit self, view: View) {
  // Nothing weighs less than a bare hook, so a zero that's moved down that far is the true one.
  if @is_moved_by(view) {
    @hidden += @load()
    if @hidden <= bare_grams { @hidden = 0 }
  }

  match view {
    :steady(reading) => {
      // An empty sack that's weighed on top of this zero isn't part of it.
      was_weighed = @last_steady > bare_grams and (@last_steady - reading.sack).abs() <= bare_grams
      if reading.sack != @sack and was_weighed { @hidden = 0 }

      @last_shown = reading.gross
      @last_steady = reading.gross
      @sack = reading.sack
    }
    :moving(gross) => @last_shown = gross else @last_shown
    :zeroing => {
      @last_shown = 0
      @last_steady = 0
    }
    :unknown => {}
  }
}

// Anything lighter than the empty sack is taken to be the scale's drift.
fn Zero.may_hide_sack(self) -> Bool { @hidden > 0 and @sack > 0 and @hidden >= @sack - bare_grams }

// Says for each sight whether the scale's zero can't be trusted there.
pub fn find_doubted(sights: [Sight]) -> List<Bool> {
  var doubted = List<Bool>(), zero = Zero {}
  for sight in sights {
    is_moved = zero.is_moved_by(sight.view)
    zero.see(sight.view)
    doubted.push(is_moved or zero.may_hide_sack())
  }

  doubted
}
