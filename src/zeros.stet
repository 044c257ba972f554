// Follows the scale's zero through the day. A scale that's zeroed under a sack looks empty, and
// has already taken that sack off every weight that it shows.

import ./figures { Figure }
import ./timeline { Reading, Sight, View, ends_run, has_emptied }
import ./weights { GrossGrams, are_alike, is_bare, is_below_zero, max_alike_grams, max_bare_grams }

// Lifting the hook can't take the scale further below zero than this.
const max_hook_grams = 1_000

// Each of these spec functions describes the scale after the first `seen` sights.

spec fn shown_after(sights: [Sight], seen: Int) -> Int {
  sight = sights.get(seen - 1) else return 0
  match sight.view {
    :steady(reading) | :moving(some(reading)) => reading.gross
    :zeroing => 0
    else => shown_after(sights, seen - 1)
  }
}

spec fn steady_after(sights: [Sight], seen: Int) -> Int {
  sight = sights.get(seen - 1) else return 0
  match sight.view {
    :steady(reading) => reading.gross
    :zeroing => 0
    else => steady_after(sights, seen - 1)
  }
}

spec fn sack_after(sights: [Sight], seen: Int) -> Int {
  sight = sights.get(seen - 1) else return 0
  if sight.view is :steady(reading) { reading.figure.grams() } else { sack_after(sights, seen - 1) }
}

// Whether so many zeroed grams could hold an empty sack of this weight.
pub spec fn could_be_sack(grams: Int, sack: Int) -> Bool {
  grams > 50 and sack > 0 and grams >= sack - 50
}

// The empty sack that the zero is judged by.
spec fn judging_sack_after(sights: [Sight], seen: Int) -> Int {
  sight = sights.get(seen - 1) else return 0
  earlier = judging_sack_after(sights, seen - 1)
  :steady(reading) = sight.view else return earlier
  is_doubted = could_be_sack(zeroed_away(sights, seen - 1), earlier)
  if is_doubted and reading.figure.grams() > 2_000 { earlier } else { reading.figure.grams() }
}

// How many grams have been zeroed away, as NOTES.md adds them up.
pub spec fn zeroed_away(sights: [Sight], seen: Int) -> Int {
  claim result == 0 or result > 50

  sight = sights.get(seen - 1) else return 0
  earlier = zeroed_away(sights, seen - 1)
  shown = shown_after(sights, seen - 1)
  steady = steady_after(sights, seen - 1)
  sack = sack_after(sights, seen - 1)
  is_doubted = could_be_sack(earlier, judging_sack_after(sights, seen - 1))
  match sight.view {
    :zeroing if shown < -50 or shown > 50 or is_doubted => {
      total = earlier + if shown > 50 { max(shown, steady) } else { shown }
      if total > 50 { total } else { 0 }
    }
    :steady(reading) if reading.figure.grams() != sack and reading.figure.grams() <= 2_000 => {
      was_weighed = steady > 50 and -50 <= steady - reading.figure.grams() <= 50
      if was_weighed { 0 } else { earlier }
    }
    else => earlier
  }
}

// Whether the sight at `at` was measured from a zero that could hold the empty sack.
pub spec fn hides_sack(sights: [Sight], at: Int) -> Bool {
  could_be_sack(zeroed_away(sights, at + 1), judging_sack_after(sights, at + 1))
}

// Whether the scale's figure changed at `at` to that of an empty sack which was hanging steady.
pub spec fn weighs_sack_afresh(sights: [Sight], at: Int) -> Bool {
  earlier = steady_after(sights, at)
  sights.get(at)?.view is some(:steady(reading))
    and reading.figure.grams() != sack_after(sights, at)
    and reading.figure.grams() <= 2_000
    and (earlier > 50 and -50 <= earlier - reading.figure.grams() <= 50)
    and (reading.gross > 50 and -50 <= reading.gross - reading.figure.grams() <= 50)
}

// How many times the scale has been zeroed when it didn't show a bare hook, or an empty sack has
// been weighed afresh.
spec fn restarts_after(sights: [Sight], seen: Int) -> Int {
  sight = sights.get(seen - 1) else return 0
  is_move = sight.view is :zeroing and not (-50 <= shown_after(sights, seen - 1) <= 50)
  restarts_after(sights, seen - 1)
    + if is_move or weighs_sack_afresh(sights, seen - 1) { 1 } else { 0 }
}

// Whether the zero at `at` hides no sack, and the scale was never steady more than 50 g below it
// between the restarts on either side.
pub spec fn is_sound(sights: [Sight], at: Int) -> Bool {
  0 <= at < sights.size
    and sights[at].view is not :zeroing
    and not hides_sack(sights, at)
    and every other in 0..sights.size {
      if sights[other].view is :steady(reading) and reading.gross < -50 {
        restarts_after(sights, other + 1) != restarts_after(sights, at + 1)
      }
    }
}

// Whether a steady frame has neither a new zero, nor a new figure that an empty sack could weigh.
spec fn brings_no_remedy(sights: [Sight], at: Int) -> Bool {
  0 < at < sights.size
    and sights[at - 1].view is not :zeroing
    and sights[at].view is :steady(reading)
    and (reading.figure.grams() == sack_after(sights, at) or reading.figure.grams() > 2_000)
}

// Zeroing a scale that's empty never hides anything.
pub proof fn bare_zeroings_hide_nothing(sights: [Sight], seen: Int) {
  require 0 <= seen <= sights.size
  require every at in 1..sights.size {
    if sights[at].view is :zeroing {
      sights[at - 1].view is :zeroing or timeline.is_empty(sights[at - 1].view)
    }
  }

  claim zeroed_away(sights, seen) == 0

  if seen > 0 { bare_zeroings_hide_nothing(sights, seen - 1) }
}

// Whether the scale is never zeroed from `start` on, or steady more than 50 g below zero.
pub spec fn is_untroubled_from(sights: [Sight], start: Int) -> Bool {
  0 <= start and every at in start..sights.size {
    sights[at].view is not :zeroing
      and if sights[at].view is :steady(reading) { reading.gross >= -50 }
  }
}

// Weighing an empty sack afresh ends any doubt, whatever came before it.
pub proof fn fresh_sack_ends_doubt(sights: [Sight], weighed_at: Int, end: Int) {
  require weighs_sack_afresh(sights, weighed_at), is_untroubled_from(sights, weighed_at)
  require weighed_at < end <= sights.size
  claim zeroed_away(sights, end) == 0
  claim restarts_after(sights, end) > restarts_after(sights, weighed_at)
  claim every at in weighed_at..end { is_sound(sights, at) }

  if end > weighed_at + 1 { fresh_sack_ends_doubt(sights, weighed_at, end - 1) }
}

// What was really on the hook at the latest zeroing. `hook` has the true load at each sight.
spec fn true_zero(sights: [Sight], hook: [Int], seen: Int) -> Int {
  sight = sights.get(seen - 1) else return 0
  if sight.view is :zeroing { hook.get(seen - 1) else 0 } else { true_zero(sights, hook, seen - 1) }
}

// Whether these are the sights of a scale that doesn't drift, when every load is in a sack of the
// weight that it knows. Zero may be pressed under any load, once a steady frame has shown it.
pub spec fn is_true_scale(sights: [Sight], hook: [Int], sack: Int) -> Bool {
  sack > 50 and hook.size == sights.size and every at in 0..sights.size {
    (hook[at] == 0 or hook[at] >= sack) and match sights[at].view {
      :steady(reading) =>
        reading.figure.grams() == sack and reading.gross == hook[at] - true_zero(sights, hook, at)
      :zeroing =>
        at > 0 and sights[at - 1].view is :steady(_) | :zeroing and hook[at] == hook[at - 1]
      :moving(_) | :unknown => true
    }
  }
}

proof fn follows_true_zero(sights: [Sight], hook: [Int], sack: Int, seen: Int) {
  require is_true_scale(sights, hook, sack), 0 <= seen <= sights.size
  claim zeroed_away(sights, seen) == true_zero(sights, hook, seen)
  claim zeroed_away(sights, seen) == 0
    or (zeroed_away(sights, seen) >= sack and sack_after(sights, seen) == sack)
  claim judging_sack_after(sights, seen) == sack_after(sights, seen)

  if seen > 0 { follows_true_zero(sights, hook, sack, seen - 1) }
}

pub proof fn reads_true_loads(sights: [Sight], hook: [Int], sack: Int) {
  require is_true_scale(sights, hook, sack)
  claim every at in 0..sights.size {
    if sights[at].view is :steady(reading) and not hides_sack(sights, at) {
      reading.gross == hook[at] and reading.figure.grams() == sack
    }
  } by {
    follows_true_zero(sights, hook, sack, at + 1)
  }
}

type Zero {
  hidden: Int = 0,  // How many grams have been zeroed away.
  last_shown: GrossGrams = 0,
  last_steady: GrossGrams = 0,
  figure: Figure = :unset,

  // What `hidden` is compared with. It's `figure`, except that a heavy tare mustn't end a doubt by
  // making the hidden sack look like drift.
  judging_figure: Figure = :unset,
}

// What a zeroing would take away now. Pressing the button can make a load sway, and read light.
fn Zero.load(self) -> Int {
  if @last_shown > max_bare_grams { max(@last_shown, @last_steady) } else { @last_shown }
}

fn Zero.is_moved_by(self, view: View) -> Bool { view is :zeroing and not is_bare(@load()) }

// Whether the scale has just taken the load that was steady as its new empty sack. A sack that's
// weighed on top of this zero isn't part of it.
fn Zero.has_learned_sack(self, reading: Reading) -> Bool {
  reading.figure != @figure
    and reading.figure is not :too_heavy(_)
    and @last_steady > max_bare_grams
    and reading.figure.is_like(@last_steady)
}

// The same, if the sack still reads its own weight, which shows that it wasn't zeroed away since.
fn Zero.sees_sack_weighed(self, view: View) -> Bool {
  view is :steady(reading) and @has_learned_sack(reading) and reading.figure.is_like(reading.gross)
}

fn Zero.see(edit self, view: View) {
  if @is_moved_by(view) or (view is :zeroing and @may_hide_sack()) {
    @hidden += @load()

    // Nothing weighs less than a bare hook, so a zero that's moved down that far is the true one.
    if @hidden <= max_bare_grams { @hidden = 0 }
  }

  match view {
    :steady(reading) => {
      if @has_learned_sack(reading) { @hidden = 0 }
      @last_shown = reading.gross
      @last_steady = reading.gross
      @figure = reading.figure
      if not (@figure is :too_heavy(_) and @may_hide_sack()) { @judging_figure = @figure }
    }
    :moving(reading) => @last_shown = reading?.gross else @last_shown
    :zeroing => {
      @last_shown = 0
      @last_steady = 0
    }
    :unknown => {}
  }
}

// Anything lighter than the empty sack is taken to be the scale's drift.
fn Zero.may_hide_sack(self) -> Bool {
  @hidden > 0
    and @judging_figure is not :unset
    and @hidden >= @judging_figure.grams() - max_alike_grams
}

// Whether a load could have been zeroed away here without any frame showing it.
fn Zero.may_have_moved_unseen(self, sights: [Sight], at: Size) -> Bool {
  // An empty sack's weight that appears from nowhere may have been set before the stream began.
  if sights[at].view is :steady(reading) {
    return @figure is :unset and reading.figure is not :unset
  }

  if sights[at].view is not :zeroing { return ends_run(sights, at + 1, view => view is :unknown) }
  is_first_mark = at == 0 or sights[at - 1].view is not :zeroing
  is_first_mark and not has_emptied(sights, at)
}

fn is_steady_below_zero(view: View) -> Bool {
  view is :steady(reading) and is_below_zero(reading.gross)
}

// Whether the scale is below zero by just the empty sack's weight, or by more than any hook's.
fn lacks_load(view: View) -> Bool {
  :steady(reading) = view else return false
  are_alike(reading.gross, -reading.figure.grams()) or reading.gross < -max_hook_grams
}

// A zero that may yet turn out to be false.
type Suspect { since: Size, was_seen_loaded: Bool, is_false: Bool = false }

// When what was zeroed away comes off, the scale reads below zero. If no load was seen, that's
// likelier to be drift or a lifted hook, unless its weight says otherwise.
fn Suspect.is_found_out(self, sights: [Sight], at: Size) -> Bool {
  is_steady_below_zero(sights[at].view)
    and (@was_seen_loaded or ends_run(sights, at + 1, lacks_load))
}

// Weighing an empty sack clears a zero. One that was found out needs the sack to be seen hanging
// afterward, since a very light one's weight is also within reach of a bare hook.
fn Suspect.is_cleared(self, zero: Zero, view: View) -> Bool {
  zero.sees_sack_weighed(view) and not (@is_false and timeline.is_empty(view))
}

// Says for each sight whether the scale's zero can't be trusted there.
pub fn find_doubted(sights: [Sight]) -> List<Bool> {
  claim result.size == sights.size
  claim every at in 0..sights.size {
    if hides_sack(sights, at) { result[at] }
  }

  claim every at in 0..sights.size {
    if is_sound(sights, at) { not result[at] }
  }

  // No load ends a doubt by hanging there, or by being taken as an empty sack of over 2,000 g.
  claim every at in 1..sights.size {
    if result[at - 1] and brings_no_remedy(sights, at) { result[at] }
  }

  var doubted = List<Bool>(), zero = Zero {}, suspect: Suspect? = none
  for at, sight in sights {
    invariant zero.hidden == zeroed_away(sights, at)
      and zero.figure.grams() == sack_after(sights, at)
    invariant zero.judging_figure.grams() == judging_sack_after(sights, at)
    invariant zero.last_shown == shown_after(sights, at)
    invariant zero.last_steady == steady_after(sights, at)

    invariant if suspect is some(open) {
      open.since < at and every earlier in open.since..at {
        restarts_after(sights, earlier + 1) == restarts_after(sights, at)
      }
    }

    invariant if suspect?.is_false == true {
      any below in 0..at {
        is_steady_below_zero(sights[below].view)
          and restarts_after(sights, below + 1) == restarts_after(sights, at)
      }
    }

    invariant if at > 0 and doubted[at - 1] and sights[at - 1].view is not :zeroing {
      zero.may_hide_sack() or suspect?.is_false == true
    }

    invariant zero.judging_figure == zero.figure or zero.figure is :too_heavy(_)

    is_moved = zero.is_moved_by(sight.view)
    if is_moved or (suspect is none and zero.may_have_moved_unseen(sights, at)) {
      suspect = Suspect { since: at, was_seen_loaded: is_moved and zero.load() > 0 }
    }

    if suspect is some(open) and open.is_cleared(zero, sight.view) { suspect = none }

    if edit suspect is some(open) and not open.is_false and open.is_found_out(sights, at) {
      open.is_false = true
      for earlier in open.since..at { doubted[earlier] = true }
    }

    zero.see(sight.view)
    doubted.push(is_moved or zero.may_hide_sack() or suspect?.is_false == true)
  }

  doubted
}
