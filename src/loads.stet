// Divides the day into loads. A load lasts from when something is hung on the hook until the scale
// has returned to empty, and is at most one sack.

import ./timeline { Sight, Span, View, has_emptied, is_run }
import ./weights { is_bare }
import ./zeros

// The sights from `start` up to, but not including, `end`.
pub data Load { start: Size, end: Size, is_zero_doubted: Bool }

pub fn Load.span(self) -> Span { Span { start: @start, end: @end } }

// A frame that can't be read may be hiding a sack.
pub fn may_be_loaded(view: View) -> Bool {
  claim result == match view {
    :steady(reading) | :moving(some(reading)) => not (-50 <= reading.gross <= 50)
    :moving(none) | :unknown => true
    :zeroing => false
  }

  gross = view.gross() else return view is not :zeroing
  not is_bare(gross)
}

// Whether something may have been on the hook for three frames in a row, from `start` on.
pub spec fn hangs_at(sights: [Sight], start: Int) -> Bool {
  0 <= start <= sights.size - 3 and every at in start..start + 3 { may_be_loaded(sights[at].view) }
}

// Whether the stream begins at `at`, or the scale has just returned to empty.
pub spec fn is_fresh_start(sights: [Sight], at: Int) -> Bool {
  at == 0 or (0 < at <= sights.size and has_emptied(sights, at))
}

// Whether nothing has hung between the latest return to empty and `hung_at`.
pub spec fn is_first_hung(sights: [Sight], hung_at: Int) -> Bool {
  any start in 0..=hung_at {
    is_fresh_start(sights, start) and every at in start..hung_at { not hangs_at(sights, at) }
  }
}

// A shorter disturbance is a knock on the hook, or a half-updated digit.
fn begins_load(sights: [Sight], start: Size) -> Bool {
  claim result == hangs_at(sights, start)

  is_run(sights, start, may_be_loaded)
}

// Whether the scale has just returned to empty, and there's no reason to doubt its zero.
pub spec fn has_surely_emptied(sights: [Sight], end: Int) -> Bool {
  0 < end <= sights.size and has_emptied(sights, end) and zeros.is_sound(sights, end - 1)
}

fn end_of_load(sights: [Sight], doubted: [Bool], start: Size) -> Size {
  require start < sights.size, doubted.size == sights.size
  claim start < result <= sights.size
  claim result == sights.size or has_emptied(sights, result)
  claim every end in start + 1..result {
    if has_emptied(sights, end) { doubted[end - 1] }
  }

  for end in start + 1..sights.size {
    if has_emptied(sights, end) and not doubted[end - 1] { return end }
  }

  sights.size
}

pub spec fn ends_promptly(sights: [Sight], load: Load) -> Bool {
  (load.end == sights.size or has_emptied(sights, load.end))
    and (every end in load.start + 1..load.end { not has_surely_emptied(sights, end) })
    and if load.is_zero_doubted {
      any at in load.start..load.end { not zeros.is_sound(sights, at) }
    }
}

pub fn find_loads(sights: [Sight]) -> List<Load> {
  claim every load in result { load.start < load.end <= sights.size }

  // No frame is in two loads.
  claim every later in 0..result.size {
    every earlier in 0..later { result[earlier].end <= result[later].start }
  }

  claim every load in result {
    load.is_zero_doubted or every at in load.start..load.end { not zeros.hides_sack(sights, at) }
  }

  claim every load in result { is_first_hung(sights, load.start) }

  // Everything that hangs is in a load, which ends as soon as the scale has surely emptied.
  claim every at in 0..sights.size {
    if hangs_at(sights, at) {
      any load in result { load.start <= at < load.end }
    }
  }

  claim every load in result { ends_promptly(sights, load) }

  doubted = zeros.find_doubted(sights)
  var loads = List<Load>(), at: Size = 0
  spec var last_end = 0
  while at < sights.size {
    // Each search for a load begins where the scale last returned to empty.
    invariant 0 <= last_end <= at and (at >= sights.size or is_fresh_start(sights, last_end))

    if doubted[at] or begins_load(sights, at) {
      end = end_of_load(sights, doubted, at)
      loads.push(Load { start: at, end, is_zero_doubted: doubted[at..end].has(true) })
      at = end
      spec last_end = end
    } else {
      at += 1
    }
  }

  loads
}
