// Rejects the half-updated frames that look whole. As the figure for the empty sack changes, one
// frame can mix old and new segments into other digits, as 0400 and 0000 make 0800.

import ./timeline { Sight, View }
import ./weights { are_alike }

// What a frame would have given if its digits had been unreadable.
pub fn without_digits(view: View) -> View {
  match view {
    :steady(_) | :unknown => :unknown
    :moving(_) => :moving(none)
    :zeroing => :zeroing
  }
}

// The three frames must have been sent one after another, with nothing lost between them.
pub fn is_half_updated(before: View, view: View, after: View) -> Bool {
  :steady(earlier) = before else return false
  :steady(later) = after else return false
  if earlier.figure == later.figure or not are_alike(earlier.gross, later.gross) { return false }

  shown = view.reading() else return false
  sides = [earlier, later]
  sides.all(side => shown.figure != side.figure)
    or sides.all(side => not are_alike(shown.gross, side.gross))
}

spec fn looks_half_updated(sent: [Sight], at: Int) -> Bool {
  0 < at < sent.size - 1 and is_half_updated(sent[at - 1].view, sent[at].view, sent[at + 1].view)
}

// A lost frame leaves an unknown sight, and a lost tag ends a visit, so nothing was lost here.
spec fn is_surely_half_updated(sent: [Sight], at: Int) -> Bool {
  looks_half_updated(sent, at) and sent[at - 1].visit == sent[at + 1].visit
}

pub spec fn are_picked(sent: [Sight], picked: [Size]) -> Bool {
  (every at in picked { looks_half_updated(sent, at) }) and every at in 0..sent.size {
    if is_surely_half_updated(sent, at) { picked.has(at) }
  }
}

// Whether `kept` is `sent`, but for the digits of each picked frame.
pub spec fn are_rejected(sent: [Sight], picked: [Size], kept: [Sight]) -> Bool {
  kept.size == sent.size and every at, sight in sent {
    kept[at]
      == if picked.has(at) { Sight { ..sight, view: without_digits(sight.view) } } else { sight }
  }
}

// Call this once all are picked, since each is judged by its neighbours as they were sent.
pub fn reject(edit sights: List<Sight>, picked: [Size]) {
  claim are_rejected(old sights, picked, sights)

  for at in picked { sights[at].view = without_digits(sights[at].view) }
}
