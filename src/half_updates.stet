// Rejects the half-updated frames that look whole. As the figure for the empty sack changes, one
// frame can mix old and new segments into other digits, as 0400 and 0000 make 0800.

import ./timeline { Sight, View }
import ./weights { are_alike }

// What a frame would have given if its digits had been unreadable.
pub fn without_digits(view: View) -> View {
  match view {
    :steady(_) | :unknown => :unknown
    :moving(_) => :moving(none)
    :zeroing => :zeroing
  }
}

// A lost frame leaves an unknown sight, or else a lost tag, so no gap is judged across.
fn is_half_updated(sights: [Sight], at: Size) -> Bool {
  if at == 0 or at + 1 >= sights.size { return false }
  if sights[at].follows_lost_tag or sights[at + 1].follows_lost_tag { return false }
  :steady(earlier) = sights[at - 1].view else return false
  :steady(later) = sights[at + 1].view else return false
  if earlier.figure == later.figure or not are_alike(earlier.gross, later.gross) { return false }

  shown = sights[at].view.reading() else return false
  sides = [earlier, later]
  sides.all(side => shown.figure != side.figure)
    or sides.all(side => not are_alike(shown.gross, side.gross))
}

// Whether `kept` is `sent`, but for the digits of each half-updated frame.
pub spec fn are_rejected(sent: [Sight], kept: [Sight]) -> Bool {
  kept.size == sent.size and every at, sight in sent {
    kept[at]
      == if is_half_updated(sent, at) {
        Sight { ..sight, view: without_digits(sight.view) }
      } else {
        sight
      }
  }
}

// Returns how many there were.
pub fn reject(edit sights: List<Sight>) -> Size {
  claim are_rejected(old sights, sights)

  // All are found first, since each is judged by its neighbours as they were sent.
  rejected = List.filled_by(sights.size, at => is_half_updated(sights, at))
  for at, is_rejected in rejected {
    if is_rejected { sights[at].view = without_digits(sights[at].view) }
  }

  rejected.count(is_rejected => is_rejected)
}
