// Checks the rulings against the day's sacks and repeats, and decides what becomes of each.

import ./frames { Herder }
import ./receipts { Label }
import ./rulings { Action, BadLine, Problem, Ruling }
import ./weighings { Draft, Weighing }
import ./weights { EmptyGrams }

// A sack or a repeat. It has no draft if it has no weight.
pub data Item { label: Label, draft: Draft? }

pub type Outcome = paid(Weighing) | struck

pub spec fn says(lines: [Ruling?], label: Label, action: Action) -> Bool {
  any line in lines {
    line is some(ruling) and ruling.label == label and ruling.action == action
  }
}

pub spec fn names(lines: [Ruling?], label: Label) -> Bool {
  any line in lines { line is some(ruling) and ruling.label == label }
}

spec fn gives_herder(lines: [Ruling?], label: Label) -> Bool {
  any line in lines {
    line is some(ruling) and ruling.label == label and ruling.action is :herder(_)
  }
}

spec fn gives_empty(lines: [Ruling?], label: Label) -> Bool {
  any line in lines {
    line is some(ruling) and ruling.label == label and ruling.action is :empty(_)
  }
}

// Whether a line is blank, or suits its item and each earlier line on that item.
spec fn fits(items: Map<Label, Item>, lines: [Ruling?], index: Int) -> Bool {
  if not (0 <= index < lines.size) { return false }
  ruling = lines[index] else return true
  suits(items.get(ruling.label), ruling.action)
    and every earlier in 0..index { go_together(lines[earlier], lines[index]) }
}

spec fn go_together(one: Ruling?, other: Ruling?) -> Bool {
  if one is some(first) and other is some(second) and first.label == second.label {
    (first.action, second.action) is (:herder(_), :empty(_)) | (:empty(_), :herder(_))
  }
}

spec fn suits(named: Item?, action: Action) -> Bool {
  named is some(item) and match action {
    :herder(_) => item.draft is not none
    :empty(grams) => item.draft is some(draft) and grams < draft.gross
    :strike => true
  }
}

// Whether an item is struck, or has a ruling for each of its faults.
spec fn is_complete(items: Map<Label, Item>, lines: [Ruling?], label: Label) -> Bool {
  if says(lines, label, :strike) { return true }
  items.get(label)?.draft is some(draft)
    and (draft.herder is not none or gives_herder(lines, label))
    and (draft.sack is not none or gives_empty(lines, label))
}

pub spec fn are_good(items: Map<Label, Item>, lines: [Ruling?]) -> Bool {
  (every index in 0..lines.size { fits(items, lines, index) }) and every line in lines {
    if line is some(ruling) { is_complete(items, lines, ruling.label) }
  }
}

// Whether a weighing has the draft's weight, and the herder and the empty sack that were ruled, or
// else the draft's own.
pub spec fn obeys(lines: [Ruling?], label: Label, draft: Draft, paid: Weighing) -> Bool {
  paid.position == draft.position
    and paid.visit == draft.visit
    and paid.gross == draft.gross
    and 1 <= paid.sack <= 2_000
    and (if gives_herder(lines, label) {
      says(lines, label, :herder(paid.herder))
    } else {
      draft.herder == paid.herder
    })
    and if gives_empty(lines, label) {
      says(lines, label, :empty(paid.sack)) and paid.sack < draft.gross
    } else {
      draft.sack is some(sack) and sack == paid.sack
    }
}

pub spec fn is_ruled(lines: [Ruling?], label: Label, draft: Draft?, outcome: Outcome?) -> Bool {
  match outcome {
    none => not names(lines, label)
    some(:struck) => says(lines, label, :strike)
    some(:paid(paid)) => names(lines, label)
      and not says(lines, label, :strike)
      and draft is some(known)
      and obeys(lines, label, known, paid)
  }
}

// All that has been ruled on one item.
type Decision { herder: Herder? = none, empty: EmptyGrams? = none, is_struck: Bool = false }

spec fn Decision.sums_up(self, lines: [Ruling?], label: Label) -> Bool {
  @is_struck == says(lines, label, :strike)
    and (if @herder is some(herder) {
      says(lines, label, :herder(herder))
    } else {
      not gives_herder(lines, label)
    })
    and if @empty is some(grams) {
      says(lines, label, :empty(grams))
    } else {
      not gives_empty(lines, label)
    }
}

fn Decision.allows(self, action: Action) -> Bool {
  not @is_struck and match action {
    :herder(_) => @herder is none
    :empty(_) => @empty is none
    :strike => @herder is none and @empty is none
  }
}

fn Decision.adding(self, action: Action) -> Decision {
  match action {
    :herder(herder) => Decision { ..self, herder }
    :empty(empty) => Decision { ..self, empty }
    :strike => Decision { ..self, is_struck: true }
  }
}

fn refusal(named: Item?, earlier: Decision, action: Action) -> Problem? {
  item = named else return :no_such_item
  if not earlier.allows(action) { return :already_ruled }
  if action is :strike { return none }
  draft = item.draft else return :no_weight
  if action is :empty(grams) and grams >= draft.gross { :too_heavy } else { none }
}

fn collect(items: Map<Label, Item>, lines: [Ruling?]) -> Map<Label, Decision> {
  claim succeeds == every index in 0..lines.size { fits(items, lines, index) }
  claim if succeeds {
    every label: Label { (result.get(label) else Decision {}).sums_up(lines, label) }
  }

  var decisions = Map<Label, Decision>()
  for index, line in lines {
    invariant every at in 0..index { fits(items, lines, at) }
    invariant every other: Label {
      (decisions.get(other) else Decision {}).sums_up(lines[..index], other)
    }

    Ruling { label, action } = line else continue
    earlier = decisions.get(label) else Decision {}
    if refusal(items.get(label), earlier, action) is some(problem) {
      fail BadLine { number: index + 1, problem }
    }

    decisions[label] = earlier.adding(action)
  }

  decisions
}

fn Decision.outcome(self, item: Item) -> Outcome {
  if @is_struck { return :struck }
  draft = item.draft else fail Problem.no_weight
  herder = (@herder else draft.herder) else fail Problem.needs_herder
  sack = (@empty else draft.sack) else fail Problem.needs_empty
  :paid(Weighing { position: draft.position, visit: draft.visit, herder, gross: draft.gross, sack })
}

// Returns the outcome of each item that's ruled on.
pub fn decide(items: Map<Label, Item>, lines: [Ruling?]) -> Map<Label, Outcome> {
  claim succeeds == are_good(items, lines)
  claim if succeeds {
    every label: Label {
      is_ruled(lines, label, items.get(label)?.draft, result.get(label))
    }
  }

  decisions = collect(items, lines)

  // Only now can a repeat be seen to lack its second ruling.
  var outcomes = Map<Label, Outcome>()
  for index, line in lines {
    invariant every other: Label { outcomes.has(other) == names(lines[..index], other) }
    invariant every other: Label {
      if outcomes.has(other) {
        is_complete(items, lines, other)
          and is_ruled(lines, other, items.get(other)?.draft, outcomes.get(other))
      }
    }

    label = line?.label else continue
    outcomes[label] = decisions[label].outcome(items[label]) catch problem {
      fail BadLine { number: index + 1, problem }
    }
  }

  outcomes
}

pub proof fn order_decides_nothing(items: Map<Label, Item>, one: [Ruling?], other: [Ruling?]) {
  require is_permutation(one, other)
  claim are_good(items, one) == are_good(items, other)
  claim if decide(items, one) returns first and decide(items, other) returns second {
    every label: Label { first.get(label) == second.get(label) }
  }

  permutation_has_same_items(one, other)
  permutation_all_pairs(one, other, go_together)
}
