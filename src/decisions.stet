// Checks the rulings against the day's sacks and repeats, and decides what becomes of each.

import ./frames { Herder }
import ./receipts { Label }
import ./rulings { Action, BadLine, Problem, Ruling }
import ./timeline { EmptyGrams, Reading }
import ./weighings { Draft, Weighing }

// A sack or a repeat. It has no draft if it has no weight.
pub data Item { label: Label, draft: Draft? }

pub type Outcome = paid(Weighing) | struck

// All that has been ruled on one item.
type Decision { herder: Herder? = none, empty: EmptyGrams? = none, is_struck: Bool = false }

fn Decision.allows(self, action: Action) -> Bool {
  not @is_struck and match action {
    :herder(_) => @herder is none
    :empty(_) => @empty is none
    :strike => @herder is none and @empty is none
  }
}

fn Decision.adding(self, action: Action) -> Decision {
  match action {
    :herder(herder) => Decision { ..self, herder }
    :empty(empty) => Decision { ..self, empty }
    :strike => Decision { ..self, is_struck: true }
  }
}

fn refusal(named: Item?, earlier: Decision, action: Action) -> Problem? {
  item = named else return :no_such_item
  if not earlier.allows(action) { return :already_ruled }
  if action is :strike { return none }
  draft = item.draft else return :no_weight
  if action is :empty(grams) and grams >= draft.gross { :too_heavy } else { none }
}

fn collect(items: Map<Label, Item>, lines: [Ruling?]) -> Map<Label, Decision> {
  var decisions = Map<Label, Decision>()
  for index, line in lines {
    Ruling { label, action } = line else continue
    earlier = decisions.get(label) else Decision {}
    if refusal(items.get(label), earlier, action) is some(problem) {
      fail BadLine { number: index + 1, problem }
    }

    decisions[label] = earlier.adding(action)
  }

  decisions
}

fn Decision.outcome(self, item: Item) -> Outcome {
  if @is_struck { return :struck }
  draft = item.draft else fail Problem.no_weight
  herder = (@herder else draft.herder) else fail Problem.needs_herder
  sack = (@empty else draft.sack) else fail Problem.needs_empty
  reading = Reading { gross: draft.gross, sack }
  :paid(Weighing { position: draft.position, visit: draft.visit, herder, reading })
}

// Returns the outcome of each item that's ruled on.
pub fn decide(items: Map<Label, Item>, lines: [Ruling?]) -> Map<Label, Outcome> {
  decisions = collect(items, lines)

  // Only now can a repeat be seen to lack its second ruling.
  var outcomes = Map<Label, Outcome>()
  for index, line in lines {
    label = line?.label else continue
    outcomes[label] = decisions[label].outcome(items[label]) catch problem {
      fail BadLine { number: index + 1, problem }
    }
  }

  outcomes
}
