// Closes the day: applies the buyer's rulings, and gives each herder one receipt.

import ./day { Day }
import ./decisions { Item, Outcome }
import ./receipts { Label, Line, Receipt }
import ./rulings { Ruling }
import ./weighings { Draft, Weighing }

pub data Total { grams: Int, sacks: Int }

// An item that was ruled on. A repeat wasn't paid before, so its `was` is none.
pub data Change { label: Label, was: Weighing?, now: Outcome }

pub data Revision { before: Total, changes: List<Change>, after: Total }

// Where an item stood before the rulings.
data Entry { item: Item, sacks_before: Int, paid: Weighing? }

fn sack_entry(line: Line) -> Entry {
  Weighing { position, visit, herder, reading } = line.weighing
  draft = Draft { position, visit, gross: reading.gross, herder, sack: reading.sack }
  item = Item { label: line.label, draft }
  Entry { item, sacks_before: line.label.number - 1, paid: line.weighing }
}

fn repeat_entry(repeat: day.Repeat) -> Entry {
  item = Item { label: repeat.label, draft: repeat.draft }
  Entry { item, sacks_before: repeat.when.sacks_before, paid: none }
}

// The sort is stable, so a repeat stays ahead of the sack that followed it.
fn in_order_weighed(today: Day) -> List<Entry> {
  sacks = today.receipts.flat_map(receipt => receipt.lines).map(sack_entry)
  (today.repeats.map(repeat_entry) + sacks).sorted_by(entry => entry.sacks_before)
}

fn total_of(all: [Receipt]) -> Total {
  Total {
    grams: all.sum(receipt => receipt.total_grams),
    sacks: all.sum(receipt => receipt.lines.size),
  }
}

fn apply(today: Day, entries: [Entry], outcomes: Map<Label, Outcome>) -> (Day, Revision) {
  var lines = List<Line>(), changes = List<Change>()
  for entry in entries {
    label = entry.item.label
    if outcomes.get(label) is some(now) {
      changes.push(Change { label, was: entry.paid, now })
      if now is :paid(weighing) { lines.push(Line { label, weighing }) }
    } else if entry.paid is some(weighing) {
      lines.push(Line { label, weighing })
    }
  }

  repeats = today.repeats.filter(repeat => not outcomes.has(repeat.label))
  closed = Day { ..today, receipts: receipts.by_herder(lines), repeats }
  (closed, Revision { before: total_of(today.receipts), changes, after: total_of(closed.receipts) })
}

pub fn close(today: Day, lines: [Ruling?]) -> (Day, Revision) {
  entries = in_order_weighed(today)
  items = Map.of(entries, entry => (entry.item.label, entry.item))
  apply(today, entries, decisions.decide(items, lines))
}
