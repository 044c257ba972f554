// Closes the day: applies the buyer's rulings, and gives each herder one receipt.

import ./day { Day, Repeat }
import ./decisions { Item, Outcome, names, obeys, says }
import ./receipts { Label, Line, Receipt, lines_on, times_paid }
import ./rulings { Ruling }
import ./weighings { Draft, Weighing }

pub data Total { grams: Int, sacks: Int }

// An item that was ruled on. A repeat wasn't paid before, so its `was` is none.
pub data Change { label: Label, was: Weighing?, now: Outcome }

pub data Revision { before: Total, changes: List<Change>, after: Total }

// Where an item stood before the rulings.
data Entry { item: Item, sacks_before: Int, paid: Weighing? }

fn sack_entry(line: Line) -> Entry {
  Weighing { position, visit, herder, gross, sack } = line.weighing
  draft = Draft { position, visit, gross, herder, sack }
  item = Item { label: line.label, draft }
  Entry { item, sacks_before: line.label.number - 1, paid: line.weighing }
}

fn repeat_entry(repeat: Repeat) -> Entry {
  item = Item { label: repeat.label, draft: repeat.draft }
  Entry { item, sacks_before: repeat.when.sacks_before, paid: none }
}

spec fn has_item(today: Day, label: Label) -> Bool {
  1 <= label.number <= match label.kind {
    :sack => lines_on(today.receipts).size
    :repeat => today.repeats.size
  }
}

// What the report without rulings knows of an item.
spec fn draft_of(today: Day, label: Label) -> Draft? {
  if label.kind is :repeat { return today.repeats.get(label.number - 1)?.draft }
  paid = try lines_on(today.receipts).get(label.number - 1)?.weighing
  Draft {
    position: paid.position,
    visit: paid.visit,
    gross: paid.gross,
    herder: paid.herder,
    sack: paid.sack,
  }
}

spec fn lists_each_item_once(entries: [Entry], today: Day) -> Bool {
  entries.all_distinct(entry => entry.item.label)
    and (every label: Label {
      has_item(today, label) == any entry in entries { entry.item.label == label }
    })
    and every entry in entries {
      entry.item.draft == draft_of(today, entry.item.label)
        and entry.paid == match entry.item.label.kind {
          :sack => lines_on(today.receipts).get(entry.item.label.number - 1)?.weighing
          :repeat => none
        }
    }
}

// The sort is stable, so a repeat stays ahead of the sack that followed it.
fn in_order_weighed(today: Day) -> List<Entry> {
  proved require day.is_numbered(today)
  claim lists_each_item_once(result, today)
  claim every entry in result { entry.paid is none or entry.item.draft?.sack is not none }

  sacks = today.receipts.flat_map(receipt => receipt.lines).map(sack_entry)
  entries = today.repeats.map(repeat_entry) + sacks
  prove every label: Label {
    first = if label.kind is :sack { today.repeats.size } else { 0 }
    if has_item(today, label) { entries[first + label.number - 1].item.label == label }
  }

  prove lists_each_item_once(entries, today)
  entries.sorted_by(entry => entry.sacks_before)
}

fn total_of(all: [Receipt]) -> Total {
  Total {
    grams: all.sum(receipt => receipt.total_grams),
    sacks: all.sum(receipt => receipt.lines.size),
  }
}

fn Entry.change(self, outcomes: Map<Label, Outcome>) -> Change? {
  Change { label: @item.label, was: @paid, now: try outcomes.get(@item.label) }
}

fn Entry.line(self, outcomes: Map<Label, Outcome>) -> Line? {
  weighing = match outcomes.get(@item.label) {
    some(:paid(ruled)) => ruled
    some(:struck) => return none
    none => try @paid
  }

  Line { label: @item.label, weighing }
}

fn items_of(entries: [Entry]) -> Map<Label, Item> {
  Map.of(entries, entry => (entry.item.label, entry.item))
}

fn paid_lines(entries: [Entry], outcomes: Map<Label, Outcome>) -> List<Line> {
  proved require entries.all_distinct(entry => entry.item.label)
  claim result == entries.filter_map(entry => entry.line(outcomes))
  claim every label: Label {
    times_paid(result, label) == Int(any entry in entries { entry.line(outcomes)?.label == label })
  }

  lines = entries.filter_map(entry => entry.line(outcomes))
  prove lines.all_distinct(line => line.label)
  lines
}

spec fn is_struck(revision: Revision, label: Label) -> Bool {
  any change in revision.changes { change.label == label and change.now is :struck }
}

spec fn is_listed(today: Day, label: Label) -> Bool {
  any repeat in today.repeats { repeat.label == label }
}

pub fn close(today: Day, lines: [Ruling?]) -> (Day, Revision) {
  proved require day.is_numbered(today)
  claim succeeds == decisions.are_good(items_of(in_order_weighed(today)), lines)

  // Every sack and repeat ends in exactly one place, and nothing else appears.
  claim if succeeds {
    every label: Label {
      times_paid(lines_on(result.0.receipts), label)
          + Int(is_struck(result.1, label))
          + Int(is_listed(result.0, label))
        == Int(has_item(today, label))
    }
  }

  // Only its own ruling strikes an item, or takes a repeat off the list.
  claim if succeeds {
    every label: Label { is_struck(result.1, label) == says(lines, label, :strike) }
  }

  claim if succeeds {
    result.0.repeats == today.repeats.filter(repeat => not names(lines, repeat.label))
  }

  // A line keeps its weight on the hook, and its herder and empty sack unless they're ruled on.
  claim if succeeds {
    every line in lines_on(result.0.receipts) {
      draft_of(today, line.label) is some(draft) and obeys(lines, line.label, draft, line.weighing)
    }
  }

  claim if succeeds {
    result.0.receipts.all_distinct(receipt => receipt.herder)
      and result.1.before.grams == today.receipts.sum(receipt => receipt.total_grams)
      and result.1.after.grams == result.0.receipts.sum(receipt => receipt.total_grams)
  }

  claim if succeeds { result.0.has_damp(today.damp_percent) }

  entries = in_order_weighed(today)
  items = items_of(entries)
  prove every entry in entries { items.get(entry.item.label) == entry.item }
  prove every label: Label { items.has(label) == has_item(today, label) }
  outcomes = decisions.decide(items, lines)

  paid = paid_lines(entries, outcomes)

  // An item is paid once if a ruling pays it, or if it's a sack with no ruling.
  prove every label: Label {
    times_paid(paid, label) == Int(
      outcomes.get(label) is some(:paid(_))
        or (has_item(today, label) and label.kind is :sack and not outcomes.has(label))
    )
  }

  prove every line in paid {
    draft_of(today, line.label) is some(draft) and obeys(lines, line.label, draft, line.weighing)
  }

  changes = entries.filter_map(entry => entry.change(outcomes))
  repeats = today.repeats.filter(repeat => not outcomes.has(repeat.label))
  closed =
    Day { ..today, receipts: receipts.by_herder(paid), repeats }.with_damp(today.damp_percent)
  prove every label: Label {
    is_listed(closed, label)
      == (has_item(today, label)
        and label.kind is :repeat
        and not outcomes.has(today.repeats[label.number - 1].label))
  }

  (closed, Revision { before: total_of(today.receipts), changes, after: total_of(closed.receipts) })
}

proof fn same_outcomes_agree(
  entries: [Entry],
  one: Map<Label, Outcome>,
  other: Map<Label, Outcome>,
) {
  require every label: Label { one.get(label) == other.get(label) }
  claim entries.filter_map(entry => entry.line(one))
    == entries.filter_map(entry => entry.line(other))
  claim entries.filter_map(entry => entry.change(one))
    == entries.filter_map(entry => entry.change(other))

  if entries.size > 0 { same_outcomes_agree(entries[..entries.size - 1], one, other) }
}

// The order of the rulings never changes what's reported.
pub proof fn order_changes_nothing(today: Day, one: [Ruling?], other: [Ruling?]) {
  require day.is_numbered(today), is_permutation(one, other)
  claim if close(today, one) returns first and close(today, other) returns second {
    first == second
  }

  if in_order_weighed(today) returns entries and items_of(entries) returns items {
    decisions.order_decides_nothing(items, one, other)
    if decisions.decide(items, one) returns these and decisions.decide(items, other) returns those {
      same_outcomes_agree(entries, these, those)
      filter_same(
        today.repeats,
        repeat => not these.has(repeat.label),
        repeat => not those.has(repeat.label),
      )
    }
  }
}

// Damp never changes which rulings are accepted, which sacks are paid and to whom, or which are to
// be repeated.
pub proof fn damp_changes_no_outcome(today: Day, wet: Day, lines: [Ruling?]) {
  require day.is_numbered(today), day.is_numbered(wet), day.differ_only_in_damp(today, wet)
  claim if in_order_weighed(today) returns these and in_order_weighed(wet) returns those {
    decisions.are_good(items_of(these), lines) == decisions.are_good(items_of(those), lines)
  }

  claim if close(today, lines) returns first and close(wet, lines) returns second {
    day.differ_only_in_damp(first.0, second.0) and first.1.changes == second.1.changes
  }

  flat_map_same(today.receipts, receipt => receipt.lines, wet.receipts, receipt => receipt.lines)
}
