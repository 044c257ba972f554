// Words the day's report.

import ./closing { Change, Revision }
import ./damp { Percent, deduction, paid_grams }
import ./day { Day, EmptySack, Repeat, When }
import ./receipts { Label, Receipt }
import ./stream { Summary }
import ./weighings { Weighing }

const label_width = 10
const column_width = 8

fn column(grams: Int) -> Text { "{grams} g".pad_start(column_width) }

// A weight of 100,000 g fills its column, and "repeat 100" fills the label's. The two numbers
// mustn't run together, so a space always follows the label, as part of the padding if there's any.
fn label_and_column(label: Label, grams: Int) -> Text {
  name = "{label}"
  weight = "{grams} g"
  width = max(name.size, label_width) + column_width
  "{name} ".pad_end(width - weight.size) + weight
}

fn total_text(grams: Int, sacks: Int) -> Text { "{grams} g in {sacks.with_noun("sack", "sacks")}" }

fn receipt_text(receipt: Receipt) -> Text {
  percent = receipt.damp_percent
  terms = if percent > 0 { ", less {percent}% for damp" } else { "" }
  var text = "Receipt for herder {receipt.herder}{terms}\n"
  for line in receipt.lines {
    weighing = line.weighing
    text.add("  {label_and_column(line.label, weighing.gross)} -{column(weighing.sack)}")
    if percent > 0 { text.add(" -{column(deduction(weighing, percent))}") }
    text.add(" ={column(paid_grams(weighing, percent))}\n")
  }

  text + "  total: {total_text(receipt.total_grams, receipt.lines.size)}\n"
}

fn payment_text(weighing: Weighing, damp_percent: Percent) -> Text {
  "{paid_grams(weighing, damp_percent)} g for herder {weighing.herder}"
}

fn change_text(change: Change, damp_percent: Percent) -> Text {
  now = match change.now {
    :paid(weighing) => payment_text(weighing, damp_percent)
    :struck => "struck"
  }

  was = change.was else return "now {now}"
  "was {payment_text(was, damp_percent)}, now {now}"
}

fn revision_text(revision: Revision, damp_percent: Percent) -> Text {
  var text = "Rulings\n  before: {total_text(revision.before.grams, revision.before.sacks)}\n"
  for change in revision.changes {
    text.add("  {change.label}: {change_text(change, damp_percent)}\n")
  }

  text + "  after: {total_text(revision.after.grams, revision.after.sacks)}\n"
}

fn when_text(when: When) -> Text {
  place = if when.sacks_before == 0 { "before any sack" } else { "after sack {when.sacks_before}" }
  "{place} (byte {when.byte})"
}

fn owner_text(repeat: Repeat) -> Text {
  numbers = repeat.herders.filter_map(herder => herder.map(number => "{number}"))
  if numbers.is_empty() { return "unknown herder" }
  known = "herder {numbers.join(" or ")}"
  if repeat.herders.has(none) { "{known} or an unknown herder" } else { known }
}

fn repeats_text(repeats: [Repeat]) -> Text {
  var text = "Weighings to repeat\n"
  for repeat in repeats {
    text.add("  {repeat.label}: {owner_text(repeat)}, {when_text(repeat.when)}: ")
    text.add(repeat.reason.text)
    if repeat.draft is some(draft) { text.add("; {draft.gross} g on the hook") }
    text.add("\n")
  }

  text
}

fn empty_sacks_text(empty_sacks: [EmptySack]) -> Text {
  var text = "Empty sacks weighed\n"
  for sack in empty_sacks { text.add("  {sack.grams} g, {when_text(sack.when)}\n") }
  text
}

fn summary_text(summary: Summary) -> Text {
  rejected = summary.half_updated_frames + summary.unreadable_frames
  var text = "Stream\n"
  text.add("  valid frames: {summary.valid_frames}\n")
  text.add("  half-updated or unreadable: {rejected}\n")
  text.add("  damaged bytes: {summary.damaged_bytes}\n")
  text.add("  disagreements with the old decoder: {summary.disagreements.size}\n")
  for at in summary.disagreements { text.add("    the frame at byte {at} wasn't used\n") }
  text
}

pub fn day_text(today: Day, revision: Revision?, summary: Summary) -> Text {
  var sections = List<Text>()
  for receipt in today.receipts { sections.push(receipt_text(receipt)) }
  if revision is some(ruled) { sections.push(revision_text(ruled, today.damp_percent)) }
  if not today.repeats.is_empty() { sections.push(repeats_text(today.repeats)) }
  if not today.empty_sacks.is_empty() { sections.push(empty_sacks_text(today.empty_sacks)) }
  sections.push(summary_text(summary))
  sections.join("\n")
}
