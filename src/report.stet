// Words the day's report.

import ./stream { Summary }

pub fn summary_text(summary: Summary) -> Text {
  var text = "Stream\n"
  text.add("  valid frames: {summary.valid_frames}\n")
  text.add("  half-updated or unreadable: {summary.unreadable_frames}\n")
  text.add("  damaged bytes: {summary.damaged_bytes}\n")
  text.add("  disagreements with the old decoder: {summary.disagreements.size}\n")
  for at in summary.disagreements { text.add("    the frame at byte {at} wasn't used\n") }
  text
}
