// Turns a day's frames into what was seen on the hook at each moment, and whose turn it was.

import ./frames { Display, Frame, Herder, SackGrams, frame_size }
import ./stream

// How many frames in a row it takes to believe the scale. A half-updated display can look like a
// proper number, but it only lasts for one frame.
pub const frames_to_settle = 3

// A hook is bare if it reads within this many grams of zero.
pub const bare_grams = 50

// The weight of all that's on the hook, including the sack.
pub type GrossGrams = Int where -99_999 <= it <= 109_998

pub data Reading { gross: GrossGrams, sack: SackGrams }

pub type View =
  | steady(Reading)
  | moving(GrossGrams?)  // This holds none if a digit was unreadable.
  | zeroing
  | unknown  // The frame was lost, or was steady but unreadable, so it could have shown anything.

pub fn View.gross(self) -> GrossGrams? {
  match self {
    :steady(reading) => reading.gross
    :moving(gross) => gross
    :zeroing | :unknown => none
  }
}

// The time from one herder's tag to the next. The herder is none if the tag is missing.
pub data Visit { number: Size, herder: Herder? }

// `at` is the frame's position in the stream, in bytes.
pub data Sight { at: Size, visit: Visit, view: View }

// A swinging sack can pass through zero, so only a steady frame shows that the scale is empty.
pub fn is_empty(view: View) -> Bool {
  claim result == (view is :steady(reading) and -50 <= reading.gross <= 50)

  view is :steady(reading) and reading.gross.abs() <= bare_grams
}

// Whether the frames just before `end` show that the scale has returned to empty.
pub fn has_emptied(sights: [Sight], end: Int) -> Bool {
  claim result
    == (3 <= end <= sights.size and every at in end - 3..end { is_empty(sights[at].view) })

  frames_to_settle <= end <= sights.size
    and sights[end - frames_to_settle..end].all(sight => is_empty(sight.view))
}

// A reading always includes the sack, whichever way the scale showed it, so that the sack is
// subtracted in one place only.
fn view_of(display: Display) -> View {
  claim (result is :steady(_))
    == (display.is_steady and not display.is_zeroing and display.numbers is not none)
  claim if result is :steady(reading) and display.numbers is some(shown) {
    reading.sack == shown.sack
      and shown.weight == if display.is_net { reading.gross - shown.sack } else { reading.gross }
  }

  if display.is_zeroing { return :zeroing }
  shown = display.numbers else return if display.is_steady { :unknown } else { :moving(none) }
  gross = if display.is_net { shown.weight + shown.sack } else { shown.weight }
  if display.is_steady { :steady(Reading { gross, sack: shown.sack }) } else { :moving(gross) }
}

type Recorder {
  sights: List<Sight> = [],
  visit: Visit = Visit { number: 0, herder: none },
  previous: Frame? = none,
  previous_end: Size = 0,
}

// Records the frames that are missing before byte `at`. Their counter shows those that left no
// trace, and the damaged bytes show a gap so long that the counter went all the way around.
fn Recorder.add_gap(edit self, at: Size, skipped_counts: Int) {
  lost = max(skipped_counts, (at - @previous_end) / frame_size)

  // The rules treat every gap that's long enough to hide a weighing alike.
  for _ in 0..min(lost, frames_to_settle) {
    @sights.push(Sight { at: @previous_end, visit: @visit, view: :unknown })
  }
}

fn Recorder.begin_visit(edit self, herder: Herder?) {
  @visit = Visit { number: @visit.number + 1, herder }
}

fn Recorder.add(edit self, at: Size, frame: Frame) {
  skipped_counts = @previous.map(last => (frame.frame_count - last.frame_count - 1).floor_mod(128))
  @add_gap(at, skipped_counts else 0)

  match frame.body {
    :tag(herder) => if @visit.herder != herder { @begin_visit(herder) }
    :display(display) => {
      was_tag_lost = @previous is some(last) and last.tag_count != frame.tag_count
      if was_tag_lost { @begin_visit(none) }
      @sights.push(Sight { at, visit: @visit, view: view_of(display) })
    }
  }

  @previous = frame
  @previous_end = at + frame_size
}

pub fn read(bytes: [u8]) -> (List<Sight>, stream.Summary) {
  // Every valid frame is compared with the old decoder.
  claim stream.all_compared(bytes, result.1.disagreements, 0, bytes.size)

  var recorder = Recorder {}, summary = stream.Summary.unread(bytes), at: Size = 0
  while at <= bytes.size - frame_size {
    invariant every listed in summary.disagreements { listed < at }
    invariant stream.all_compared(bytes, summary.disagreements, 0, at)

    batch = stream.next_agreed(bytes, edit at, edit summary)
    for found in batch { recorder.add(found.at, found.frame) }
  }

  recorder.add_gap(bytes.size, 0)
  (take recorder.sights, summary)
}
