// Turns a day's frames into its sights.

import ./figures { Figure }
import ./frames { Display, Frame, Herder, frame_size }
import ./half_updates { is_half_updated }
import ./stream { agreed_at }
import ./timeline { Reading, Sight, View, Visit, frames_to_settle }

// A reading always includes the sack, whichever way the scale showed it, so that the sack is
// subtracted in one place only.
fn view_of(display: Display) -> View {
  claim (result is :steady(_))
    == (display.is_steady and not display.is_zeroing and display.numbers is not none)
  claim if result is :steady(reading) and display.numbers is some(shown) {
    reading.figure.grams() == (if shown.sack <= 50 { 0 } else { shown.sack })
      and shown.weight == if display.is_net { reading.gross - shown.sack } else { reading.gross }
  }

  if display.is_zeroing { return :zeroing }
  shown = display.numbers else return if display.is_steady { :unknown } else { :moving(none) }
  gross = if display.is_net { shown.weight + shown.sack } else { shown.weight }
  reading = Reading { gross, figure: Figure(shown.sack) }
  if display.is_steady { :steady(reading) } else { :moving(reading) }
}

// A half-updated frame is seen just as an unreadable one would be.
pub proof fn rejected_is_unreadable(display: Display) {
  claim half_updates.without_digits(view_of(display))
    == view_of(Display { ..display, numbers: none })
}

// The latest tag before byte `end`, unless a display's counter has since shown that one was lost.
spec fn tag_before(bytes: [u8], disagreements: [Size], end: Int) -> Frame? {
  if end <= 0 { return none }
  earlier = tag_before(bytes, disagreements, end - 1)
  frame = agreed_at(bytes, disagreements, end - 1) else return earlier
  if frame.body is :tag(_) { return frame }
  if earlier is some(tag) and tag.tag_count == frame.tag_count { earlier } else { none }
}

pub spec fn herder_before(bytes: [u8], disagreements: [Size], end: Int) -> Herder? {
  if tag_before(bytes, disagreements, end)?.body is some(:tag(herder)) { herder } else { none }
}

// Whether a sight is what an agreed frame displayed, and its herder is that of the latest tag.
pub spec fn is_from_stream(bytes: [u8], disagreements: [Size], sight: Sight) -> Bool {
  agreed_at(bytes, disagreements, sight.at)?.body is some(:display(display))
    and sight.view == view_of(display)
    and sight.visit.herder == herder_before(bytes, disagreements, sight.at + 1)
}

// Whether the sights are the agreed displays before byte `end`, each once and in order, and gaps.
pub spec fn is_record_of(bytes: [u8], disagreements: [Size], end: Int, sights: [Sight]) -> Bool {
  (every sight in sights {
    sight.view is :unknown or (sight.at < end and is_from_stream(bytes, disagreements, sight))
  })
    and (every later in 0..sights.size {
      every earlier in 0..later {
        sights[earlier].view is :unknown
          or sights[later].view is :unknown
          or sights[earlier].at < sights[later].at
      }
    })
    and every at in 0..end {
      if agreed_at(bytes, disagreements, at)?.body is some(:display(display)) {
        any sight in sights { sight.at == at and sight.view == view_of(display) }
      }
    }
}

proof fn tag_lasts_without_frames(bytes: [u8], disagreements: [Size], start: Int, end: Int) {
  require 0 <= start <= end, every at in start..end { agreed_at(bytes, disagreements, at) is none }
  claim tag_before(bytes, disagreements, end) == tag_before(bytes, disagreements, start)

  if end > start {
    tag_lasts_without_frames(bytes, disagreements, start, end - 1)
  }
}

proof fn later_disagreements_change_nothing(bytes: [u8], fewer: [Size], more: [Size], end: Int) {
  require every at in 0..end { agreed_at(bytes, more, at) == agreed_at(bytes, fewer, at) }
  claim every at in 0..=end { tag_before(bytes, more, at) == tag_before(bytes, fewer, at) }

  if end > 0 {
    later_disagreements_change_nothing(bytes, fewer, more, end - 1)
  }
}

type Recorder {
  sights: List<Sight> = [],
  visit: Visit = Visit { number: 0, herder: none },
  previous: Frame? = none,
  previous_end: Size = 0,
  displays_since_gap: Size = 0,
  half_updated: List<Size> = [],  // Their positions among the sights.
}

spec fn Recorder.has_read(self, bytes: [u8], disagreements: [Size], end: Int) -> Bool {
  is_record_of(bytes, disagreements, end, @sights)
    and @visit.herder == herder_before(bytes, disagreements, end)
    and if tag_before(bytes, disagreements, end) is some(tag) {
      @previous?.tag_count == tag.tag_count
    }
}

// Whether the half-updated frames so far have been picked. Just after a gap, the sights before it
// can't be mistaken for neighbours of the next.
spec fn Recorder.has_picked(self) -> Bool {
  before_gap = @sights.size - @displays_since_gap
  half_updates.are_picked(@sights, @half_updated)
    and before_gap >= 0
    and (every sight in @sights { sight.visit.number <= @visit.number })
    and (before_gap == 0
      or @sights[before_gap - 1].view is :unknown
      or every at in 0..before_gap { @sights[at].visit.number < @visit.number })
}

// Records the frames that are missing before byte `at`. Their counter shows those that left no
// trace, and the damaged bytes show a gap so long that the counter went all the way around.
fn Recorder.add_gap(edit self, at: Size, skipped_counts: Int, was_tag_lost: Bool) {
  claim (old @sights).is_prefix_of(@sights)
  claim every added in (old @sights).size..@sights.size { @sights[added].view is :unknown }

  claim @visit.herder == if was_tag_lost { none } else { old @visit.herder }
  claim if (old self).has_picked() { @has_picked() }

  lost = max(skipped_counts, (at - @previous_end) / frame_size)
  if lost > 0 or was_tag_lost { @displays_since_gap = 0 }

  // The rules treat every gap that's long enough to hide a weighing alike.
  for _ in 0..min(lost, frames_to_settle) {
    @sights.push(Sight { at: @previous_end, visit: @visit, view: :unknown })
  }

  if not was_tag_lost { return }
  @begin_visit(none)

  // A sack that's hidden in the gap may have come before the lost tag, or after it.
  if lost >= frames_to_settle {
    @sights.push(Sight { at: @previous_end, visit: @visit, view: :unknown })
  }
}

fn Recorder.begin_visit(edit self, herder: Herder?) {
  @visit = Visit { number: @visit.number + 1, herder }
}

// Only now can the display before this one be seen to be half-updated.
fn Recorder.add_display(edit self, at: Size, display: Display) {
  claim if (old self).has_picked() { @has_picked() }

  @sights.push(Sight { at, visit: @visit, view: view_of(display) })
  @displays_since_gap += 1
  if @displays_since_gap < 3 { return }

  middle = @sights.size - 2
  if is_half_updated(@sights[middle - 1].view, @sights[middle].view, @sights[middle + 1].view) {
    @half_updated.push(middle)
  }
}

fn Recorder.add(edit self, at: Size, frame: Frame) {
  claim every bytes: List<u8>, disagreements: List<Size> {
    if (old self).has_read(bytes, disagreements, at)
        and agreed_at(bytes, disagreements, at) == frame {
      @has_read(bytes, disagreements, at + 1)
    }
  }

  claim if (old self).has_picked() { @has_picked() }

  skipped_counts = @previous.map(last => (frame.frame_count - last.frame_count - 1).floor_mod(128))
  own_tags = if frame.body is :tag(_) { 1 } else { 0 }
  was_tag_lost = @previous is some(last) and (last.tag_count + own_tags) % 128 != frame.tag_count
  @add_gap(at, skipped_counts else 0, was_tag_lost)

  match frame.body {
    :tag(herder) => if @visit.herder != herder { @begin_visit(herder) }
    :display(display) => @add_display(at, display)
  }

  @previous = frame
  @previous_end = at + frame_size
}

fn record(bytes: [u8]) -> (Recorder, stream.Summary) {
  claim stream.all_compared(bytes, result.1.disagreements, 0, bytes.size)
  claim is_record_of(bytes, result.1.disagreements, bytes.size, result.0.sights)
  claim half_updates.are_picked(result.0.sights, result.0.half_updated)

  var recorder = Recorder {}, summary = stream.Summary.unread(bytes), at: Size = 0
  while at <= bytes.size - frame_size {
    invariant every listed in summary.disagreements { listed < at }
    invariant stream.all_compared(bytes, summary.disagreements, 0, at)
    invariant recorder.has_read(bytes, summary.disagreements, at) and recorder.has_picked()

    spec var read_to = Int(at)
    spec start = at
    spec listed_before = summary.disagreements
    batch = stream.next_agreed(bytes, edit at, edit summary)
    proof later_disagreements_change_nothing(bytes, listed_before, summary.disagreements, read_to)
    for index, found in batch {
      invariant read_to == if index == 0 { start } else { batch[index - 1].at + 1 }
      invariant recorder.has_read(bytes, summary.disagreements, read_to) and recorder.has_picked()

      proof tag_lasts_without_frames(bytes, summary.disagreements, read_to, found.at)
      prove recorder.has_read(bytes, summary.disagreements, found.at)
      recorder.add(found.at, found.frame)
      spec read_to = found.at + 1
    }

    proof tag_lasts_without_frames(bytes, summary.disagreements, read_to, at)
  }

  recorder.add_gap(bytes.size, 0, was_tag_lost: false)
  (recorder, summary)
}

pub fn read(bytes: [u8]) -> (List<Sight>, stream.Summary) {
  // Every valid frame is compared with the old decoder.
  claim stream.all_compared(bytes, result.1.disagreements, 0, bytes.size)

  claim any sent: List<Sight>, picked: List<Size> {
    is_record_of(bytes, result.1.disagreements, bytes.size, sent)
      and half_updates.are_picked(sent, picked)
      and half_updates.are_rejected(sent, picked, result.0)
  }

  var (recorder, summary) = record(bytes)
  half_updates.reject(edit recorder.sights, recorder.half_updated)
  summary.half_updated_frames = recorder.half_updated.size
  (take recorder.sights, summary)
}
