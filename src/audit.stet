// Reads a saved day, and traces each weighing on its receipts back to the stream's bytes.

import ./day { Day, on_receipts }
import ./frames { Display }
import ./recording
import ./stream { Summary, agreed_at }
import ./weighings { Weighing }

// Whether a display was steady at just this much cashmere, with the empty sack subtracted once.
spec fn shows(display: Display, weighing: Weighing) -> Bool {
  display.is_steady
    and not display.is_zeroing
    and display.numbers is some(shown)
    and weighing.sack == shown.sack
    and weighing.grams() == if display.is_net { shown.weight } else { shown.weight - shown.sack }
}

// Whether both decoders read the frame at this byte as the weighing, after its herder's tag.
spec fn was_sent(bytes: [u8], summary: Summary, at: Int, weighing: Weighing) -> Bool {
  agreed_at(bytes, summary.disagreements, at)?.body is some(:display(display))
    and shows(display, weighing)
    and recording.herder_before(bytes, summary.disagreements, at + 1) == weighing.herder
}

spec fn was_sent_three_times(bytes: [u8], summary: Summary, weighing: Weighing) -> Bool {
  any first: Size, second: Size, third: Size {
    first < second < third
      and was_sent(bytes, summary, first, weighing)
      and was_sent(bytes, summary, second, weighing)
      and was_sent(bytes, summary, third, weighing)
  }
}

pub fn read_day(bytes: [u8]) -> (Day, Summary) {
  claim stream.all_compared(bytes, result.1.disagreements, 0, bytes.size)
  claim every weighing in on_receipts(result.0) { was_sent_three_times(bytes, result.1, weighing) }
  claim day.is_numbered(result.0)

  // A bare hook is never subtracted as an empty sack, nor kept for a repeat that may yet be paid.
  claim every weighing in on_receipts(result.0) { weighing.gross - weighing.grams() > 50 }
  claim every repeat in result.0.repeats {
    if repeat.draft?.sack is some(sack) { sack > 50 }
  }

  // So all that account_for claims of the sights is true of the stream's frames.
  claim any recording.read(given) returned seen {
    given == bytes and result.0 == day.account_for(seen.0)
  }

  (sights, summary) = recording.read(bytes)
  today = day.account_for(sights)
  prove every weighing in on_receipts(today) { was_sent_three_times(bytes, summary, weighing) } by {
    prove was_sent(bytes, summary, sights[weighing.position].at, weighing)
    prove was_sent(bytes, summary, sights[weighing.position + 1].at, weighing)
    prove was_sent(bytes, summary, sights[weighing.position + 2].at, weighing)
  }

  (today, summary)
}
