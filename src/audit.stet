// Says what it means for a paid weighing to be traced back to the stream's bytes.

import ./frames { Display }
import ./recording
import ./stream { Summary, agreed_at }
import ./weighings { Weighing }

// Whether a display was steady at just this much cashmere, with the empty sack subtracted once.
spec fn shows(display: Display, weighing: Weighing) -> Bool {
  display.is_steady
    and not display.is_zeroing
    and display.numbers is some(shown)
    and weighing.sack == shown.sack
    and weighing.grams() == if display.is_net { shown.weight } else { shown.weight - shown.sack }
}

// Whether both decoders read the frame at this byte as the weighing, after its herder's tag.
pub spec fn was_sent(bytes: [u8], summary: Summary, at: Int, weighing: Weighing) -> Bool {
  agreed_at(bytes, summary.disagreements, at)?.body is some(:display(display))
    and shows(display, weighing)
    and recording.herder_before(bytes, summary.disagreements, at + 1) == weighing.herder
}

pub spec fn was_sent_three_times(bytes: [u8], summary: Summary, weighing: Weighing) -> Bool {
  any first: Size, second: Size, third: Size {
    first < second < third
      and was_sent(bytes, summary, first, weighing)
      and was_sent(bytes, summary, second, weighing)
      and was_sent(bytes, summary, third, weighing)
  }
}
