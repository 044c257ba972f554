// Reads a whole day, and puts together its receipts and the weighings to repeat.

import ./audit { was_sent, was_sent_three_times }
import ./damp { Percent }
import ./findings
import ./frames { Herder }
import ./loads { Load }
import ./receipts { Label, Line, Receipt, lines_on }
import ./recording
import ./stream { Summary }
import ./timeline { Sight, has_emptied }
import ./weighings { Draft, Reason, Weighing, is_last_settled, was_seen }
import ./zeros { hides_sack }

// When a load was hung: after how many of the day's counted sacks, and where in the stream.
pub data When { sacks_before: Size, byte: Size }

pub data Repeat {
  label: Label,
  when: When,
  herders: List<Herder?>,  // All whose turn it was while it hung, with none for a missing tag.
  reason: Reason,
  draft: Draft?,  // This is none if it has no weight that could be paid.
}

pub data EmptySack { when: When, grams: Int }

pub data Day {
  receipts: List<Receipt>,
  repeats: List<Repeat>,
  empty_sacks: List<EmptySack>,
  damp_percent: Percent = 0,
}

// Works out a day from its saved stream. This is the program's main job.
pub fn read(bytes: [u8]) -> (Day, Summary) {
  claim stream.all_compared(bytes, result.1.disagreements, 0, bytes.size)
  claim every weighing in on_receipts(result.0) { was_sent_three_times(bytes, result.1, weighing) }
  claim is_numbered(result.0)

  // A bare hook is never subtracted as an empty sack, nor kept for a repeat that may yet be paid.
  claim every weighing in on_receipts(result.0) { weighing.gross - weighing.grams() > 50 }
  claim every repeat in result.0.repeats {
    if repeat.draft?.sack is some(sack) { sack > 50 }
  }

  // So all that account_for claims of the sights is true of the stream's frames.
  claim any recording.read(given) returned seen {
    given == bytes and result.0 == account_for(seen.0)
  }

  (sights, summary) = recording.read(bytes)
  today = account_for(sights)
  prove every weighing in on_receipts(today) { was_sent_three_times(bytes, summary, weighing) } by {
    prove was_sent(bytes, summary, sights[weighing.position].at, weighing)
    prove was_sent(bytes, summary, sights[weighing.position + 1].at, weighing)
    prove was_sent(bytes, summary, sights[weighing.position + 2].at, weighing)
  }

  (today, summary)
}

pub spec fn Day.has_damp(self, percent: Percent) -> Bool {
  @damp_percent == percent and every receipt in @receipts { receipt.damp_percent == percent }
}

pub spec fn differ_only_in_damp(one: Day, other: Day) -> Bool {
  one.repeats == other.repeats
    and one.empty_sacks == other.empty_sacks
    and one.receipts.size == other.receipts.size
    and every index, receipt in one.receipts {
      receipt.herder == other.receipts[index].herder
        and receipt.lines == other.receipts[index].lines
    }
}

// This replaces any earlier percentage, so damp can't come off twice.
pub fn Day.with_damp(take self, damp_percent: Percent) -> Day {
  claim result.has_damp(damp_percent) and differ_only_in_damp(old self, result)
  claim lines_on(result.receipts) == lines_on(old @receipts)

  reduced = @receipts.map(receipt => receipt.with_damp(damp_percent))
  proof flat_map_same(reduced, receipt => receipt.lines, @receipts, receipt => receipt.lines)
  Day { ..self, receipts: reduced, damp_percent }
}

fn herders_during(sights: [Sight], load: Load) -> List<Herder?> {
  hanging = findings.while_hanging(sights, load)
  Set.of(sights[hanging.start..hanging.end].map(sight => sight.visit.herder)).keys()
}

fn numbered(counted: [Weighing]) -> List<Line> {
  List.filled_by(counted.size, index => Line {
    label: Label { kind: :sack, number: index + 1 },
    weighing: counted[index],
  })
}

// Whether the scale returned to empty at some time between two weighings, and hadn't just been
// zeroed under the sack.
spec fn emptied_between(sights: [Sight], earlier: Weighing, later: Weighing) -> Bool {
  any end in earlier.position + 3..=later.position {
    has_emptied(sights, end) and not hides_sack(sights, end - 1)
  }
}

spec fn counts_each_sack_once(sights: [Sight], counted: [Weighing]) -> Bool {
  every later in 0..counted.size {
    every earlier in 0..later { emptied_between(sights, counted[earlier], counted[later]) }
  }
}

// Whether one sack was hung on an empty scale at `start`, and last settled without a fault at
// `position`, by the time that the scale next returned to empty at `end`.
spec fn is_good_sack(sights: [Sight], start: Int, end: Int, position: Int) -> Bool {
  findings.is_faultless(sights, start, end, position)
    and (start == 0 or loads.has_surely_emptied(sights, start))
    and (every at in start + 1..end { not has_emptied(sights, at) })
    and every at in start..end { zeros.is_sound(sights, at) }
}

// Whether a sack that was hung from `start` on is counted, or else listed for its heavy empty sack.
spec fn is_dealt_with(
  sights: [Sight],
  counted: [Weighing],
  repeats: [Repeat],
  start: Int,
  position: Int,
) -> Bool {
  if findings.reading_at(sights, position).figure.grams() <= 2_000 {
    return any weighing in counted { weighing.position == position }
  }

  any repeat in repeats {
    repeat.reason == :heavy_tare
      and any at in start..=position { sights.get(at)?.at == repeat.when.byte }
  }
}

spec fn has_sound_draft(sights: [Sight], repeat: Repeat) -> Bool {
  draft = repeat.draft else return true
  repeat.reason is :tag_changed | :no_tag | :no_empty_sack | :heavy_tare
    and draft.was_seen(sights)
    and is_last_settled(sights, draft.position)
}

pub spec fn on_receipts(day: Day) -> [Weighing] {
  lines_on(day.receipts).map(line => line.weighing)
}

pub spec fn is_numbered(day: Day) -> Bool {
  (every index, line in lines_on(day.receipts) {
    line.label.kind == :sack and line.label.number == index + 1
  })
    and every index, repeat in day.repeats {
      repeat.label.kind == :repeat and repeat.label.number == index + 1
    }
}

pub fn account_for(sights: [Sight]) -> Day {
  // A sack counts once until the scale has returned to empty.
  claim counts_each_sack_once(sights, on_receipts(result))

  // Each weighing on a receipt is what the scale showed, and subtracts no more than an empty sack
  // can weigh.
  claim every weighing in on_receipts(result) {
    was_seen(sights, weighing)
      and 0 < weighing.sack < weighing.gross
      and weighing.gross - weighing.grams() <= 2_000
  }

  // The empty sack that's subtracted hadn't been zeroed away already.
  claim every weighing in on_receipts(result) { not hides_sack(sights, weighing.position) }

  // A sack that settled several times counts at its last weight, and only if all were within 100 g.
  claim every weighing in on_receipts(result) { is_last_settled(sights, weighing.position) }

  // The same goes for any weight that a repeat shows.
  claim every repeat in result.repeats { has_sound_draft(sights, repeat) }

  // No heavier load passes for an empty sack.
  claim every empty in result.empty_sacks { empty.grams <= 2_000 + 50 }

  // Every good sack is on a receipt, or is listed to repeat if its empty sack was too heavy.
  claim every start: Size, end: Size, position: Size {
    if is_good_sack(sights, start, end, position) {
      is_dealt_with(sights, on_receipts(result), result.repeats, start, position)
    }
  }

  claim is_numbered(result)
  claim result.has_damp(0)

  // No load is left out.
  claim on_receipts(result).size + result.repeats.size + result.empty_sacks.size
    == loads.find_loads(sights).size

  var counted = List<Weighing>(), repeats = List<Repeat>(), empty_sacks = List<EmptySack>()
  found = loads.find_loads(sights)
  spec var emptied_at = 0
  for index, load in found {
    invariant counts_each_sack_once(sights, counted)
    invariant counted.size + repeats.size + empty_sacks.size == index
    invariant every later in index..found.size { emptied_at <= found[later].start }
    invariant every weighing in counted {
      weighing.position + 3 <= emptied_at
        and has_emptied(sights, emptied_at)
        and not hides_sack(sights, emptied_at - 1)
    }

    invariant every start: Size, end: Size, position: Size {
      every done in 0..index {
        if is_good_sack(sights, start, end, position)
            and found[done].start <= position < found[done].end {
          is_dealt_with(sights, counted, repeats, start, position)
        }
      }
    }

    when = When { sacks_before: counted.size, byte: sights[load.start].at }
    match weighings.judge(sights, load) {
      :counted(weighing) => {
        proof weighings.final_weight_is_last(sights, load, weighing.position)
        counted.push(weighing)
        spec emptied_at = load.end
      }
      :repeat(reason) => {
        label = Label { kind: :repeat, number: repeats.size + 1 }
        herders = herders_during(sights, load)
        draft = weighings.salvage(sights, load, reason)

        // A draft's weight is the last of its load for the same reason as a counted sack's.
        prove if draft is some(kept) { is_last_settled(sights, kept.position) } by {
          weighings.final_weight_is_last(sights, load, draft?.position else 0)
        }

        repeats.push(Repeat { label, when, herders, reason, draft })
      }
      :empty_sack(grams) => empty_sacks.push(EmptySack { when, grams })
    }
  }

  prove every start: Size, end: Size, position: Size {
    if is_good_sack(sights, start, end, position) {
      loads.hangs_at(sights, position) and is_dealt_with(sights, counted, repeats, start, position)
    }
  }

  Day { receipts: receipts.by_visit(numbered(counted)), repeats, empty_sacks }
}

// Whenever zero is pressed, a herder is paid for just the cashmere that was on the hook.
pub proof fn pays_for_true_weight(sights: [Sight], hook: [Int], sack: Int) {
  require zeros.is_true_scale(sights, hook, sack)
  claim if account_for(sights) returns day {
    every weighing in on_receipts(day) { weighing.grams() == hook[weighing.position] - sack }
  }

  zeros.reads_true_loads(sights, hook, sack)
}

// Whenever zero is pressed, the hook was really bare between any two sacks that are paid for.
pub proof fn pays_for_no_sack_twice(
  sights: [Sight],
  hook: [Int],
  sack: Int,
  first: Int,
  second: Int,
) {
  require zeros.is_true_scale(sights, hook, sack)
  claim if account_for(sights) returns day and 0 <= first < second < on_receipts(day).size {
    any at in on_receipts(day)[first].position..on_receipts(day)[second].position { hook[at] == 0 }
  }

  zeros.reads_true_loads(sights, hook, sack)
  prove every end in 3..=sights.size {
    if has_emptied(sights, end) and not hides_sack(sights, end - 1) { hook[end - 1] == 0 }
  }
}

// Once an empty sack has been weighed afresh and the scale has returned to empty, nothing that came
// before keeps a faultless sack off its receipt.
pub proof fn recovers_from_any_zero(
  sights: [Sight],
  weighed_at: Int,
  start: Size,
  end: Size,
  position: Size,
) {
  require zeros.weighs_sack_afresh(sights, weighed_at), zeros.is_untroubled_from(sights, weighed_at)
  require weighed_at < start, has_emptied(sights, start)
  require every at in start + 1..end { not has_emptied(sights, at) }
  require findings.is_faultless(sights, start, end, position)
  require findings.reading_at(sights, position).figure.grams() <= 2_000
  claim if account_for(sights) returns day {
    any weighing in on_receipts(day) { weighing.position == position }
  }

  zeros.fresh_sack_ends_doubt(sights, weighed_at, end)
}

// The conditions above can be met: the plainest weighing is a good sack on a true scale.
pub proof fn plain_sack_is_good(sights: [Sight], weighing: Weighing) {
  require sights.size == 6, weighing.position == 0, was_seen(sights, weighing)
  require weighing.gross == 12_400, weighing.sack == 400
  require every at in 3..6 {
    sights[at].view == :steady(timeline.Reading { gross: 0, figure: :empty_sack(400) })
  }

  claim is_good_sack(sights, 0, 6, weighing.position)
  claim zeros.is_true_scale(sights, [12_400, 12_400, 12_400, 0, 0, 0], 400)
}
