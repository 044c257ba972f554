// Puts a whole day together: its receipts, and the weighings to repeat.

import ./frames { Herder }
import ./loads { Load }
import ./receipts { Receipt }
import ./timeline { Sight, has_emptied }
import ./weighings { Reason, Weighing, was_seen }

// When a load was hung: after how many of the day's counted sacks, and where in the stream.
pub data When { sacks_before: Size, byte: Size }

pub data Repeat {
  when: When,
  herders: List<Herder>,  // All whose turn it was while it hung.
  reason: Reason,
}

pub data EmptySack { when: When, grams: Int }

pub data Day { receipts: List<Receipt>, repeats: List<Repeat>, empty_sacks: List<EmptySack> }

fn herders_during(sights: [Sight], load: Load) -> List<Herder> {
  hanging = weighings.while_hanging(sights, load)
  Set.of(sights[hanging.start..hanging.end].filter_map(sight => sight.visit.herder)).keys()
}

// Whether the scale returned to empty at some time between two weighings.
spec fn emptied_between(sights: [Sight], earlier: Weighing, later: Weighing) -> Bool {
  any end in earlier.position + 3..=later.position { has_emptied(sights, end) }
}

spec fn counts_each_sack_once(sights: [Sight], counted: [Weighing]) -> Bool {
  every later in 0..counted.size {
    every earlier in 0..later { emptied_between(sights, counted[earlier], counted[later]) }
  }
}

spec fn on_receipts(day: Day) -> [Weighing] { day.receipts.flat_map(receipt => receipt.weighings) }

pub fn account_for(sights: [Sight]) -> Day {
  // A sack counts once until the scale has returned to empty.
  claim counts_each_sack_once(sights, on_receipts(result))

  // Each weighing on a receipt is what the scale showed, and has an empty sack to subtract.
  claim every weighing in on_receipts(result) {
    was_seen(sights, weighing) and 0 < weighing.reading.sack < weighing.reading.gross
  }

  // No load is left out.
  claim on_receipts(result).size + result.repeats.size + result.empty_sacks.size
    == loads.find_loads(sights).size

  var counted = List<Weighing>(), repeats = List<Repeat>(), empty_sacks = List<EmptySack>()
  found = loads.find_loads(sights)
  spec var emptied_at = 0
  for index, load in found {
    invariant counts_each_sack_once(sights, counted)
    invariant counted.size + repeats.size + empty_sacks.size == index
    invariant every later in index..found.size { emptied_at <= found[later].start }
    invariant every weighing in counted {
      weighing.position + 3 <= emptied_at and has_emptied(sights, emptied_at)
    }

    when = When { sacks_before: counted.size, byte: sights[load.start].at }
    match weighings.judge(sights, load) {
      :counted(weighing) => {
        counted.push(weighing)
        spec emptied_at = load.end
      }
      :repeat(reason) =>
        repeats.push(Repeat { when, herders: herders_during(sights, load), reason })
      :empty_sack(grams) => empty_sacks.push(EmptySack { when, grams })
    }
  }

  Day { receipts: receipts.gather(counted), repeats, empty_sacks }
}
