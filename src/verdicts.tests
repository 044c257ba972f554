// Helpers that judge the loads which a fake scale has sent.
import ./fake_scale { Scale }
import ./loads
import ./recording
import ./weighings { Draft, Verdict, judge, salvage }

// Each load's verdict, and what's kept of it if it's a repeat.
pub fn outcomes(scale: Scale) -> List<(Verdict, Draft?)> {
  (sights, _) = recording.read(scale.bytes())
  loads.find_loads(sights).map(load => {
    verdict = judge(sights, load)
    (verdict, if verdict is :repeat(reason) { salvage(sights, load, reason) } else { none })
  })
}

// The verdicts in short, as in "7: 12000, never_settled".
pub fn verdicts(scale: Scale) -> Text {
  words = outcomes(scale).map(((verdict, _)) => match verdict {
    :counted(weighing) => "{weighing.herder}: {weighing.grams()}"
    :repeat(reason) => "{reason.name}"
    :empty_sack(grams) => "sack of {grams}"
  })

  words.join(", ")
}

// An empty scale in herder 7's turn. It has weighed a 400 g sack, too briefly to make a load.
pub fn ready() -> Scale {
  var scale = Scale { sack: 0, is_net: each(true, false) }
  scale.hold(400, 1)
  scale.sack = 400
  scale.hold(400, 1)
  scale.tag(7)
  scale.hold(0)
  scale
}

// The verdicts after the scale has been steady at each of these loads, and then empty.
pub fn after_holding(take scale: Scale, held: [Int]) -> Text {
  scale.hold_each(held)
  scale.hold(0)
  verdicts(scale)
}
