import ./fake_scale { Scale }

fn day_of(scale: Scale) -> Day { account_for(timeline.read(scale.bytes()).0) }

fn totals(day: Day) -> List<(Herder, Int)> {
  day.receipts.map(receipt => (receipt.herder, receipt.total_grams))
}

fn Scale.weigh(edit self, load: Int) {
  @hold(load)
  @hold(0)
}

test "each visit with a sack gets its own receipt" {
  var scale = Scale {}
  scale.tag(7)
  scale.weigh(12_400)
  scale.tag(7)
  scale.weigh(9_401)
  scale.tag(8)
  scale.weigh(5_400)
  scale.tag(9)
  scale.tag(8)
  scale.weigh(1_400)
  expect totals(day_of(scale)) == [(7, 21_001), (8, 5_000), (8, 1_000)]
}

test "a weighing to repeat names each herder who may own it" {
  var scale = Scale {}
  scale.tag(7)
  scale.hold(12_400)
  scale.tag(8)
  scale.hold(12_400)
  scale.tag(9)
  scale.hold(0)
  when = When { sacks_before: 0, byte: 15 }
  expect day_of(scale).repeats == [Repeat { when, herders: [7, 8], reason: :tag_changed }]
}
