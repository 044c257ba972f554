// Sack 1 and repeats 1 to 3 have 1,500 g on the hook, and repeat 4 has no weight.
fn some_items() -> Map<Label, Item> {
  whole = Draft { position: 0, visit: 1, gross: 1_500, herder: 7, sack: 400 }
  drafts: [(Label, Draft?)] = [
    (Label { kind: :sack, number: 1 }, whole),
    (Label { kind: :repeat, number: 1 }, Draft { ..whole, herder: none }),
    (Label { kind: :repeat, number: 2 }, Draft { ..whole, sack: none }),
    (Label { kind: :repeat, number: 3 }, Draft { ..whole, herder: none, sack: none }),
    (Label { kind: :repeat, number: 4 }, none),
  ]

  Map.of(drafts, ((label, draft)) => (label, Item { label, draft }))
}

// The outcomes of some rulings in short, or else the bad line.
fn decided(text: Str) -> Text {
  outcomes = decide(some_items(), rulings.parse(text)) catch bad {
    return "{bad.number}: {bad.problem.name}"
  }

  words = outcomes.map((_, outcome) => match outcome {
    :paid(paid) => "{paid.gross} - {paid.sack} for {paid.herder}"
    :struck => "struck"
  })

  words.join(", ")
}

test decided {
  ""                                       => ""
  "sack 1 herder 8"                        => "1500 - 400 for 8"
  "sack 1 empty 1499"                      => "1500 - 1499 for 7"
  "sack 1 empty 1\nsack 1 herder 0"        => "1500 - 1 for 0"
  "sack 1 strike\nrepeat 1 herder 8"       => "struck, 1500 - 400 for 8"
  "repeat 1 empty 380\nrepeat 1 herder 8"  => "1500 - 380 for 8"
  "repeat 2 empty 380"                     => "1500 - 380 for 7"
  "repeat 2 herder 8\nrepeat 2 empty 380"  => "1500 - 380 for 8"
  "repeat 3 herder 8\nrepeat 3 empty 380"  => "1500 - 380 for 8"
  "repeat 3 strike\nrepeat 4 strike"       => "struck, struck"
  "sack 0 strike"                          => "1: no_such_item"
  "sack 2 strike"                          => "1: no_such_item"
  "\nrepeat 5 strike"                      => "2: no_such_item"
  "sack 1 empty 1500"                      => "1: too_heavy"
  "repeat 4 herder 8"                      => "1: no_weight"
  "repeat 4 empty 380"                     => "1: no_weight"
  "repeat 1 empty 380\nsack 1 strike"      => "1: needs_herder"
  "sack 1 strike\nrepeat 2 herder 8"       => "2: needs_empty"
  "repeat 3 empty 380"                     => "1: needs_herder"
  "repeat 3 herder 8"                      => "1: needs_empty"
  "repeat 3 herder 8\nrepeat 3 empty 1500" => "2: too_heavy"
}

test "the later of two lines on an item is bad, unless they're a herder and an empty sack" {
  actions = ["herder 8", "empty 380", "strike"]
  (first, second) = (each(0..3), each(0..3))
  text = "sack 1 {actions[first]}\nsack 01 {actions[second]}\nsack 1 {actions[each(0..3)]}"
  expect decided(text) == if first + second == 1 { "3: already_ruled" } else { "2: already_ruled" }
}
