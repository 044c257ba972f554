import server/scenarios { CommandResult }
import ./fake_scale { Scale }
import ./receipts { Kind, Label, Line }
import ./tool { run_on }

test "a day's report has its receipts, repeats and empty sacks, and a repeat exits with 1"
    with scenarios {
  var scale = Scale {}
  scale.hold_each([400, 0, 5_000, 0])
  scale.tag(7)
  scale.hold_each([12_400, 0, 9_410, 0, 8_000])
  scale.tag(8)
  scale.hold_each([8_000, 0, 100_399, 0])
  scale.garble(1, is_steady: false)
  expected = """
    Receipt for herder 7
      sack 1     12400 g -   400 g = 12000 g
      sack 2      9410 g -   400 g =  9010 g
      total: 21010 g in 2 sacks

    Receipt for herder 8
      sack 3    100399 g -   400 g = 99999 g
      total: 99999 g in 1 sack

    Weighings to repeat
      repeat 1: unknown herder, before any sack (byte 90): no herder's tag was read for it; 5000 g on the hook
      repeat 2: herder 7 or 8, after sack 2 (byte 375): the herder's tag changed while it hung; 8000 g on the hook

    Empty sacks weighed
      400 g, before any sack (byte 0)

    Stream
      valid frames: 42
      half-updated or unreadable: 1
      damaged bytes: 0
      disagreements with the old decoder: 0

    """
  expect run_on(scale) == CommandResult { exit_code: 1, stdout: expected }
}

test "sacks are numbered through the whole day" with scenarios {
  var scale = Scale {}
  for herder in [7, 8, 9] {
    scale.tag(herder)
    scale.hold_each([12_400, 0])
  }

  expect run_on(scale).stdout.contains("Receipt for herder 9\n  sack 3 ")
}

test "a visit that's lost in a gap isn't put down to the herder before it" with scenarios {
  var scale = Scale {}
  for herder in [7, 8] {
    scale.tag(herder)
    scale.hold_each([12_400, 0])
  }

  scale.lose(7)
  scale.hold(0, each(0, 3))
  scale.tag(9)
  scale.hold(0)
  result = run_on(scale)
  expect result.stdout.contains("  repeat 1: herder 7 or an unknown herder, after")
}

test "a long label doesn't run into a heavy weight" with scenarios {
  var scale = Scale {}, text = ""
  for number in 1..=100 {
    scale.hold_each([0, 100_200])
    text.add("repeat {number} {if number < 99 { "strike" } else { "herder 7" }}\n")
  }

  scale.hold(0)
  expected = """
    Receipt for herder 7
      repeat 99 100200 g -   400 g = 99800 g
      repeat 100 100200 g -   400 g = 99800 g
      total: 199600 g in 2 sacks
    """
  result = run_on(scale, rulings: text)
  expect result.stdout.cut_text("\n\nRulings\n").0 == expected
  expect result.exit_code == 0
}

test "a weight keeps its column, unless it needs one space to part it from its label" {
  label = Label { kind: each(Kind.all), number: 10.pow(each(0..=6)) }
  gross = each(99, 100, 1_000, 10_000, 99_999, 100_000, 109_998)
  weighing = Weighing { position: 0, visit: 1, herder: 7, gross, sack: 51 }
  text = receipt_text(receipts.by_visit([Line { label, weighing }])[0])

  padding = max(10 - "{label}".size, 0) + 6 - "{gross}".size
  expect text.lines()[1].starts_with("  {label}{" ".repeat(max(padding, 1))}{gross} g -")
}
