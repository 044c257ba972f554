import ./receipts { Kind, Label, Line }
import ./timeline { Reading }

test "a weight keeps its column, unless it needs one space to part it from its label" {
  label = Label { kind: each(Kind.all), number: 10.pow(each(0..=6)) }
  gross = each(99, 100, 1_000, 10_000, 99_999, 100_000, 109_998)
  weighing = Weighing { position: 0, visit: 1, herder: 7, reading: Reading { gross, sack: 51 } }
  text = receipt_text(receipts.by_visit([Line { label, weighing }])[0])

  padding = max(10 - "{label}".size, 0) + 6 - "{gross}".size
  expect text.lines()[1].starts_with("  {label}{" ".repeat(max(padding, 1))}{gross} g -")
}
