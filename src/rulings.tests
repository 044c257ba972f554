fn on_sack(number: Int, action: Action) -> Ruling? {
  Ruling { label: Label { kind: :sack, number }, action }
}

expect parse("") == [none]

expect parse("sack 1 herder 0\n \t\r\nsack 2 herder 999999999#")
  == [on_sack(1, :herder(0)), none, on_sack(2, :herder(999_999_999))]

expect parse("sack 1 empty 1\r\nsack 2 empty 2000")
  == [on_sack(1, :empty(1)), on_sack(2, :empty(2_000))]

test "rulings are read back however they're laid out" (written: List<(Kind, u32, Action)>) {
  (margin, gap, zeros) = each(("", " ", 0), ("\t ", "\t\t ", 30))
  ending = each("\n", "\r\n", "# sack 1 strike\r\n")
  var text = ""
  for (kind, number, action) in written {
    words = match action {
      :herder(herder) => "herder{gap}{herder.zero_pad(zeros)}"
      :empty(grams) => "empty{gap}{grams.zero_pad(zeros)}"
      :strike => "strike"
    }

    text.add("{margin}{kind.name}{gap}{Int(number).zero_pad(zeros)}{gap}{words}{margin}{ending}")
  }

  expect parse(text).filter_map(line => line)
    == written.map(((kind, number, action)) => Ruling { label: Label { kind, number }, action })
}

test "a comment may hold anything, and only a line's end closes it" {
  byte = u8(each(0..=255))
  expect parse(concat(["#", [byte], "sack 1 strike"])).has(on_sack(1, :strike)) == (byte == '\n')
}

test "only a space or a tab parts two words" {
  byte = u8(each(0..=255))
  text = concat(["sack", [byte], "1 strike"])
  if byte is ' ' | '\t' {
    expect parse(text) == [on_sack(1, :strike)]
  } else {
    expect parse(text) fails BadLine { number: 1, problem: :bad_label }
  }
}

fn as_third_line(line: Str) -> Text { "# A comment\r\n\n{line}{each("", "\r\nsack 9 strike\n")}" }

test "a line begins with an item, in lower case and digits alone" {
  label = each("Sack 1", "sack", "sack1", "sack +1", "sack -1", "bag 1", "\u{feff}sack 1", "\r")
  expect parse(as_third_line("{label} strike")) fails BadLine { number: 3, problem: :bad_label }
}

test "a line has just one action" {
  action =
    each("", "Strike", "herder", "empty", "strike 1", "herder 7 empty 400", "strike\r", "strike\r#")
  expect parse(as_third_line("sack 1 {action}")) fails BadLine { number: 3, problem: :bad_action }
}

test "a herder is in range, and digits alone" {
  line = "sack 1 herder {each("1000000000", "-0", "+7", "7.0", "18446744073709551623")}"
  expect parse(as_third_line(line)) fails BadLine { number: 3, problem: :bad_herder }
}

test "an empty sack is in range, and digits alone" {
  line = "sack 1 empty {each("0", "2001", "400g", "1_000", "18446744073709552016")}"
  expect parse(as_third_line(line)) fails BadLine { number: 3, problem: :bad_grams }
}
