// Reads the buyer's rulings, one to a line.

import ./frames { Herder }
import ./receipts { Kind, Label }
import ./weights { EmptyGrams }

pub type Action = herder(Herder) | empty(EmptyGrams) | strike

pub data Ruling { label: Label, action: Action }

pub table Problem | text: LogLine {
  bad_label       | "expected `sack N` or `repeat N`, with a number from the report"
  bad_action      | "expected just one of `herder H`, `empty G` and `strike` after the number"
  bad_herder      | "a herder is a number from 0 to 999999999"
  bad_grams       | "an empty sack is a number of grams from 1 to 2000"
  no_such_item    | "this day has no such sack or repeat"
  already_ruled   | "it's already ruled on, and only a `herder` and an `empty` go together"
  no_weight       | "a repeat without a weight can only be struck"
  too_heavy       | "the empty sack must be less than the weight on the hook"
  needs_herder    | "this repeat's tag was at fault, so it needs a `herder` ruling too"
  needs_empty     | "this repeat's empty sack was at fault, so it needs an `empty` ruling too"
}

pub data BadLine { number: Int, problem: Problem }

pub BadLine is Shown {
  fn text(self) -> LogLine { "line {@number}: {@problem.text}" }
}

const blanks = ascii_set(" \t")

fn parse_label(words: [[u8]]) -> Label? {
  [kind, digits, ..] = words else return none
  Label { kind: try Kind.from_name(try kind.utf8()), number: try digits.parse_digits(10) }
}

fn parse_action(words: [[u8]]) -> Action {
  match words {
    ["herder", digits] => {
      number = digits.parse_digits(10) else fail Problem.bad_herder
      :herder(Herder.of(number) else fail Problem.bad_herder)
    }
    ["empty", digits] => {
      grams = digits.parse_digits(10) else fail Problem.bad_grams
      :empty(EmptyGrams.of(grams) else fail Problem.bad_grams)
    }
    ["strike"] => :strike
    else => fail Problem.bad_action
  }
}

fn parse_line(line: [u8]) -> Ruling? {
  words = line.cut('#').0.split_in(blanks).filter(word => not word.is_empty())
  if words.is_empty() { return none }
  label = parse_label(words) else fail Problem.bad_label
  Ruling { label, action: parse_action(words[2..]) }
}

// Returns what each line says, with none for a blank one. The text is taken as bytes, since a
// comment may be in any encoding.
pub fn parse(text: [u8]) -> List<Ruling?> {
  var lines = List<Ruling?>()
  for line in text.replace("\r\n", "\n").split('\n') {
    ruling = parse_line(line) catch problem { fail BadLine { number: lines.size + 1, problem } }
    lines.push(ruling)
  }

  lines
}
