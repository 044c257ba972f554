// cashmere-scale [--hex] [--rulings FILE] [--damp P] [FILE]
import cli
import io
import ./closing { Revision }
import ./damp { Percent }
import ./day { Day }
import ./hex
import ./report
import ./rulings
import ./stream { Summary }

// This isn't a plain number, since cli would then accept a sign.
data DampOption { percent: Percent }

DampOption is Shown {
  fn text(self) -> Text { "{@percent}" }
}

DampOption is FromText {
  misfit = "must be a whole number from 1 to 30"

  fn read(text: Str) -> DampOption? {
    percent = try Percent.of(try text.parse_digits(10))
    if percent == 0 { none } else { DampOption { percent } }
  }
}

// Prints the receipts and the weighings to repeat for a day's stream from the hanging scale, which
// is in FILE or on standard input.
data Options {
  file: cli.File?,
  hex: Bool,           // read the stream as text, with two hex digits for each byte
  rulings: cli.File?,  // close the day by the buyer's rulings, which are in this file
  damp: DampOption?,   // take P percent, from 1 to 30, off each sack's cashmere for damp
}

Options is cli.Cli {
  file as "FILE", rulings as "--rulings FILE", damp as "--damp P"
}

const exit_weighings_to_repeat = 1
const exit_bad_input = 2  // The stream or the rulings couldn't be read, or have a bad line.
const exit_lost_output = 3
const exit_decoders_disagree = 4

fn read_options() -> Options {
  // cli lets a flag be repeated, even with `reject_repeats`.
  words = Env.args()
  end = words.find_where(word => word == "--") else words.size
  if words[..end].count(word => word == "--hex") > 1 {
    fail cli.invalid("cashmere-scale", "--hex was given twice")
  }

  cli.read<Options>("cashmere-scale", reject_repeats: true)
}

fn read_input(options: Options) -> List<u8> {
  input = io.reader_or_stdin(options.file?.path()).read_all()
  if options.hex { hex.decode(input) } else { input }
}

data BadRulings { file: cli.File, line: rulings.BadLine }

BadRulings is Shown {
  fn text(self) -> LogLine { "{@file}: {@line}" }
}

// The revision is none unless there are rulings.
fn work_out_day(options: Options) -> (Day, Revision?, Summary) {
  (weighed, summary) = day.read(read_input(options))
  today = weighed.with_damp(options.damp?.percent else 0)
  file = options.rulings else return (today, none, summary)
  text = io.reader(file.path()).read_all()
  (closed, revision) = closing.close(today, rulings.parse(text)) catch line {
    fail BadRulings { file, line }
  }

  (closed, revision, summary)
}

// Returns the exit code.
fn print_report(today: Day, revision: Revision?, summary: Summary) -> u8 {
  io.write_stdout(report.day_text(today, revision, summary)) catch e {
    return io.report(exit_lost_output, "cashmere-scale: the report is incomplete: {e}")
  }

  if not summary.disagreements.is_empty() { return exit_decoders_disagree }
  if today.repeats.is_empty() { 0 } else { exit_weighings_to_repeat }
}

fn main() -> u8 {
  options = read_options() catch e { return cli.report(e) }
  (today, revision, summary) = work_out_day(options) catch e {
    return io.report(exit_bad_input, "cashmere-scale: {e}")
  }

  print_report(today, revision, summary)
}
