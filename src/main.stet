// cashmere-scale [--hex] [FILE]
import cli
import io
import ./audit
import ./hex
import ./report

// Prints the receipts and the weighings to repeat for a day's stream from the hanging scale, which
// is in FILE or on standard input.
data Options {
  file: cli.File?,
  hex: Bool,  // read the stream as text, with two hex digits for each byte
}

Options is cli.Cli { file as "FILE" }

const exit_weighings_to_repeat = 1
const exit_unreadable_input = 2
const exit_lost_output = 3
const exit_decoders_disagree = 4

fn read_input(options: Options) -> List<u8> {
  input = io.reader_or_stdin(options.file?.path()).read_all()
  if options.hex { hex.decode(input) } else { input }
}

fn main() -> u8 {
  options = cli.read<Options>("cashmere-scale") catch e { return cli.report(e) }
  bytes = read_input(options) catch e {
    return io.report(exit_unreadable_input, "cashmere-scale: {e}")
  }

  (today, summary) = audit.read_day(bytes)
  io.write_stdout(report.day_text(today, summary)) catch e {
    return io.report(exit_lost_output, "cashmere-scale: the report is incomplete: {e}")
  }

  if not summary.disagreements.is_empty() { return exit_decoders_disagree }
  if today.repeats.is_empty() { 0 } else { exit_weighings_to_repeat }
}
