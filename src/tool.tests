// Helpers that run the real main, with the real C code, on a simulated machine.
import codec
import server/scenarios { CommandResult, run_command }
import ./fake_scale { Scale }
import ./main

pub const zeroed_text =
  "the scale was zeroed while it wasn't empty; repeat all until it was put right"

// The machine has one file, which is named "empty".
pub fn with_tool(scene: fn()) {
  scenarios.run(main.main, autostart: false, files: [("empty", "")], scene)
}

// Gives the tool what the scale sent. `rulings` is the text of their file.
pub fn run_on(
  scale: Scale,
  rulings: Str? = none,
  damp: Str? = none,
  is_hex: Bool = false,
) -> CommandResult {
  var options = List<Text>(), input = scale.bytes(), result = CommandResult {}
  if is_hex {
    options.push("--hex")
    input = codec.hex(input).into_bytes()
  }

  if rulings is not none { options.push("--rulings rulings.txt") }
  if damp is some(percent) { options.push("--damp {percent}") }
  with_tool(() => {
    if rulings is some(text) { scenarios.write_file("rulings.txt", text) }
    result = run_command(options.join(" "), input: input)
  })

  result
}

// Checks what the tool prints above "Stream", whether or not the stream is in hex.
pub fn expect_report(
  scale: Scale,
  expected: Str,
  exit_code: Int,
  rulings: Str? = none,
  damp: Str? = none,
) {
  result = run_on(scale, rulings, damp)
  expect result.stdout.cut_text("\n\nStream\n").0 == expected
  expect result.exit_code == exit_code and result.stderr == ""
  expect run_on(scale, rulings, damp, is_hex: true) == result
}
