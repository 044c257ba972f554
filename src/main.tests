// These tests run the real main, with the real C code, on a simulated machine.
import codec
import server/scenarios { CommandResult, run_command, start_command }
import ./fake_scale { Scale }
import ./frames { Frame }
import ./legacy { Legacy }

fn with_tool(scene: fn()) {
  scenarios.run(main, autostart: false, files: [("empty", "")], scene)
}

fn one_tag() -> List<u8> {
  Legacy.encode([Frame { frame_count: 0, tag_count: 1, body: :tag(7) }])
}

test "a stream on standard input is summed up" with scenarios {
  input = concat(["noise", one_tag()])
  expected = """
    Stream
      valid frames: 1
      half-updated or unreadable: 0
      damaged bytes: 5
      disagreements with the old decoder: 0

    """
  with_tool(() => {
    expect run_command("", input: input) == CommandResult { stdout: expected }
  })
}

test "a day's report has its receipts, repeats and empty sacks, and a repeat exits with 1"
    with scenarios {
  var scale = Scale {}
  for load in [400, 0, 5_000, 0] { scale.hold(load) }
  scale.tag(7)
  for load in [12_400, 0, 9_410, 0, 8_000] { scale.hold(load) }
  scale.tag(8)
  for load in [8_000, 0, 100_399, 0] { scale.hold(load) }
  scale.garble(1, is_steady: false)
  input = scale.bytes()
  expected = """
    Receipt for herder 7
      sack 1     12400 g -   400 g = 12000 g
      sack 2      9410 g -   400 g =  9010 g
      total: 21010 g in 2 sacks

    Receipt for herder 8
      sack 3    100399 g -   400 g = 99999 g
      total: 99999 g in 1 sack

    Weighings to repeat
      repeat 1: unknown herder, before any sack (byte 90): no herder's tag was read for it; 5000 g on the hook
      repeat 2: herder 7 or 8, after sack 2 (byte 375): the herder's tag changed while it hung; 8000 g on the hook

    Empty sacks weighed
      400 g, before any sack (byte 0)

    Stream
      valid frames: 42
      half-updated or unreadable: 1
      damaged bytes: 0
      disagreements with the old decoder: 0

    """
  with_tool(() => {
    expect run_command("", input: input) == CommandResult { exit_code: 1, stdout: expected }
  })
}

test "a file that isn't a stream doesn't pass for a quiet day" with scenarios {
  with_tool(() => {
    result = run_command("", input: "not a stream".repeat(10))
    expect result.exit_code == 1 and result.stdout.contains("frames were lost or unreadable")
  })
}

test "a file that's missing exits with 2" with scenarios {
  with_tool(() => {
    expect run_command("x")
      == CommandResult { exit_code: 2, stderr: "cashmere-scale: \"x\": no such file or folder\n" }
  })
}

test "a report that can't be written exits with 3" with scenarios {
  with_tool(() => {
    process = start_command("empty")
    process.close_output()
    expect process.wait_for_exit(1m) == 3
  })
}

test "a disagreement between the decoders is reported, and exits with 4" with scenarios {
  input = one_tag()
  Legacy.decode.answer_next([none])
  with_tool(() => {
    result = run_command("", input: input)
    expect result.exit_code == 4 and result.stdout.ends_with("the frame at byte 0 wasn't used\n")
  })
}

test "a tag that the decoders disagree on earns nobody a sack, and 4 outranks 1" with scenarios {
  var scale = Scale {}
  for herder in [7, 8] { scale.tag(herder) }

  // Unless the hook is then seen bare, the sack may have been hanging before the tag.
  (bare_frames, owner) = each((0, "herder 7 or an unknown herder"), (3, "unknown herder"))
  scale.hold(0, bare_frames)
  for load in [12_400, 0] { scale.hold(load) }
  input = scale.bytes()
  Legacy.decode.answer_next(scale.sent.map(frame => if frame.body == :tag(8) {
    none
  } else {
    some(frame)
  }))

  with_tool(() => {
    result = run_command("", input: input)
    expect result.exit_code == 4
    expect result.stdout.starts_with("Weighings to repeat\n  repeat 1: {owner}, ")
  })
}

test "a visit that's lost in a gap isn't put down to the herder before it" with scenarios {
  var scale = Scale {}
  for herder in [7, 8] {
    scale.tag(herder)
    for load in [12_400, 0] { scale.hold(load) }
  }

  scale.lose(7)
  scale.hold(0, each(0, 3))
  scale.tag(9)
  scale.hold(0)
  input = scale.bytes()
  with_tool(() => {
    result = run_command("", input: input)
    expect result.stdout.contains("  repeat 1: herder 7 or an unknown herder, after")
  })
}

test "sacks are numbered through the whole day" with scenarios {
  var scale = Scale {}
  for herder in [7, 8, 9] {
    scale.tag(herder)
    for load in [12_400, 0] { scale.hold(load) }
  }

  input = scale.bytes()
  with_tool(() => {
    expect run_command("", input: input).stdout.contains("Receipt for herder 9\n  sack 3 ")
  })
}

test "a stream in hex gives the report and exit code of its bytes" with scenarios {
  var scale = Scale {}
  scale.tag(7)
  for load in [12_400, 0, each(0, 9_400)] { scale.hold(load) }
  input = scale.bytes()
  text = "# A fault report\r\n{codec.hex(input)}\r\n"
  with_tool(() => {
    expected = run_command("", input: input)
    expect expected.stdout.starts_with("Receipt for herder 7")
    expect run_command("--hex", input: text) == expected

    scenarios.write_file("fault.txt", text)
    expect run_command("--hex fault.txt") == expected
  })
}

test "bad hex exits with 2, names its line and prints no report" with scenarios {
  stderr = "cashmere-scale: line 3: expected two hex digits for each byte\n"
  with_tool(() => {
    expect run_command("--hex", input: "# a stream that was cut short\nF1 00 00\nF1 0\n")
      == CommandResult { exit_code: 2, stderr }
  })
}

// What the tool prints above "Stream", on a day that has something to repeat.
fn expect_report(scale: Scale, expected: Str) {
  input = scale.bytes()
  with_tool(() => {
    result = run_command("", input: input)
    expect result.stdout.cut_text("\n\nStream\n").0 == expected
    expect result.exit_code == 1
  })
}

test "nobody is paid short when a full sack is taken as the empty one" with scenarios {
  var scale = Scale {}
  scale.tag(7)
  scale.hold(0)
  scale.tare(9_400)
  for load in [0, 12_400, 0, 7_000, 0] { scale.hold(load) }
  scale.tare(400)
  scale.hold(0)
  scale.tag(8)
  for load in [8_400, 0] { scale.hold(load) }
  expected = """
    Receipt for herder 8
      sack 1      8400 g -   400 g =  8000 g
      total: 8000 g in 1 sack

    Weighings to repeat
      repeat 1: herder 7, before any sack (byte 60): the empty sack was over 2000 g; 9400 g on the hook
      repeat 2: herder 7, before any sack (byte 195): the empty sack was over 2000 g; 12400 g on the hook
      repeat 3: herder 7, before any sack (byte 285): the empty sack was over 2000 g; 7000 g on the hook

    Empty sacks weighed
      400 g, before any sack (byte 375)
    """
  expect_report(scale, expected)
}

test "the scale's figure for the empty sack may be 2,000 g, but not 2,001 g" with scenarios {
  var scale = Scale {}
  for load in [0, 2_030] { scale.hold(load) }
  scale.sack = 2_000
  for load in [2_030, 0] { scale.hold(load) }
  scale.tag(7)
  for load in [12_400, 0, 1_990] { scale.hold(load) }
  scale.sack = 2_001
  for load in [1_990, 0, 12_400, 0] { scale.hold(load) }
  scale.swing([8_300, 6_900, 7_800])
  scale.hold(0)
  expected = """
    Receipt for herder 7
      sack 1     12400 g -  2000 g = 10400 g
      total: 10400 g in 1 sack

    Weighings to repeat
      repeat 1: herder 7, after sack 1 (byte 285): the empty sack was over 2000 g; 1990 g on the hook
      repeat 2: herder 7, after sack 1 (byte 420): the empty sack was over 2000 g; 12400 g on the hook
      repeat 3: herder 7, after sack 1 (byte 510): it never settled

    Empty sacks weighed
      2030 g, before any sack (byte 45)
    """
  expect_report(scale, expected)
}

const zeroed = "the scale was zeroed while it wasn't empty; repeat all until it was put right"

// After herder 7's sack, the hook is lifted by just the empty sack's weight.
fn with_doubted_zero() -> Scale {
  var scale = Scale {}
  scale.tag(7)
  for load in [0, 12_400, 0, -400, 0] { scale.hold(load) }
  scale
}

test "clearing the tare and weighing an empty sack lets the day go on" with scenarios {
  var scale = with_doubted_zero()
  scale.press_zero(0)
  scale.hold(0)
  scale.sack = 0
  scale.hold(0)
  scale.tare(400)
  scale.hold(0)
  scale.tag(8)
  for load in [9_400, 0] { scale.hold(load) }
  expected = """
    Receipt for herder 8
      sack 1      9400 g -   400 g =  9000 g
      total: 9000 g in 1 sack

    Weighings to repeat
      repeat 1: herder 7, before any sack (byte 15): {zeroed}
    """
  expect_report(scale, expected)
}

test "an empty sack of a new weight ends a doubt, and zeroing it begins another" with scenarios {
  var scale = with_doubted_zero()
  scale.tare(650)
  scale.hold(0)
  scale.tag(8)
  for load in [9_400, 0, 650] { scale.hold(load) }
  scale.press_zero(650)
  for load in [650, 9_400, 650] { scale.hold(load) }
  expected = """
    Receipt for herder 8
      sack 1      9400 g -   650 g =  8750 g
      total: 8750 g in 1 sack

    Weighings to repeat
      repeat 1: herder 7, before any sack (byte 15): {zeroed}
      repeat 2: herder 8, after sack 1 (byte 480): {zeroed}
    """
  expect_report(scale, expected)
}

test "merely hanging an empty sack ends no doubt" with scenarios {
  var scale = with_doubted_zero()
  scale.press_zero(0)
  for load in [0, 400, 0] { scale.hold(load) }
  scale.tag(8)
  for load in [9_400, 0] { scale.hold(load) }
  expected = "Weighings to repeat\n  repeat 1: herder 7 or 8, before any sack (byte 15): {zeroed}"
  expect_report(scale, expected)
}

test "nor does taking a full sack as the empty one, or a figure with no load" with scenarios {
  var scale = with_doubted_zero()
  scale.tare(9_400)
  scale.hold(0)
  scale.sack = 400
  scale.hold(0)
  scale.tag(8)
  for load in [8_400, 0] { scale.hold(load) }
  expected = "Weighings to repeat\n  repeat 1: herder 7 or 8, before any sack (byte 15): {zeroed}"
  expect_report(scale, expected)
}

test "wool that was zeroed away before the empty sack was weighed may fall off" with scenarios {
  var scale = Scale {}
  for load in [0, 60] { scale.hold(load) }
  scale.press_zero(60)
  scale.hold(60)
  scale.sack = 0
  scale.hold(60)
  scale.tare(460)
  scale.hold(60)
  scale.tag(7)
  for load in [12_460, 60, 0] { scale.hold(load) }
  scale.press_zero(0)
  scale.hold(0)
  scale.tag(8)
  for load in [9_400, 0] { scale.hold(load) }
  expected = """
    Receipt for herder 7
      sack 1     12400 g -   400 g = 12000 g
      total: 12000 g in 1 sack

    Receipt for herder 8
      sack 2      9400 g -   400 g =  9000 g
      total: 9000 g in 1 sack

    Weighings to repeat
      repeat 1: unknown herder, before any sack (byte 45): {zeroed}
      repeat 2: herder 7, after sack 1 (byte 465): {zeroed}

    Empty sacks weighed
      400 g, before any sack (byte 225)
    """
  expect_report(scale, expected)
}
