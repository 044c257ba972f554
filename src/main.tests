// These tests run the real main, with the real C code, on a simulated machine.
import codec
import server/scenarios { CommandResult, run_command, start_command }
import ./fake_scale { Scale }
import ./frames { Frame }
import ./legacy { Legacy }
import ./tool { expect_report, run_on, with_tool }

fn one_tag() -> List<u8> {
  Legacy.encode([Frame { frame_count: 0, tag_count: 1, body: :tag(7) }])
}

test "a stream on standard input is summed up" with scenarios {
  input = concat(["noise", one_tag()])
  expected = """
    Stream
      valid frames: 1
      half-updated or unreadable: 0
      damaged bytes: 5
      disagreements with the old decoder: 0

    """
  with_tool(() => {
    expect run_command("", input: input) == CommandResult { stdout: expected }
  })
}

test "a day's report has its receipts, repeats and empty sacks, and a repeat exits with 1"
    with scenarios {
  var scale = Scale {}
  scale.hold_each([400, 0, 5_000, 0])
  scale.tag(7)
  scale.hold_each([12_400, 0, 9_410, 0, 8_000])
  scale.tag(8)
  scale.hold_each([8_000, 0, 100_399, 0])
  scale.garble(1, is_steady: false)
  expected = """
    Receipt for herder 7
      sack 1     12400 g -   400 g = 12000 g
      sack 2      9410 g -   400 g =  9010 g
      total: 21010 g in 2 sacks

    Receipt for herder 8
      sack 3    100399 g -   400 g = 99999 g
      total: 99999 g in 1 sack

    Weighings to repeat
      repeat 1: unknown herder, before any sack (byte 90): no herder's tag was read for it; 5000 g on the hook
      repeat 2: herder 7 or 8, after sack 2 (byte 375): the herder's tag changed while it hung; 8000 g on the hook

    Empty sacks weighed
      400 g, before any sack (byte 0)

    Stream
      valid frames: 42
      half-updated or unreadable: 1
      damaged bytes: 0
      disagreements with the old decoder: 0

    """
  expect run_on(scale) == CommandResult { exit_code: 1, stdout: expected }
}

test "a file that isn't a stream doesn't pass for a quiet day" with scenarios {
  with_tool(() => {
    result = run_command("", input: "not a stream".repeat(10))
    expect result.exit_code == 1 and result.stdout.contains("frames were lost or unreadable")
  })
}

test "a file that's missing exits with 2" with scenarios {
  with_tool(() => {
    expect run_command("x")
      == CommandResult { exit_code: 2, stderr: "cashmere-scale: \"x\": no such file or folder\n" }
  })
}

test "a report that can't be written exits with 3" with scenarios {
  with_tool(() => {
    process = start_command("empty")
    process.close_output()
    expect process.wait_for_exit(1m) == 3
  })
}

test "a disagreement between the decoders is reported, and exits with 4" with scenarios {
  input = one_tag()
  Legacy.decode.answer_next([none])
  with_tool(() => {
    result = run_command("", input: input)
    expect result.exit_code == 4 and result.stdout.ends_with("the frame at byte 0 wasn't used\n")
  })
}

test "a tag that the decoders disagree on earns nobody a sack, and 4 outranks 1" with scenarios {
  var scale = Scale {}
  for herder in [7, 8] { scale.tag(herder) }

  // Unless the hook is then seen bare, the sack may have been hanging before the tag.
  (bare_frames, owner) = each((0, "herder 7 or an unknown herder"), (3, "unknown herder"))
  scale.hold(0, bare_frames)
  scale.hold_each([12_400, 0])
  input = scale.bytes()
  Legacy.decode.answer_next(scale.sent.map(frame => if frame.body == :tag(8) {
    none
  } else {
    some(frame)
  }))

  with_tool(() => {
    result = run_command("", input: input)
    expect result.exit_code == 4
    expect result.stdout.starts_with("Weighings to repeat\n  repeat 1: {owner}, ")
  })
}

test "a visit that's lost in a gap isn't put down to the herder before it" with scenarios {
  var scale = Scale {}
  for herder in [7, 8] {
    scale.tag(herder)
    scale.hold_each([12_400, 0])
  }

  scale.lose(7)
  scale.hold(0, each(0, 3))
  scale.tag(9)
  scale.hold(0)
  result = run_on(scale)
  expect result.stdout.contains("  repeat 1: herder 7 or an unknown herder, after")
}

test "sacks are numbered through the whole day" with scenarios {
  var scale = Scale {}
  for herder in [7, 8, 9] {
    scale.tag(herder)
    scale.hold_each([12_400, 0])
  }

  expect run_on(scale).stdout.contains("Receipt for herder 9\n  sack 3 ")
}

test "a stream in hex gives the report and exit code of its bytes" with scenarios {
  var scale = Scale {}
  scale.tag(7)
  scale.hold_each([12_400, 0, each(0, 9_400)])
  input = scale.bytes()
  text = "# A fault report\r\n{codec.hex(input)}\r\n"
  with_tool(() => {
    expected = run_command("", input: input)
    expect expected.stdout.starts_with("Receipt for herder 7")
    expect run_command("--hex", input: text) == expected

    scenarios.write_file("fault.txt", text)
    expect run_command("--hex fault.txt") == expected
  })
}

test "bad hex exits with 2, names its line and prints no report" with scenarios {
  stderr = "cashmere-scale: line 3: expected two hex digits for each byte\n"
  with_tool(() => {
    expect run_command("--hex", input: "# a stream that was cut short\nF1 00 00\nF1 0\n")
      == CommandResult { exit_code: 2, stderr }
  })
}

test "nobody is paid short when a full sack is taken as the empty one" with scenarios {
  var scale = Scale {}
  scale.tag(7)
  scale.hold(0)
  scale.tare(9_400)
  scale.hold_each([0, 12_400, 0, 7_000, 0])
  scale.tare(400)
  scale.hold(0)
  scale.tag(8)
  scale.hold_each([8_400, 0])
  expected = """
    Receipt for herder 8
      sack 1      8400 g -   400 g =  8000 g
      total: 8000 g in 1 sack

    Weighings to repeat
      repeat 1: herder 7, before any sack (byte 60): the empty sack was over 2000 g; 9400 g on the hook
      repeat 2: herder 7, before any sack (byte 195): the empty sack was over 2000 g; 12400 g on the hook
      repeat 3: herder 7, before any sack (byte 285): the empty sack was over 2000 g; 7000 g on the hook

    Empty sacks weighed
      400 g, before any sack (byte 375)
    """
  expect_report(scale, expected, exit_code: 1)
}

test "the scale's figure for the empty sack may be 2,000 g, but not 2,001 g" with scenarios {
  var scale = Scale {}
  scale.hold_each([0, 2_030])
  scale.sack = 2_000
  scale.hold_each([2_030, 0])
  scale.tag(7)
  scale.hold_each([12_400, 0, 1_990])
  scale.sack = 2_001
  scale.hold_each([1_990, 0, 12_400, 0])
  scale.swing([8_300, 6_900, 7_800])
  scale.hold(0)
  expected = """
    Receipt for herder 7
      sack 1     12400 g -  2000 g = 10400 g
      total: 10400 g in 1 sack

    Weighings to repeat
      repeat 1: herder 7, after sack 1 (byte 285): the empty sack was over 2000 g; 1990 g on the hook
      repeat 2: herder 7, after sack 1 (byte 420): the empty sack was over 2000 g; 12400 g on the hook
      repeat 3: herder 7, after sack 1 (byte 510): it never settled

    Empty sacks weighed
      2030 g, before any sack (byte 45)
    """
  expect_report(scale, expected, exit_code: 1)
}

test "rulings that can't be read exit with 2" with scenarios {
  with_tool(() => {
    expect run_command("--rulings x empty")
      == CommandResult { exit_code: 2, stderr: "cashmere-scale: \"x\": no such file or folder\n" }
  })
}

test "a disagreement exits with 4 on a closed day, unless a bad ruling leaves no report"
    with scenarios {
  (text, exit_code) = each(("", 4), ("repeat 1 strike", 4), ("sack 1 strike", 2))
  var scale = Scale {}
  scale.hold(12_400)
  Legacy.decode.answer_next([none, none, none])
  expect run_on(scale, rulings: text).exit_code == exit_code
}

test "a long label doesn't run into a heavy weight" with scenarios {
  var scale = Scale {}, text = ""
  for number in 1..=100 {
    scale.hold_each([0, 100_200])
    text.add("repeat {number} {if number < 99 { "strike" } else { "herder 7" }}\n")
  }

  scale.hold(0)
  expected = """
    Receipt for herder 7
      repeat 99 100200 g -   400 g = 99800 g
      repeat 100 100200 g -   400 g = 99800 g
      total: 199600 g in 2 sacks
    """
  result = run_on(scale, rulings: text)
  expect result.stdout.cut_text("\n\nRulings\n").0 == expected
  expect result.exit_code == 0
}

test "anything but digits from 1 to 30 exits with 2, and names --damp" with scenarios {
  value = each("0", "00", "31", "2.5", "+3", "-3", "3%", "1_0", "0x3", "٣", "9".repeat(30), "")
  options = "--hex --damp{each(" ", "=")}{value}"
  with_tool(() => {
    result = run_command(options, input: codec.hex(one_tag()))
    expect result.exit_code == 2 and result.stdout == "" and result.stderr.contains("--damp")
  })
}

test "an option that's given twice exits with 2, and is named" with scenarios {
  (options, name) = each(
    ("--hex --rulings a --rulings b", "--rulings"),
    ("--rulings=a --hex --rulings a", "--rulings"),
    ("--hex --rulings missing --rulings b", "--rulings"),
    ("--hex --damp 3 --damp 10", "--damp"),
    ("--damp=3 --hex --damp 3", "--damp"),
    ("--hex --damp x --damp 3", "--damp"),
    ("--hex --hex", "--hex"),
    ("--hex --damp 3 --hex", "--hex"),
  )

  var scale = Scale {}
  scale.tag(7)
  scale.hold_each([0, 12_400, 0, 7_400, 0])
  input = codec.hex(scale.bytes())
  with_tool(() => {
    scenarios.write_file("a", "sack 1 strike\n")
    scenarios.write_file("b", "sack 2 herder 8\n")
    result = run_command(options, input: input)
    expect result.exit_code == 2 and result.stdout == "" and result.stderr.contains(name)
  })
}

test "a file that's named --hex doesn't repeat the option" with scenarios {
  with_tool(() => {
    scenarios.write_file("--hex", "")
    expect run_command("--hex -- --hex").exit_code == 0
  })
}

// The tests below press or clear the tare at awkward moments.

test "a tare of up to 50 g is no empty sack, though a ruling may give one as light" with scenarios {
  var scale = Scale {}
  scale.tag(7)
  for (bare, load) in [(10, 12_410), (50, 9_450)] {
    scale.tare(bare)
    scale.hold(load)
    scale.hold(bare)
  }

  scale.tare(51)
  scale.hold_each([0, 7_051, 0])
  expected = """
    Receipt for herder 7
      repeat 2    9450 g -    40 g =  9410 g
      sack 1      7051 g -    51 g =  7000 g
      total: 16410 g in 2 sacks

    Rulings
      before: 7000 g in 1 sack
      repeat 2: now 9410 g for herder 7
      after: 16410 g in 2 sacks

    Weighings to repeat
      repeat 1: herder 7, before any sack (byte 105): no empty sack had been weighed; 12410 g on the hook

    Empty sacks weighed
      51 g, before any sack (byte 375)
    """
  expect_report(scale, expected, exit_code: 1, rulings: "repeat 2 empty 40\n")
}

test "tare under a topped-up sack hides no weight, and under an empty one weighs it"
    with scenarios {
  var scale = Scale {}
  scale.tag(7)
  scale.hold_each([0, 5_400])
  scale.hold_each([9_400, 9_410, 9_400], times: 1)
  scale.sack = 9_400
  scale.hold(9_400, 1)
  scale.hold(0)
  scale.sack = 0
  scale.hold_each([0, 650])
  scale.sack = 650
  scale.swing([200])
  scale.hold_each([0, 7_650, 0])
  expected = """
    Receipt for herder 7
      sack 1      7650 g -   650 g =  7000 g
      total: 7000 g in 1 sack

    Weighings to repeat
      repeat 1: herder 7, before any sack (byte 60): it settled at different weights without returning to empty

    Empty sacks weighed
      650 g, before any sack (byte 255)
    """
  expect_report(scale, expected, exit_code: 1)
}

test "clearing the tare before the hook rests leaves a sack full or empty" with scenarios {
  var scale = Scale {}
  scale.tag(7)
  scale.hold_each([0, 400])
  scale.swing([6_000])
  scale.hold(12_400)
  scale.swing([200, 20])
  scale.sack = 0
  scale.hold(0)
  scale.tare(400)
  scale.hold_each([0, 430])
  scale.swing([200, 20])
  scale.sack = 0
  scale.hold(0)
  expected = """
    Receipt for herder 7
      sack 1     12400 g -   400 g = 12000 g
      total: 12000 g in 1 sack

    Empty sacks weighed
      400 g, after sack 1 (byte 240)
      430 g, after sack 1 (byte 375)
    """
  expect_report(scale, expected, exit_code: 0)
}
