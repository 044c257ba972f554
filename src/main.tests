// These tests are of the command itself: its input, its options and its exit codes.
import codec
import server/scenarios { CommandResult, run_command, start_command }
import ./fake_scale { Scale }
import ./frames { Frame }
import ./legacy { Legacy }
import ./tool { run_on, with_tool }

fn one_tag() -> List<u8> {
  Legacy.encode([Frame { frame_count: 0, tag_count: 1, body: :tag(7) }])
}

test "a stream on standard input is summed up" with scenarios {
  input = concat(["noise", one_tag()])
  expected = """
    Stream
      valid frames: 1
      half-updated or unreadable: 0
      damaged bytes: 5
      disagreements with the old decoder: 0

    """
  with_tool(() => {
    expect run_command("", input: input) == CommandResult { stdout: expected }
  })
}

test "a file that isn't a stream doesn't pass for a quiet day" with scenarios {
  with_tool(() => {
    result = run_command("", input: "not a stream".repeat(10))
    expect result.exit_code == 1 and result.stdout.contains("frames were lost or unreadable")
  })
}

test "a stream in hex gives the report and exit code of its bytes" with scenarios {
  var scale = Scale {}
  scale.tag(7)
  scale.hold_each([12_400, 0, each(0, 9_400)])
  input = scale.bytes()
  text = "# A fault report\r\n{codec.hex(input)}\r\n"
  with_tool(() => {
    expected = run_command("", input: input)
    expect expected.stdout.starts_with("Receipt for herder 7")
    expect run_command("--hex", input: text) == expected

    scenarios.write_file("fault.txt", text)
    expect run_command("--hex fault.txt") == expected
  })
}

// The tests below give the tool a wrong command line, or one that only looks wrong.

test "anything but digits from 1 to 30 exits with 2, and names --damp" with scenarios {
  value = each("0", "00", "31", "2.5", "+3", "-3", "3%", "1_0", "0x3", "٣", "9".repeat(30), "")
  options = "--hex --damp{each(" ", "=")}{value}"
  with_tool(() => {
    result = run_command(options, input: codec.hex(one_tag()))
    expect result.exit_code == 2 and result.stdout == "" and result.stderr.contains("--damp")
  })
}

test "an option that's given twice exits with 2, and is named" with scenarios {
  (options, name) = each(
    ("--hex --rulings a --rulings b", "--rulings"),
    ("--rulings=a --hex --rulings a", "--rulings"),
    ("--hex --rulings missing --rulings b", "--rulings"),
    ("--hex --damp 3 --damp 10", "--damp"),
    ("--damp=3 --hex --damp 3", "--damp"),
    ("--hex --damp x --damp 3", "--damp"),
    ("--hex --hex", "--hex"),
    ("--hex --damp 3 --hex", "--hex"),
  )

  var scale = Scale {}
  scale.tag(7)
  scale.hold_each([0, 12_400, 0, 7_400, 0])
  input = codec.hex(scale.bytes())
  with_tool(() => {
    scenarios.write_file("a", "sack 1 strike\n")
    scenarios.write_file("b", "sack 2 herder 8\n")
    result = run_command(options, input: input)
    expect result.exit_code == 2 and result.stdout == "" and result.stderr.contains(name)
  })
}

test "a file that's named --hex doesn't repeat the option" with scenarios {
  with_tool(() => {
    scenarios.write_file("--hex", "")
    expect run_command("--hex -- --hex").exit_code == 0
  })
}

// The tests below give it input or output that fails.

test "a file that's missing exits with 2" with scenarios {
  with_tool(() => {
    expect run_command("x")
      == CommandResult { exit_code: 2, stderr: "cashmere-scale: \"x\": no such file or folder\n" }
  })
}

test "bad hex exits with 2, names its line and prints no report" with scenarios {
  stderr = "cashmere-scale: line 3: expected two hex digits for each byte\n"
  with_tool(() => {
    expect run_command("--hex", input: "# a stream that was cut short\nF1 00 00\nF1 0\n")
      == CommandResult { exit_code: 2, stderr }
  })
}

test "rulings that can't be read exit with 2" with scenarios {
  with_tool(() => {
    expect run_command("--rulings x empty")
      == CommandResult { exit_code: 2, stderr: "cashmere-scale: \"x\": no such file or folder\n" }
  })
}

test "a report that can't be written exits with 3" with scenarios {
  with_tool(() => {
    process = start_command("empty")
    process.close_output()
    expect process.wait_for_exit(1m) == 3
  })
}

// The tests below make the old decoder disagree.

test "a disagreement between the decoders is reported, and exits with 4" with scenarios {
  input = one_tag()
  Legacy.decode.answer_next([none])
  with_tool(() => {
    result = run_command("", input: input)
    expect result.exit_code == 4 and result.stdout.ends_with("the frame at byte 0 wasn't used\n")
  })
}

test "a tag that the decoders disagree on earns nobody a sack, and 4 outranks 1" with scenarios {
  var scale = Scale {}
  for herder in [7, 8] { scale.tag(herder) }

  // Unless the hook is then seen bare, the sack may have been hanging before the tag.
  (bare_frames, owner) = each((0, "herder 7 or an unknown herder"), (3, "unknown herder"))
  scale.hold(0, bare_frames)
  scale.hold_each([12_400, 0])
  input = scale.bytes()
  Legacy.decode.answer_next(scale.sent.map(frame => if frame.body == :tag(8) {
    none
  } else {
    some(frame)
  }))

  with_tool(() => {
    result = run_command("", input: input)
    expect result.exit_code == 4
    expect result.stdout.starts_with("Weighings to repeat\n  repeat 1: {owner}, ")
  })
}

test "a disagreement exits with 4 on a closed day, unless a bad ruling leaves no report"
    with scenarios {
  (text, exit_code) = each(("", 4), ("repeat 1 strike", 4), ("sack 1 strike", 2))
  var scale = Scale {}
  scale.hold(12_400)
  Legacy.decode.answer_next([none, none, none])
  expect run_on(scale, rulings: text).exit_code == exit_code
}
