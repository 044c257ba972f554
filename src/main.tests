// These tests run the real main, with the real C code, on a simulated machine.
import server/scenarios { CommandResult, run_command, start_command }
import ./frames { Frame }
import ./legacy { Legacy }

fn with_tool(scene: fn()) {
  scenarios.run(main, autostart: false, files: [("empty", "")], scene)
}

fn one_tag() -> List<u8> {
  Legacy.encode([Frame { frame_count: 0, tag_count: 1, body: :tag(7) }])
}

test "a stream on standard input is summed up" with scenarios {
  input = concat(["noise", one_tag()])
  expected = """
    Stream
      valid frames: 1
      half-updated or unreadable: 0
      damaged bytes: 5
      disagreements with the old decoder: 0

    """
  with_tool(() => {
    expect run_command("", input: input) == CommandResult { stdout: expected }
  })
}

test "a file that's missing exits with 2" with scenarios {
  with_tool(() => {
    expect run_command("x")
      == CommandResult { exit_code: 2, stderr: "cashmere-scale: \"x\": no such file or folder\n" }
  })
}

test "a report that can't be written exits with 3" with scenarios {
  with_tool(() => {
    process = start_command("empty")
    process.close_output()
    expect process.wait_for_exit(1m) == 3
  })
}

test "a disagreement between the decoders is reported, and exits with 4" with scenarios {
  input = one_tag()
  Legacy.decode.answer_next([none])
  with_tool(() => {
    result = run_command("", input: input)
    expect result.exit_code == 4 and result.stdout.ends_with("the frame at byte 0 wasn't used\n")
  })
}
