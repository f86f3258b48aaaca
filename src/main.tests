// These tests run the real main on a simulated machine, to check its input, output and exit codes.
// Those in src/command/ run it the same way, with a file for each subject.
import server/scenarios { CommandResult, run_command, start_command, write_file }

const morning: [u8] = embed "../examples/morning.yard"
const call: [u8] = embed "../examples/call.yard"
const cutoff: [u8] = embed "../examples/cutoff.yard"
pub const morning_report: [u8] = embed "../test/morning.out"

pub fn with_tool(scene: fn()) {
  scenarios.run(main, autostart: false, () => {
    write_file("morning", morning)
    scene()
  })
}

test "the example's report" with scenarios {
  with_tool(() => {
    expect run_command("morning") == CommandResult { stdout: morning_report.utf8_lossy() }
    expect run_command("", input: morning.utf8_lossy()) == run_command("morning")
  })
}

test "a trace comes first, shows a replay, and doesn't change the run" with scenarios {
  with_tool(() => {
    traced = run_command("morning --trace").stdout
    expect traced.starts_with("Trace\n") and traced.ends_with(morning_report)
    expect traced.contains(
      "200 ms  yard  crashes\n220 ms  gate  is asked to move JUTE to LANE2\n"
        + "280 ms  yard  restarts with 5 batches in its log\n"
    )
    expect traced.count("decides #2 (WOOL BAY1 -> Y1) at Y1: accepted") == 1
    expect traced.count("replays #2 (WOOL BAY1 -> Y1) at Y1: accepted") == 1
  })
}

test "each way to fail has its message and exit code" with scenarios {
  with_tool(() => {
    expect run_command("x")
      == CommandResult { exit_code: 2, stderr: "yard: \"x\": no such file or folder\n" }
    expect run_command("", input: "node a\nnode")
      == CommandResult { exit_code: 1, stderr: "yard: line 2: expected 'node NAME'\n" }
    expect run_command("", input: "")
      == CommandResult { exit_code: 1, stderr: "yard: a scenario needs at least one node\n" }
    write_file("binary", [u8(255)][..])
    expect run_command("binary")
      == CommandResult { exit_code: 1, stderr: "yard: the scenario isn't UTF-8\n" }
  })
}

test "a scenario can't color the terminal through an error message" with scenarios {
  with_tool(() => {
    refused = run_command("", input: "node a\nat 0 move \u{1b}[31mx to y")
    expect refused.exit_code == 1 and not refused.stderr.contains("\u{1b}")
  })
}

test "a damaged scenario is refused, or else runs to its end" (position: u16, new_byte: u8?) {
  var input = copy each(morning, call, cutoff)
  index = Int(position) % input.size
  if new_byte is some(byte) { input[index] = byte } else { input.truncate(index) }
  given = scenario.parse(input.utf8_lossy()) catch _ { return }
  run = simulation.run(given.script, Conditions {})
  expect report.render(given, run).contains("Final stacks")
}

test "a reader that goes away ends the tool with 141" with scenarios {
  with_tool(() => {
    process = start_command("morning")
    process.close_output()
    expect process.wait_for_exit(1m) == 141
  })
}
