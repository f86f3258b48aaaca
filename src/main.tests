// These tests run the real main on a simulated machine.
import server/scenarios { CommandResult, run_command, start_command, write_file }

const morning: [u8] = embed "../examples/morning.yard"
const call: [u8] = embed "../examples/call.yard"
const cutoff: [u8] = embed "../examples/cutoff.yard"
const morning_report: [u8] = embed "../test/morning.out"

fn with_tool(scene: fn()) {
  scenarios.run(main, autostart: false, () => {
    write_file("morning", morning)
    scene()
  })
}

test "the example's report" with scenarios {
  with_tool(() => {
    expect run_command("morning") == CommandResult { stdout: morning_report.utf8_lossy() }
    expect run_command("", input: morning.utf8_lossy()) == run_command("morning")
  })
}

test "a trace comes first, shows a replay, and doesn't change the run" with scenarios {
  with_tool(() => {
    traced = run_command("morning --trace").stdout
    expect traced.starts_with("Trace\n") and traced.ends_with(morning_report)
    expect traced.contains(
      "200 ms  yard  crashes\n220 ms  gate  is asked to move JUTE to LANE2\n"
        + "280 ms  yard  restarts with 5 batches in its log\n"
    )
    expect traced.count("decides #2 (WOOL BAY1 -> Y1) at Y1: accepted") == 1
    expect traced.count("replays #2 (WOOL BAY1 -> Y1) at Y1: accepted") == 1
  })
}

test "each option changes the run" with scenarios {
  option = each("--seed 2", "--delay 50", "--loss 30", "--repeat 30", "--crashes 3")
  with_tool(() => {
    changed = run_command("morning {option}")
    expect changed.exit_code == 0 and changed.stdout.bytes != morning_report
  })
}

// Two nodes pass a container back and forth, with the moves far enough apart not to meet.
fn shuttle(moves: Int, gap: Int) -> Text {
  var text = "node a\nstack A max 1 holds X\nnode b\nstack B max 1\n"
  for move in 0..moves {
    text.add("at {move * gap} move X to {if move % 2 == 0 { "B" } else { "A" }}\n")
  }

  text
}

fn report_of(options: Str, input: Str) -> Text {
  finished = run_command(options, input: input)
  expect finished.exit_code == 0 and finished.stderr == ""
  finished.stdout
}

data Traced { at: Int, node: Text }

// The lines of a trace that have these words.
fn traced(report: Str, words: Str) -> List<Traced> {
  report.lines().filter(line => line.contains(words)).map(line => {
    [time, "ms", node, ..] = line.words().list() else panic("{line} is from a trace")
    Traced { at: time.to_int() else panic("{time} is a time"), node }
  })
}

fn message_counts(report: Str) -> (Int, Int, Int) {
  line = report.lines().first_where(line => line.starts_with("Messages:")) else panic("no summary")
  [sent, lost, repeated] = line.words().filter_map(word => word.to_int()) else panic("no counts")
  (sent, lost, repeated)
}

test "--seed chooses the run, and the defaults are as --help has them" with scenarios {
  with_tool(() => {
    expect run_command("morning --seed 1 --delay 10 --loss 0 --repeat 0 --crashes 0")
      == run_command("morning")

    faults = "morning --trace --loss 20 --repeat 20 --crashes 2"
    reports = List.filled_by(5, seed => report_of("{faults} --seed {seed}", ""))
    expect Set.of(reports).size == 5 and report_of("{faults} --seed 3", "") == reports[3]
  })
}

test "--delay is the longest that a message takes" with scenarios {
  delay = each(1, 2, 7)
  with_tool(() => {
    report = report_of("--trace --delay {delay}", shuttle(100, 1000))
    logged = traced(report, "logs batch")
    decided = traced(report, "decides")

    // A node sends its reading as it logs a move's batch. So the first node to log it decides just
    // one message after the second has.
    delays = List.filled_by(logged.size / 2, move => {
      decision =
        decided[2 * move..2 * move + 2].first_where(line => line.node == logged[2 * move].node)
      (decision?.at else panic("both nodes decide")) - logged[2 * move + 1].at
    })

    expect delays.size == 100 and Set.of(delays) == Set.of(List.filled_by(delay, at => at + 1))
  })
}

// Of the thousands of messages here, chance moves a share by about one point at most.
fn is_share(count: Int, total: Int, percent: Int) -> Bool {
  if percent == 0 { count == 0 } else { (100 * count - percent * total).abs() <= 3 * total }
}

test "--loss and --repeat are the shares of messages that are lost and sent again" with scenarios {
  (loss, repeat) = each((0, 0), (30, 0), (0, 30), (10, 60), (60, 10))
  with_tool(() => {
    report = report_of("--loss {loss} --repeat {repeat}", shuttle(400, 100_000))
    (sent, lost, repeated) = message_counts(report)
    expect sent >= 2400 and is_share(lost, sent, loss) and is_share(repeated, sent, repeat)
    expect report.contains("Requests: 400 accepted, 0 rejected\n")
  })
}

test "--crashes adds that many to the scenario's own, on any node and at any time" with scenarios {
  crashes = each(0, 1, 200)
  with_tool(() => {
    // The run is so long that no two outages overlap.
    input = shuttle(2, 1_000_000_000) + "at 5 crash a for 7\n"
    report = report_of("--trace --delay 1 --crashes {crashes}", input)
    downs = traced(report, "  crashes")
    ups = traced(report, "restarts")
    expect report.ends_with("Crashes: {crashes + 1}\n")
    expect downs.size == crashes + 1 and ups.size == crashes + 1
    expect downs[0] == Traced { at: 5, node: "a" } and ups[0] == Traced { at: 12, node: "a" }
    if crashes == 200 {
      expect Set.of(downs[1..].map(down => (down.node, down.at / 250_000_000))).size == 2 * 4
      outages = List.filled_by(crashes, at => ups[at + 1].at - downs[at + 1].at)
      expect outages.min() == 1 and outages.max() == 10
    }
  })
}

test "random crashes begin within ten delays of the last request" with scenarios {
  with_tool(() => {
    idle_nodes = List.filled_by(30, node => "node n{node}\n").join("")
    report = report_of("--trace --delay 2 --crashes 30", shuttle(2, 5) + idle_nodes)
    latest = traced(report, "  crashes").map(down => down.at).max() else panic("a node crashes")
    expect 5 + 15 < latest <= 5 + 20
  })
}

test "random crashes reach the whole of a long job, or of a chain of jobs" with scenarios {
  is_chain = each(false, true)
  var input = shuttle(0, 0) + List.filled_by(30, node => "node n{node}\n").join("")
  input.add("at 7 job j0\n")
  for step in 0..50 {
    if is_chain and step > 0 { input.add("at 0 job j{step} after j{step - 1}\n") }
    input.add("move X to {if step % 2 == 0 { "B" } else { "A" }}\n")
  }

  with_tool(() => {
    report = report_of("--trace --delay 2 --crashes 200", input)
    times = traced(report, "  crashes").map(down => down.at)
    last_step = 7 + 49 * 4 * 2
    expect times.max() is some(latest) and last_step + 10 < latest <= last_step + 20
    expect Set.of(times.map(time => time / 50)).size == 9
  })
}

test "an option that's out of range is refused" with scenarios {
  option = each("--delay 0", "--loss 100", "--repeat 100", "--crashes -1")
  with_tool(() => { expect run_command("morning {option}").exit_code == 2 })
}

test "each way to fail has its message and exit code" with scenarios {
  with_tool(() => {
    expect run_command("x")
      == CommandResult { exit_code: 2, stderr: "yard: \"x\": no such file or folder\n" }
    expect run_command("", input: "node a\nnode")
      == CommandResult { exit_code: 1, stderr: "yard: line 2: expected 'node NAME'\n" }
    expect run_command("", input: "")
      == CommandResult { exit_code: 1, stderr: "yard: a scenario needs at least one node\n" }
    write_file("binary", [u8(255)][..])
    expect run_command("binary")
      == CommandResult { exit_code: 1, stderr: "yard: the scenario isn't UTF-8\n" }
  })
}

test "a scenario can't color the terminal through an error message" with scenarios {
  with_tool(() => {
    refused = run_command("", input: "node a\nat 0 move \u{1b}[31mx to y")
    expect refused.exit_code == 1 and not refused.stderr.contains("\u{1b}")
  })
}

test "a damaged scenario is refused, or else runs to its end" (position: u16, new_byte: u8?) {
  var input = copy each(morning, call, cutoff)
  index = Int(position) % input.size
  if new_byte is some(byte) { input[index] = byte } else { input.truncate(index) }
  given = scenario.parse(input.utf8_lossy()) catch _ { return }
  run = simulation.run(given.script, Conditions {})
  expect report.render(given, run).contains("Final stacks")
}

test "a reader that goes away ends the tool with 141" with scenarios {
  with_tool(() => {
    process = start_command("morning")
    process.close_output()
    expect process.wait_for_exit(1m) == 141
  })
}

const one_port = """
  node port
    stack BAY1 max 3 holds TEA RICE WOOL
    stack Y1 max 3
    stack Y2 max 3 holds SALT
    stack LANE max 1
  """

fn run_at_port(lines: Str) -> CommandResult { run_command("", input: "{one_port}\n{lines}\n") }

fn check_report(lines: Str, printed: Str) {
  with_tool(() => {
    expect run_at_port(lines) == CommandResult { stdout: "{printed}\n" }
  })
}

test "a job's steps run in order" with scenarios {
  lines = """
    at 5 job unload
      move WOOL to Y1

      # The rest of the bay.
      move RICE to Y2
      move TEA to Y1
    """

  printed = """
    Moves, in the agreed order
    #  batch  try  step      move             predicted      done at  outcome
    1      1    1  unload.1  WOOL BAY1 -> Y1  TEA RICE WOOL     5 ms  accepted
    2      2    1  unload.2  RICE BAY1 -> Y2  TEA RICE          5 ms  accepted
    3      3    1  unload.3  TEA BAY1 -> Y1   TEA               5 ms  accepted

    Jobs
    job     steps   outcome
    unload  3 of 3  done at 5 ms

    Final stacks
    node  stack  bottom to top
    port  BAY1   -
    port  Y1     WOOL TEA
    port  Y2     SALT RICE
    port  LANE   -

    Requests: 3 accepted, 0 rejected, 0 skipped
    Jobs: 1 done, 0 stopped, 0 skipped
    Moves: 3 agreed, 0 stale, 0 overtook an earlier one
    Messages: 0 sent, 0 lost, 0 repeated
    Crashes: 0
    """

  check_report(lines, printed)
}

test "a step that's already there succeeds, though it counts as rejected" with scenarios {
  lines = """
    at 0 move WOOL to Y1
    at 10 job fetch
      move WOOL to Y1
      move RICE to Y1
      move TEA to LANE
      move RICE to BAY1
    """

  printed = """
    Moves, in the agreed order
    #  batch  try  step     move              predicted      done at  outcome
    1      1    1  -        WOOL BAY1 -> Y1   TEA RICE WOOL     0 ms  accepted
    2      2    1  fetch.1  WOOL Y1 -> Y1     WOOL             10 ms  rejected: already there
    3      3    1  fetch.2  RICE BAY1 -> Y1   TEA RICE         10 ms  accepted
    4      4    1  fetch.3  TEA BAY1 -> LANE  TEA              10 ms  accepted
    5      5    1  fetch.4  RICE Y1 -> BAY1   WOOL RICE        10 ms  accepted

    Jobs
    job    steps   outcome
    fetch  4 of 4  done at 10 ms

    Final stacks
    node  stack  bottom to top
    port  BAY1   RICE
    port  Y1     WOOL
    port  Y2     SALT
    port  LANE   TEA

    Requests: 4 accepted, 1 rejected, 0 skipped
    Jobs: 1 done, 0 stopped, 0 skipped
    Moves: 5 agreed, 0 stale, 0 overtook an earlier one
    Messages: 0 sent, 0 lost, 0 repeated
    Crashes: 0
    """

  check_report(lines, printed)
}

test "a job waits for its time, and for each job that it's after" with scenarios {
  lines = """
    at 50 job unload
      move WOOL to Y1
      move RICE to Y1
    at 20 job stage
      move SALT to LANE
    at 0 job load after unload stage unload
      move SALT to BAY1
    at 90 job deliver after load
      move RICE to LANE
    at 30 move SALT to Y2
    """

  printed = """
    Moves, in the agreed order
    #  batch  try  step       move             predicted      done at  outcome
    1      1    1  stage.1    SALT Y2 -> LANE  SALT             20 ms  accepted
    2      2    1  -          SALT LANE -> Y2  SALT             30 ms  accepted
    3      3    1  unload.1   WOOL BAY1 -> Y1  TEA RICE WOOL    50 ms  accepted
    4      4    1  unload.2   RICE BAY1 -> Y1  TEA RICE         50 ms  accepted
    5      5    1  load.1     SALT Y2 -> BAY1  SALT             50 ms  accepted
    6      6    1  deliver.1  RICE Y1 -> LANE  WOOL RICE        90 ms  accepted

    Jobs
    job      steps   outcome
    unload   2 of 2  done at 50 ms
    stage    1 of 1  done at 20 ms
    load     1 of 1  done at 50 ms
    deliver  1 of 1  done at 90 ms

    Final stacks
    node  stack  bottom to top
    port  BAY1   TEA SALT
    port  Y1     WOOL
    port  Y2     -
    port  LANE   RICE

    Requests: 6 accepted, 0 rejected, 0 skipped
    Jobs: 4 done, 0 stopped, 0 skipped
    Moves: 6 agreed, 0 stale, 0 overtook an earlier one
    Messages: 0 sent, 0 lost, 0 repeated
    Crashes: 0
    """

  check_report(lines, printed)
}

test "a rejected step stops its job, and the jobs after it are skipped" with scenarios {
  lines = """
    at 0 job unload
      move WOOL to LANE
      move RICE to LANE
      move SALT to BAY1
    at 10 job fetch
      move TEA to Y1
    at 20 job stage
      move SALT to Y1
    at 0 job load after stage fetch unload
      move SALT to BAY1
      move WOOL to Y2
    at 40 job last after load
      move RICE to Y2
    """

  printed = """
    Moves, in the agreed order
    #  batch  try  step      move               predicted      done at  outcome
    1      1    1  unload.1  WOOL BAY1 -> LANE  TEA RICE WOOL     0 ms  accepted
    2      2    1  unload.2  RICE BAY1 -> LANE  TEA RICE          0 ms  rejected: no room
    3      3    1  fetch.1   TEA BAY1 -> Y1     TEA RICE         10 ms  rejected: buried
    4      4    1  stage.1   SALT Y2 -> Y1      SALT             20 ms  accepted

    Jobs
    job     steps   outcome
    unload  1 of 3  stopped at #2
    fetch   0 of 1  stopped at #3
    stage   1 of 1  done at 20 ms
    load    0 of 2  skipped after fetch
    last    0 of 1  skipped after load

    Final stacks
    node  stack  bottom to top
    port  BAY1   TEA RICE
    port  Y1     SALT
    port  Y2     -
    port  LANE   WOOL

    Requests: 2 accepted, 2 rejected, 4 skipped
    Jobs: 1 done, 2 stopped, 2 skipped
    Moves: 4 agreed, 0 stale, 0 overtook an earlier one
    Messages: 0 sent, 0 lost, 0 repeated
    Crashes: 0
    """

  check_report(lines, printed)
}

test "jobs survive a crash, and wait for a node that's down" with scenarios {
  lines = """
    at 0 job inspect
      move WOOL to LANE
      move WOOL to BAY1
    at 200 job unload after inspect
      move WOOL to Y1
    at 0 job load after unload
      move SALT to BAY1
    at 10 crash port for 90
    at 40 job stage
      move SALT to Y2
    """

  printed = """
    Moves, in the agreed order
    #  batch  try  step       move               predicted      done at  outcome
    1      1    1  inspect.1  WOOL BAY1 -> LANE  TEA RICE WOOL     0 ms  accepted
    2      2    1  inspect.2  WOOL LANE -> BAY1  WOOL              0 ms  accepted
    3      3    1  stage.1    SALT Y2 -> Y2      SALT            100 ms  rejected: already there
    4      4    1  unload.1   WOOL BAY1 -> Y1    TEA RICE WOOL   200 ms  accepted
    5      5    1  load.1     SALT Y2 -> BAY1    SALT            200 ms  accepted

    Jobs
    job      steps   outcome
    inspect  2 of 2  done at 0 ms
    unload   1 of 1  done at 200 ms
    load     1 of 1  done at 200 ms
    stage    1 of 1  done at 100 ms

    Final stacks
    node  stack  bottom to top
    port  BAY1   TEA RICE SALT
    port  Y1     WOOL
    port  Y2     -
    port  LANE   -

    Requests: 4 accepted, 1 rejected, 0 skipped
    Jobs: 4 done, 0 stopped, 0 skipped
    Moves: 5 agreed, 0 stale, 0 overtook an earlier one
    Messages: 0 sent, 0 lost, 0 repeated
    Crashes: 1
    """

  check_report(lines, printed)
}

test "a mistake in a job or a deadline is reported at its line" with scenarios {
  (lines, line) = each(
    ("at 0 job load after unload\n  move SALT to BAY1\nat 0 job unload\n  move WOOL to Y1", 6),
    ("at 0 job unload\n  # Not planned yet.\nat 5 move WOOL to Y1", 6),
    ("at 0 job unload\n  move WOOL to Y1\nat 5 crash port for 10\n  move RICE to Y1", 9),
    ("at 0 move WOOL to Y1 by 50\nat 100 move RICE to Y1 by 50", 7),
    ("at 100 job unload\n  move WOOL to Y1 by 100\n  move RICE to Y1 by 99", 8),
    ("at 0 move WOOL to Y1 by 50\nat 0 move SALT to Y1 by 1000000000001", 7),
  )

  with_tool(() => {
    refused = run_at_port(lines)
    expect refused.exit_code == 1 and refused.stdout == ""
    expect refused.stderr.starts_with("yard: line {line}: ")
  })
}

test "a move that's in time is judged as usual" with scenarios {
  lines = """
    at 0 move WOOL to Y1 by 50
    at 10 move RICE to Y2 by 10
    at 20 move TEA to Y1
    at 30 move SALT to LANE by 1000000000000  # It's under RICE.
    """

  printed = """
    Moves, in the agreed order
    #  batch  try  move             predicted      done at  outcome
    1      1    1  WOOL BAY1 -> Y1  TEA RICE WOOL     0 ms  accepted
    2      2    1  RICE BAY1 -> Y2  TEA RICE         10 ms  accepted
    3      3    1  TEA BAY1 -> Y1   TEA              20 ms  accepted
    4      4    1  SALT Y2 -> LANE  SALT RICE        30 ms  rejected: buried

    Final stacks
    node  stack  bottom to top
    port  BAY1   -
    port  Y1     WOOL TEA
    port  Y2     SALT RICE
    port  LANE   -

    Requests: 3 accepted, 1 rejected
    Moves: 4 agreed, 0 stale, 0 overtook an earlier one
    Messages: 0 sent, 0 lost, 0 repeated
    Crashes: 0
    """

  check_report(lines, printed)
}

test "an outage makes a move too late, and it moves nothing" with scenarios {
  lines = """
    at 10 crash port for 90
    at 20 move WOOL to Y1 by 99
    at 150 move RICE to Y2 by 200
    at 160 move WOOL to LANE by 200
    """

  printed = """
    Moves, in the agreed order
    #  batch  try  move               predicted      done at  outcome
    1      1    1  WOOL BAY1 -> Y1    TEA RICE WOOL   100 ms  rejected: too late
    2      2    1  RICE BAY1 -> Y2    TEA RICE WOOL   150 ms  rejected: buried
    3      3    1  WOOL BAY1 -> LANE  TEA RICE WOOL   160 ms  accepted

    Final stacks
    node  stack  bottom to top
    port  BAY1   TEA RICE
    port  Y1     -
    port  Y2     SALT
    port  LANE   WOOL

    Requests: 1 accepted, 2 rejected
    Moves: 3 agreed, 0 stale, 0 overtook an earlier one
    Messages: 0 sent, 0 lost, 0 repeated
    Crashes: 1
    """

  check_report(lines, printed)
}

test "the deadline itself is still in time" with scenarios {
  lines = """
    at 10 crash port for 90
    at 20 move WOOL to Y1 by 100
    """

  printed = """
    Moves, in the agreed order
    #  batch  try  move             predicted      done at  outcome
    1      1    1  WOOL BAY1 -> Y1  TEA RICE WOOL   100 ms  accepted

    Final stacks
    node  stack  bottom to top
    port  BAY1   TEA RICE
    port  Y1     WOOL
    port  Y2     SALT
    port  LANE   -

    Requests: 1 accepted, 0 rejected
    Moves: 1 agreed, 0 stale, 0 overtook an earlier one
    Messages: 0 sent, 0 lost, 0 repeated
    Crashes: 1
    """

  check_report(lines, printed)
}

test "a step that's too late stops its job, and a skipped step stays skipped" with scenarios {
  lines = """
    at 50 job unload
      move WOOL to Y1 by 50
      move RICE to Y1
    at 0 job load after unload
      move SALT to BAY1 by 50
      move RICE to BAY1 by 49
      move WOOL to BAY1 by 500
    at 0 job deliver after load
      move WOOL to LANE by 10
    at 80 move RICE to Y2 by 90
    """

  printed = """
    Moves, in the agreed order
    #  batch  try  step      move             predicted      done at  outcome
    1      1    1  unload.1  WOOL BAY1 -> Y1  TEA RICE WOOL    50 ms  accepted
    2      2    1  unload.2  RICE BAY1 -> Y1  TEA RICE         50 ms  accepted
    3      3    1  load.1    SALT Y2 -> BAY1  SALT             50 ms  accepted
    4      4    1  load.2    RICE Y1 -> BAY1  WOOL RICE        50 ms  rejected: too late
    5      5    1  -         RICE Y1 -> Y2    WOOL RICE        80 ms  accepted

    Jobs
    job      steps   outcome
    unload   2 of 2  done at 50 ms
    load     1 of 3  stopped at #4
    deliver  0 of 1  skipped after load

    Final stacks
    node  stack  bottom to top
    port  BAY1   TEA SALT
    port  Y1     WOOL
    port  Y2     RICE
    port  LANE   -

    Requests: 4 accepted, 1 rejected, 2 skipped
    Jobs: 1 done, 1 stopped, 1 skipped
    Moves: 5 agreed, 0 stale, 0 overtook an earlier one
    Messages: 0 sent, 0 lost, 0 repeated
    Crashes: 0
    """

  check_report(lines, printed)
}

test "too late comes before the other reasons to reject a move" with scenarios {
  lines = """
    at 10 crash port for 40
    at 20 move TEA to Y1 by 30  # It's buried.
    at 110 crash port for 40
    at 120 move SALT to BAY1 by 130  # There's no room.
    at 210 crash port for 40
    at 220 move SALT to Y2 by 230  # It's already there.
    """

  printed = """
    Moves, in the agreed order
    #  batch  try  move             predicted      done at  outcome
    1      1    1  TEA BAY1 -> Y1   TEA RICE WOOL    50 ms  rejected: too late
    2      2    1  SALT Y2 -> BAY1  SALT            150 ms  rejected: too late
    3      3    1  SALT Y2 -> Y2    SALT            250 ms  rejected: too late

    Final stacks
    node  stack  bottom to top
    port  BAY1   TEA RICE WOOL
    port  Y1     -
    port  Y2     SALT
    port  LANE   -

    Requests: 0 accepted, 3 rejected
    Moves: 3 agreed, 0 stale, 0 overtook an earlier one
    Messages: 0 sent, 0 lost, 0 repeated
    Crashes: 3
    """

  check_report(lines, printed)
}

// The words of the report's last row for a container's move, from the container's name on.
fn last_move(report: Str, container: Str) -> List<Str> {
  rows = report.lines().map(line => line.words().list())
  row = rows.last_where(words => words.has("->") and words.has(container)) else panic("no move")
  copy row[row.find(container) else 0..]
}

fn accepted_at(report: Str, container: Str) -> Int {
  [.., time, "ms", "accepted"] = last_move(report, container) else panic("{container} is rejected")
  time.to_int() else panic("{time} is a time")
}

test "moves go on as soon as a long outage is over" with scenarios {
  input = """
    node a
    stack A max 1 holds X
    node b
    stack B max 1
    stack C max 1 holds W
    stack D max 1
    at 0 crash a for 28800000
    at 1 move W to D
    at 28860000 move X to B by 29460000
    """

  (loss, allowed) = each((0, 200), (20, 2000))
  with_tool(() => {
    for seed in 1..=20 {
      report = report_of("--seed {seed} --loss {loss}", input)
      expect accepted_at(report, "W") <= 28_800_000 + allowed
      expect accepted_at(report, "X") <= 28_860_000 + allowed
    }
  })
}

// A job shifts a row of containers along by one stack, on four nodes that are all down for a second
// ten hours later.
fn row_with_power_cut(steps: Int) -> Text {
  var text = ""
  for node in 0..4 {
    text.add("node n{node}\nat 36000000 crash n{node} for 1000\n")
    for at in node..=steps by 4 {
      text.add(if at == 0 { "stack s0 max 1\n" } else { "stack s{at} max 1 holds c{at}\n" })
    }
  }

  text.add("at 0 job shift\n")
  for at in 1..=steps { text.add("move c{at} to s{at - 1}\n") }
  text
}

test "a replay doesn't hold up a container that has left its nodes" with scenarios {
  input = "node gate\nstack LANE max 1\nnode truck\nstack TRUCK max 1\n"
    + row_with_power_cut(2000)
    + "move c2000 to LANE\nat 36002000 move c2000 to TRUCK by 36007000\n"

  loss = each(0, 20)
  with_tool(() => {
    for seed in 1..=4 {
      report = report_of("--seed {seed} --loss {loss}", input)
      expect last_move(report, "c2000") is ["c2000", "LANE", "->", "TRUCK", .., "accepted"]
      expect report.contains("Moves: 2002 agreed, 0 stale")
    }
  })
}

test "a request waits for the replay of its container's stack, and no longer" with scenarios {
  lines = """
    at 0 job unload
      move WOOL to Y1
      move RICE to Y1
      move RICE to Y2
      move WOOL to LANE
    at 10 crash port for 28800000
    at 20 job load after unload
      move WOOL to BAY1 by 28800010
      move RICE to BAY1 by 28800009
    """

  printed = """
    Moves, in the agreed order
    #  batch  try  step      move               predicted          done at  outcome
    1      1    1  unload.1  WOOL BAY1 -> Y1    TEA RICE WOOL         0 ms  accepted
    2      2    1  unload.2  RICE BAY1 -> Y1    TEA RICE              0 ms  accepted
    3      3    1  unload.3  RICE Y1 -> Y2      WOOL RICE             0 ms  accepted
    4      4    1  unload.4  WOOL Y1 -> LANE    WOOL                  0 ms  accepted
    5      5    1  load.1    WOOL LANE -> BAY1  WOOL           28800010 ms  accepted
    6      6    1  load.2    RICE Y2 -> BAY1    SALT RICE      28800010 ms  rejected: too late

    Jobs
    job     steps   outcome
    unload  4 of 4  done at 0 ms
    load    1 of 2  stopped at #6

    Final stacks
    node  stack  bottom to top
    port  BAY1   TEA WOOL
    port  Y1     -
    port  Y2     SALT RICE
    port  LANE   -

    Requests: 5 accepted, 1 rejected, 0 skipped
    Jobs: 1 done, 1 stopped, 0 skipped
    Moves: 6 agreed, 0 stale, 0 overtook an earlier one
    Messages: 0 sent, 0 lost, 0 repeated
    Crashes: 1
    """

  check_report(lines, printed)
}

test "a line may end in a lone carriage return, and so does its comment" with scenarios {
  input = "{one_port.replace("port\n", "port # the ship\n")}\n"
    + "at 0 move WOOL to Y1\nat 10 move RICE to Y2 by 10\n"

  printed = """
    Moves, in the agreed order
    #  batch  try  move             predicted      done at  outcome
    1      1    1  WOOL BAY1 -> Y1  TEA RICE WOOL     0 ms  accepted
    2      2    1  RICE BAY1 -> Y2  TEA RICE         10 ms  accepted

    Final stacks
    node  stack  bottom to top
    port  BAY1   TEA
    port  Y1     WOOL
    port  Y2     SALT RICE
    port  LANE   -

    Requests: 2 accepted, 0 rejected
    Moves: 2 agreed, 0 stale, 0 overtook an earlier one
    Messages: 0 sent, 0 lost, 0 repeated
    Crashes: 0
    """

  with_tool(() => {
    expect run_command("", input: input.replace("\n", "\r"))
      == CommandResult { stdout: "{printed}\n" }
  })
}

test "a scenario may mix its line endings" with scenarios {
  input = "node port\r\nstack A max 9 holds X\rstack B max 2\n# The first truck.\r"
    + "at 0 job out\r\r  move X to B  # and back\r  move X to A\r\n"

  printed = """
    Moves, in the agreed order
    #  batch  try  step   move      predicted  done at  outcome
    1      1    1  out.1  X A -> B  X             0 ms  accepted
    2      2    1  out.2  X B -> A  X             0 ms  accepted

    Jobs
    job  steps   outcome
    out  2 of 2  done at 0 ms

    Final stacks
    node  stack  bottom to top
    port  A      X
    port  B      -

    Requests: 2 accepted, 0 rejected, 0 skipped
    Jobs: 1 done, 0 stopped, 0 skipped
    Moves: 2 agreed, 0 stale, 0 overtook an earlier one
    Messages: 0 sent, 0 lost, 0 repeated
    Crashes: 0
    """

  with_tool(() => {
    expect run_command("", input: input) == CommandResult { stdout: "{printed}\n" }
  })
}

test "a mistake is numbered by any line endings, and an unclear ending is one" with scenarios {
  (input, line) = each(
    (
      "node port\r\nstack A max 1 holds X\rstack B max 1\n\r\r\n# Late.\rat 10 move X to B by 9\r",
      7,
    ),
    ("node port\nstack A max 9 holds X\u{2028}stack B max 2\n", 2),
    ("{one_port}\n# The first truck.\u{2029}at 0 move WOOL to Y1\n", 6),
    (
      one_port.replace("\n", "\r")
        + "\rat 0 move WOOL to Y1\rat 10 move RICE to Y1 # Next.\u{85}at 20 move TEA to Y1\r",
      7,
    ),
  )

  with_tool(() => {
    refused = run_command("", input: input)
    expect refused.exit_code == 1 and refused.stdout == ""
    expect refused.stderr.starts_with("yard: line {line}: ")
  })
}
