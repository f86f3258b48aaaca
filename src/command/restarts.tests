// What happens to moves after an outage.
import server/scenarios
import /src/main { with_tool }
import ./helpers { at_port, check_report, on_three_nodes, report_of }

// The words of the report's last row for a container's move, from the container's name on.
fn last_move(report: Str, container: Str) -> List<Str> {
  rows = report.lines().map(line => line.words().list())
  row = rows.last_where(words => words.has("->") and words.has(container)) else panic("no move")
  copy row[row.find(container) else 0..]
}

fn accepted_at(report: Str, container: Str) -> Int {
  [.., time, "ms", "accepted"] = last_move(report, container) else panic("{container} is rejected")
  time.to_int() else panic("{time} is a time")
}

// A job shifts a row of containers along by one stack, on four nodes that are all down for a second
// ten hours later.
fn row_with_power_cut(steps: Int) -> Text {
  var text = ""
  for node in 0..4 {
    text.add("node n{node}\nat 36000000 crash n{node} for 1000\n")
    for at in node..=steps by 4 {
      text.add(if at == 0 { "stack s0 max 1\n" } else { "stack s{at} max 1 holds c{at}\n" })
    }
  }

  text.add("at 0 job shift\n")
  for at in 1..=steps { text.add("move c{at} to s{at - 1}\n") }
  text
}

test "moves go on as soon as a long outage is over" with scenarios {
  input = """
    node a
    stack A max 1 holds X
    node b
    stack B max 1
    stack C max 1 holds W
    stack D max 1
    at 0 crash a for 28800000
    at 1 move W to D
    at 28860000 move X to B by 29460000
    """

  (loss, allowed) = each((0, 200), (20, 2000))
  with_tool(() => {
    for seed in 1..=20 {
      report = report_of("--seed {seed} --loss {loss}", input)
      expect accepted_at(report, "W") <= 28_800_000 + allowed
      expect accepted_at(report, "X") <= 28_860_000 + allowed
    }
  })
}

test "a replay doesn't hold up a container that has left its nodes" with scenarios {
  input = "node gate\nstack LANE max 1\nnode truck\nstack TRUCK max 1\n"
    + row_with_power_cut(2000)
    + "move c2000 to LANE\nat 36002000 move c2000 to TRUCK by 36007000\n"

  loss = each(0, 20)
  with_tool(() => {
    for seed in 1..=4 {
      report = report_of("--seed {seed} --loss {loss}", input)
      expect last_move(report, "c2000") is ["c2000", "LANE", "->", "TRUCK", .., "accepted"]
      expect report.contains("Moves: 2002 agreed, 0 stale")
    }
  })
}

test "after an outage, a lone node goes on at once from the stacks that it had" with scenarios {
  lines = """
    at 0 job unload
      move WOOL to Y1
      move RICE to Y1
      move RICE to Y2
      move WOOL to LANE
    at 10 crash port for 28800000
    at 20 job load after unload
      move WOOL to BAY1 by 28800010
      move RICE to BAY1 by 28800009
    """

  printed = """
    Moves, in the agreed order
    #  batch  try  step      move               predicted          done at  outcome
    1      1    1  unload.1  WOOL BAY1 -> Y1    TEA RICE WOOL         0 ms  accepted
    2      2    1  unload.2  RICE BAY1 -> Y1    TEA RICE              0 ms  accepted
    3      3    1  unload.3  RICE Y1 -> Y2      WOOL RICE             0 ms  accepted
    4      4    1  unload.4  WOOL Y1 -> LANE    WOOL                  0 ms  accepted
    5      5    1  load.1    WOOL LANE -> BAY1  WOOL           28800010 ms  accepted
    6      6    1  load.2    RICE Y2 -> BAY1    SALT RICE      28800010 ms  rejected: too late

    Jobs
    job     steps   outcome
    unload  4 of 4  done at 0 ms
    load    1 of 2  stopped at #6

    Final stacks
    node  stack  bottom to top
    port  BAY1   TEA WOOL
    port  Y1     -
    port  Y2     SALT RICE
    port  LANE   -

    Requests: 5 accepted, 1 rejected, 0 skipped
    Jobs: 1 done, 1 stopped, 0 skipped
    Moves: 6 agreed, 0 stale, 0 overtook an earlier one
    Messages: 0 sent, 0 lost, 0 repeated
    Crashes: 1
    """

  check_report(at_port(lines), printed)
}

test "an outage may take no time, or be as late and as long as is allowed" with scenarios {
  lines = """
    at 5 crash port for 0
    at 5 move WOOL to Y1 by 5
    at 1000000000000 crash port for 1000000000000
    at 1000000000000 move RICE to Y1
    """

  printed = """
    Moves, in the agreed order
    #  batch  try  move             predicted               done at  outcome
    1      1    1  WOOL BAY1 -> Y1  TEA RICE WOOL              5 ms  accepted
    2      2    1  RICE BAY1 -> Y1  TEA RICE       2000000000000 ms  accepted

    Final stacks
    node  stack  bottom to top
    port  BAY1   TEA
    port  Y1     WOOL RICE
    port  Y2     SALT
    port  LANE   -

    Requests: 2 accepted, 0 rejected
    Moves: 2 agreed, 0 stale, 0 overtook an earlier one
    Messages: 0 sent, 0 lost, 0 repeated
    Crashes: 2
    """

  check_report(at_port(lines), printed, "--loss 99 --repeat 99")
}

test "the trace shows a replay, and then the move that was waiting for it" with scenarios {
  lines = """
    at 0 move WOOL to Y1 by 10
    at 20 crash yard for 28800000
    at 30 move WOOL to LANE by 28800200
    """

  printed = """
    Trace
           0 ms  yard  is asked to move WOOL to Y1
           4 ms  gate  logs batch 1
           4 ms  ship  logs batch 1
           4 ms  yard  logs batch 1
           5 ms  yard  decides #1 (WOOL BAY1 -> Y1) at Y1: accepted
           5 ms  ship  decides #1 (WOOL BAY1 -> Y1) at BAY1: accepted
          20 ms  yard  crashes
          30 ms  gate  is asked to move WOOL to LANE
    28800020 ms  yard  restarts with 1 batch in its log
    28800022 ms  yard  replays #1 (WOOL BAY1 -> Y1) at Y1: accepted
    28800028 ms  yard  logs batch 2
    28800028 ms  ship  logs batch 2
    28800028 ms  gate  logs batch 2
    28800029 ms  gate  decides #2 (WOOL Y1 -> LANE) at LANE: accepted
    28800029 ms  yard  decides #2 (WOOL Y1 -> LANE) at Y1: accepted

    Moves, in the agreed order
    #  batch  try  move             predicted          done at  outcome
    1      1    1  WOOL BAY1 -> Y1  TEA RICE WOOL         5 ms  accepted
    2      2    1  WOOL Y1 -> LANE  WOOL           28800029 ms  accepted

    Final stacks
    node  stack  bottom to top
    ship  BAY1   TEA RICE
    yard  Y1     -
    gate  LANE   WOOL

    Requests: 2 accepted, 0 rejected
    Moves: 2 agreed, 0 stale, 0 overtook an earlier one
    Messages: 174 sent, 128 lost, 0 repeated
    Crashes: 1
    """

  check_report(on_three_nodes(lines), printed, "--trace --delay 1")
}
