// What the command prints for stacks and plain requests.
import server/scenarios { CommandResult, run_command, write_file }
import /src/main { with_tool }
import ./helpers { at_port, check_mistake, check_report, on_three_nodes }

test "a scenario is read from a file, and a stack with a max of 0 takes nothing" with scenarios {
  lines = """
      stack SHUT max 0
    at 0 move WOOL to SHUT
    at 5 move TEA to BAY1
    at 9 move TEA to SHUT
    """

  printed = """
    Moves, in the agreed order
    #  batch  try  move               predicted      done at  outcome
    1      1    1  WOOL BAY1 -> SHUT  TEA RICE WOOL     0 ms  rejected: no room
    2      2    1  TEA BAY1 -> BAY1   TEA RICE WOOL     5 ms  rejected: already there
    3      3    1  TEA BAY1 -> SHUT   TEA RICE WOOL     9 ms  rejected: buried

    Final stacks
    node  stack  bottom to top
    port  BAY1   TEA RICE WOOL
    port  Y1     -
    port  Y2     SALT
    port  LANE   -
    port  SHUT   -

    Requests: 0 accepted, 3 rejected
    Moves: 3 agreed, 0 stale, 0 overtook an earlier one
    Messages: 0 sent, 0 lost, 0 repeated
    Crashes: 0
    """

  with_tool(() => {
    write_file("port.yard", "\u{feff}{at_port(lines)}")
    expect run_command("port.yard") == CommandResult { stdout: "{printed}\n" }
  })
}

test "the trace shows a stale move being resubmitted" with scenarios {
  lines = """
    at 0 move WOOL to Y1
    at 0 move WOOL to LANE
    """

  printed = """
    Trace
     0 ms  yard  is asked to move WOOL to Y1
     0 ms  gate  is asked to move WOOL to LANE
     3 ms  ship  logs batch 1
     4 ms  yard  logs batch 1
     4 ms  gate  logs batch 1
     4 ms  yard  decides #1 (WOOL BAY1 -> Y1) at Y1: accepted
     5 ms  ship  decides #1 (WOOL BAY1 -> Y1) at BAY1: accepted
     5 ms  ship  decides #2 (WOOL BAY1 -> LANE) at BAY1: stale, resubmitted
     6 ms  gate  decides #2 (WOOL BAY1 -> LANE) at LANE: stale, resubmitted
    10 ms  yard  logs batch 2
    10 ms  ship  logs batch 2
    10 ms  gate  logs batch 2
    11 ms  gate  decides #3 (WOOL Y1 -> LANE) at LANE: accepted
    11 ms  yard  decides #3 (WOOL Y1 -> LANE) at Y1: accepted

    Moves, in the agreed order
    #  batch  try  move               predicted      done at  outcome
    1      1    1  WOOL BAY1 -> Y1    TEA RICE WOOL     5 ms  accepted
    2      1    1  WOOL BAY1 -> LANE  TEA RICE WOOL     6 ms  stale, resubmitted
    3      2    2  WOOL Y1 -> LANE    WOOL             11 ms  accepted

    Final stacks
    node  stack  bottom to top
    ship  BAY1   TEA RICE
    yard  Y1     -
    gate  LANE   WOOL

    Requests: 2 accepted, 0 rejected
    Moves: 3 agreed, 1 stale, 0 overtook an earlier one
    Messages: 47 sent, 0 lost, 0 repeated
    Crashes: 0
    """

  check_report(on_three_nodes(lines), printed, "--trace --delay 1")
}

test "a container called - is a mistake" with scenarios {
  check_mistake(at_port("  stack Y3 max 2 holds CORK -"), 6)
}
