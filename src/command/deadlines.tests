// What the command prints for moves that have deadlines.
import server/scenarios
import ./helpers { at_port, check_mistake, check_report }

test "a move that's in time is judged as usual" with scenarios {
  lines = """
    at 0 move WOOL to Y1 by 50
    at 10 move RICE to Y2 by 10
    at 20 move TEA to Y1
    at 30 move SALT to LANE by 1000000000000  # It's under RICE.
    """

  printed = """
    Moves, in the agreed order
    #  batch  try  move             predicted      done at  outcome
    1      1    1  WOOL BAY1 -> Y1  TEA RICE WOOL     0 ms  accepted
    2      2    1  RICE BAY1 -> Y2  TEA RICE         10 ms  accepted
    3      3    1  TEA BAY1 -> Y1   TEA              20 ms  accepted
    4      4    1  SALT Y2 -> LANE  SALT RICE        30 ms  rejected: buried

    Final stacks
    node  stack  bottom to top
    port  BAY1   -
    port  Y1     WOOL TEA
    port  Y2     SALT RICE
    port  LANE   -

    Requests: 3 accepted, 1 rejected
    Moves: 4 agreed, 0 stale, 0 overtook an earlier one
    Messages: 0 sent, 0 lost, 0 repeated
    Crashes: 0
    """

  check_report(at_port(lines), printed)
}

test "an outage makes a move too late, and it moves nothing" with scenarios {
  lines = """
    at 10 crash port for 90
    at 20 move WOOL to Y1 by 99
    at 150 move RICE to Y2 by 200
    at 160 move WOOL to LANE by 200
    """

  printed = """
    Moves, in the agreed order
    #  batch  try  move               predicted      done at  outcome
    1      1    1  WOOL BAY1 -> Y1    TEA RICE WOOL   100 ms  rejected: too late
    2      2    1  RICE BAY1 -> Y2    TEA RICE WOOL   150 ms  rejected: buried
    3      3    1  WOOL BAY1 -> LANE  TEA RICE WOOL   160 ms  accepted

    Final stacks
    node  stack  bottom to top
    port  BAY1   TEA RICE
    port  Y1     -
    port  Y2     SALT
    port  LANE   WOOL

    Requests: 1 accepted, 2 rejected
    Moves: 3 agreed, 0 stale, 0 overtook an earlier one
    Messages: 0 sent, 0 lost, 0 repeated
    Crashes: 1
    """

  check_report(at_port(lines), printed)
}

test "the deadline itself is still in time" with scenarios {
  lines = """
    at 10 crash port for 90
    at 20 move WOOL to Y1 by 100
    """

  printed = """
    Moves, in the agreed order
    #  batch  try  move             predicted      done at  outcome
    1      1    1  WOOL BAY1 -> Y1  TEA RICE WOOL   100 ms  accepted

    Final stacks
    node  stack  bottom to top
    port  BAY1   TEA RICE
    port  Y1     WOOL
    port  Y2     SALT
    port  LANE   -

    Requests: 1 accepted, 0 rejected
    Moves: 1 agreed, 0 stale, 0 overtook an earlier one
    Messages: 0 sent, 0 lost, 0 repeated
    Crashes: 1
    """

  check_report(at_port(lines), printed)
}

test "a step that's too late stops its job, and a skipped step stays skipped" with scenarios {
  lines = """
    at 50 job unload
      move WOOL to Y1 by 50
      move RICE to Y1
    at 0 job load after unload
      move SALT to BAY1 by 50
      move RICE to BAY1 by 49
      move WOOL to BAY1 by 500
    at 0 job deliver after load
      move WOOL to LANE by 10
    at 80 move RICE to Y2 by 90
    """

  printed = """
    Moves, in the agreed order
    #  batch  try  step      move             predicted      done at  outcome
    1      1    1  unload.1  WOOL BAY1 -> Y1  TEA RICE WOOL    50 ms  accepted
    2      2    1  unload.2  RICE BAY1 -> Y1  TEA RICE         50 ms  accepted
    3      3    1  load.1    SALT Y2 -> BAY1  SALT             50 ms  accepted
    4      4    1  load.2    RICE Y1 -> BAY1  WOOL RICE        50 ms  rejected: too late
    5      5    1  -         RICE Y1 -> Y2    WOOL RICE        80 ms  accepted

    Jobs
    job      steps   outcome
    unload   2 of 2  done at 50 ms
    load     1 of 3  stopped at #4
    deliver  0 of 1  skipped after load

    Final stacks
    node  stack  bottom to top
    port  BAY1   TEA SALT
    port  Y1     WOOL
    port  Y2     RICE
    port  LANE   -

    Requests: 4 accepted, 1 rejected, 2 skipped
    Jobs: 1 done, 1 stopped, 1 skipped
    Moves: 5 agreed, 0 stale, 0 overtook an earlier one
    Messages: 0 sent, 0 lost, 0 repeated
    Crashes: 0
    """

  check_report(at_port(lines), printed)
}

test "too late comes before the other reasons to reject a move" with scenarios {
  lines = """
    at 10 crash port for 40
    at 20 move TEA to Y1 by 30  # It's buried.
    at 110 crash port for 40
    at 120 move SALT to BAY1 by 130  # There's no room.
    at 210 crash port for 40
    at 220 move SALT to Y2 by 230  # It's already there.
    """

  printed = """
    Moves, in the agreed order
    #  batch  try  move             predicted      done at  outcome
    1      1    1  TEA BAY1 -> Y1   TEA RICE WOOL    50 ms  rejected: too late
    2      2    1  SALT Y2 -> BAY1  SALT            150 ms  rejected: too late
    3      3    1  SALT Y2 -> Y2    SALT            250 ms  rejected: too late

    Final stacks
    node  stack  bottom to top
    port  BAY1   TEA RICE WOOL
    port  Y1     -
    port  Y2     SALT
    port  LANE   -

    Requests: 0 accepted, 3 rejected
    Moves: 3 agreed, 0 stale, 0 overtook an earlier one
    Messages: 0 sent, 0 lost, 0 repeated
    Crashes: 3
    """

  check_report(at_port(lines), printed)
}

test "a mistake in a deadline is reported at its line" with scenarios {
  (lines, line) = each(
    ("at 0 move WOOL to Y1 by 50\nat 100 move RICE to Y1 by 50", 7),
    ("at 100 job unload\n  move WOOL to Y1 by 100\n  move RICE to Y1 by 99", 8),
    ("at 0 move WOOL to Y1 by 50\nat 0 move SALT to Y1 by 1000000000001", 7),
  )

  check_mistake(at_port(lines), line)
}
