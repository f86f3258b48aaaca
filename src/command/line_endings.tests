// Where a scenario's lines end.
import server/scenarios
import ./helpers { check_mistake, check_report, one_port }

test "a line may end in a lone carriage return, and so does its comment" with scenarios {
  input = "{one_port.replace("port\n", "port # the ship\n")}\n"
    + "at 0 move WOOL to Y1\nat 10 move RICE to Y2 by 10\n"

  printed = """
    Moves, in the agreed order
    #  batch  try  move             predicted      done at  outcome
    1      1    1  WOOL BAY1 -> Y1  TEA RICE WOOL     0 ms  accepted
    2      2    1  RICE BAY1 -> Y2  TEA RICE         10 ms  accepted

    Final stacks
    node  stack  bottom to top
    port  BAY1   TEA
    port  Y1     WOOL
    port  Y2     SALT RICE
    port  LANE   -

    Requests: 2 accepted, 0 rejected
    Moves: 2 agreed, 0 stale, 0 overtook an earlier one
    Messages: 0 sent, 0 lost, 0 repeated
    Crashes: 0
    """

  check_report(input.replace("\n", "\r"), printed)
}

test "a scenario may mix its line endings" with scenarios {
  input = "node port\r\nstack A max 9 holds X\rstack B max 2\n# The first truck.\r"
    + "at 0 job out\r\r  move X to B  # and back\r  move X to A\r\n"

  printed = """
    Moves, in the agreed order
    #  batch  try  step   move      predicted  done at  outcome
    1      1    1  out.1  X A -> B  X             0 ms  accepted
    2      2    1  out.2  X B -> A  X             0 ms  accepted

    Jobs
    job  steps   outcome
    out  2 of 2  done at 0 ms

    Final stacks
    node  stack  bottom to top
    port  A      X
    port  B      -

    Requests: 2 accepted, 0 rejected, 0 skipped
    Jobs: 1 done, 0 stopped, 0 skipped
    Moves: 2 agreed, 0 stale, 0 overtook an earlier one
    Messages: 0 sent, 0 lost, 0 repeated
    Crashes: 0
    """

  check_report(input, printed)
}

test "a mistake is numbered by any line endings, and an unclear ending is one" with scenarios {
  (input, line) = each(
    (
      "node port\r\nstack A max 1 holds X\rstack B max 1\n\r\r\n# Late.\rat 10 move X to B by 9\r",
      7,
    ),
    ("node port\nstack A max 9 holds X\u{2028}stack B max 2\n", 2),
    ("{one_port}\n# The first truck.\u{2029}at 0 move WOOL to Y1\n", 6),
    (
      one_port.replace("\n", "\r")
        + "\rat 0 move WOOL to Y1\rat 10 move RICE to Y1 # Next.\u{85}at 20 move TEA to Y1\r",
      7,
    ),
  )

  check_mistake(input, line)
}
