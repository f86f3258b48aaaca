// What the command prints for jobs.
import server/scenarios
import ./helpers { at_port, check_mistake, check_report, on_three_nodes }

test "a job's steps run in order" with scenarios {
  lines = """
    at 5 job unload
      move WOOL to Y1

      # The rest of the bay.
      move RICE to Y2
      move TEA to Y1
    """

  printed = """
    Moves, in the agreed order
    #  batch  try  step      move             predicted      done at  outcome
    1      1    1  unload.1  WOOL BAY1 -> Y1  TEA RICE WOOL     5 ms  accepted
    2      2    1  unload.2  RICE BAY1 -> Y2  TEA RICE          5 ms  accepted
    3      3    1  unload.3  TEA BAY1 -> Y1   TEA               5 ms  accepted

    Jobs
    job     steps   outcome
    unload  3 of 3  done at 5 ms

    Final stacks
    node  stack  bottom to top
    port  BAY1   -
    port  Y1     WOOL TEA
    port  Y2     SALT RICE
    port  LANE   -

    Requests: 3 accepted, 0 rejected, 0 skipped
    Jobs: 1 done, 0 stopped, 0 skipped
    Moves: 3 agreed, 0 stale, 0 overtook an earlier one
    Messages: 0 sent, 0 lost, 0 repeated
    Crashes: 0
    """

  check_report(at_port(lines), printed)
}

test "a step that's already there succeeds, though it counts as rejected" with scenarios {
  lines = """
    at 0 move WOOL to Y1
    at 10 job fetch
      move WOOL to Y1
      move RICE to Y1
      move TEA to LANE
      move RICE to BAY1
    """

  printed = """
    Moves, in the agreed order
    #  batch  try  step     move              predicted      done at  outcome
    1      1    1  -        WOOL BAY1 -> Y1   TEA RICE WOOL     0 ms  accepted
    2      2    1  fetch.1  WOOL Y1 -> Y1     WOOL             10 ms  rejected: already there
    3      3    1  fetch.2  RICE BAY1 -> Y1   TEA RICE         10 ms  accepted
    4      4    1  fetch.3  TEA BAY1 -> LANE  TEA              10 ms  accepted
    5      5    1  fetch.4  RICE Y1 -> BAY1   WOOL RICE        10 ms  accepted

    Jobs
    job    steps   outcome
    fetch  4 of 4  done at 10 ms

    Final stacks
    node  stack  bottom to top
    port  BAY1   RICE
    port  Y1     WOOL
    port  Y2     SALT
    port  LANE   TEA

    Requests: 4 accepted, 1 rejected, 0 skipped
    Jobs: 1 done, 0 stopped, 0 skipped
    Moves: 5 agreed, 0 stale, 0 overtook an earlier one
    Messages: 0 sent, 0 lost, 0 repeated
    Crashes: 0
    """

  check_report(at_port(lines), printed)
}

test "a job waits for its time, and for each job that it's after" with scenarios {
  lines = """
    at 50 job unload
      move WOOL to Y1
      move RICE to Y1
    at 20 job stage
      move SALT to LANE
    at 0 job load after unload stage unload
      move SALT to BAY1
    at 90 job deliver after load
      move RICE to LANE
    at 30 move SALT to Y2
    """

  printed = """
    Moves, in the agreed order
    #  batch  try  step       move             predicted      done at  outcome
    1      1    1  stage.1    SALT Y2 -> LANE  SALT             20 ms  accepted
    2      2    1  -          SALT LANE -> Y2  SALT             30 ms  accepted
    3      3    1  unload.1   WOOL BAY1 -> Y1  TEA RICE WOOL    50 ms  accepted
    4      4    1  unload.2   RICE BAY1 -> Y1  TEA RICE         50 ms  accepted
    5      5    1  load.1     SALT Y2 -> BAY1  SALT             50 ms  accepted
    6      6    1  deliver.1  RICE Y1 -> LANE  WOOL RICE        90 ms  accepted

    Jobs
    job      steps   outcome
    unload   2 of 2  done at 50 ms
    stage    1 of 1  done at 20 ms
    load     1 of 1  done at 50 ms
    deliver  1 of 1  done at 90 ms

    Final stacks
    node  stack  bottom to top
    port  BAY1   TEA SALT
    port  Y1     WOOL
    port  Y2     -
    port  LANE   RICE

    Requests: 6 accepted, 0 rejected, 0 skipped
    Jobs: 4 done, 0 stopped, 0 skipped
    Moves: 6 agreed, 0 stale, 0 overtook an earlier one
    Messages: 0 sent, 0 lost, 0 repeated
    Crashes: 0
    """

  check_report(at_port(lines), printed)
}

test "a rejected step stops its job, and the jobs after it are skipped" with scenarios {
  lines = """
    at 0 job unload
      move WOOL to LANE
      move RICE to LANE
      move SALT to BAY1
    at 10 job fetch
      move TEA to Y1
    at 20 job stage
      move SALT to Y1
    at 0 job load after stage fetch unload
      move SALT to BAY1
      move WOOL to Y2
    at 40 job last after load
      move RICE to Y2
    """

  printed = """
    Moves, in the agreed order
    #  batch  try  step      move               predicted      done at  outcome
    1      1    1  unload.1  WOOL BAY1 -> LANE  TEA RICE WOOL     0 ms  accepted
    2      2    1  unload.2  RICE BAY1 -> LANE  TEA RICE          0 ms  rejected: no room
    3      3    1  fetch.1   TEA BAY1 -> Y1     TEA RICE         10 ms  rejected: buried
    4      4    1  stage.1   SALT Y2 -> Y1      SALT             20 ms  accepted

    Jobs
    job     steps   outcome
    unload  1 of 3  stopped at #2
    fetch   0 of 1  stopped at #3
    stage   1 of 1  done at 20 ms
    load    0 of 2  skipped after fetch
    last    0 of 1  skipped after load

    Final stacks
    node  stack  bottom to top
    port  BAY1   TEA RICE
    port  Y1     SALT
    port  Y2     -
    port  LANE   WOOL

    Requests: 2 accepted, 2 rejected, 4 skipped
    Jobs: 1 done, 2 stopped, 2 skipped
    Moves: 4 agreed, 0 stale, 0 overtook an earlier one
    Messages: 0 sent, 0 lost, 0 repeated
    Crashes: 0
    """

  check_report(at_port(lines), printed)
}

test "jobs survive a crash, and wait for a node that's down" with scenarios {
  lines = """
    at 0 job inspect
      move WOOL to LANE
      move WOOL to BAY1
    at 200 job unload after inspect
      move WOOL to Y1
    at 0 job load after unload
      move SALT to BAY1
    at 10 crash port for 90
    at 40 job stage
      move SALT to Y2
    """

  printed = """
    Moves, in the agreed order
    #  batch  try  step       move               predicted      done at  outcome
    1      1    1  inspect.1  WOOL BAY1 -> LANE  TEA RICE WOOL     0 ms  accepted
    2      2    1  inspect.2  WOOL LANE -> BAY1  WOOL              0 ms  accepted
    3      3    1  stage.1    SALT Y2 -> Y2      SALT            100 ms  rejected: already there
    4      4    1  unload.1   WOOL BAY1 -> Y1    TEA RICE WOOL   200 ms  accepted
    5      5    1  load.1     SALT Y2 -> BAY1    SALT            200 ms  accepted

    Jobs
    job      steps   outcome
    inspect  2 of 2  done at 0 ms
    unload   1 of 1  done at 200 ms
    load     1 of 1  done at 200 ms
    stage    1 of 1  done at 100 ms

    Final stacks
    node  stack  bottom to top
    port  BAY1   TEA RICE SALT
    port  Y1     WOOL
    port  Y2     -
    port  LANE   -

    Requests: 4 accepted, 1 rejected, 0 skipped
    Jobs: 4 done, 0 stopped, 0 skipped
    Moves: 5 agreed, 0 stale, 0 overtook an earlier one
    Messages: 0 sent, 0 lost, 0 repeated
    Crashes: 1
    """

  check_report(at_port(lines), printed)
}

test "jobs keep their order through losses, repeats and crashes on three nodes" with scenarios {
  lines = """
    at 0 job unload
      move WOOL to Y1
      move RICE to Y1
      move TEA to LANE
    at 0 job deliver after unload
      move RICE to LANE
      move WOOL to BAY1
    at 60 crash gate for 5000
    """

  printed = """
    Moves, in the agreed order
    #  batch  try  step       move              predicted      done at  outcome
    1      1    1  unload.1   WOOL BAY1 -> Y1   TEA RICE WOOL    95 ms  accepted
    2      2    1  unload.2   RICE BAY1 -> Y1   TEA RICE       5188 ms  accepted
    3      3    1  unload.3   TEA BAY1 -> LANE  TEA            5422 ms  accepted
    4      4    1  deliver.1  RICE Y1 -> LANE   WOOL RICE      5470 ms  rejected: no room

    Jobs
    job      steps   outcome
    unload   3 of 3  done at 5422 ms
    deliver  0 of 2  stopped at #4

    Final stacks
    node  stack  bottom to top
    ship  BAY1   -
    yard  Y1     WOOL RICE
    gate  LANE   TEA

    Requests: 3 accepted, 1 rejected, 1 skipped
    Jobs: 1 done, 1 stopped, 0 skipped
    Moves: 4 agreed, 0 stale, 0 overtook an earlier one
    Messages: 276 sent, 140 lost, 30 repeated
    Crashes: 1
    """

  check_report(on_three_nodes(lines), printed, "--seed 7 --loss 30 --repeat 10 --crashes 2")
}

test "a mistake in a job is reported at its line" with scenarios {
  (lines, line) = each(
    ("at 0 job load after unload\n  move SALT to BAY1\nat 0 job unload\n  move WOOL to Y1", 6),
    ("at 0 job unload\n  # Not planned yet.\nat 5 move WOOL to Y1", 6),
    ("at 0 job unload\n  move WOOL to Y1\nat 5 crash port for 10\n  move RICE to Y1", 9),
  )

  check_mistake(at_port(lines), line)
}
