// Each option does what --help says.
import server/scenarios { run_command }
import /src/main { morning_report, with_tool }
import ./helpers { report_of }

// Two nodes pass a container back and forth, with the moves far enough apart not to meet.
fn shuttle(moves: Int, gap: Int) -> Text {
  var text = "node a\nstack A max 1 holds X\nnode b\nstack B max 1\n"
  for move in 0..moves {
    text.add("at {move * gap} move X to {if move % 2 == 0 { "B" } else { "A" }}\n")
  }

  text
}

data Traced { at: Int, node: Text }

// The lines of a trace that have these words.
fn traced(report: Str, words: Str) -> List<Traced> {
  report.lines().filter(line => line.contains(words)).map(line => {
    [time, "ms", node, ..] = line.words().list() else panic("{line} is from a trace")
    Traced { at: time.to_int() else panic("{time} is a time"), node }
  })
}

fn message_counts(report: Str) -> (Int, Int, Int) {
  line = report.lines().first_where(line => line.starts_with("Messages:")) else panic("no summary")
  [sent, lost, repeated] = line.words().filter_map(word => word.to_int()) else panic("no counts")
  (sent, lost, repeated)
}

// Of the thousands of messages here, chance moves a share by about one point at most.
fn is_share(count: Int, total: Int, percent: Int) -> Bool {
  if percent == 0 { count == 0 } else { (100 * count - percent * total).abs() <= 3 * total }
}

test "each option changes the run" with scenarios {
  option = each("--seed 2", "--delay 50", "--loss 30", "--repeat 30", "--crashes 3")
  with_tool(() => {
    changed = run_command("morning {option}")
    expect changed.exit_code == 0 and changed.stdout.bytes != morning_report
  })
}

test "--seed chooses the run, and the defaults are as --help has them" with scenarios {
  with_tool(() => {
    expect run_command("morning --seed 1 --delay 10 --loss 0 --repeat 0 --crashes 0")
      == run_command("morning")

    faults = "morning --trace --loss 20 --repeat 20 --crashes 2"
    reports = List.filled_by(5, seed => report_of("{faults} --seed {seed}", ""))
    expect Set.of(reports).size == 5 and report_of("{faults} --seed 3", "") == reports[3]
  })
}

test "--delay is the longest that a message takes" with scenarios {
  delay = each(1, 2, 7)
  with_tool(() => {
    report = report_of("--trace --delay {delay}", shuttle(100, 1000))
    logged = traced(report, "logs batch")
    decided = traced(report, "decides")

    // A node sends its reading as it logs a move's batch. So the first node to log it decides just
    // one message after the second has.
    delays = List.filled_by(logged.size / 2, move => {
      decision =
        decided[2 * move..2 * move + 2].first_where(line => line.node == logged[2 * move].node)
      (decision?.at else panic("both nodes decide")) - logged[2 * move + 1].at
    })

    expect delays.size == 100 and Set.of(delays) == Set.of(List.filled_by(delay, at => at + 1))
  })
}

test "--loss and --repeat are the shares of messages that are lost and sent again" with scenarios {
  (loss, repeat) = each((0, 0), (30, 0), (0, 30), (10, 60), (60, 10))
  with_tool(() => {
    report = report_of("--loss {loss} --repeat {repeat}", shuttle(400, 100_000))
    (sent, lost, repeated) = message_counts(report)
    expect sent >= 2400 and is_share(lost, sent, loss) and is_share(repeated, sent, repeat)
    expect report.contains("Requests: 400 accepted, 0 rejected\n")
  })
}

test "--crashes adds that many to the scenario's own, on any node and at any time" with scenarios {
  crashes = each(0, 1, 200)
  with_tool(() => {
    // The run is so long that no two outages overlap.
    input = shuttle(2, 1_000_000_000) + "at 5 crash a for 7\n"
    report = report_of("--trace --delay 1 --crashes {crashes}", input)
    downs = traced(report, "  crashes")
    ups = traced(report, "restarts")
    expect report.ends_with("Crashes: {crashes + 1}\n")
    expect downs.size == crashes + 1 and ups.size == crashes + 1
    expect downs[0] == Traced { at: 5, node: "a" } and ups[0] == Traced { at: 12, node: "a" }
    if crashes == 200 {
      expect Set.of(downs[1..].map(down => (down.node, down.at / 250_000_000))).size == 2 * 4
      outages = List.filled_by(crashes, at => ups[at + 1].at - downs[at + 1].at)
      expect outages.min() == 1 and outages.max() == 10
    }
  })
}

test "random crashes begin within ten delays of the last request" with scenarios {
  with_tool(() => {
    idle_nodes = List.filled_by(30, node => "node n{node}\n").join("")
    report = report_of("--trace --delay 2 --crashes 30", shuttle(2, 5) + idle_nodes)
    latest = traced(report, "  crashes").map(down => down.at).max() else panic("a node crashes")
    expect 5 + 15 < latest <= 5 + 20
  })
}

test "random crashes reach the whole of a long job, or of a chain of jobs" with scenarios {
  is_chain = each(false, true)
  var input = shuttle(0, 0) + List.filled_by(30, node => "node n{node}\n").join("")
  input.add("at 7 job j0\n")
  for step in 0..50 {
    if is_chain and step > 0 { input.add("at 0 job j{step} after j{step - 1}\n") }
    input.add("move X to {if step % 2 == 0 { "B" } else { "A" }}\n")
  }

  with_tool(() => {
    report = report_of("--trace --delay 2 --crashes 200", input)
    times = traced(report, "  crashes").map(down => down.at)
    last_step = 7 + 49 * 4 * 2
    expect times.max() is some(latest) and last_step + 10 < latest <= last_step + 20
    expect Set.of(times.map(time => time / 50)).size == 9
  })
}

test "an option that's out of range is refused by name" with scenarios {
  option = each("--delay 0", "--loss 100", "--repeat 100", "--crashes -1")
  with_tool(() => {
    refused = run_command("morning {option}")
    expect refused.exit_code == 2 and refused.stdout == ""
    expect refused.stderr.contains(option.cut(' ').0)
  })
}
