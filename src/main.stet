// The command: it reads a scenario, simulates it and prints what happened.
import cli
import io
import system
import ./jobs { links_keep_the_plan, ran_in_order, skipped_fairly }
import ./report
import ./scenario
import ./simulation { Conditions, Delay, Percent, answers }
import ./terminal { Container }

// Simulates a container terminal whose nodes agree on batches of moves, and run them with no commit
// vote. Reads the scenario from FILE, or else from standard input.
data Options {
  file: cli.File?,
  seed: Int = 1,        // chooses the delays and faults
  delay: Delay = 10,    // the longest that a message takes, in milliseconds
  loss: Percent = 0,    // the share of messages that are lost
  repeat: Percent = 0,  // the share of messages that are sent again
  crashes: u16 = 0,     // add this many crashes, at random
  trace: Bool,          // first print what each node did, and when
}

Options is cli.Cli {
  file as "FILE", delay as "--delay MS", loss as "--loss PERCENT", repeat as "--repeat PERCENT"
}

fn Options.conditions(self) -> Conditions {
  Conditions {
    seed: @seed,
    max_delay: @delay,
    loss: @loss,
    repeats: @repeat,
    random_crashes: @crashes,
    is_traced: @trace,
  }
}

// A message may quote the scenario, so its control characters are escaped.
fn complain(exit_code: u8, message: Str) -> u8 {
  io.report(exit_code, "yard: {system.unquoted_line(message)}")
}

fn main() -> u8 {
  // What's reported is a serial run of the scenario that was read, with one outcome for each
  // request.
  claim before report.render(shown, run) {
    (any scenario.parse(_) returned read { read == shown })
      and run.outcome.is_serial(shown.script.layout)
      and answers(run.outcome, shown.script.requests)
  }

  // In that, each of its containers is in exactly one place, and no stack is over its limit.
  claim before report.render(shown, run) {
    (every container: Container {
      run.outcome.stacks.sum(stack => stack.count_of(container))
        == Int(container < shown.containers.size)
    })
      and every place, site in shown.script.layout.sites {
        run.outcome.stacks.get(place) is some(stack) and stack.size <= site.limit
      }
  }

  // Its jobs ran in the order that they were planned, and nothing was skipped without cause.
  claim before report.render(shown, run) {
    ran_in_order(shown.jobs, run.outcome)
      and skipped_fairly(shown.jobs, shown.script.requests.size, run.outcome)
  }

  // Just the moves whose turns came after their deadlines were too late.
  claim before report.render(shown, run) { run.outcome.keeps_deadlines(shown.script.layout) }

  options = cli.read<Options>("yard") catch e { return cli.report(e) }
  input = io.reader_or_stdin(options.file?.path()).read_all() catch e { return complain(2, "{e}") }
  text = input.utf8() else return complain(1, "the scenario isn't UTF-8")
  given = scenario.parse(text) catch mistake {
    line = mistake.line else return complain(1, mistake.message)
    return complain(1, "line {line}: {mistake.message}")
  }

  run = simulation.run(given.script, options.conditions())
  proof links_keep_the_plan(given.jobs, run.outcome, given.script.requests)
  io.with_stdout(add => add(report.render(given, run))) catch e {
    return complain(3, "the output is incomplete: {e}")
  }

  0
}
