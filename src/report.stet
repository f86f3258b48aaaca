// Puts a run into words.
import unicode
import ./jobs { Result, step_name }
import ./partition { Decision }
import ./scenario { Scenario }
import ./simulation { Happening, Run }
import ./terminal { Container, Move, Verdict }

pub fn render(scenario: Scenario, run: Run) -> Text {
  results = jobs.results(scenario.jobs, run.outcome)
  var sections = List<Text>()
  if not run.trace.is_empty() { sections.push(trace_table(scenario, run)) }
  sections.push(moves_table(scenario, run))
  if not results.is_empty() { sections.push(jobs_table(scenario, run, results)) }
  sections.push(stacks_table(scenario, run))
  sections.push(summary(scenario, run, results))
  sections.join("\n")
}

table verdict_words(verdict: Verdict) -> Str {
  :accepted      => "accepted"
  :too_late      => "rejected: too late"
  :stale         => "stale, resubmitted"
  :already_there => "rejected: already there"
  :buried        => "rejected: buried"
  :full          => "rejected: no room"
}

fn containers(scenario: Scenario, stack: [Container]) -> Text {
  if stack.is_empty() { return "-" }
  stack.map(container => scenario.containers[container]).join(" ")
}

fn route(scenario: Scenario, move: Move) -> Text {
  name = scenario.containers[move.order.container]
  "{name} {scenario.places[move.from]} -> {scenario.places[move.order.to]}"
}

fn decision_words(scenario: Scenario, decision: Decision) -> Text {
  "#{decision.end.position + 1} ({route(scenario, decision.move)}) "
    + "at {scenario.places[decision.end.place]}: {verdict_words(decision.verdict)}"
}

fn happening_words(scenario: Scenario, what: Happening) -> Text {
  match what {
    :requested(order) => {
      task = "{scenario.containers[order.container]} to {scenario.places[order.to]}"
      step = step_name(scenario.jobs, order.request) else return "is asked to move {task}"
      "begins {step} ({task})"
    }
    :agreed(batch) => "logs batch {batch + 1}"
    :decided(decision) => "decides {decision_words(scenario, decision)}"
    :replayed(decision) => "replays {decision_words(scenario, decision)}"
    :crashed => "crashes"
    :restarted(batches) => "restarts with {batches.with_noun("batch", "batches")} in its log"
  }
}

fn trace_table(scenario: Scenario, run: Run) -> Text {
  rows: List<List<Text>> = run.trace.map(entry => {
    ["{entry.at} ms", scenario.nodes[entry.node], happening_words(scenario, entry.what)]
  })

  "Trace\n" + unicode.format_table(rows, [:right])
}

const step_column = 3

fn moves_table(scenario: Scenario, run: Run) -> Text {
  var rows: List<List<Text>> = [["#", "batch", "try", "move", "predicted", "done at", "outcome"]]
  for position, move in run.outcome.moves {
    batch = run.outcome.batch_ends.partition_point(end => end <= position)
    rows.push([
      "{position + 1}",
      "{batch + 1}",
      "{move.order.attempt}",
      route(scenario, move),
      containers(scenario, move.predicted),
      "{run.done_at[position]} ms",
      verdict_words(run.outcome.verdicts[position]),
    ])
  }

  var aligns: List<unicode.Align> = [:right, :right, :right, :left, :left, :right]
  if not scenario.jobs.is_empty() {
    aligns.insert(step_column, :left)
    rows[0].insert(step_column, "step")
    for position, move in run.outcome.moves {
      rows[position + 1].insert(step_column, step_name(scenario.jobs, move.order.request) else "-")
    }
  }

  "Moves, in the agreed order\n" + unicode.format_table(rows, aligns)
}

fn jobs_table(scenario: Scenario, run: Run, results: [Result]) -> Text {
  var rows: List<List<Text>> = [["job", "steps", "outcome"]]
  for number, job in scenario.jobs {
    ending: Text = match results[number].ending {
      :done(position) => "done at {run.done_at[position]} ms"
      :stopped(position) => "stopped at #{position + 1}"
      :skipped(other) => "skipped after {scenario.jobs[Int(other)].name}"
    }

    rows.push([job.name, "{results[number].successes} of {job.step_count()}", ending])
  }

  "Jobs\n" + unicode.format_table(rows, [])
}

fn stacks_table(scenario: Scenario, run: Run) -> Text {
  var rows: List<List<Text>> = [["node", "stack", "bottom to top"]]
  for place, stack in run.outcome.stacks {
    owner = scenario.nodes[scenario.script.layout.sites[place].owner]
    rows.push([owner, scenario.places[place], containers(scenario, stack)])
  }

  "Final stacks\n" + unicode.format_table(rows, [])
}

// How many moves were done before one that's ahead of them in the agreed order.
fn overtakers(done_at: [Int]) -> Int {
  var latest = 0, count = 0
  for time in done_at {
    if time < latest { count += 1 } else { latest = time }
  }

  count
}

fn jobs_summary(results: [Result]) -> Text {
  done = results.count(job => job.ending is :done(_))
  stopped = results.count(job => job.ending is :stopped(_))
  "Jobs: {done} done, {stopped} stopped, {results.size - done - stopped} skipped"
}

fn summary(scenario: Scenario, run: Run, results: [Result]) -> Text {
  verdicts = run.outcome.verdicts
  accepted = verdicts.count(verdict => verdict == :accepted)
  stale = verdicts.count(verdict => verdict == :stale)
  rejected = verdicts.size - accepted - stale
  skipped = scenario.script.requests.size - accepted - rejected
  about_jobs: Text = if results.is_empty() {
    ""
  } else {
    ", {skipped} skipped\n{jobs_summary(results)}"
  }

  counts = run.counts
  "Requests: {accepted} accepted, {rejected} rejected{about_jobs}\n"
    + "Moves: {verdicts.size} agreed, {stale} stale, {overtakers(run.done_at)} overtook an earlier one\n"
    + "Messages: {counts.sent} sent, {counts.lost} lost, {counts.repeated} repeated\n"
    + "Crashes: {counts.crashes}\n"
}

expect overtakers([5, 9, 3, 7, 9, 10]) == 2
