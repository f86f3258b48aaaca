// Puts a run into words.
import unicode
import ./partition { Decision }
import ./scenario { Scenario }
import ./simulation { Happening, Run }
import ./terminal { Container, Move, Verdict }

pub fn render(scenario: Scenario, run: Run) -> Text {
  results = [moves_table(scenario, run), stacks_table(scenario, run), summary(run)].join("\n")
  if run.trace.is_empty() { results } else { trace_table(scenario, run) + "\n" + results }
}

table verdict_words(verdict: Verdict) -> Str {
  :accepted      => "accepted"
  :stale         => "stale, resubmitted"
  :already_there => "rejected: already there"
  :buried        => "rejected: buried"
  :full          => "rejected: no room"
}

fn containers(scenario: Scenario, stack: [Container]) -> Text {
  if stack.is_empty() { return "-" }
  stack.map(container => scenario.containers[container]).join(" ")
}

fn route(scenario: Scenario, move: Move) -> Text {
  name = scenario.containers[move.order.container]
  "{name} {scenario.places[move.from]} -> {scenario.places[move.order.to]}"
}

fn decision_words(scenario: Scenario, decision: Decision) -> Text {
  "#{decision.position + 1} ({route(scenario, decision.move)}) "
    + "at {scenario.places[decision.place]}: {verdict_words(decision.verdict)}"
}

fn happening_words(scenario: Scenario, what: Happening) -> Text {
  match what {
    :requested(order) =>
      "is asked to move {scenario.containers[order.container]} to {scenario.places[order.to]}"
    :agreed(batch) => "logs batch {batch + 1}"
    :decided(decision) => "decides {decision_words(scenario, decision)}"
    :replayed(decision) => "replays {decision_words(scenario, decision)}"
    :crashed => "crashes"
    :restarted(batches) => "restarts with {batches.with_noun("batch", "batches")} in its log"
  }
}

fn trace_table(scenario: Scenario, run: Run) -> Text {
  rows: List<List<Text>> = run.trace.map(entry => {
    ["{entry.at} ms", scenario.nodes[entry.node], happening_words(scenario, entry.what)]
  })

  "Trace\n" + unicode.format_table(rows, [:right])
}

fn moves_table(scenario: Scenario, run: Run) -> Text {
  var rows: List<List<Text>> = [["#", "batch", "try", "move", "predicted", "done at", "outcome"]]
  for position, move in run.outcome.moves {
    batch = run.outcome.batch_ends.partition_point(end => end <= position)
    rows.push([
      "{position + 1}",
      "{batch + 1}",
      "{move.order.attempt}",
      route(scenario, move),
      containers(scenario, move.predicted),
      "{run.done_at[position]} ms",
      verdict_words(run.outcome.verdicts[position]),
    ])
  }

  "Moves, in the agreed order\n"
    + unicode.format_table(rows, [:right, :right, :right, :left, :left, :right])
}

fn stacks_table(scenario: Scenario, run: Run) -> Text {
  var rows: List<List<Text>> = [["node", "stack", "bottom to top"]]
  for place, stack in run.outcome.stacks {
    owner = scenario.nodes[scenario.script.layout.sites[place].owner]
    rows.push([owner, scenario.places[place], containers(scenario, stack)])
  }

  "Final stacks\n" + unicode.format_table(rows, [])
}

// How many moves were done before one that's ahead of them in the agreed order.
fn overtakers(done_at: [Int]) -> Int {
  var latest = 0, count = 0
  for time in done_at {
    if time < latest { count += 1 } else { latest = time }
  }

  count
}

fn summary(run: Run) -> Text {
  verdicts = run.outcome.verdicts
  accepted = verdicts.count(verdict => verdict == :accepted)
  stale = verdicts.count(verdict => verdict == :stale)
  rejected = verdicts.size - accepted - stale
  counts = run.counts
  "Requests: {accepted} accepted, {rejected} rejected\n"
    + "Moves: {verdicts.size} agreed, {stale} stale, {overtakers(run.done_at)} overtook an earlier one\n"
    + "Messages: {counts.sent} sent, {counts.lost} lost, {counts.repeated} repeated\n"
    + "Crashes: {counts.crashes}\n"
}

expect overtakers([5, 9, 3, 7, 9, 10]) == 2
