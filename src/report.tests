// These tests read the printed report, and check its trace, its tables and its summary against the
// scenario and against each other.
import random
import ./jobs { Job }
import ./samples
import ./simulation { Conditions, Request }
import ./terminal { End, NodeId, Place, Position, RequestId }

data Outage { node: NodeId, from: Int, until: Int }

// What the trace has said about one node so far.
data Story {
  down_since: Int? = none,
  batches: Int = 0,
  latest: Map<Place, Position> = Map(),  // Each stack's last move since the node started.
}

data Reader {
  given: Scenario,
  run: Run,
  stories: List<Story>,
  now: Int = 0,
  asked: List<Text> = [],
  begun: List<RequestId> = [],
  outages: List<Outage> = [],
  reached_at: Map<End, Int> = Map(),
  decided_at: Map<End, Int> = Map(),
}

// The lines of each section, with single spaces between their words.
fn sections_of(report: Str) -> List<List<Text>> {
  report.split_text("\n\n")
    .map(section => { section.lines().map(line => line.words().list().join(" ")) })
}

fn number(word: Str) -> Int { word.to_int() else panic("{word} is a number") }

fn position_of(name: Str, names: [Text]) -> Size {
  names.find_where(other => other == name) else panic("{name} is in the scenario")
}

fn Reader.owner(self, place: Place) -> NodeId { @given.script.layout.sites[place].owner }

fn Reader.batch(self, position: Position) -> Int {
  1 + @run.outcome.batch_ends.count(end => end <= position)
}

fn Reader.route(self, position: Position) -> Text {
  Move { order, from, .. } = @run.outcome.moves[position]
  "{@given.containers[order.container]} {@given.places[from]} -> {@given.places[order.to]}"
}

fn Reader.verdict(self, position: Position) -> Text {
  match @run.outcome.verdicts[position] {
    :accepted => "accepted"
    :too_late => "rejected: too late"
    :stale => "stale, resubmitted"
    :already_there => "rejected: already there"
    :buried => "rejected: buried"
    :full => "rejected: no room"
  }
}

fn Reader.contents(self, stack: [Container]) -> Text {
  names = stack.map(container => @given.containers[container]).join(" ")
  if names == "" { "-" } else { names }
}

fn Reader.job_of(self, request: RequestId) -> Job? {
  @given.jobs.first_where(job => job.first <= request <= job.last)
}

fn Reader.step(self, request: RequestId) -> Text {
  job = @job_of(request) else return "-"
  "{job.name}.{1 + request - job.first}"
}

fn Reader.last_move(self, request: RequestId) -> Position? {
  @run.outcome.moves.find_last_where(move => move.order.request == request)
}

fn Reader.has_succeeded(self, request: RequestId) -> Bool {
  @last_move(request) is some(position)
    and @verdict(position) is "accepted" | "rejected: already there"
}

fn Reader.successes(self, job: Job) -> Int {
  List.filled_by(job.last + 1 - job.first, at => job.first + at).count(step => @has_succeeded(step))
}

fn Reader.ending(self, job: Job) -> Text {
  for other in job.after.map(earlier => @given.jobs[Int(earlier)]) {
    if other.first + @successes(other) <= other.last { return "skipped after {other.name}" }
  }

  step = min(job.first + @successes(job), job.last)
  position = @last_move(step) else panic("the step was skipped for no reason")
  if @has_succeeded(step) {
    "done at {@done_at(position)} ms"
  } else {
    "stopped at #{position + 1}"
  }
}

// A step begins at its destination's node, once its job's time has come and the trace has shown
// both stacks deciding each success that it waits for.
fn Reader.read_beginning(edit self, node: NodeId, words: [Str]) {
  Request { at, order } = @given.script.requests.first_where(
    request => @step(request.order.request) == words[0]
  ) else panic("{words[0]} is a step")
  job = @job_of(order.request) else panic("a step has a job")
  expect words[1..].join(" ")
    == "({@given.containers[order.container]} to {@given.places[order.to]})"
  expect @owner(order.to) == node and @now >= at

  var awaited = List<RequestId>()
  for step in job.first..order.request { awaited.push(step) }
  for other in job.after {
    for step in @given.jobs[Int(other)].first..=@given.jobs[Int(other)].last { awaited.push(step) }
  }

  for step in awaited {
    expect @has_succeeded(step)
      and @last_move(step) is some(position)
      and @done_at(position) <= @now
  }

  if awaited.is_empty() { expect @now == (@outage_at(node, at)?.until else at) }
  @begun.push(order.request)
}

fn Reader.read_trace_line(edit self, line: Str) {
  words = line.words().list()
  node = position_of(words[2], @given.nodes)
  expect number(words[0]) >= @now and words[1] == "ms"
  @now = number(words[0])

  // A node that's down does nothing but restart.
  expect (@stories[node].down_since is not none) == (words[3] == "restarts")
  match words[3..] {
    ["is", "asked", "to", "move", container, "to", place] => {
      expect @owner(position_of(place, @given.places)) == node
      @asked.push("{@now} {container} {place}")
    }
    ["begins", ..] => @read_beginning(node, words[4..])
    ["logs", "batch", batch] => {
      @stories[node].batches += 1
      expect number(batch) == @stories[node].batches
    }
    ["crashes"] => @stories[node].down_since = @now
    ["restarts", "with", batches, _, "in", "its", "log"] => {
      expect number(batches) == @stories[node].batches
      from = @stories[node].down_since else panic("it was down")
      @outages.push(Outage { node, from, until: @now })
      @stories[node] = Story { batches: number(batches) }
    }
    else => @read_decision(node, words[3..])
  }

  @note_turns(node)
}

// A stack has reached its next move, if its node has logged that.
fn Reader.note_turns(edit self, node: NodeId) {
  for place in 0..@given.places.size {
    position = @next_move(place) else continue
    if @owner(place) == node and @batch(position) <= @stories[node].batches {
      _ = @reached_at.get_or_insert(End { position, place }, @now)
    }
  }
}

// A move is too late just when the trace shows its turn coming after the scenario's deadline.
fn Reader.check_deadlines(self) {
  for position, move in @run.outcome.moves {
    deadline = @given.script.requests[move.order.request].order.deadline
    turn_at = max(
      @reached_at[End { position, place: move.from }],
      @reached_at[End { position, place: move.order.to }],
    )
    expect (@verdict(position) == "rejected: too late")
      == (deadline is some(time) and turn_at > time)
  }
}

fn Reader.read_decision(edit self, node: NodeId, words: [Str]) {
  position: Position = number(words[1].trim_prefix("#")) - 1
  place = position_of(words[7].trim_suffix(":"), @given.places)
  verb = if @decided_at.has(End { position, place }) { "replays" } else { "decides" }
  expect words.join(" ")
    == "{verb} #{position + 1} ({@route(position)}) at {@given.places[place]}: {@verdict(position)}"

  // A stack takes its moves in order, from the first again after a crash, and only once they're
  // logged.
  expect @owner(place) == node and @batch(position) <= @stories[node].batches
  expect @next_move(place) == position
  @stories[node].latest[place] = position
  _ = @decided_at.get_or_insert(End { position, place }, @now)
}

fn Reader.next_move(self, place: Place) -> Position? {
  latest: Int = @stories[@owner(place)].latest.get(place) else -1
  for position, move in @run.outcome.moves {
    if position > latest and (place == move.from or place == move.order.to) { return position }
  }

  none
}

fn Reader.outage_at(self, node: NodeId, time: Int) -> Outage? {
  @outages.first_where(outage => outage.node == node and outage.from <= time < outage.until)
}

fn Reader.check_trace_is_whole(self) {
  for story in @stories {
    expect story.down_since is none and story.batches == @run.outcome.batch_ends.size
  }

  for place in 0..@given.places.size { expect @next_move(place) is none }

  // Each step that's agreed begins once, and no other does.
  tried = @run.outcome.moves.filter(move => move.order.attempt == 1).map(move => move.order.request)
  expect @begun.sorted() == tried.filter(request => @step(request) != "-").sorted()

  // Each plain request is handed in once: on time, or else as soon as its node restarts.
  plain = @given.script.requests.filter(request => @step(request.order.request) == "-")
  due = plain.map(request => {
    order = request.order
    time: Int = @outage_at(@owner(order.to), request.at)?.until else request.at
    "{time} {@given.containers[order.container]} {@given.places[order.to]}"
  })

  expect @asked.sorted() == due.sorted()
}

// A node is down just when the scenario says so, unless there are random crashes too.
fn Reader.check_outages(self, has_random_crashes: Bool) {
  for node in 0..@given.nodes.size {
    for time in 0..350 by 5 {
      is_planned = @given.script.crashes.any(crash => {
        crash.node == node and crash.at <= time < crash.at + crash.outage
      })

      if is_planned or not has_random_crashes {
        expect (@outage_at(node, time) is not none) == is_planned
      }
    }
  }
}

fn Reader.done_at(self, position: Position) -> Int {
  move = @run.outcome.moves[position]
  max(
    @decided_at[End { position, place: move.from }],
    @decided_at[End { position, place: move.order.to }],
  )
}

fn Reader.if_jobs(self, words: Str) -> Text {
  if @given.jobs.is_empty() { "" } else { words }
}

fn Reader.expected_moves(self) -> List<Text> {
  var lines: List<Text> = [
    "Moves, in the agreed order",
    "# batch try{@if_jobs(" step")} move predicted done at outcome",
  ]
  for position, move in @run.outcome.moves {
    tries =
      @run.outcome.moves[..=position].count(other => other.order.request == move.order.request)
    step = @if_jobs(" {@step(move.order.request)}")
    lines.push(
      "{position + 1} {@batch(position)} {tries}{step} {@route(position)} "
        + "{@contents(move.predicted)} {@done_at(position)} ms {@verdict(position)}"
    )
  }

  lines
}

fn Reader.expected_jobs(self) -> List<Text> {
  var lines: List<Text> = ["Jobs", "job steps outcome"]
  for job in @given.jobs {
    lines.push("{job.name} {@successes(job)} of {job.last + 1 - job.first} {@ending(job)}")
  }

  lines
}

fn Reader.expected_stacks(self) -> List<Text> {
  var lines: List<Text> = ["Final stacks", "node stack bottom to top"]
  for place, stack in @run.outcome.stacks {
    lines.push("{@given.nodes[@owner(place)]} {@given.places[place]} {@contents(stack)}")
  }

  lines
}

// simulation.tests checks the counts of messages themselves.
fn Reader.expected_summary(self) -> List<Text> {
  moves = @run.outcome.moves.size
  skipped = @given.script.requests.count(request => @last_move(request.order.request) is none)
  requests = @given.script.requests.size - skipped
  expect skipped == 0 or not @given.jobs.is_empty()
  accepted = @run.outcome.verdicts.count(verdict => verdict == :accepted)
  times = List.filled_by(moves, position => @done_at(position))
  var overtook = 0
  for position, time in times {
    if times[..position].any(earlier => earlier > time) { overtook += 1 }
  }

  var lines: List<Text> = [
    "Requests: {accepted} accepted, {requests - accepted} rejected"
      + @if_jobs(", {skipped} skipped"),
    "Moves: {moves} agreed, {moves - requests} stale, {overtook} overtook an earlier one",
    "Messages: {@run.counts.sent} sent, {@run.counts.lost} lost, {@run.counts.repeated} repeated",
    "Crashes: {@outages.size}",
  ]

  endings = ["done", "stopped", "skipped"].map(word => {
    "{@given.jobs.count(job => @ending(job).starts_with(word))} {word}"
  })

  if not @given.jobs.is_empty() { lines.insert(1, "Jobs: {endings.join(", ")}") }
  lines
}

test "the trace, the tables and the summary tell the same story as the scenario" (seed: Int) {
  var rng = random.new(seed)
  given =
    samples.random_scenario(edit rng, has_jobs: each(false, true), has_deadlines: each(false, true))
  conditions = samples.random_conditions(edit rng, seed)
  run = simulation.run(given.script, Conditions { ..conditions, is_traced: true })
  var sections = sections_of(render(given, run))
  var reader = Reader { given, run, stories: List.filled(given.nodes.size, Story {}) }
  if sections[0][0] == "Trace" {
    trace = sections.remove(0)
    for line in trace[1..] { reader.read_trace_line(line) }
  }

  reader.check_trace_is_whole()
  reader.check_deadlines()
  reader.check_outages(conditions.random_crashes > 0)
  var expected: List<List<Text>> = [
    reader.expected_moves(),
    reader.expected_stacks(),
    reader.expected_summary(),
  ]
  if not given.jobs.is_empty() { expected.insert(1, reader.expected_jobs()) }
  expect sections == expected

  // Without a trace, the rest is the same.
  expect sections_of(render(given, simulation.run(given.script, conditions))) == sections
}

test "deadlines that are met change nothing that's printed" (seed: Int) {
  var rng = random.new(seed)
  given = samples.random_scenario(edit rng, has_jobs: true)
  conditions = Conditions { seed, loss: 20, repeats: 20, random_crashes: 2, is_traced: true }
  run = simulation.run(given.script, conditions)

  // Each request is due just as it was done.
  var timed = copy given
  for position, move in run.outcome.moves {
    timed.script.requests[move.order.request].order.deadline = run.done_at[position]
  }

  expect render(timed, simulation.run(timed.script, conditions)) == render(given, run)
}

const scraps = "ab1é箱-#  \t\u{a0}\u{3000}"

test "a stack that's accepted is reported with the containers that a person sees in it" (
  seed: Int,
) {
  var rng = random.new(seed)
  chars = scraps.char_list()
  written = List.filled_by(rng.below(8), _ => "{chars[rng.below(chars.size)]}").join("")
  words = unicode.words(written)
  seen = words[..words.find_where(word => word.starts_with("#")) else words.size]
  is_wrong =
    seen.any(name => name == "-" or name.has('#') or seen.count(other => other == name) > 1)
  given = scenario.parse("node n\nstack s max 9 holds {written}") catch _ {
    expect is_wrong
    return
  }

  expect not is_wrong
  run = simulation.run(given.script, Conditions {})
  row = unicode.words(sections_of(render(given, run))[1][2])[2..]
  shown = if row == ["-"] { row[..0] } else { row }
  expect shown == seen and run.outcome.stacks[0].size == seen.size
}
