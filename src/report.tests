// These tests read the printed report, and check its trace, its tables and its summary against the
// scenario and against each other.
import random
import ./samples
import ./simulation { Conditions }
import ./terminal { NodeId, Place, Position }

data Outage { node: NodeId, from: Int, until: Int }

// What the trace has said about one node so far.
data Story {
  down_since: Int? = none,
  batches: Int = 0,
  latest: Map<Place, Position> = Map(),  // Each stack's last move since the node started.
}

data Reader {
  given: Scenario,
  run: Run,
  stories: List<Story>,
  now: Int = 0,
  asked: List<Text> = [],
  outages: List<Outage> = [],
  decided_at: Map<(Position, Place), Int> = Map(),
}

// The lines of each section, with single spaces between their words.
fn sections_of(report: Str) -> List<List<Text>> {
  report.split_text("\n\n")
    .map(section => { section.lines().map(line => line.words().list().join(" ")) })
}

fn number(word: Str) -> Int { word.to_int() else panic("{word} is a number") }

fn position_of(name: Str, names: [Text]) -> Size {
  names.find_where(other => other == name) else panic("{name} is in the scenario")
}

fn Reader.owner(self, place: Place) -> NodeId { @given.script.layout.sites[place].owner }

fn Reader.batch(self, position: Position) -> Int {
  1 + @run.outcome.batch_ends.count(end => end <= position)
}

fn Reader.route(self, position: Position) -> Text {
  Move { order, from, .. } = @run.outcome.moves[position]
  "{@given.containers[order.container]} {@given.places[from]} -> {@given.places[order.to]}"
}

fn Reader.verdict(self, position: Position) -> Text {
  match @run.outcome.verdicts[position] {
    :accepted => "accepted"
    :stale => "stale, resubmitted"
    :already_there => "rejected: already there"
    :buried => "rejected: buried"
    :full => "rejected: no room"
  }
}

fn Reader.contents(self, stack: [Container]) -> Text {
  names = stack.map(container => @given.containers[container]).join(" ")
  if names == "" { "-" } else { names }
}

fn Reader.read_trace_line(edit self, line: Str) {
  words = line.words().list()
  node = position_of(words[2], @given.nodes)
  expect number(words[0]) >= @now and words[1] == "ms"
  @now = number(words[0])

  // A node that's down does nothing but restart.
  expect (@stories[node].down_since is not none) == (words[3] == "restarts")
  match words[3..] {
    ["is", "asked", "to", "move", container, "to", place] => {
      expect @owner(position_of(place, @given.places)) == node
      @asked.push("{@now} {container} {place}")
    }
    ["logs", "batch", batch] => {
      @stories[node].batches += 1
      expect number(batch) == @stories[node].batches
    }
    ["crashes"] => @stories[node].down_since = @now
    ["restarts", "with", batches, _, "in", "its", "log"] => {
      expect number(batches) == @stories[node].batches
      from = @stories[node].down_since else panic("it was down")
      @outages.push(Outage { node, from, until: @now })
      @stories[node] = Story { batches: number(batches) }
    }
    else => @read_decision(node, words[3..])
  }
}

fn Reader.read_decision(edit self, node: NodeId, words: [Str]) {
  position: Position = number(words[1].trim_prefix("#")) - 1
  place = position_of(words[7].trim_suffix(":"), @given.places)
  verb = if @decided_at.has((position, place)) { "replays" } else { "decides" }
  expect words.join(" ")
    == "{verb} #{position + 1} ({@route(position)}) at {@given.places[place]}: {@verdict(position)}"

  // A stack takes its moves in order, from the first again after a crash, and only once they're
  // logged.
  expect @owner(place) == node and @batch(position) <= @stories[node].batches
  expect @next_move(place) == position
  @stories[node].latest[place] = position
  _ = @decided_at.get_or_insert((position, place), @now)
}

fn Reader.next_move(self, place: Place) -> Position? {
  latest: Int = @stories[@owner(place)].latest.get(place) else -1
  for position, move in @run.outcome.moves {
    if position > latest and (place == move.from or place == move.order.to) { return position }
  }

  none
}

fn Reader.outage_at(self, node: NodeId, time: Int) -> Outage? {
  @outages.first_where(outage => outage.node == node and outage.from <= time < outage.until)
}

fn Reader.check_trace_is_whole(self) {
  for story in @stories {
    expect story.down_since is none and story.batches == @run.outcome.batch_ends.size
  }

  for place in 0..@given.places.size { expect @next_move(place) is none }

  // Each request is handed in once: on time, or else as soon as its node restarts.
  due = @given.script.requests.map(request => {
    order = request.order
    time: Int = @outage_at(@owner(order.to), request.at)?.until else request.at
    "{time} {@given.containers[order.container]} {@given.places[order.to]}"
  })

  expect @asked.sorted() == due.sorted()
}

// A node is down just when the scenario says so, unless there are random crashes too.
fn Reader.check_outages(self, has_random_crashes: Bool) {
  for node in 0..@given.nodes.size {
    for time in 0..350 by 5 {
      is_planned = @given.script.crashes.any(crash => {
        crash.node == node and crash.at <= time < crash.at + crash.outage
      })

      if is_planned or not has_random_crashes {
        expect (@outage_at(node, time) is not none) == is_planned
      }
    }
  }
}

fn Reader.done_at(self, position: Position) -> Int {
  move = @run.outcome.moves[position]
  max(@decided_at[(position, move.from)], @decided_at[(position, move.order.to)])
}

fn Reader.expected_moves(self) -> List<Text> {
  var lines: List<Text> = [
    "Moves, in the agreed order",
    "# batch try move predicted done at outcome",
  ]
  for position, move in @run.outcome.moves {
    tries =
      @run.outcome.moves[..=position].count(other => other.order.request == move.order.request)
    lines.push(
      "{position + 1} {@batch(position)} {tries} {@route(position)} {@contents(move.predicted)} "
        + "{@done_at(position)} ms {@verdict(position)}"
    )
  }

  lines
}

fn Reader.expected_stacks(self) -> List<Text> {
  var lines: List<Text> = ["Final stacks", "node stack bottom to top"]
  for place, stack in @run.outcome.stacks {
    lines.push("{@given.nodes[@owner(place)]} {@given.places[place]} {@contents(stack)}")
  }

  lines
}

// simulation.tests checks the counts of messages themselves.
fn Reader.expected_summary(self) -> List<Text> {
  moves = @run.outcome.moves.size
  requests = @given.script.requests.size
  accepted = @run.outcome.verdicts.count(verdict => verdict == :accepted)
  times = List.filled_by(moves, position => @done_at(position))
  var overtook = 0
  for position, time in times {
    if times[..position].any(earlier => earlier > time) { overtook += 1 }
  }

  [
    "Requests: {accepted} accepted, {requests - accepted} rejected",
    "Moves: {moves} agreed, {moves - requests} stale, {overtook} overtook an earlier one",
    "Messages: {@run.counts.sent} sent, {@run.counts.lost} lost, {@run.counts.repeated} repeated",
    "Crashes: {@outages.size}",
  ]
}

test "the trace, the tables and the summary tell the same story as the scenario" (seed: Int) {
  var rng = random.new(seed)
  given = samples.random_scenario(edit rng)
  conditions = Conditions {
    seed,
    max_delay: 1 + rng.below(20),
    loss: 20 * rng.below(3),
    repeats: 20 * rng.below(3),
    random_crashes: u16(2 * rng.below(3)),
  }

  run = simulation.run(given.script, Conditions { ..conditions, is_traced: true })
  var sections = sections_of(render(given, run))
  var reader = Reader { given, run, stories: List.filled(given.nodes.size, Story {}) }
  if sections[0][0] == "Trace" {
    trace = sections.remove(0)
    for line in trace[1..] { reader.read_trace_line(line) }
  }

  reader.check_trace_is_whole()
  reader.check_outages(conditions.random_crashes > 0)
  expect sections == [reader.expected_moves(), reader.expected_stacks(), reader.expected_summary()]

  // Without a trace, the rest is the same.
  expect sections_of(render(given, simulation.run(given.script, conditions))) == sections
}

const scraps = "ab1é箱-#  \t\u{a0}\u{3000}"

test "a stack that's accepted is reported with the containers that a person sees in it" (
  seed: Int,
) {
  var rng = random.new(seed)
  chars = scraps.char_list()
  written = List.filled_by(rng.below(8), _ => "{chars[rng.below(chars.size)]}").join("")
  words = unicode.words(written)
  seen = words[..words.find_where(word => word.starts_with("#")) else words.size]
  is_wrong =
    seen.any(name => name == "-" or name.has('#') or seen.count(other => other == name) > 1)
  given = scenario.parse("node n\nstack s max 9 holds {written}") catch _ {
    expect is_wrong
    return
  }

  expect not is_wrong
  run = simulation.run(given.script, Conditions {})
  row = unicode.words(sections_of(render(given, run))[1][2])[2..]
  shown = if row == ["-"] { row[..0] } else { row }
  expect shown == seen and run.outcome.stacks[0].size == seen.size
}
