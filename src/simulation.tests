import ./model
import ./messages { Envelope, Message }
import ./samples
import ./terminal { Container, Place, RequestId, Site, Verdict }

fn script_on(layout: Layout) -> Script { Script { layout, requests: [] } }

fn Script.add_stack(edit self, owner: NodeId, limit: Size, start: [Container]) -> Place {
  @layout.sites.push(Site { owner, limit, start })
  @layout.sites.size - 1
}

fn Script.add_move(
  edit self,
  at: Millis,
  to: Place,
  container: Container = 0,
  after: [RequestId] = [],
  deadline: Millis? = none,
) {
  order = Order { request: @requests.size, container, to, after, deadline }
  @requests.push(Request { at, order })
}

fn Script.add_random_move(edit self, edit rng: random.Rng, at: Millis, may_be_step: Bool) {
  order = model.random_order(edit rng, @layout, @requests.size, may_be_step)
  @add_move(at, order.to, order.container, order.after)
}

fn Script.add_crash(edit self, at: Millis, node: NodeId, outage: Millis) {
  @crashes.push(Crash { at, node, outage })
}

// What the next step of a chain is after. The first is after nothing.
fn Script.previous(self) -> List<RequestId> {
  if @requests.is_empty() { [] } else { [@requests.size - 1] }
}

// Node 0 holds container 0, and each of the other two has an empty stack.
const three_nodes = Layout {
  node_count: 3,
  sites: [
    Site { owner: 0, limit: 1, start: [0] },
    Site { owner: 1, limit: 1, start: [] },
    Site { owner: 2, limit: 1, start: [] },
  ],
}

test "every run ends, and ends as the serial run does" (
  seed: Int,
  loss: Percent,
  repeats: Percent,
) {
  var rng = random.new(seed), script = script_on(model.random_layout(edit rng))
  has_steps = each(false, true)
  for _ in 0..rng.below(12) {
    at = rng.below(300)
    script.add_random_move(edit rng, at, has_steps)
  }

  if each(false, true) {
    for edit request in script.requests { request.order.deadline = request.at + rng.below(1000) }
  }

  conditions = Conditions { ..samples.random_conditions(edit rng, seed), loss, repeats }
  outcome = run(script, conditions).outcome
  model.check_outcome(script.layout, script.requests.map(request => request.order), outcome)
}

test "a move gets through the worst network" {
  var script = script_on(three_nodes)
  script.add_move(at: 0, to: 1)
  done = run(script, Conditions { loss: each(0, 99), repeats: each(0, 99) })
  expect done.outcome.stacks == [[], [0], []]
}

test "of two moves that race for a container, the second is resubmitted" {
  var script = script_on(three_nodes)
  script.add_move(at: 0, to: 1)
  script.add_move(at: 0, to: 2)
  done = run(script, Conditions { max_delay: 1 })
  expect done.outcome.verdicts == [:accepted, :stale, :accepted]
  expect done.outcome.stacks == [[], [], [0]]
}

test "a move waits out the longest outage of any node, even with a shorter one inside it" {
  node = each(0..3)
  var script = script_on(three_nodes)
  script.add_move(at: 5, to: 1)
  script.add_crash(at: 0, node: node, outage: 1_000_000_000_000)
  script.add_crash(at: 1, node: node, outage: 1)
  done = run(script, Conditions {})
  expect done.outcome.stacks == [[], [0], []] and done.counts.crashes == 1
  expect done.done_at[0] > 1_000_000_000_000
}

test "a resubmitted move keeps its deadline, and isn't resubmitted once that has passed" {
  // The second request is logged by 4 ms, but its source is busy with the first until 5 ms. Its
  // second try's turn comes at 10 ms.
  (deadline, verdicts) = each(
    (4, [Verdict.accepted, :too_late][..]),
    (5, [Verdict.accepted, :stale, :too_late][..]),
    (9, [Verdict.accepted, :stale, :too_late][..]),
    (10, [Verdict.accepted, :stale, :accepted][..]),
  )

  var script = script_on(three_nodes)
  script.add_move(at: 0, to: 1)
  script.add_move(at: 0, to: 2, deadline: deadline)
  done = run(script, Conditions { max_delay: 1 })
  expect done.outcome.verdicts == verdicts
}

test "an outage makes a move too late, unless both its stacks had reached it" {
  // Node 1 proposes the move at 2 ms, and the others answer at 3 ms. It's logged at 4 ms.
  (node, at) = (each(0..3), each(0..8))
  var script = script_on(three_nodes)
  script.add_move(at: 0, to: 1, deadline: 500)
  script.add_crash(at, node, outage: 1000)

  // Node 2 has no stack in the move, so only its part of the batch is needed.
  is_late = at <= if node == 2 { 3 } else { 4 }
  done = run(script, Conditions { max_delay: 1 })
  expect done.outcome.verdicts == [if is_late { :too_late } else { :accepted }]
  expect done.outcome.stacks == if is_late { [[0], [], []] } else { [[], [0], []] }
}

test "a seed repeats its run, and another seed doesn't" {
  var script = script_on(three_nodes)
  script.add_move(at: 0, to: 1)
  script.add_move(at: 9, to: 2)
  rough = Conditions { loss: 20, repeats: 20, random_crashes: 3, is_traced: true }
  expect run(script, rough) == run(script, rough)
  expect run(script, rough).trace != run(script, Conditions { ..rough, seed: 2 }).trace
}

// One action of a run, as it's seen from the cluster's side.
data Beat {
  at: Int,
  action: Action,
  before: List<NodeState>,
  after: List<NodeState> = [],
  arrived: Envelope? = none,  // It may have come to a node that's down.
  sent: List<Envelope> = [],
  repeats: Size = 0,  // How many copies of those the network made.
  trace: List<Entry> = [],
}

type NodeState = down | asking | quiet

fn Simulation.node_states(self) -> List<NodeState> {
  List.filled_by(@hosts.size, node => {
    if not @is_up(node) { return NodeState.down }
    if @cluster.nodes[node].status().retry == :questions { :asking } else { :quiet }
  })
}

// Takes a run's actions one by one, as `run` does.
fn beats_of(script: Script, conditions: Conditions) -> List<Beat> {
  var simulation = Simulation(script.layout, Conditions { ..conditions, is_traced: true })
  var beats = List<Beat>()
  simulation.plan(script)
  while simulation.agenda.pop(is_sooner) is some(due) {
    expect due.at >= simulation.now
    var beat = Beat { at: due.at, action: due.action, before: simulation.node_states() }
    if due.action is :arrive(id) { beat.arrived = simulation.cluster.in_flight[id] }

    first_sent = simulation.cluster.sent_count
    simulation.now = due.at
    simulation.perform(due.action)
    first_repeat = simulation.cluster.sent_count
    for id in first_sent..first_repeat { beat.sent.push(simulation.cluster.in_flight[id]) }

    simulation.route_messages()
    beat.repeats = simulation.cluster.sent_count - first_repeat
    beat.after = simulation.node_states()
    beat.trace = replace(edit simulation.trace, [])
    beats.push(beat)
  }

  expect simulation.cluster.in_flight.is_empty()
  beats
}

// The node whose timer has just made it send something.
fn Beat.retrier(self) -> NodeId? {
  if @action is :ring(node) and not @sent.is_empty() { node } else { none }
}

// Follows each message. It counts as lost any that the nodes sent to each other and never got.
fn watched_counts(script: Script, conditions: Conditions) -> Counts {
  var counts = Counts {}, sent_at = List<Int>(), delivered = 0
  for beat in beats_of(script, conditions) {
    if beat.action is :arrive(id) and beat.arrived is some(Envelope { from, to, .. }) {
      delay = beat.at - sent_at[id]
      expect if from == to { delay == 0 } else { 1 <= delay <= conditions.max_delay }
      if from != to and beat.before[to] != :down { delivered += 1 }
    }

    if beat.action is :crash(node) and beat.before[node] != :down { counts.crashes += 1 }
    for envelope in beat.sent { expect beat.after[envelope.from] != :down }
    counts.sent += beat.sent.count(envelope => envelope.from != envelope.to) + beat.repeats
    counts.repeated += beat.repeats
    sent_at.grow_by(beat.sent.size + beat.repeats, beat.at)
  }

  counts.lost = counts.sent - delivered
  counts
}

test "no message is late or from a node that's down, and each is counted" (seed: Int) {
  var rng = random.new(seed)
  script = samples.random_scenario(edit rng, has_jobs: each(false, true)).script
  conditions = samples.random_conditions(edit rng, seed)
  expect run(script, conditions).counts == watched_counts(script, conditions)
}

// When node 1 asks again, if node 0 has its container and is down for this long.
fn times_of_retries(outage: Millis, max_delay: Delay) -> List<Int> {
  var script = script_on(three_nodes)
  script.add_move(at: 0, to: 1)
  script.add_crash(at: 0, node: 0, outage: outage)
  beats_of(script, Conditions { max_delay })
    .filter(beat => beat.at < outage and beat.retrier() is not none)
    .map(beat => beat.at)
}

test "a stuck node asks again after a round trip, and then less and less often, up to an hour" {
  max_delay = each(1, 10, 500)
  times = times_of_retries(100_000_000, max_delay)
  waits = List.filled_by(times.size - 1, at => times[at + 1] - times[at])
  expect times[0] == 2 * max_delay + 1 and waits[0] == times[0]
  expect waits.is_sorted() and waits.last() == 3_600_000
}

test "a long outage that's over doesn't slow the recovery from a short one" {
  day = 86_400_000
  var script = script_on(three_nodes)
  script.add_move(at: 0, to: 1)
  script.add_crash(at: 0, node: 2, outage: day)
  script.add_move(at: day + 1000, to: 2)
  script.add_crash(at: day + 2000, node: 2, outage: 50)
  script.add_move(at: day + 2010, to: 1)
  done = run(script, Conditions {})
  expect done.done_at.last() is some(time) and time <= day + 2200
}

test "a discharge of 50 and its reloading run in order, and only a crash makes a step stale" (
  seed: Int,
) {
  var rng = random.new(seed)
  var script = script_on(Layout { node_count: 4, sites: [] })
  cargo = List.filled_by(50, container => Container(container))
  bay = script.add_stack(0, 50, cargo)
  for _ in 0..4 { _ = script.add_stack(rng.below(4), 50, []) }
  for container in reverse cargo {
    script.add_move(0, 1 + rng.below(4), container, after: script.previous())
  }

  for container in cargo { script.add_move(0, bay, container, after: script.previous()) }
  for _ in 0..each(0, 5) {
    script.add_crash(rng.below(5000), rng.below(4), rng.below(100))
  }

  conditions = Conditions { seed, loss: 20 * rng.below(3), repeats: 20 * rng.below(3) }
  outcome = run(script, conditions).outcome
  model.check_outcome(script.layout, script.requests.map(request => request.order), outcome)
  expect outcome.verdicts.count(verdict => verdict == :accepted) == 100
    and outcome.stacks[0] == cargo
  if script.crashes.is_empty() { expect outcome.moves.size == 100 }
}

test "for random crashes, a step is at its own time, or four delays after those that it waits for" {
  var script = script_on(three_nodes)
  script.add_move(at: 100, to: 1)
  script.add_move(at: 100, to: 2, after: [0])
  script.add_move(at: 5, to: 1)
  script.add_move(at: 0, to: 1, after: [2, 1, 2])
  script.add_move(at: 500, to: 2, after: [3])
  script.add_move(at: 500, to: 1, after: [4])
  script.add_move(at: 0, to: 1, after: [2])
  expect likely_times(script.requests, 3) == [100, 112, 5, 124, 500, 512, 17]
}

test "a step sends nothing while it waits, however long that is" {
  runs = [Millis(1000), 1_000_000_000_000].map(at => {
    var script = script_on(three_nodes)
    script.add_move(at: at, to: 1)
    script.add_move(at: 0, to: 2, after: [0])
    run(script, Conditions {})
  })

  expect runs[1].outcome.stacks == [[], [], [0]] and runs[1].counts == runs[0].counts
}

test "a step that has long been stuck doesn't slow another request's retries" {
  var script = script_on(three_nodes)
  script.layout.sites[0] = Site { owner: 0, limit: 2, start: [1, 0] }
  day = 86_400_000

  // The step lacks a receipt from node 0 all day. The last request's first search is lost.
  script.add_move(at: 0, to: 1)
  script.add_crash(at: 1000, node: 0, outage: day - 1000)
  script.add_move(at: 2000, to: 2, after: [0])
  script.add_move(at: day - 50, to: 2, container: 1)
  done = run(script, Conditions {})
  expect done.done_at.size == 3 and done.done_at.all(time => time <= day + 200)
}

// When a node last got somewhere or had nothing to ask, and when it last did that or asked again.
data Patience { stuck_since: Int = 0, quiet_since: Int = 0 }

// Up to ten outages and bursts of requests, each of which may come just as the last outage ends.
fn stop_and_go(edit rng: random.Rng, has_steps: Bool) -> Script {
  var script = script_on(model.random_layout(edit rng)), now = 0
  for _ in 0..rng.below(11) {
    outage = rng.below(10.pow(1 + rng.below(8)))
    script.add_crash(now, rng.below(script.layout.node_count), outage)
    for _ in 0..rng.below(4) {
      at = now + rng.below(100)
      script.add_random_move(edit rng, at, has_steps)
    }

    now += outage + rng.below(200)
  }

  script
}

test "a node never waits to ask again for longer than it has been stuck, or a round trip" (
  seed: Int,
) {
  var rng = random.new(seed)
  script = stop_and_go(edit rng, each(false, true))
  conditions = Conditions { seed, max_delay: 1 + rng.below(20), loss: 20 * rng.below(3) }

  var watched = List.filled(script.layout.node_count, Patience {})
  for beat in beats_of(script, conditions) {
    afresh = Patience { stuck_since: beat.at, quiet_since: beat.at }
    for node, edit patience in watched {
      if beat.before[node] != :asking { patience = afresh }
      stuck_for = patience.quiet_since - patience.stuck_since
      expect beat.at - patience.quiet_since
        <= max(2 * conditions.max_delay + 1, min(stuck_for, 3_600_000))
    }

    if beat.retrier() is some(node) { watched[node].quiet_since = beat.at }
    for entry in beat.trace {
      is_plain_request = entry.what is :requested(order) and order.after.is_empty()
      if not is_plain_request { watched[entry.node] = afresh }
    }
  }
}

test "once every node is back, the moves are soon done, however long the outages were" (seed: Int) {
  var rng = random.new(seed)
  script = stop_and_go(edit rng, each(false, true))
  max_delay = 1 + rng.below(20)

  // Each of up to 30 requests may have to wait for the others, and for a replay.
  (loss, delays) = each((0, 300), (20, 3000))
  restarts = script.crashes.map(crash => crash.at + crash.outage)
  calm_from = (restarts + script.requests.map(request => Int(request.at))).max() else 0
  done = run(script, Conditions { seed, max_delay, loss, repeats: 20 * rng.below(3) })
  for time in done.done_at { expect time <= calm_from + delays * max_delay }
}

const power_cut_at = 36_000_000

// `idle_node_down_at` is when a node that has no part in the queue goes down for ten hours.
data Queue { seed: Int, is_chain: Bool, has_steps: Bool, idle_node_down_at: Millis? }

// Each of `length` moves waits for the one before, as they form a chain or share a destination.
// Much later the nodes crash together, and while they replay a chain, each of its containers is
// asked for again.
fn Queue.script(self, length: Size) -> Script {
  var rng = random.new(@seed)
  busy_nodes = 3 + rng.below(3)
  var script = script_on(Layout { node_count: busy_nodes + 1, sites: [] })
  for node in rng.below(2)..busy_nodes {
    script.add_crash(power_cut_at, node, outage: 1000 - 100 * rng.below(3))
  }

  if @idle_node_down_at is some(at) { script.add_crash(at, busy_nodes, outage: 36_000_000) }

  var head = script.add_stack(0, length, [])
  for container in 0..length {
    from = script.add_stack(1 + rng.below(busy_nodes - 1), 1, [container])
    if @is_chain {
      if @has_steps {
        script.add_move(0, head, container, after: script.previous())
      } else {
        script.add_move(1000 * container, head, container)
      }

      head = from
    } else {
      script.add_move(0, head, container)
      if @has_steps {
        other = script.add_stack(rng.below(busy_nodes), 1, [length + container])
        script.add_move(0, other, length + container, after: script.previous())
      }
    }
  }

  if @is_chain {
    for container in 0..length {
      to = script.add_stack(rng.below(busy_nodes + 1), 1, [])
      script.add_move(power_cut_at + 1000, to, container)
    }
  }

  script
}

test "four times the queue takes about four times the messages, whatever holds it up" {
  queue = Queue {
    seed: each(0..3),
    is_chain: each(false, true),
    has_steps: each(false, true),
    idle_node_down_at: each(none, 200, power_cut_at + 900, power_cut_at + 1200),
  }

  conditions = Conditions { seed: queue.seed, loss: 20 * queue.seed, repeats: 10 * queue.seed }
  short = run(queue.script(250), conditions).counts.sent
  long = run(queue.script(1000), conditions).counts.sent
  expect long <= 5 * short
}

// A message takes half of the longest delay, on average, and each one that's lost costs a retry.
test "with a fifth of the messages lost, a queue takes little more than a longest delay a move" {
  seed = each(0..3)
  (is_chain, from, each_move) = each((false, 0, 10), (true, power_cut_at + 1000, 15))
  script = Queue { seed, is_chain, has_steps: true, idle_node_down_at: none }.script(1000)
  done = run(script, Conditions { seed, loss: 20 })
  expect done.done_at.max() is some(time) and time - from <= 1000 * each_move
}

// Every message that's delivered in a run.
fn delivered_messages(script: Script, conditions: Conditions) -> List<Message> {
  beats_of(script, conditions).filter_map(beat => beat.arrived?.message)
}

test "a move onto a tall stack takes only short messages" {
  var script = script_on(three_nodes)
  tall = List.filled_by(1000, at => Container(at + 1))
  script.layout.sites[1] = Site { owner: 1, limit: 2000, start: tall }
  script.add_move(at: 0, to: 1)
  messages = delivered_messages(script, Conditions {})
  expect messages.map(message => "{message}".size).max() is some(longest) and longest < 500
}

test "a stack that's only added to keeps its contents to itself, even in a replay" (seed: Int) {
  var rng = random.new(seed), script = script_on(model.random_layout(edit rng))
  container_count = script.layout.sites.sum(site => site.start.size)
  marker = 777_777
  _ = script.add_stack(rng.below(script.layout.node_count), 1 + rng.below(5), [marker])

  // Each of the other containers is asked for once, so none is lifted from the new stack.
  for container in 0..container_count {
    script.add_move(rng.below(200), rng.below(script.layout.sites.size), container)
  }

  conditions = Conditions { seed, loss: 20, repeats: 20, random_crashes: u16(rng.below(4)) }
  for message in delivered_messages(script, conditions) {
    // A late search may find its container there, but that answer isn't kept.
    expect message is :found(_) or not "{message}".contains("{marker}")
  }
}
