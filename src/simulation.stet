// Drives a cluster on a simulated clock and network. A seed chooses every delay and fault, so a run
// can be repeated exactly.
import random
import ./cluster { Cluster, Event, MessageId, Outcome }
import ./partition { Decision }
import ./stuck { is_progress, retry_wait }
import ./terminal { End, Layout, Millis, NodeId, Order }

pub type Delay = Int where 1 <= it <= 1_000_000_000
pub type Percent = Int where 0 <= it <= 99  // At 100, nothing would ever arrive.

pub data Request { at: Millis, order: Order }
pub data Crash { at: Millis, node: NodeId, outage: Millis }

// A request's number is its position in the list.
pub data Script { layout: Layout, requests: List<Request>, crashes: List<Crash> = [] }

pub data Conditions {
  seed: Int = 1,
  max_delay: Delay = 10,
  loss: Percent = 0,
  repeats: Percent = 0,
  random_crashes: u16 = 0,
  is_traced: Bool = false,
}

pub type Happening =
  | requested(Order)  // A plain request is handed in, or a step begins.
  | agreed(batch: Size)
  | decided(Decision)
  | replayed(Decision)
  | crashed
  | restarted(logged_batches: Size)

pub data Entry { at: Int, node: NodeId, what: Happening }

// Messages that a node sends to itself aren't counted.
pub data Counts { sent: Size = 0, lost: Size = 0, repeated: Size = 0, crashes: Size = 0 }

pub data Run {
  outcome: Outcome,
  done_at: List<Int>,  // When each move had first been decided at both its stacks.
  counts: Counts,
  trace: List<Entry>,
}

// The agenda moves these about for every message, so the Box keeps them small.
type Action =
  | request(Box<Order>)
  | arrive(MessageId)
  | ring(NodeId)
  | crash(NodeId)
  | restart(NodeId)

// `number` breaks ties, so that actions for the same time are taken as they were scheduled.
data Due { at: Int, number: Size, action: Action }

// What the simulation knows about a node, from outside.
data Host {
  outages: Size = 0,  // It's down while any is under way.
  held: List<Order> = [],
  ring_at: Int? = none,  // When its timer is set for. A ring at any other time is ignored.
  progress_at: Int = 0,
}

type Simulation {
  cluster: Cluster,
  conditions: Conditions,
  rng: random.Rng,
  hosts: List<Host>,
  agenda: Heap<Due> = Heap(),
  scheduled: Size = 0,
  now: Int = 0,
  routed: MessageId = 0,
  decided_at: Map<End, Int> = Map(),
  counts: Counts = Counts {},
  trace: List<Entry> = [],
}

// For placing random crashes, these are about how many of the longest delays a move takes.
const delays_per_move = 4
const delays_per_resubmitted_move = 10

fn is_sooner(a: Due, b: Due) -> Bool { (a.at, a.number) < (b.at, b.number) }

// Each move is for one of the requests, and each request ends with exactly one outcome, which for a
// step may be that it's skipped.
pub spec fn answers(outcome: Outcome, requests: [Request]) -> Bool {
  (every move in outcome.moves {
    any request in requests { move.is_for(request.order) }
  })
    and (every request in requests { outcome.accounts_for(request.order) })
    and outcome.repeats_only_stale()
}

// Runs until nothing is left to happen.
pub fn run(script: Script, conditions: Conditions) -> Run {
  claim result.outcome.is_serial(script.layout) and result.outcome.is_harmless(script.layout)
  claim answers(result.outcome, script.requests) and result.outcome.keeps_order()
  claim result.outcome.keeps_deadlines(script.layout)

  var simulation = Simulation(script.layout, conditions)
  simulation.plan(script)
  while simulation.agenda.pop(is_sooner) is some(due) {
    simulation.now = due.at
    simulation.perform(due.action)
    simulation.route_messages()
  }

  if not were_handed_in(script.requests, simulation.cluster) {
    panic("the nodes are handed the script's requests, and no others")
  }

  outcome = simulation.cluster.outcome()
  done_at = List.filled_by(outcome.moves.size, position => {
    move = outcome.moves[position]
    max(
      simulation.decided_at[End { position, place: move.from }],
      simulation.decided_at[End { position, place: move.order.to }],
    )
  })

  Run { outcome, done_at, counts: simulation.counts, trace: simulation.trace }
}

fn were_handed_in(requests: [Request], cluster: Cluster) -> Bool {
  requests.all(request => cluster.requests.get(request.order.request) == request.order)
    and cluster.requests.all((number, order) => requests.get(number)?.order == order)
}

fn Simulation.new(layout: Layout, conditions: Conditions) -> Simulation {
  Simulation {
    cluster: Cluster(layout),
    conditions,
    rng: random.new(conditions.seed),
    hosts: List.filled(layout.node_count, Host {}),
  }
}

fn Simulation.plan(edit self, script: Script) {
  for crash in script.crashes { @plan_crash(crash.node, crash.at, crash.outage) }

  span = delays_per_resubmitted_move * @conditions.max_delay
  busy_until = (likely_times(script.requests, @conditions.max_delay).max() else 0) + span
  for _ in 0..@conditions.random_crashes {
    @plan_crash(@rng.below(@hosts.size), @rng.below(busy_until), 1 + @rng.below(span))
  }

  for request in script.requests { @schedule(request.at, :request(Box.of(request.order))) }
}

// About when each request will begin, which is only used to place random crashes. A step comes
// later in the list than those that it waits for.
fn likely_times(requests: [Request], max_delay: Delay) -> List<Int> {
  var times = List<Int>()
  for request in requests {
    var time: Int = request.at
    for earlier in request.order.after {
      time = max(time, times[earlier] + delays_per_move * max_delay)
    }

    times.push(time)
  }

  times
}

fn Simulation.plan_crash(edit self, node: NodeId, at: Int, outage: Int) {
  @schedule(at, :crash(node))
  @schedule(at + outage, :restart(node))
}

fn Simulation.schedule(edit self, at: Int, action: Action) {
  @agenda.push(Due { at, number: @scheduled, action }, is_sooner)
  @scheduled += 1
}

fn Simulation.perform(edit self, action: Action) {
  match action {
    :request(order) => @hand_in(order)
    :arrive(id) => {
      to = @cluster.in_flight[id].to
      if @is_up(to) { @step(to, :deliver(id)) } else { @lose(id) }
    }
    :ring(node) => @ring(node)
    :crash(node) => {
      if @is_up(node) {
        @counts.crashes += 1
        @record(node, :crashed)
      }

      @hosts[node].outages += 1
    }
    :restart(node) => {
      @hosts[node].outages -= 1
      if not @is_up(node) { return }
      @record(node, :restarted(@epoch(node)))
      @step(node, :restart(node))
      for order in replace(edit @hosts[node].held, []) { @hand_in(order) }
    }
  }
}

// Whoever makes a request keeps it until its node is up.
fn Simulation.hand_in(edit self, order: Order) {
  node = @cluster.layout.sites[order.to].owner
  if @is_up(node) { @step(node, :request(order)) } else { @hosts[node].held.push(order) }
}

fn Simulation.step(edit self, node: NodeId, event: Event) {
  begun = @begun(node).size
  before = @cluster.nodes[node].status()
  decisions = @cluster.apply(event, @now)
  after = @cluster.nodes[node].status()
  for at in begun..@begun(node).size { @record(node, :requested(@begun(node)[at])) }
  if after.batches > before.batches { @record(node, :agreed(before.batches)) }
  for decision in decisions {
    if @decided_at.has(decision.end) {
      @record(node, :replayed(decision))
    } else {
      @decided_at[decision.end] = @now
      @record(node, :decided(decision))
    }
  }

  has_decided = not decisions.is_empty()
  has_progressed = is_progress(before, after, has_decided, has_restarted: event is :restart(_))

  // A node can only be stuck while its timer is running.
  if has_progressed or @hosts[node].ring_at is none {
    @hosts[node].progress_at = @now
    @set_timer(node)
  }
}

// This cuts a long wait short, but a timer that will ring sooner is left as it is.
fn Simulation.set_timer(edit self, node: NodeId) {
  wait = retry_wait(@now - @hosts[node].progress_at, @conditions.max_delay)
  if @hosts[node].ring_at is some(time) and time <= @now + wait { return }
  @hosts[node].ring_at = @now + wait
  @schedule(@now + wait, :ring(node))
}

fn Simulation.ring(edit self, node: NodeId) {
  if @hosts[node].ring_at != @now { return }
  @hosts[node].ring_at = none
  if @is_up(node) and @cluster.nodes[node].needs_retry() {
    @set_timer(node)
    @step(node, :retry(node))
  }
}

// Chooses the fate of each new message. A repeat is a new message too.
fn Simulation.route_messages(edit self) {
  while @routed < @cluster.sent_count {
    id = @routed
    @routed += 1
    if @is_local(id) {
      @schedule(@now, :arrive(id))
      continue
    }

    @counts.sent += 1
    if @rng.below(100) < @conditions.repeats {
      @counts.repeated += 1
      _ = @cluster.apply(:repeat(id), @now)
    }

    if @rng.below(100) < @conditions.loss {
      @lose(id)
    } else {
      @schedule(@now + 1 + @rng.below(@conditions.max_delay), :arrive(id))
    }
  }
}

fn Simulation.lose(edit self, id: MessageId) {
  if not @is_local(id) { @counts.lost += 1 }
  _ = @cluster.apply(:lose(id), @now)
}

fn Simulation.record(edit self, node: NodeId, take what: Happening) {
  if @conditions.is_traced { @trace.push(Entry { at: @now, node, what }) }
}

fn Simulation.is_local(self, id: MessageId) -> Bool {
  envelope = @cluster.in_flight[id]
  envelope.from == envelope.to
}

fn Simulation.is_up(self, node: NodeId) -> Bool { @hosts[node].outages == 0 }

fn Simulation.epoch(self, node: NodeId) -> Size { @cluster.nodes[node].sequencer.epoch() }

fn Simulation.begun(self, node: NodeId) -> [Order] { @cluster.nodes[node].desk.requests }
