// All the nodes, and the messages between them. A caller chooses what happens next, in any order,
// but can't forge a message or reach into a node.
import ./attempts { attempts_rise, has_ended, may_begin, went_stale }
import ./disk { Disk }
import ./messages { Envelope, Output }
import ./node { Node }
import ./partition { Decision, idle_has_decided }
import ./sequencer {
  Proposals, can_be_merged, comes_from_its_batch, order_of, order_merges_proposals,
  order_only_grows, proposed_by,
}
import ./serial {
  Plan, containers_are_kept, copies, is_timed, limits_are_kept, reached_at, stack_after, verdict_at,
}
import ./terminal {
  Container, End, Layout, Move, NodeId, Order, Place, Position, RequestId, Stack, Stamps, Verdict,
  are_stamped,
}
import ./waitlist { idle_holds_only_skipped }

// Messages are numbered as they're sent.
pub type MessageId = Size

pub type Cluster {
  pub readonly layout: Layout,
  pub readonly nodes: List<Node>,
  pub readonly requests: Map<RequestId, Order> = Map(),  // All that have been handed in, by number.
  pub readonly in_flight: Map<MessageId, Envelope> = Map(),
  pub readonly sent_count: Size = 0,
  pub readonly now: Int = 0,  // The time of the last event.
}
  claim @nodes.size == @layout.node_count
  claim every me, node in @nodes { node.is_ready(@layout, me) }

  // No stamp is from the future.
  claim every node in @nodes {
    every _, at in node.partition.stamps { at <= @now }
  }

  // Each request is with the node of its destination, and no node has any other.
  claim every me, node in @nodes {
    every order: Order {
      if node.holds(order) {
        @requests.get(order.request) == order and @layout.sites.get(order.to)?.owner == me
      }
    }
  }

  claim every number, order in @requests {
    order.request == number
      and @layout.sites.get(order.to) is some(site)
      and @nodes.get(site.owner) is some(node)
      and node.holds(order)
  }

  // Whatever is proposed from here on, every log and message agrees with it.
  claim every all: Proposals {
    if every node in @nodes { node.sequencer.fits(all) } {
      (every node in @nodes { node.sequencer.follows(all) })
        and (every _, envelope in @in_flight { envelope.message.agrees_with(all) })
    }
  }

  // Whatever is agreed and stamped from here on, every stack, verdict, resubmission and message is
  // as its serial run has it.
  claim every plan: Plan {
    if every node in @nodes { node.fits(plan) } {
      (every node in @nodes { node.follows(plan) })
        and (every _, envelope in @in_flight { envelope.message.follows(@layout, plan) })
    }
  }

// One node's log, with the stamps that all the nodes have made so far.
pub spec fn Cluster.plan(self, me: NodeId) -> Plan {
  Plan { moves: @nodes[me].sequencer.log.agreed, stamps: @nodes.map(node => node.partition.stamps) }
}

pub type Event =
  | request(Order)
  | deliver(MessageId)
  | lose(MessageId)
  | repeat(MessageId)  // Sends a copy of it.
  | retry(NodeId)
  | restart(NodeId)  // The node forgets all but its disk.

// `verdicts` has an item for each move, `stacks` for each place and `stamps` for each node.
pub data Outcome {
  moves: List<Move>,
  batch_ends: List<Size>,
  verdicts: List<Verdict>,
  stacks: List<Stack>,
  stamps: List<Stamps>,
}

spec fn Outcome.plan(self) -> Plan { Plan { moves: @moves, stamps: @stamps } }

// Its verdicts and stacks are those of running its moves one at a time.
pub spec fn Outcome.is_serial(self, layout: Layout) -> Bool {
  @verdicts.size == @moves.size
    and (every position, verdict in @verdicts { verdict == verdict_at(layout, @plan(), position) })
    and @stacks.size == layout.sites.size
    and every place, stack in @stacks { stack == stack_after(layout, @plan(), @moves.size, place) }
}

// Each container is in as many places as at the start, and no stack has grown past its limit.
pub spec fn Outcome.is_harmless(self, layout: Layout) -> Bool {
  (every container: Container {
    @stacks.sum(stack => stack.count_of(container))
      == layout.sites.sum(site => site.start.count_of(container))
  })
    and every place, site in layout.sites {
      @stacks.get(place) is some(stack)
        and if site.start.size <= site.limit { stack.size <= site.limit }
    }
}

// Some move for this request was accepted, or else rejected for good.
pub spec fn Outcome.concludes(self, request: Int) -> Bool {
  any position in 0..@moves.size {
    @moves[position].order.request == request
      and @verdicts.get(position) is some(verdict)
      and verdict != :stale
  }
}

// Among the first `count` moves, one for this request was accepted or already there.
pub spec fn Outcome.has_succeeded(self, request: Int, count: Int) -> Bool {
  any position in 0..count {
    @moves.get(position) is some(move)
      and move.order.request == request
      and @verdicts.get(position) is some(:accepted | :already_there)
  }
}

// The request was accepted or rejected for good, or else it's after one that didn't succeed.
pub spec fn Outcome.accounts_for(self, order: Order) -> Bool {
  @concludes(order.request)
    or any request in order.after { not @has_succeeded(request, @moves.size) }
}

// Each move comes later than a success of every request that it's after.
pub spec fn Outcome.keeps_order(self) -> Bool {
  every position, move in @moves {
    every request in move.order.after { @has_succeeded(request, position) }
  }
}

// A move is too late if it has a deadline that one of its stacks missed, and otherwise it isn't.
pub spec fn Outcome.keeps_deadlines(self, layout: Layout) -> Bool {
  every position, move in @moves {
    source = reached_at(layout, @plan(), End { position, place: move.from })
    target = reached_at(layout, @plan(), End { position, place: move.order.to })
    is_too_late = @verdicts.get(position) == :too_late
    match move.order.deadline {
      none => not is_too_late
      some(deadline) => source is some(one)
        and target is some(other)
        and is_too_late == (one > deadline or other > deadline)
    }
  }
}

// Every move for a request is stale, unless it's the last.
pub spec fn Outcome.repeats_only_stale(self) -> Bool {
  every later in 0..@moves.size {
    every earlier in 0..later {
      if @moves[earlier].order.request == @moves[later].order.request {
        @verdicts.get(earlier) == :stale
      }
    }
  }
}

pub fn Cluster.new(layout: Layout) -> Cluster {
  claim result.layout == layout and result.requests.is_empty()

  var nodes = List<Node>(), output = Output {}
  for me in 0..layout.node_count {
    invariant every node in nodes {
      every order: Order { not node.holds(order) }
    }

    invariant every plan: Plan {
      if every node in nodes { node.fits(plan) } {
        output.follows(layout, plan) and every node in nodes { node.follows(plan) }
      }
    }

    nodes.push(Node.start(layout, me, Disk {}, 0, edit output))
  }

  var in_flight = Map<MessageId, Envelope>(), sent_count: Size = 0
  post(edit in_flight, edit sent_count, output.sent)
  Cluster { layout, nodes, in_flight, sent_count }
}

// Returns the decisions that the event led to. `now` is the time on the clock that the nodes share.
pub fn Cluster.apply(edit self, event: Event, now: Int) -> List<Decision> {
  require if event is :request(order) { order.attempt == 1 and not @requests.has(order.request) }
  require now >= @now

  claim @layout == old @layout and @now == now

  // `requests` has those that were handed in, and no others.
  claim every number: RequestId {
    @requests.get(number)
      == if event is :request(order) and order.request == number {
        order
      } else {
        (old @requests).get(number)
      }
  }

  // No event, not even a crash, takes back a move that a node has agreed.
  claim every me, node in @nodes {
    (old @nodes)[me].sequencer.log.agreed.is_prefix_of(node.sequencer.log.agreed)
  }

  // No event changes a stamp, and a new one has the event's time.
  claim every me, node in @nodes {
    are_stamped((old @nodes)[me].partition.stamps, node.partition.stamps, now)
  }

  // Each decision, even in a replay, is the one that the serial run makes.
  claim every plan: Plan {
    if every node in @nodes { node.fits(plan) } {
      every decision in result { decision.is_true(@layout, plan) }
    }
  }

  @now = now
  var output = Output {}
  match event {
    :request(order) => {
      @requests[order.request] = order
      @nodes[@layout.sites[order.to].owner].request(order, edit output)
    }
    :deliver(id) => {
      envelope = take_message(edit @in_flight, id)
      @nodes[envelope.to].receive(envelope.from, envelope.message, now, edit output)
    }
    :lose(id) => _ = take_message(edit @in_flight, id)
    :repeat(id) => output.sent.push(@in_flight[id])
    :retry(me) => @nodes[me].retry(now, edit output)
    :restart(me) => @nodes[me] = Node.start(@layout, me, @nodes[me].disk(), now, edit output)
  }

  // The nodes that fit a plan now did so before, so the event's own claims apply.
  prove every plan: Plan {
    if every node in @nodes { node.fits(plan) } {
      every node in old @nodes { node.fits(plan) }
    }
  }

  post(edit @in_flight, edit @sent_count, output.sent)
  output.decisions
}

fn take_message(edit in_flight: Map<MessageId, Envelope>, id: MessageId) -> Envelope {
  in_flight.swap_remove(id) else panic("an event names a message that's in flight")
}

fn post(
  edit in_flight: Map<MessageId, Envelope>,
  edit sent_count: Size,
  take envelopes: List<Envelope>,
) {
  claim every id, envelope in in_flight {
    (old in_flight).get(id) == envelope or (old envelopes).has(envelope)
  }

  for envelope in take envelopes {
    in_flight[sent_count] = envelope
    sent_count += 1
  }
}

// Whether every node has the same batches, and nothing left to do.
pub fn Cluster.is_settled(self) -> Bool {
  @nodes.all(node => node.work() == :idle and node.sequencer.epoch() == @nodes[0].sequencer.epoch())
}

// Collects each stack from its node, and each verdict from the node of the move's destination.
pub fn Cluster.outcome(self) -> Outcome {
  require @nodes.size > 0 and @is_settled()

  // Every node has agreed these batches, and the results are those of running them one at a time.
  claim every node in @nodes { node.sequencer.log.agreed == result.moves }
  claim every node in @nodes { node.sequencer.log.batch_ends == result.batch_ends }
  claim result.is_serial(@layout)

  // No container is lost or in two places, and no stack has grown past its limit.
  claim result.is_harmless(@layout)

  // Every move was requested, and every request has exactly one outcome, which for a step may be
  // that it's skipped.
  claim every move in result.moves {
    @requests.get(move.order.request) is some(request) and move.is_for(request)
  }

  claim every _, order in @requests { result.accounts_for(order) }
  claim result.repeats_only_stale()

  // No step was agreed before all that it's after had succeeded.
  claim result.keeps_order()

  // Just the moves whose turns came after their deadlines are too late, by the nodes' own stamps.
  claim result.keeps_deadlines(@layout)
  claim every me, node in @nodes { result.stamps.get(me) == node.partition.stamps }

  proof settled_alike(self)
  proof all_follow(self, 0)
  log = @nodes[0].sequencer.log
  stamps = @nodes.map(node => node.partition.stamps)
  spec plan = @plan(0)
  var verdicts = List<Verdict>(), stacks = List<Stack>()
  for position, move in log.agreed {
    invariant verdicts.size == position
    invariant every at in 0..position { is_timed(@layout, plan, at) }
    invariant every at, verdict in verdicts { verdict == verdict_at(@layout, plan, at) }

    owner = @nodes[@layout.sites[move.order.to].owner]
    verdicts.push(owner.partition.verdicts.get(position) else panic("an idle node has decided"))
  }

  for place, site in @layout.sites {
    stacks.push(@nodes[site.owner].partition.stack(place) else panic("a node has its own stacks"))
  }

  prove every container: Container {
    copies(stacks, container) == @layout.sites.sum(site => site.start.count_of(container))
  } by {
    containers_are_kept(@layout, plan, log.agreed.size, container)
  }

  prove every place in 0..@layout.sites.size {
    if @layout.sites[place].start.size <= @layout.sites[place].limit {
      stacks[place].size <= @layout.sites[place].limit
    }
  } by {
    limits_are_kept(@layout, plan, log.agreed.size, place)
  }

  proof only_requests_are_agreed(self, 0)
  prove every number, order in @requests {
    has_ended(@layout, plan, number) or not may_begin(@layout, plan, order, log.agreed.size)
  } by {
    only_failures_skip(self, number)
  }

  prove every position in 0..log.agreed.size {
    may_begin(@layout, plan, log.agreed[position].order, position)
  } by {
    steps_wait_their_turn(self, 0, position)
  }

  prove every later in 0..log.agreed.size {
    every earlier in 0..later {
      if log.agreed[earlier].order.request == log.agreed[later].order.request {
        verdicts[earlier] == :stale
      }
    }
  } by {
    only_stale_moves_return(self, 0, earlier, later)
  }

  Outcome { moves: log.agreed, batch_ends: log.batch_ends, verdicts, stacks, stamps }
}

// At any moment, a node has the same moves, in the same order and the same batches, as any that's
// further ahead.
pub proof fn same_order(cluster: Cluster, behind: NodeId, ahead: NodeId) {
  require behind < cluster.nodes.size and ahead < cluster.nodes.size
  require cluster.nodes[behind].sequencer.epoch() <= cluster.nodes[ahead].sequencer.epoch()

  claim cluster.nodes[behind].sequencer.log.agreed.is_prefix_of(
    cluster.nodes[ahead].sequencer.log.agreed
  )

  claim cluster.nodes[behind].sequencer.log.batch_ends.is_prefix_of(
    cluster.nodes[ahead].sequencer.log.batch_ends
  )

  // Both orders are made of the parts that are in the nodes' logs now.
  spec all = cluster.nodes.map(node => node.sequencer.log.proposals)
  order_only_grows(
    all,
    cluster.layout.node_count,
    cluster.nodes[behind].sequencer.epoch(),
    cluster.nodes[ahead].sequencer.epoch(),
  )
}

// Once the nodes have settled, they all have the same batches.
proof fn settled_alike(cluster: Cluster) {
  require cluster.nodes.size > 0 and cluster.is_settled()

  claim every node in cluster.nodes {
    node.sequencer.log.agreed == cluster.nodes[0].sequencer.log.agreed
      and node.sequencer.log.batch_ends == cluster.nodes[0].sequencer.log.batch_ends
  }

  prove every me in 0..cluster.nodes.size {
    cluster.nodes[me].sequencer.log.agreed == cluster.nodes[0].sequencer.log.agreed
      and cluster.nodes[me].sequencer.log.batch_ends == cluster.nodes[0].sequencer.log.batch_ends
  } by {
    same_order(cluster, me, 0)
    same_order(cluster, 0, me)
  }
}

// Every node follows the serial run of the longest log.
proof fn all_follow(cluster: Cluster, leader: NodeId) {
  require leader < cluster.nodes.size
  require every node in cluster.nodes {
    node.sequencer.epoch() <= cluster.nodes[leader].sequencer.epoch()
  }

  spec plan = cluster.plan(leader)
  claim every node in cluster.nodes { node.follows(plan) }

  prove every me in 0..cluster.nodes.size { cluster.nodes[me].fits(plan) } by {
    same_order(cluster, me, leader)
  }
}

// At any moment, two nodes that have decided a move have the same verdict on it.
pub proof fn same_verdict(cluster: Cluster, one: NodeId, other: NodeId, position: Position) {
  require one < cluster.nodes.size and other < cluster.nodes.size
  require cluster.nodes[one].partition.verdicts.has(position)
  require cluster.nodes[other].partition.verdicts.has(position)

  claim cluster.nodes[one].partition.verdicts[position]
    == cluster.nodes[other].partition.verdicts[position]

  if cluster.nodes.find_max_by(node => node.sequencer.epoch()) is some(leader) {
    all_follow(cluster, leader)
  }
}

// At any moment, a node has only found a move too late if it has a deadline, and that has passed.
// `leader` has the longest log.
pub proof fn deadline_has_passed(cluster: Cluster, leader: NodeId, me: NodeId, position: Position) {
  require leader < cluster.nodes.size and me < cluster.nodes.size
  require every node in cluster.nodes {
    node.sequencer.epoch() <= cluster.nodes[leader].sequencer.epoch()
  }

  require cluster.nodes[me].partition.verdicts.get(position) == :too_late

  claim cluster.nodes[leader].sequencer.log.agreed.get(position) is some(move)
    and move.order.deadline is some(deadline)
    and deadline < cluster.now

  all_follow(cluster, leader)
}

// Once the nodes have settled, the node of each of a move's stacks has decided it, as the serial
// run does. That goes for the source as much as for the destination.
pub proof fn both_ends_decide(cluster: Cluster, position: Position, place: Place) {
  spec plan = cluster.plan(0)

  require cluster.nodes.size > 0 and cluster.is_settled()
  require position < plan.moves.size and plan.moves[position].involves(place)
  require place < cluster.layout.sites.size
    and cluster.layout.sites[place].owner < cluster.nodes.size

  spec owner = cluster.nodes[cluster.layout.sites[place].owner]
  claim owner.partition.verdicts.get(position) == verdict_at(cluster.layout, plan, position)

  settled_alike(cluster)
  all_follow(cluster, 0)
  idle_has_decided(owner.partition, plan, position, place)
}

// Every agreed move was adopted by the desk of one node, and no attempt is agreed twice.
proof fn agreed_was_adopted(cluster: Cluster, me: NodeId) {
  require me < cluster.nodes.size

  spec agreed = cluster.nodes[me].sequencer.log.agreed
  claim attempts_rise(agreed)
  claim every move in agreed {
    any author in 0..cluster.nodes.size { cluster.nodes[author].desk.adopted.has(move) }
  }

  spec all = cluster.nodes.map(node => node.sequencer.log.proposals)
  prove every author in 0..all.size {
    proposed_by(all, author).is_prefix_of(cluster.nodes[author].desk.adopted)
  }

  prove every author in 0..all.size {
    every move in proposed_by(all, author) {
      cluster.requests.get(move.order.request) is some(order)
        and cluster.layout.sites.get(order.to)?.owner == author
    }
  }

  prove can_be_merged(all)
  order_merges_proposals(all, cluster.nodes[me].sequencer.epoch())
}

// At any moment, each agreed move has the number, the container and the destination of a request
// that was handed in.
pub proof fn only_requests_are_agreed(cluster: Cluster, me: NodeId) {
  require me < cluster.nodes.size

  claim every move in cluster.nodes[me].sequencer.log.agreed {
    cluster.requests.get(move.order.request) is some(request) and move.is_for(request)
  }

  agreed_was_adopted(cluster, me)
}

// At any moment, a request that's agreed again was stale each time before. So none is carried out
// twice, or tried again after it was rejected. `leader` has the longest log, which starts with each
// of the others.
pub proof fn only_stale_moves_return(
  cluster: Cluster,
  leader: NodeId,
  earlier: Position,
  later: Position,
) {
  spec plan = cluster.plan(leader)

  require leader < cluster.nodes.size
  require every node in cluster.nodes {
    node.sequencer.epoch() <= cluster.nodes[leader].sequencer.epoch()
  }

  require earlier < later < plan.moves.size
    and plan.moves[earlier].order.request == plan.moves[later].order.request

  claim verdict_at(cluster.layout, plan, earlier) == :stale

  all_follow(cluster, leader)

  agreed_was_adopted(cluster, leader)
  prove went_stale(
    cluster.layout,
    plan,
    plan.moves[earlier].order.request,
    plan.moves[earlier].order.attempt,
  )
}

// At any moment, each agreed step comes later than a success of every request that it's after.
// `leader` has the longest log.
pub proof fn steps_wait_their_turn(cluster: Cluster, leader: NodeId, position: Position) {
  spec plan = cluster.plan(leader)

  require leader < cluster.nodes.size
  require every node in cluster.nodes {
    node.sequencer.epoch() <= cluster.nodes[leader].sequencer.epoch()
  }

  require position < plan.moves.size

  claim may_begin(cluster.layout, plan, plan.moves[position].order, position)

  all_follow(cluster, leader)

  spec all = cluster.nodes.map(node => node.sequencer.log.proposals)
  prove every node in cluster.nodes { node.sequencer.log.follows(all, all.size) }
  prove every author in 0..all.size {
    every epoch in 0..all[author].size {
      cluster.nodes[author].sequencer.log.start_of(epoch) <= order_of(all, all.size, epoch).size
    }
  }

  comes_from_its_batch(all, cluster.nodes[leader].sequencer.epoch(), position)
}

// Once the nodes have settled, a request has been accepted or rejected, unless it's after one that
// didn't succeed.
proof fn only_failures_skip(cluster: Cluster, number: RequestId) {
  spec plan = cluster.plan(0)

  require cluster.nodes.size > 0 and cluster.is_settled() and cluster.requests.has(number)

  spec order = cluster.requests[number]
  claim has_ended(cluster.layout, plan, number)
    or not may_begin(cluster.layout, plan, order, plan.moves.size)

  settled_alike(cluster)
  all_follow(cluster, 0)
  prove every later in 0..plan.moves.size {
    every earlier in 0..later {
      if plan.moves[earlier].order.request == plan.moves[later].order.request {
        verdict_at(cluster.layout, plan, earlier) == :stale
      }
    }
  } by {
    only_stale_moves_return(cluster, 0, earlier, later)
  }

  spec node = cluster.nodes[cluster.layout.sites[order.to].owner]
  prove node.follows(plan)
  if node.waitlist.holds(order) {
    idle_holds_only_skipped(node.waitlist, cluster.layout, plan, order)
  }
}
