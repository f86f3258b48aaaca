import random
import ./model

// Runs a cluster, and checks rules 1, 3 and 12 of NOTES.md after every event, along with what rule
// 7 says of deadlines, and that no step begins early. Each event takes a millisecond.
type Watch {
  cluster: Cluster,
  now: Int = 0,
  verdicts: Map<Position, Verdict> = Map(),
  agreed: List<Move> = [],
  decided: Set<End> = Set(),
  successes: Set<RequestId> = Set(),  // The requests whose success both stacks have decided.
  newest: List<Stack>,                // Each stack after all the moves that it has ever decided.
}

fn Watch.apply(edit self, event: Event) {
  @now += 1
  first_sent = @cluster.sent_count
  for decision in @cluster.apply(event, @now) {
    Decision { end, move, verdict } = decision
    expect @verdicts.get_or_insert(end.position, verdict) == verdict
    if verdict == :too_late {
      expect move.order.deadline is some(deadline) and deadline < @now
    }

    if @decided.add(end) and verdict == :accepted {
      if end.place == move.from {
        @newest[end.place].pop()
      } else {
        @newest[end.place].push(move.order.container)
      }
    }

    if verdict is :accepted | :already_there
        and @decided.has(End { ..end, place: move.from })
        and @decided.has(End { ..end, place: move.order.to }) {
      @successes.add(move.order.request)
    }
  }

  for id in first_sent..@cluster.sent_count {
    if event is not :repeat(_) and @cluster.in_flight[id].message is :found(move) {
      expect move.predicted == @newest[move.from]
    }
  }

  for node in @cluster.nodes {
    for position, move in node.sequencer.log.agreed {
      if position == @agreed.size { @agreed.push(move) }
      expect move == @agreed[position]
    }

    for order in node.desk.requests { expect order.after.all(request => @successes.has(request)) }
  }
}

// From here on nothing is lost, and nothing crashes.
fn Watch.settle(edit self, edit rng: random.Rng) {
  for _ in 0..100 {
    while rng.choice(@cluster.in_flight.keys()) is some(id) { @apply(:deliver(id)) }
    if not @cluster.nodes.any(node => node.needs_retry()) { break }
    for me in 0..@cluster.nodes.size {
      if @cluster.nodes[me].needs_retry() { @apply(:retry(me)) }
    }
  }

  expect @cluster.is_settled() and not @cluster.nodes.any(node => node.needs_retry())
}

test "any schedule of requests, faults and crashes ends as the serial run does" {
  has_steps = each(false, true)
  has_deadlines = each(false, true)
  var seen = Set<Verdict>()
  for seed in 0..300 {
    var rng = random.new(seed), requests = List<Order>()
    layout = model.random_layout(edit rng)
    var watch = Watch { cluster: Cluster(layout), newest: layout.sites.map(site => site.start) }
    for _ in 0..rng.below(800) {
      me = rng.below(layout.node_count)
      event: Event = match (rng.below(100), rng.choice(watch.cluster.in_flight.keys())) {
        (0..=3, _) => {
          var order = model.random_order(edit rng, layout, requests.size, has_steps)
          if has_deadlines and rng.below(3) > 0 { order.deadline = watch.now + rng.below(600) }
          requests.push(order)
          :request(order)
        }
        (4, _) => :restart(me)
        (5..=7, _) | (_, none) => :retry(me)
        (8..=15, some(id)) => :lose(id)
        (16..=23, some(id)) => :repeat(id)
        (_, some(id)) => :deliver(id)
      }

      watch.apply(event)
    }

    watch.settle(edit rng)
    outcome = watch.cluster.outcome()
    model.check_outcome(layout, requests, outcome)
    seen.extend(outcome.verdicts)

    // Every node at once can rebuild the same result from its disk.
    for me in 0..layout.node_count { watch.apply(:restart(me)) }
    watch.settle(edit rng)
    expect watch.cluster.outcome() == outcome
  }

  expect seen == Set.of(Verdict.all.filter(verdict => has_deadlines or verdict != :too_late))
}
