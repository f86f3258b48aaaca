// A plain terminal on one machine, to compare runs with. It calls none of the nodes' code.
import random
import ./cluster { Outcome }
import ./terminal { End, Layout, Move, Order, Place, Position, RequestId, Site, Stack, Verdict }

// A few short stacks on up to four nodes, so that moves often meet. Some nodes may have none.
pub fn random_layout(edit rng: random.Rng) -> Layout {
  node_count = 1 + rng.below(4)
  var sites: List<Site> = [Site { owner: rng.below(node_count), limit: 3, start: [0, 1] }]
  var containers = 2
  for _ in 0..rng.below(7) {
    limit = rng.below(5)
    start = List.filled_by(rng.below(min(limit, 2) + 1), at => Size(containers + at))
    containers += start.size
    sites.push(Site { owner: rng.below(node_count), limit, start })
  }

  Layout { node_count, sites }
}

// A step is after one or two of the last few requests, and may name the same one twice.
pub fn random_order(
  edit rng: random.Rng,
  layout: Layout,
  request: RequestId,
  may_be_step: Bool = false,
) -> Order {
  container = rng.below(layout.sites.sum(site => site.start.size))
  count = if may_be_step { rng.below(min(request, 2) + 1) } else { 0 }
  after = List.filled_by(count, _ => RequestId(request - 1 - rng.below(min(request, 4))))
  Order { request, container, to: rng.below(layout.sites.size), after }
}

// report.tests checks these times against the trace.
fn came_too_late(layout: Layout, outcome: Outcome, position: Position) -> Bool {
  Move { order, from, .. } = outcome.moves[position]
  deadline = order.deadline else return false
  [from, order.to].any(place => {
    outcome.stamps[layout.sites[place].owner][End { position, place }] > deadline
  })
}

// Checks rules 2, 4, 5, 6, 8, 9 and 10 of NOTES.md.
pub fn check_outcome(layout: Layout, requests: [Order], outcome: Outcome) {
  var stacks: List<Stack> = layout.sites.map(site => site.start), verdicts = List<Verdict>()
  var held = Set<(Place, Stack)>()
  for position, move in outcome.moves {
    Order { container, to, .. } = move.order

    // A prediction is something that the stack has really held, so a stale one has changed since.
    for place, stack in stacks { held.add((place, stack)) }
    expect move.predicted.has(container) and held.has((move.from, move.predicted))
    verdict: Verdict = if came_too_late(layout, outcome, position) {
      :too_late
    } else if stacks[move.from] != move.predicted {
      :stale
    } else if stacks[to].has(container) {
      :already_there
    } else if stacks[move.from].find(container) != stacks[move.from].size - 1 {
      :buried
    } else if stacks[to].size == layout.sites[to].limit {
      :full
    } else {
      stacks[move.from].retain(other => other != container)
      stacks[to].push(container)
      :accepted
    }

    verdicts.push(verdict)
  }

  expect outcome.verdicts == verdicts and outcome.stacks == stacks
  expect outcome.stacks.flat_map(stack => stack).sorted()
    == layout.sites.flat_map(site => site.start).sorted()

  // Each request is tried until it isn't stale, and then never again.
  var open = Map.of(requests, order => (order.request, order)), successes = Set<RequestId>()
  for position, move in outcome.moves {
    expect open.swap_remove(move.order.request) == move.order
    expect move.order.after.all(request => successes.has(request))
    if verdicts[position] is :accepted | :already_there { successes.add(move.order.request) }
    if verdicts[position] == :stale {
      open[move.order.request] = Order { ..move.order, attempt: move.order.attempt + 1 }
    }
  }

  // Only a step that's after a failure is left out.
  for _, order in open {
    expect order.after.any(request => not successes.has(request))
  }
}
