// Sees a node's requests through: it finds each container, proposes the move, and starts again if
// the move turns out to be stale. A request goes to the node that holds its destination, which is
// sure to work out the verdict for itself.
import ./attempts { are_due, attempts_rise, has_ended, is_due, is_requested, may_precede }
import ./partition { Decision }
import ./serial { Plan }
import ./terminal { Layout, Move, Order, RequestId }

pub type Desk {
  pub readonly requests: List<Order> = [],  // All that it has been handed.
  current: Map<RequestId, Order> = Map(),   // Each open request's latest attempt, by number.
  locating: Set<RequestId> = Set(),         // Those that are still waiting to be proposed.
  // The moves that it has passed on to be proposed, apart from those that a crash lost.
  pub readonly adopted: ProofOnly<List<Move>> = proof_only([]),
}
  claim every order in @requests { order.attempt == 1 }
  claim is_in_order(@adopted, @requests)
  claim every request, order in @current {
    order.request == request
      and is_requested(order, @requests)
      and is_latest(order, @locating.has(request), @adopted)
  }

  claim every request in @locating { @current.has(request) }

// Each move is for one of the requests, and no attempt is repeated.
pub spec fn is_in_order(moves: [Move], requests: [Order]) -> Bool {
  attempts_rise(moves) and every move in moves { is_requested(move.order, requests) }
}

// No later attempt has been adopted, and nor has this one while its container is being located.
spec fn is_latest(order: Order, is_locating: Bool, adopted: [Move]) -> Bool {
  every move in adopted {
    may_precede(move.order, order) or (move.order == order and not is_locating)
  }
}

// It has only tried a request again, or closed it, as the serial run of the plan calls for.
pub spec fn Desk.follows(self, layout: Layout, plan: Plan) -> Bool {
  are_due(layout, plan, @adopted)
    and (every _, order in @current { is_due(layout, plan, order) })
    and every order in @requests {
      @current.has(order.request) or has_ended(layout, plan, order.request)
    }
}

// Rebuilds a desk from the node's logs. Requests that had ended are open again until the replay
// reaches their verdicts.
pub fn Desk.recover(take requests: List<Order>, proposals: [List<Move>]) -> Desk {
  proved require every order in requests { order.attempt == 1 }
  proved require is_in_order(proposals.flat_map(moves => moves), requests)
  claim result.requests == old requests and result.adopted == proposals.flat_map(moves => moves)
  claim every layout: Layout {
    every plan: Plan {
      if are_due(layout, plan, result.adopted) { result.follows(layout, plan) }
    }
  }

  var current = Map<RequestId, Order>(), locating = Set<RequestId>()
  for order in requests {
    current[order.request] = order
    locating.add(order.request)
  }

  adopted = proposals.flat_map(moves => moves)
  for move in adopted {
    current[move.order.request] = move.order
    locating.swap_remove(move.order.request)
  }

  Desk { requests, current, locating, adopted: proof_only(adopted) }
}

pub fn Desk.open(edit self, order: Order) {
  proved require order.attempt == 1 and every other in @requests { other.request != order.request }
  claim @requests == old @requests + [order] and @adopted == old @adopted
  claim every layout: Layout {
    every plan: Plan {
      if (old self).follows(layout, plan) { @follows(layout, plan) }
    }
  }

  @requests.push(order)
  @current[order.request] = order
  @locating.add(order.request)
}

// Takes an answer to a search, and returns whether to propose it. Only the first answer for each
// attempt counts.
pub fn Desk.adopt(edit self, move: Move) -> Bool {
  claim @requests == old @requests
  claim @adopted == if result { old @adopted + [move] } else { old @adopted }
  claim every layout: Layout {
    every plan: Plan {
      if (old self).follows(layout, plan) { @follows(layout, plan) }
    }
  }

  order = move.order
  if not @is_locating(order) { return false }
  @locating.swap_remove(order.request)
  @adopted = proof_only(@adopted + [move])
  true
}

// Takes a verdict, and returns the next attempt if the move has to be resubmitted. A replay repeats
// the verdicts on earlier attempts, which are ignored.
pub fn Desk.conclude(edit self, decision: Decision) -> Order? {
  claim @requests == old @requests and @adopted == old @adopted
  claim every layout: Layout {
    every plan: Plan {
      if (old self).follows(layout, plan) and decision.is_true(layout, plan) {
        @follows(layout, plan)
      }
    }
  }

  // Only a stale move is resubmitted.
  claim if result is not none { decision.verdict == :stale }

  order = decision.move.order
  if @current.get(order.request) != order or @locating.has(order.request) { return none }
  if decision.verdict != :stale {
    _ = @current.swap_remove(order.request)
    return none
  }

  next = Order { ..order, attempt: order.attempt + 1 }
  @current[order.request] = next
  @locating.add(order.request)
  next
}

pub fn Desk.is_locating(self, order: Order) -> Bool {
  @current.get(order.request) == order and @locating.has(order.request)
}

// The orders whose containers haven't been found yet, by number.
pub fn Desk.searches(self) -> List<Order> {
  @locating.keys().sorted().map(request => @current[request])
}

pub fn Desk.is_idle(self) -> Bool { @current.is_empty() }
