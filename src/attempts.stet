// What it means for each request to be tried until it has one outcome, and for a step to wait its
// turn. The nodes never run any of this.
import ./serial { Plan, verdict_at }
import ./terminal { Layout, Move, Order }

// It has the number, the container and the destination of one of the requests.
pub spec fn is_requested(order: Order, requests: [Order]) -> Bool {
  order.attempt >= 1 and requests.has(Order { ..order, attempt: 1 })
}

pub spec fn may_precede(earlier: Order, later: Order) -> Bool {
  earlier.request != later.request or earlier.attempt < later.attempt
}

pub spec fn may_all_precede(earlier: [Move], later: [Move]) -> Bool {
  every one in earlier {
    every other in later { may_precede(one.order, other.order) }
  }
}

// Each request's attempts are in order, and none of them is there twice.
pub spec fn attempts_rise(moves: [Move]) -> Bool {
  every later in 0..moves.size {
    every earlier in 0..later { may_precede(moves[earlier].order, moves[later].order) }
  }
}

pub spec fn went_stale(layout: Layout, plan: Plan, request: Int, attempt: Int) -> Bool {
  any position in 0..plan.moves.size {
    plan.moves[position].order.request == request
      and plan.moves[position].order.attempt == attempt
      and verdict_at(layout, plan, position) == :stale
  }
}

// Each attempt before this one is in the plan, and is stale there.
pub spec fn is_due(layout: Layout, plan: Plan, order: Order) -> Bool {
  every attempt in 1..order.attempt { went_stale(layout, plan, order.request, attempt) }
}

pub spec fn are_due(layout: Layout, plan: Plan, moves: [Move]) -> Bool {
  every move in moves { is_due(layout, plan, move.order) }
}

// A move for the request is accepted, or else rejected for good.
pub spec fn has_ended(layout: Layout, plan: Plan, request: Int) -> Bool {
  any position in 0..plan.moves.size {
    plan.moves[position].order.request == request and verdict_at(layout, plan, position) != :stale
  }
}

pub spec fn is_move_for(plan: Plan, position: Int, request: Int) -> Bool {
  plan.moves.get(position) is some(move) and move.order.request == request
}

pub spec fn succeeds_at(layout: Layout, plan: Plan, position: Int) -> Bool {
  verdict_at(layout, plan, position) is :accepted | :already_there
}

// The request succeeds within the first `count` moves.
pub spec fn has_succeeded(layout: Layout, plan: Plan, request: Int, count: Int) -> Bool {
  any position in 0..count {
    is_move_for(plan, position, request) and succeeds_at(layout, plan, position)
  }
}

// Every request that the order is after succeeds within the first `count` moves.
pub spec fn may_begin(layout: Layout, plan: Plan, order: Order, count: Int) -> Bool {
  every request in order.after { has_succeeded(layout, plan, request, count) }
}
