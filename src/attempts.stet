// What it means for each request to be tried until it has one outcome. The nodes never run any of
// this.
import ./terminal { Move, Order }

// It has the number, the container and the destination of one of the requests.
pub spec fn is_requested(order: Order, requests: [Order]) -> Bool {
  order.attempt >= 1 and requests.has(Order { ..order, attempt: 1 })
}

pub spec fn may_precede(earlier: Order, later: Order) -> Bool {
  earlier.request != later.request or earlier.attempt < later.attempt
}

pub spec fn may_all_precede(earlier: [Move], later: [Move]) -> Bool {
  every one in earlier {
    every other in later { may_precede(one.order, other.order) }
  }
}

// Each request's attempts are in order, and none of them is there twice.
pub spec fn attempts_rise(moves: [Move]) -> Bool {
  every later in 0..moves.size {
    every earlier in 0..later { may_precede(moves[earlier].order, moves[later].order) }
  }
}

pub proof fn rise_when_joined(earlier: [Move], later: [Move]) {
  claim attempts_rise(earlier + later)
    == (attempts_rise(earlier) and attempts_rise(later) and may_all_precede(earlier, later))
}
