// Sees a node's requests through: it finds each container, proposes the move, and starts again if
// the move turns out to be stale. A request goes to the node that holds its destination, which is
// sure to work out the verdict for itself.
import ./partition { Decision }
import ./terminal { Move, Order }

type Stage = locating | proposed

data Job { order: Order, stage: Stage }

pub type Desk { jobs: Map<Size, Job> = Map() }  // The open requests, by number.

// Rebuilds a desk from the node's logs. Requests that had ended are open again until the replay
// reaches their verdicts.
pub fn Desk.recover(requests: [Order], proposals: [List<Move>]) -> Desk {
  var desk = Desk {}
  for order in requests { desk.open(order) }
  for moves in proposals {
    for move in moves {
      desk.jobs[move.order.request] = Job { order: move.order, stage: :proposed }
    }
  }

  desk
}

pub fn Desk.open(edit self, order: Order) { @jobs[order.request] = Job { order, stage: :locating } }

// Takes an answer to a search, and returns whether to propose it. Only the first answer for each
// attempt counts.
pub fn Desk.adopt(edit self, move: Move) -> Bool {
  edit job = @jobs.get(move.order.request) else return false
  if job != Job { order: move.order, stage: :locating } { return false }
  job.stage = :proposed
  true
}

// Takes a verdict, and returns the next attempt if the move has to be resubmitted. A replay repeats
// the verdicts on earlier attempts, which are ignored.
pub fn Desk.conclude(edit self, decision: Decision) -> Order? {
  // Only a stale move is resubmitted.
  claim if result is not none { decision.verdict == :stale }

  order = decision.move.order
  if @jobs.get(order.request) != Job { order, stage: :proposed } { return none }
  if decision.verdict != :stale {
    _ = @jobs.swap_remove(order.request)
    return none
  }

  next = Order { ..order, attempt: order.attempt + 1 }
  @open(next)
  next
}

// The orders whose containers haven't been found yet.
pub fn Desk.searches(self) -> List<Order> {
  @jobs.filter_map((_, job) => if job.stage == :locating { job.order } else { none })
}

pub fn Desk.is_idle(self) -> Bool { @jobs.is_empty() }
