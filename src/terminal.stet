// The terminal's stacks, and the rule that decides a move. Every node applies this same rule.

// These are positions in the scenario's lists, which also hold the names.
pub type Container = Size
pub type Place = Size
pub type NodeId = Size

// Requests, including jobs' steps, are numbered from 0 in the order of their lines.
pub type RequestId = Size

// A move's position in the agreed order, counted from 0 across all the batches.
pub type Position = Size

// A time or a duration that the user gives. The limit, some 31 years, keeps the clock in range.
pub type Millis = Int where 0 <= it <= 1_000_000_000_000

// The containers in one place, from the bottom to the top.
pub type Stack = List<Container>

// A ship's bay, a yard's stack or a gate's lane.
pub data Site { owner: NodeId, limit: Size, start: Stack }

// What every node knows before the first move. `sites` has an item for each Place.
pub data Layout { node_count: Size, sites: List<Site> }

// One attempt, counted from 1, at a request to take a container to a place.
pub data Order {
  request: RequestId,
  attempt: Size = 1,
  container: Container,
  to: Place,
  after: List<RequestId> = [],  // For a job's step, those that have to succeed before it begins.
  deadline: Millis? = none,
}

// An order, with where its container was seen and all that was in that stack at the time.
pub data Move { order: Order, from: Place, predicted: Stack } where predicted.has(order.container)

pub spec fn Move.involves(self, place: Int) -> Bool { place == @from or place == @order.to }

pub spec fn Move.is_for(self, request: Order) -> Bool {
  @order.request == request.request
    and @order.container == request.container
    and @order.to == request.to
    and @order.after == request.after
    and @order.deadline == request.deadline
}

// One of a move's two stacks.
pub data End { position: Position, place: Place }

// When a node's stacks first reached the moves that have deadlines. A replay can't work these out
// again, so they survive a crash.
pub type Stamps = Map<End, Int>

// No stamp has changed or gone, and each new one has the time `now`.
pub spec fn are_stamped(before: Stamps, after: Stamps, now: Int) -> Bool {
  (every end, at in before { after.get(end) == at })
    and every end, at in after { before.get(end) == at or at == now }
}

pub type Verdict =
  | accepted
  | too_late       // Its turn came after its deadline.
  | stale          // The source isn't as predicted, so the order has to be resubmitted.
  | already_there  // The source is the destination.
  | buried         // The container isn't on top.
  | full           // The destination has no room.

// Whether a job goes on after a step that ends this way.
pub fn Verdict.is_success(self) -> Bool { self is :accepted | :already_there }

// Decides a move from what its source holds. `height` and `limit` are the destination's, and
// `turn_at` is when the later of its two stacks reached it.
pub fn judge(move: Move, source: [Container], height: Size, limit: Size, turn_at: Int) -> Verdict {
  // No container is lifted from under another, or put where there's no room.
  claim if result == :accepted { source.last() == move.order.container and height < limit }

  if move.order.deadline is some(deadline) and turn_at > deadline { return :too_late }
  if source != move.predicted { return :stale }
  if move.from == move.order.to { return :already_there }
  if source.last() != move.order.container { return :buried }
  if height >= limit { return :full }
  :accepted
}

// Does one stack's half of an accepted move.
pub fn carry_out(move: Move, place: Place, edit stack: Stack) {
  if place == move.from {
    _ = stack.pop() else panic("an accepted move has a container to lift")
  } else {
    stack.push(move.order.container)
  }
}
