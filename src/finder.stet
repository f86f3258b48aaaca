// Finds containers in a node's own stacks, and makes the predictions for their moves.
import ./debts { Debts }
import ./partition { Decision, Partition }
import ./serial { Plan, stack_after }
import ./terminal { Container, Layout, Move, NodeId, Order, Place }

pub type Finder {
  arrivals: Arrivals,
  pub readonly recovered: Size,  // How many agreed moves were in the node's log when it started.
  // The stacks that have yet to go through the searches which came during their replays. Only
  // `is_replaying` says whether a replay is over. This is what lets each stack's backlog be taken
  // just once after that, and `has_backlog` answer without visiting every stack.
  backlogged: Set<Place> = Set(),
}

// The position of the move that last brought each container to this node, and the place. This saves
// searching every stack. A container that started here has the position -1.
type Arrivals { latest: Map<Container, (Int, Place)> = Map() }

// Stacks replay at their own pace, so an earlier arrival can be noted after a later one.
fn Arrivals.note(edit self, container: Container, position: Int, place: Place) {
  edit latest = @latest.get_or_insert(container, (position, place))
  if position > latest.0 { latest = (position, place) }
}

fn Arrivals.at_start(layout: Layout, me: NodeId) -> Arrivals {
  var arrivals = Arrivals {}
  for place, site in layout.sites {
    if site.owner != me { continue }
    for container in site.start { arrivals.note(container, -1, place) }
  }

  arrivals
}

pub fn Finder.new(layout: Layout, me: NodeId, recovered: Size) -> Finder {
  Finder { arrivals: Arrivals.at_start(layout, me), recovered }
}

fn Finder.is_replaying(self, place: Place, partition: Partition) -> Bool {
  partition.is_behind(place, @recovered)
}

// The partition has just been given the log, and has replayed all that it can with no help.
pub fn Finder.open_backlogs(edit self, partition: Partition) {
  for place in 0..partition.layout.sites.size {
    if @is_replaying(place, partition) { @backlogged.add(place) }
  }
}

pub fn Finder.has_backlog(self) -> Bool { not @backlogged.is_empty() }

// The prediction takes no lock, so it may be stale by the time that the move runs. A stack that's
// replaying gives none, since it may have been further on before the crash.
pub fn Finder.find(self, order: Order, partition: Partition) -> Move? {
  // A prediction is the stack as it is after all the moves that were in the log at the restart, or
  // after more.
  claim every plan: Plan {
    if partition.follows(plan)
        and @recovered <= partition.admitted <= plan.moves.size
        and result is some(move) {
      any count in @recovered..=plan.moves.size {
        move.predicted == stack_after(partition.layout, plan, count, move.from)
      }
    }
  }

  (_, from) = try @arrivals.latest.get(order.container)
  if @is_replaying(from, partition) { return none }
  stack = try partition.stack(from)
  if stack.has(order.container) { Move { order, from, predicted: stack } } else { none }
}

fn is_arrival(decision: Decision) -> Bool {
  decision.verdict == :accepted and decision.end.place == decision.move.order.to
}

pub fn Finder.note(edit self, decision: Decision) {
  if is_arrival(decision) {
    @arrivals.note(decision.move.order.container, decision.end.position, decision.end.place)
  }
}

// The waiting searches that are worth trying after this decision. They're for all the containers in
// a stack that has just finished its replay, or else for one that has just arrived.
pub fn Finder.take_due_searches(
  edit self,
  decision: Decision,
  partition: Partition,
  debts: Debts,
) -> List<Order> {
  place = decision.end.place
  if @is_replaying(place, partition) { return [] }
  if @backlogged.swap_remove(place) {
    stack = partition.stack(place) else panic("a node replays its own stacks")
    return stack.flat_map(container => debts.searches_for(container))
  }

  if is_arrival(decision) { debts.searches_for(decision.move.order.container) } else { [] }
}
