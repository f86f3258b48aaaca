// Holds a node's steps back until the requests that they're after have succeeded.
//
// Every node logs every agreed move. When this one logs a move that a step is waiting for, it asks
// both of that move's stacks for a receipt. Until then it asks nothing, so a step that waits for a
// long time costs nothing. A step that's skipped is one that waits for good.
import ./attempts { has_succeeded, is_move_for, may_begin, succeeds_at }
import ./partition { Receipt }
import ./serial { Plan }
import ./terminal { End, Layout, Move, Order, Place, Position, RequestId }

// `lacks` has the requests that it's still waiting for.
data Step { order: Order, lacks: Set<RequestId> }

// A move for this request, and those of its stacks that haven't sent a receipt.
data Inquiry { request: RequestId, unheard: List<Place> }

pub type Waitlist {
  steps: Map<RequestId, Step> = Map(),
  waiters: Map<RequestId, List<RequestId>> = Map(),  // The steps that lack each request.
  pub readonly scanned: Size = 0,  // How many of the agreed moves it has looked at.
  latest: Map<RequestId, Position> = Map(),  // Each request's last move among those.
  inquiries: Map<Position, Inquiry> = Map(),
}
  claim every number, step in @steps { step.is_listed(number, @waiters) }

spec fn will_tell(
  waiters: Map<RequestId, List<RequestId>>,
  request: RequestId,
  waiter: RequestId,
) -> Bool {
  waiters.get(request) is some(numbers) and numbers.has(waiter)
}

// It still lacks something, and will be told when any such request succeeds.
spec fn Step.is_listed(self, number: RequestId, waiters: Map<RequestId, List<RequestId>>) -> Bool {
  @order.request == number and not @lacks.is_empty() and every request in @lacks {
    @order.after.has(request) and will_tell(waiters, request, number)
  }
}

spec fn Step.follows(self, layout: Layout, plan: Plan, count: Int) -> Bool {
  every request in @order.after {
    @lacks.has(request) or has_succeeded(layout, plan, request, count)
  }
}

pub spec fn Waitlist.holds(self, order: Order) -> Bool {
  @steps.get(order.request) is some(step) and step.order == order
}

// If it has any steps, it has looked at all of the `count` agreed moves.
pub spec fn Waitlist.is_current(self, count: Int) -> Bool {
  @scanned <= count and every order: Order {
    if @holds(order) { @scanned == count }
  }
}

// It has only counted true successes, and is still asking about any that a step lacks.
pub spec fn Waitlist.follows(self, layout: Layout, plan: Plan) -> Bool {
  (every _, step in @steps { step.follows(layout, plan, @scanned) })
    and (every position, inquiry in @inquiries {
      position < @scanned and is_move_for(plan, position, inquiry.request)
    })
    and (every request, position in @latest {
      position < @scanned
        and is_move_for(plan, position, request)
        and if @waiters.has(request) and succeeds_at(layout, plan, position) {
          @inquiries.has(position)
        }
    })
    and every position in 0..@scanned {
      plan.moves.get(position) is some(move)
        and @latest.get(move.order.request) is some(last)
        and last >= position
    }
}

pub spec fn are_distinct(orders: [Order]) -> Bool {
  every later in 0..orders.size {
    every earlier in 0..later { orders[earlier].request != orders[later].request }
  }
}

// An idle waitlist only holds a step that's after a request which hasn't succeeded.
pub proof fn idle_holds_only_skipped(waitlist: Waitlist, layout: Layout, plan: Plan, order: Order) {
  require waitlist.follows(layout, plan) and waitlist.is_current(plan.moves.size)
  require waitlist.is_idle() and waitlist.holds(order)
  require every later in 0..plan.moves.size {
    every earlier in 0..later {
      if plan.moves[earlier].order.request == plan.moves[later].order.request {
        not succeeds_at(layout, plan, earlier)
      }
    }
  }

  claim not may_begin(layout, plan, order, plan.moves.size)
}

// Rebuilds a waitlist from the node's logs. The receipts that it had are missing again.
pub fn Waitlist.recover(orders: [Order], agreed: [Move]) -> Waitlist {
  proved require are_distinct(orders) and every order in orders { not order.after.is_empty() }
  claim result.is_current(agreed.size)
  claim every order: Order { result.holds(order) == orders.has(order) }
  claim every layout: Layout {
    every plan: Plan {
      if agreed.is_prefix_of(plan.moves) { result.follows(layout, plan) }
    }
  }

  var waitlist = Waitlist {}, wanted = List<End>()
  for order in orders { waitlist.add(order, agreed, edit wanted) }

  waitlist
}

// Takes a step, which may come long after the moves that it waits for. The receipts to ask for are
// added to `wanted`.
pub fn Waitlist.add(edit self, order: Order, agreed: [Move], edit wanted: List<End>) {
  proved require not order.after.is_empty()
  claim @scanned == max(old @scanned, agreed.size)
  claim every other: Order {
    @holds(other)
      == if other.request == order.request { other == order } else { (old self).holds(other) }
  }

  claim every layout: Layout {
    every plan: Plan {
      if (old self).follows(layout, plan) and agreed.is_prefix_of(plan.moves) {
        @follows(layout, plan)
      }
    }
  }

  @scan(agreed, edit wanted)
  for at, request in order.after {
    invariant every earlier in order.after[..at] { will_tell(@waiters, earlier, order.request) }

    @watch(request, order.request, agreed, edit wanted)
  }

  @steps[order.request] = Step { order, lacks: Set.of(order.after) }
}

fn Waitlist.watch(
  edit self,
  request: RequestId,
  waiter: RequestId,
  agreed: [Move],
  edit wanted: List<End>,
) {
  claim every layout: Layout {
    every plan: Plan {
      if (old self).follows(layout, plan) and agreed.is_prefix_of(plan.moves) {
        @follows(layout, plan)
      }
    }
  }

  if not @waiters.has(request) and @latest.get(request) is some(position) {
    @inquiries[position] = inquire(position, agreed[position], edit wanted)
  }

  @waiters.get_or_insert(request, []).push(waiter)
}

// Looks for what it's waiting for in the moves that were just agreed. With no steps, it does no
// work.
pub fn Waitlist.catch_up(edit self, agreed: [Move], edit wanted: List<End>) {
  claim if old @scanned <= agreed.size { @is_current(agreed.size) }
  claim every order: Order { @holds(order) == (old self).holds(order) }
  claim every layout: Layout {
    every plan: Plan {
      if (old self).follows(layout, plan) and agreed.is_prefix_of(plan.moves) {
        @follows(layout, plan)
      }
    }
  }

  if not @steps.is_empty() { @scan(agreed, edit wanted) }
}

fn Waitlist.scan(edit self, agreed: [Move], edit wanted: List<End>) {
  claim @scanned == max(old @scanned, agreed.size)
  claim every layout: Layout {
    every plan: Plan {
      if (old self).follows(layout, plan) and agreed.is_prefix_of(plan.moves) {
        @follows(layout, plan)
      }
    }
  }

  while agreed.get(@scanned) is some(move) {
    @latest[move.order.request] = @scanned
    if @waiters.has(move.order.request) {
      @inquiries[@scanned] = inquire(@scanned, move, edit wanted)
    }

    @scanned += 1
  }
}

fn inquire(position: Position, move: Move, edit wanted: List<End>) -> Inquiry {
  var unheard: List<Place> = [move.from]
  unheard.push_unique(move.order.to)
  for place in unheard { wanted.push(End { position, place }) }
  Inquiry { request: move.order.request, unheard }
}

// Returns the steps that may now begin, by number. A receipt may come more than once.
pub fn Waitlist.receive(edit self, receipt: Receipt) -> List<Order> {
  claim @scanned == old @scanned and are_distinct(result)
  claim every order in result { (old self).holds(order) }
  claim every order: Order {
    @holds(order) == ((old self).holds(order) and not result.has(order))
  }

  claim every layout: Layout {
    every plan: Plan {
      if (old self).follows(layout, plan) and receipt.is_true(layout, plan) {
        @follows(layout, plan)
          and every order in result { may_begin(layout, plan, order, @scanned) }
      }
    }
  }

  edit inquiry = @inquiries.get(receipt.end.position) else return []
  inquiry.unheard.retain(place => place != receipt.end.place)
  if not inquiry.unheard.is_empty() { return [] }

  request = inquiry.request
  released = if receipt.verdict.is_success() { @release(request) } else { List<Order>() }
  _ = @inquiries.swap_remove(receipt.end.position)
  released
}

fn Waitlist.release(edit self, request: RequestId) -> List<Order> {
  claim not @waiters.has(request)
  claim @scanned == old @scanned and are_distinct(result)
  claim every order in result { (old self).holds(order) }
  claim every order: Order {
    @holds(order) == ((old self).holds(order) and not result.has(order))
  }

  claim every layout: Layout {
    every plan: Plan {
      if (old self).follows(layout, plan) and has_succeeded(layout, plan, request, @scanned) {
        @follows(layout, plan)
          and every order in result { may_begin(layout, plan, order, @scanned) }
      }
    }
  }

  var released = List<Order>()
  waiters = @waiters[request].sorted()
  for at, waiter in waiters {
    invariant are_distinct(released) and every order in released { (old self).holds(order) }
    invariant every order: Order {
      @holds(order) == ((old self).holds(order) and not released.has(order))
    }

    invariant every number, step in @steps {
      if step.lacks.has(request) { waiters[at..].has(number) }
    }

    invariant every layout: Layout {
      every plan: Plan {
        if (old self).follows(layout, plan) and has_succeeded(layout, plan, request, @scanned) {
          @follows(layout, plan)
            and every order in released { may_begin(layout, plan, order, @scanned) }
        }
      }
    }

    if @cross_off(request, waiter) is some(order) { released.push(order) }
  }

  _ = @waiters.swap_remove(request)
  released
}

// Returns the waiter's order, if that request was the last that it lacked.
fn Waitlist.cross_off(edit self, request: RequestId, waiter: RequestId) -> Order? {
  claim if result is some(order) { (old self).holds(order) }
  claim every order: Order {
    @holds(order) == ((old self).holds(order) and result != order)
  }

  claim every number, step in @steps {
    if step.lacks.has(request) {
      number != waiter and (old @steps).get(number) is some(was) and was.lacks.has(request)
    }
  }

  claim every layout: Layout {
    every plan: Plan {
      if (old self).follows(layout, plan) and has_succeeded(layout, plan, request, @scanned) {
        @follows(layout, plan)
          and if result is some(order) { may_begin(layout, plan, order, @scanned) }
      }
    }
  }

  edit step = @steps.get(waiter) else return none  // It named this request twice.
  step.lacks.swap_remove(request)
  if step.lacks.is_empty() { @steps.swap_remove(waiter)?.order } else { none }
}

pub fn Waitlist.awaits(self, end: End) -> Bool {
  @inquiries.get(end.position) is some(inquiry) and inquiry.unheard.has(end.place)
}

// The receipts that it has asked for, and hasn't had.
pub fn Waitlist.missing(self) -> List<End> {
  var ends = List<End>()
  for position, inquiry in @inquiries {
    for place in inquiry.unheard { ends.push(End { position, place }) }
  }

  ends
}

pub fn Waitlist.orders(self) -> List<Order> {
  claim are_distinct(result) and every order in result { not order.after.is_empty() }
  claim every order: Order { result.has(order) == @holds(order) }

  @steps.map((_, step) => step.order)
}

pub fn Waitlist.step_count(self) -> Size { @steps.size }

pub fn Waitlist.is_idle(self) -> Bool { @inquiries.is_empty() }
