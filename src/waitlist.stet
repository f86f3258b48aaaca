// Holds a node's steps back until the requests that they're after have succeeded.
//
// Every node logs every agreed move. When this one logs a move that a step is waiting for, it asks
// both of that move's stacks for a receipt. Until then it asks nothing, so a step that waits for a
// long time costs nothing. A step that's skipped is one that waits for good.
import ./partition { End, Receipt }
import ./terminal { Move, Order, Place, Position }

// `lacks` has the requests that it's still waiting for.
data Step { order: Order, lacks: Set<Size> }

// A move for this request, and those of its stacks that haven't sent a receipt.
data Inquiry { request: Size, unheard: List<Place> }

pub type Waitlist {
  steps: Map<Size, Step> = Map(),
  waiters: Map<Size, List<Size>> = Map(),  // The steps that lack each request.
  scanned: Size = 0,                       // How many of the agreed moves it has looked at.
  latest: Map<Size, Position> = Map(),     // Each request's last move among those.
  inquiries: Map<Position, Inquiry> = Map(),
}

// Rebuilds a waitlist from the node's logs. The receipts that it had are missing again.
pub fn Waitlist.recover(orders: [Order], agreed: [Move]) -> Waitlist {
  var waitlist = Waitlist {}, wanted = List<End>()
  for order in orders { waitlist.add(order, agreed, edit wanted) }
  waitlist
}

// Takes a step, which may come long after the moves that it waits for. The receipts to ask for are
// added to `wanted`.
pub fn Waitlist.add(edit self, order: Order, agreed: [Move], edit wanted: List<End>) {
  @scan(agreed, edit wanted)
  for request in order.after { @watch(request, order.request, agreed, edit wanted) }
  @steps[order.request] = Step { order, lacks: Set.of(order.after) }
}

fn Waitlist.watch(edit self, request: Size, waiter: Size, agreed: [Move], edit wanted: List<End>) {
  if not @waiters.has(request) and @latest.get(request) is some(position) {
    @inquiries[position] = inquire(position, agreed[position], edit wanted)
  }

  @waiters.get_or_insert(request, []).push(waiter)
}

// Looks for what it's waiting for in the moves that were just agreed. With no steps, it does no
// work.
pub fn Waitlist.catch_up(edit self, agreed: [Move], edit wanted: List<End>) {
  if not @steps.is_empty() { @scan(agreed, edit wanted) }
}

fn Waitlist.scan(edit self, agreed: [Move], edit wanted: List<End>) {
  while agreed.get(@scanned) is some(move) {
    @latest[move.order.request] = @scanned
    if @waiters.has(move.order.request) {
      @inquiries[@scanned] = inquire(@scanned, move, edit wanted)
    }

    @scanned += 1
  }
}

fn inquire(position: Position, move: Move, edit wanted: List<End>) -> Inquiry {
  var unheard: List<Place> = [move.from]
  unheard.push_unique(move.order.to)
  for place in unheard { wanted.push(End { position, place }) }
  Inquiry { request: move.order.request, unheard }
}

// Returns the steps that may now begin, by number. A receipt may come more than once.
pub fn Waitlist.receive(edit self, receipt: Receipt) -> List<Order> {
  edit inquiry = @inquiries.get(receipt.end.position) else return []
  inquiry.unheard.retain(place => place != receipt.end.place)
  if not inquiry.unheard.is_empty() { return [] }

  request = inquiry.request
  released = if receipt.verdict.is_success() { @release(request) } else { List<Order>() }
  _ = @inquiries.swap_remove(receipt.end.position)
  released
}

fn Waitlist.release(edit self, request: Size) -> List<Order> {
  var released = List<Order>()
  waiters = @waiters[request].sorted()
  for waiter in waiters {
    edit step = @steps.get(waiter) else continue  // It named this request twice.
    step.lacks.swap_remove(request)
    if step.lacks.is_empty() {
      released.push(step.order)
      _ = @steps.swap_remove(waiter)
    }
  }

  _ = @waiters.swap_remove(request)
  released
}

// The receipts that it has asked for, and hasn't had.
pub fn Waitlist.missing(self) -> List<End> {
  var ends = List<End>()
  for position, inquiry in @inquiries {
    for place in inquiry.unheard { ends.push(End { position, place }) }
  }

  ends
}

pub fn Waitlist.orders(self) -> List<Order> { @steps.map((_, step) => step.order) }

pub fn Waitlist.is_idle(self) -> Bool { @inquiries.is_empty() }
