// What a node keeps through a crash, and what it can rely on when it starts from that.
import ./attempts { are_due, may_begin }
import ./desk { is_in_order }
import ./sequencer { Log }
import ./serial { Plan }
import ./terminal { Layout, Order, Stamps }
import ./waitlist { are_distinct }

// All that survives a crash. It has only inputs, and no stacks, readings or verdicts. A step goes
// from `waiting` to `requests` as it begins.
pub data Disk {
  waiting: List<Order> = [],
  requests: List<Order> = [],
  log: Log = Log {},
  stamps: Stamps = Map(),
  is_from_crash: Bool = false,
}

pub spec fn Disk.is_sound(self) -> Bool {
  (every order in @requests { order.attempt == 1 })
    and is_in_order(@log.proposals.flat_map(moves => moves), @requests)
    and are_distinct(@waiting)
    and every order in @waiting { not order.after.is_empty() and is_new(order, @requests) }
}

pub spec fn is_new(order: Order, begun: [Order]) -> Bool {
  order.attempt == 1 and every other in begun { other.request != order.request }
}

pub spec fn Disk.holds(self, order: Order) -> Bool { @requests.has(order) or @waiting.has(order) }

// No step has begun, or been proposed, before all that it's after had succeeded in this log.
pub spec fn began_in_turn(layout: Layout, plan: Plan, begun: [Order], log: Log) -> Bool {
  log.keeps_order(layout, plan)
    and every order in begun { may_begin(layout, plan, order, log.agreed.size) }
}

pub spec fn Disk.follows(self, layout: Layout, plan: Plan) -> Bool {
  @log.agreed.is_prefix_of(plan.moves)
    and are_due(layout, plan, @log.proposals.flat_map(moves => moves))
    and began_in_turn(layout, plan, @requests, @log)
}
