// What it means to run moves one at a time, in order, and why that harms no container. The nodes
// never run any of this. Their claims say that they get the same results.
import ./terminal { Container, End, Layout, Move, Position, Stamps, Verdict }

// All that a run depends on: the moves in their agreed order, and each node's stamps.
pub data Plan { moves: List<Move>, stamps: List<Stamps> }

pub spec fn Plan.stamp(self, node: Int, end: End) -> Int? {
  stamps = try @stamps.get(node)
  stamps.get(end)
}

pub spec fn Plan.has_stamps(self, node: Int, stamps: Stamps) -> Bool {
  every end, at in stamps { @stamp(node, end) == at }
}

// When one of a move's stacks first reached it. Only a move with a deadline needs this.
pub spec fn reached_at(layout: Layout, plan: Plan, end: End) -> Int? {
  site = try layout.sites.get(end.place)
  plan.stamp(site.owner, end)
}

// A move's turn comes when both its stacks have reached it.
pub spec fn turn_at(layout: Layout, plan: Plan, position: Int) -> Int {
  move = plan.moves.get(position) else return 0
  max(
    reached_at(layout, plan, End { position, place: move.from }) else 0,
    reached_at(layout, plan, End { position, place: move.order.to }) else 0,
  )
}

// If the move has a deadline, both its stacks have stamped it.
pub spec fn is_timed(layout: Layout, plan: Plan, position: Position) -> Bool {
  if plan.moves.get(position) is some(move) and move.order.deadline is not none {
    reached_at(layout, plan, End { position, place: move.from }) is not none
      and reached_at(layout, plan, End { position, place: move.order.to }) is not none
  }
}

// A move that names a place which doesn't exist would stop a node. Here it changes nothing.
pub spec fn verdict_on(layout: Layout, stacks: [[Container]], move: Move, time: Int) -> Verdict {
  site = layout.sites.get(move.order.to) else return :stale
  source = stacks.get(move.from) else return :stale
  target = stacks.get(move.order.to) else return :stale
  if move.order.deadline is some(deadline) and deadline < time {
    :too_late
  } else if source != move.predicted {
    :stale
  } else if move.from == move.order.to {
    :already_there
  } else if source.size == 0 or source[source.size - 1] != move.order.container {
    :buried
  } else if target.size >= site.limit {
    :full
  } else {
    :accepted
  }
}

pub spec fn step(layout: Layout, stacks: [[Container]], move: Move, time: Int) -> [[Container]] {
  claim result.size == stacks.size

  if verdict_on(layout, stacks, move, time) != :accepted { return stacks }
  source = stacks[move.from]
  stacks
    .with_item_at(move.from, source[..source.size - 1])
    .with_item_at(move.order.to, stacks[move.order.to] + [move.order.container])
}

// Every stack, after the first `count` moves of the plan.
pub spec fn stacks_after(layout: Layout, plan: Plan, count: Int) -> [[Container]] {
  claim result.size == layout.sites.size

  if count <= 0 or count > plan.moves.size { return layout.sites.map(site => site.start[..]) }
  last = count - 1
  step(layout, stacks_after(layout, plan, last), plan.moves[last], turn_at(layout, plan, last))
}

// One of those stacks.
pub spec fn stack_after(layout: Layout, plan: Plan, count: Int, place: Int) -> [Container] {
  stacks_after(layout, plan, count).get(place) else []
}

pub spec fn verdict_at(layout: Layout, plan: Plan, position: Int) -> Verdict {
  move = plan.moves.get(position) else return :stale
  verdict_on(layout, stacks_after(layout, plan, position), move, turn_at(layout, plan, position))
}

pub spec fn copies(stacks: [[Container]], container: Container) -> Int {
  stacks.sum(stack => stack.count_of(container))
}

// A move can only put its own container on top of a stack, or lift it from the top.
pub proof fn only_tops_change(
  layout: Layout,
  stacks: [[Container]],
  move: Move,
  time: Int,
  place: Int,
) {
  require 0 <= place < stacks.size

  spec was = stacks[place]
  spec now = step(layout, stacks, move, time)[place]
  claim now == was or now == was + [move.order.container] or was == now + [move.order.container]
}

// A move is only rejected for a reason that's true of its container at the time.
pub proof fn rejections_are_true(layout: Layout, stacks: [[Container]], move: Move, time: Int) {
  spec verdict = verdict_on(layout, stacks, move, time)
  spec container = move.order.container
  claim if verdict == :too_late { move.order.deadline is some(deadline) and deadline < time }
  claim if verdict == :already_there { stacks[move.order.to].has(container) }
  claim if verdict == :buried {
    any level in 0..stacks[move.from].size - 1 { stacks[move.from][level] == container }
  }

  claim if verdict == :full {
    stacks[move.order.to].size >= layout.sites[move.order.to].limit
  }
}

// A move that comes after its deadline moves nothing, whatever the stacks hold.
pub proof fn late_moves_nothing(layout: Layout, stacks: [[Container]], move: Move, time: Int) {
  require move.order.deadline is some(deadline) and deadline < time

  claim step(layout, stacks, move, time) == stacks
}

// No container is ever lost or in two places: there are as many of it as at the start.
pub proof fn containers_are_kept(layout: Layout, plan: Plan, count: Int, container: Container) {
  claim copies(stacks_after(layout, plan, count), container)
    == layout.sites.sum(site => site.start.count_of(container))
}

// A stack that starts within its limit stays within it.
pub proof fn limits_are_kept(layout: Layout, plan: Plan, count: Int, place: Int) {
  require 0 <= place < layout.sites.size
  require layout.sites[place].start.size <= layout.sites[place].limit

  claim stack_after(layout, plan, count, place).size <= layout.sites[place].limit
}
