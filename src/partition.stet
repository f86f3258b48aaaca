// One node's stacks, and how it runs the agreed moves on them without a vote.
//
// Each stack serves its moves in the agreed order. When a move's turn comes, the stack is read, and
// the reading is sent to the move's other stack. Once it has that one's reading too, it has all
// that `judge` needs. Stacks don't otherwise wait for each other, so unrelated moves overlap.
//
// A reading also says when it was taken. A deadline is judged by those two times, and never by the
// clock as the verdict is reached, which would differ between the stacks and in a replay.
import ./serial { Plan, is_timed, reached_at, stack_after, verdict_at }
import ./terminal {
  Container, End, Layout, Move, NodeId, Place, Position, Stack, Stamps, Verdict, are_stamped,
  carry_out, judge,
}

// Names a reading: what one of a move's stacks holds just before it. `partner` is the other stack.
pub data Topic { end: End, partner: Place }

// The same move's reading of its other stack.
pub fn Topic.counterpart(self) -> Topic {
  Topic { end: End { ..@end, place: @partner }, partner: @end.place }
}

// A move needs its source's contents, but only its destination's height.
pub type View = contents(Stack) | height(Size)

// For a move with a deadline, `at` is when the stack was first read, even in a replay.
pub data Sample { view: View, at: Int }
pub data Reading { topic: Topic, sample: Sample }

// The verdict that one of a move's stacks has reached, and acted on.
pub data Decision { end: End, move: Move, verdict: Verdict }

// Says that a stack has acted on a move. It plays no part in deciding that move.
pub data Receipt { end: End, verdict: Verdict }

// What a step leaves for the rest of the node to do.
pub data Progress { readings: List<Reading> = [], decisions: List<Decision> = [] }

data Turn { position: Position, move: Move }

fn Turn.end(self, place: Place) -> End { End { position: @position, place } }

fn Turn.topic(self, place: Place) -> Topic {
  Topic { end: @end(place), partner: if place == @move.from { @move.order.to } else { @move.from } }
}

// The first turn holds the stack's lock, and the others wait for it.
data Record { stack: Stack, turns: Deque<Turn> = Deque() }

pub type Partition {
  pub readonly layout: Layout,
  pub readonly me: NodeId,
  pub readonly admitted: Size = 0,  // How many of the agreed moves it has been given.
  pub readonly verdicts: Map<Position, Verdict> = Map(),
  pub readonly stamps: Stamps,
  records: Map<Place, Record>,
  busy: Set<Place> = Set(),  // The stacks that have a turn. In a large terminal, few do.
  // Its own readings are never dropped, since a peer that crashes will ask for them again.
  readings: Map<End, Sample> = Map(),
}
  claim every place, site in @layout.sites {
    if site.owner == @me { @records.has(place) }
  }

  claim every place, _ in @records { @layout.sites.get(place)?.owner == @me }

  claim every place: Place {
    @busy.has(place) == (@records.get(place) is some(record) and not record.turns.is_empty())
  }

// The claims below are about any `plan`, which stands for all the moves that will ever be agreed
// and all the stamps that will ever be made. They say that if a partition is given only that plan's
// moves and true readings, and makes only its stamps, then it holds and sends only what the serial
// run of the plan has.
pub spec fn Partition.fits(self, plan: Plan) -> Bool { plan.has_stamps(@me, @stamps) }

pub spec fn Reading.is_true(self, layout: Layout, plan: Plan) -> Bool {
  @sample.is_true(layout, plan, @topic.end)
}

spec fn Sample.is_true(self, layout: Layout, plan: Plan, end: End) -> Bool {
  @view.shows(stack_after(layout, plan, end.position, end.place))
    and if plan.moves.get(end.position) is some(move) and move.order.deadline is not none {
      reached_at(layout, plan, end) == @at
    }
}

spec fn View.shows(self, stack: [Container]) -> Bool {
  match self {
    :contents(contents) => contents == stack
    :height(height) => height == stack.size
  }
}

pub spec fn Decision.is_true(self, layout: Layout, plan: Plan) -> Bool {
  plan.moves.get(@end.position) == @move and @verdict == verdict_at(layout, plan, @end.position)
}

pub spec fn Receipt.is_true(self, layout: Layout, plan: Plan) -> Bool {
  @verdict == verdict_at(layout, plan, @end.position)
}

pub spec fn Progress.is_true(self, layout: Layout, plan: Plan) -> Bool {
  (every reading in @readings { reading.is_true(layout, plan) })
    and (every decision in @decisions { decision.is_true(layout, plan) })
}

// The position of the turn at this index, or of the next move if the turns have run out.
spec fn Record.position(self, at: Int, admitted: Int) -> Int {
  if 0 <= at < @turns.size { @turns[at].position } else { admitted }
}

// The stack is as the serial run has it before its first turn, and that run doesn't change it
// between one turn and the next.
spec fn Record.follows(self, layout: Layout, plan: Plan, place: Int, admitted: Int) -> Bool {
  @stack == stack_after(layout, plan, @position(0, admitted), place)
    and every at in 0..@turns.size {
      turn = @turns[at]
      plan.moves.get(turn.position) == turn.move
        and turn.move.from < layout.sites.size
        and turn.move.order.to < layout.sites.size
        and (place == turn.move.from or place == turn.move.order.to)
        and stack_after(layout, plan, turn.position + 1, place)
          == stack_after(layout, plan, @position(at + 1, admitted), place)
    }
}

pub spec fn Partition.follows(self, plan: Plan) -> Bool {
  (every place, record in @records { record.follows(@layout, plan, place, @admitted) })
    and (every end, sample in @readings { sample.is_true(@layout, plan, end) })
    and (every position, verdict in @verdicts {
      verdict == verdict_at(@layout, plan, position) and is_timed(@layout, plan, position)
    })
    and @skips_none(plan)
}

spec fn has_move_for(plan: Plan, position: Int, place: Int) -> Bool {
  plan.moves.get(position) is some(move) and move.involves(place)
}

// A stack's moves are decided up to its first turn, and it has none between one turn and the next.
spec fn Partition.skips_none(self, plan: Plan) -> Bool {
  every place, record in @records {
    (every position in 0..record.position(0, @admitted) {
      if has_move_for(plan, position, place) { @verdicts.has(position) }
    })
      and every at in 0..record.turns.size {
        every position in record.turns[at].position + 1..record.position(at + 1, @admitted) {
          not has_move_for(plan, position, place)
        }
      }
  }
}

// An idle partition has decided each move that it was given for one of its stacks.
pub proof fn idle_has_decided(partition: Partition, plan: Plan, position: Int, place: Int) {
  require partition.follows(plan) and partition.is_idle()
  require 0 <= position < partition.admitted and position < plan.moves.size
  require plan.moves[position].involves(place)
  require partition.layout.sites.get(place) is some(site) and site.owner == partition.me

  claim partition.verdicts.get(position) == verdict_at(partition.layout, plan, position)
}

spec fn Partition.is_turn(self, place: Place, turn: Turn) -> Bool {
  @records.get(place) is some(record) and record.turns.size > 0 and record.turns[0] == turn
}

pub fn Partition.new(layout: Layout, me: NodeId, take stamps: Stamps = Map()) -> Partition {
  claim result.layout == layout and result.me == me and result.admitted == 0
  claim identical(result.stamps, old stamps)
  claim every plan: Plan { result.follows(plan) }

  var records = Map<Place, Record>()
  for place, site in layout.sites {
    if site.owner == me { records[place] = Record { stack: site.start } }
  }

  Partition { layout, me, stamps, records }
}

// Takes the next move in the agreed order. Every move is given, even one that's not for this node.
pub fn Partition.admit(edit self, move: Move, now: Int, edit progress: Progress) {
  require move.from < @layout.sites.size and move.order.to < @layout.sites.size

  claim @layout == old @layout and @admitted == old @admitted + 1
  claim are_stamped(old @stamps, @stamps, now)
  claim every plan: Plan {
    if @fits(plan)
        and (old self).follows(plan)
        and (old progress).is_true(@layout, plan)
        and plan.moves.get(old @admitted) == move {
      @follows(plan) and progress.is_true(@layout, plan)
    }
  }

  turn = Turn { position: @admitted, move }
  if edit @records.get(move.from) is some(source) {
    source.turns.push_back(turn)
    @busy.add(move.from)
  }

  if move.order.to != move.from and edit @records.get(move.order.to) is some(target) {
    target.turns.push_back(turn)
    @busy.add(move.order.to)
  }

  @admitted += 1
  prove every plan: Plan {
    if (old self).follows(plan) and plan.moves.get(old @admitted) == move { @follows(plan) }
  }

  @advance(move.from, now, edit progress)
  @advance(move.order.to, now, edit progress)
}

// A reading may come more than once, and before its move does.
pub fn Partition.receive(edit self, reading: Reading, now: Int, edit progress: Progress) {
  claim @layout == old @layout and @admitted == old @admitted
  claim are_stamped(old @stamps, @stamps, now)
  claim every plan: Plan {
    if @fits(plan)
        and (old self).follows(plan)
        and (old progress).is_true(@layout, plan)
        and reading.is_true(@layout, plan) {
      @follows(plan) and progress.is_true(@layout, plan)
    }
  }

  @readings[reading.topic.end] = reading.sample
  @advance(reading.topic.partner, now, edit progress)
}

fn Partition.advance(edit self, place: Place, now: Int, edit progress: Progress) {
  claim @layout == old @layout and @admitted == old @admitted
  claim are_stamped(old @stamps, @stamps, now)
  claim every plan: Plan {
    if @fits(plan) and (old self).follows(plan) and (old progress).is_true(@layout, plan) {
      @follows(plan) and progress.is_true(@layout, plan)
    }
  }

  while @records.get(place)?.turns.first() is some(first) {
    turn = copy first
    @read_stack(place, turn, now, edit progress)
    verdict = @verdict_for(turn) else return
    @finish(place, turn, verdict)
    progress.decisions.push(Decision { end: turn.end(place), move: turn.move, verdict })
  }
}

fn Partition.read_stack(edit self, place: Place, turn: Turn, now: Int, edit progress: Progress) {
  proved require @is_turn(place, turn)
  claim @is_turn(place, turn)
  claim @layout == old @layout and @admitted == old @admitted
  claim are_stamped(old @stamps, @stamps, now)
  claim every plan: Plan {
    if @fits(plan) and (old self).follows(plan) and (old progress).is_true(@layout, plan) {
      @follows(plan) and progress.is_true(@layout, plan)
    }
  }

  if @readings.has(turn.end(place)) { return }
  stack = @records[place].stack
  view: View = if place == turn.move.from { :contents(stack) } else { :height(stack.size) }
  var sample = Sample { view, at: now }
  if turn.move.order.deadline is not none {
    sample.at = @stamps.get_or_insert(turn.end(place), now)
  }

  @readings[turn.end(place)] = sample
  progress.readings.push(Reading { topic: turn.topic(place), sample })
}

// This is none until both stacks have been read.
fn Partition.verdict_for(self, turn: Turn) -> Verdict? {
  claim every plan: Plan {
    if @follows(plan)
        and plan.moves.get(turn.position) == turn.move
        and turn.move.from < @layout.sites.size
        and result is some(verdict) {
      verdict == verdict_at(@layout, plan, turn.position) and is_timed(@layout, plan, turn.position)
    }
  }

  source = try @readings.get(turn.end(turn.move.from))
  target = try @readings.get(turn.end(turn.move.order.to))
  :contents(contents) = source.view else panic("a source's reading has its contents")
  height = match target.view {
    :height(size) => size
    :contents(stack) => stack.size  // The destination is the source.
  }

  limit = @layout.sites[turn.move.order.to].limit
  judge(turn.move, contents, height, limit, max(source.at, target.at))
}

fn Partition.finish(edit self, place: Place, turn: Turn, verdict: Verdict) {
  proved require @is_turn(place, turn)
  claim @layout == old @layout and @admitted == old @admitted
  claim every plan: Plan {
    if (old self).follows(plan)
        and verdict == verdict_at(@layout, plan, turn.position)
        and is_timed(@layout, plan, turn.position) {
      @follows(plan)
    }
  }

  edit record = @records[place]
  if verdict == :accepted { carry_out(turn.move, place, edit record.stack) }
  record.turns.pop_front()
  if record.turns.is_empty() { @busy.swap_remove(place) }
  @verdicts[turn.position] = verdict
}

// This is none if the move hasn't had its turn yet. The reading is then sent when it does.
pub fn Partition.reading(self, topic: Topic) -> Reading? {
  claim every plan: Plan {
    if @follows(plan) and result is some(reading) { reading.is_true(@layout, plan) }
  }

  Reading { topic, sample: try @readings.get(topic.end) }
}

// This is none until that stack has decided the move, even if the move's other stack is here too
// and has.
pub fn Partition.receipt(self, end: End) -> Receipt? {
  claim every plan: Plan {
    if @follows(plan) and result is some(receipt) { receipt.is_true(@layout, plan) }
  }

  record = try @records.get(end.place)
  if record.turns.first() is some(turn) and turn.position <= end.position { return none }
  Receipt { end, verdict: try @verdicts.get(end.position) }
}

// Whether a stack's first turn is waiting for this reading. It may be one of this node's own, since
// it's the message that wakes the other stack.
pub fn Partition.awaits(self, topic: Topic) -> Bool {
  @records.get(topic.partner)?.turns.first()?.position == topic.end.position
}

// The readings that all its turns need.
pub fn Partition.missing(self) -> List<Topic> {
  var topics = List<Topic>()
  for place in @busy.keys().sorted() {
    for turn in @records[place].turns { topics.push(turn.topic(place).counterpart()) }
  }

  topics
}

// What one of its own stacks holds now.
pub fn Partition.stack(self, place: Place) -> read Stack? {
  claim every plan: Plan {
    if @follows(plan) and @is_idle() and result is some(stack) {
      stack == stack_after(@layout, plan, @admitted, place)
    }
  }

  @records.get(place)?.stack
}

// Whether one of its stacks has yet to decide any of the first `count` moves that it was given.
pub fn Partition.is_behind(self, place: Place, count: Size) -> Bool {
  @records.get(place)?.turns.first() is some(turn) and turn.position < count
}

pub fn Partition.is_idle(self) -> Bool { @busy.is_empty() }
