// One node's stacks, and how it runs the agreed moves on them without a vote.
//
// Each stack serves its moves in the agreed order. When a move's turn comes, the stack is read, and
// the reading is sent to the move's other stack. Once it has that one's reading too, it has all
// that `judge` needs. Stacks don't otherwise wait for each other, so unrelated moves overlap.
import ./terminal { Layout, Move, NodeId, Place, Position, Stack, Verdict, carry_out, judge }

// Names a reading: what `place` holds just before the move at `position`, whose other stack is
// `partner`.
pub data Topic { position: Position, place: Place, partner: Place }

pub data Reading { topic: Topic, stack: Stack }

// The verdict that one of a move's stacks has reached, and acted on.
pub data Decision { position: Position, move: Move, place: Place, verdict: Verdict }

// What a step leaves for the rest of the node to do.
pub data Progress { readings: List<Reading> = [], decisions: List<Decision> = [] }

data Turn { position: Position, move: Move }

// The first turn holds the stack's lock, and the others wait for it.
data Record { stack: Stack, turns: Deque<Turn> = Deque() }

pub type Partition {
  pub readonly layout: Layout,
  pub readonly admitted: Size = 0,  // How many of the agreed moves it has been given.
  pub readonly verdicts: Map<Position, Verdict> = Map(),
  records: Map<Place, Record>,
  // Its own readings are never dropped, since a peer that crashes will ask for them again.
  readings: Map<(Position, Place), Stack> = Map(),
}

pub fn Partition.new(layout: Layout, me: NodeId) -> Partition {
  var records = Map<Place, Record>()
  for place, site in layout.sites {
    if site.owner == me { records[place] = Record { stack: site.start } }
  }

  Partition { layout, records }
}

fn partner_of(move: Move, place: Place) -> Place {
  if place == move.from { move.order.to } else { move.from }
}

// Takes the next move in the agreed order. Every move is given, even one that's not for this node.
pub fn Partition.admit(edit self, move: Move, edit progress: Progress) {
  require move.from < @layout.sites.size and move.order.to < @layout.sites.size

  turn = Turn { position: @admitted, move }
  if edit @records.get(move.from) is some(source) { source.turns.push_back(turn) }
  if move.order.to != move.from and edit @records.get(move.order.to) is some(target) {
    target.turns.push_back(turn)
  }

  @admitted += 1
  @advance(move.from, edit progress)
  @advance(move.order.to, edit progress)
}

// A reading may come more than once, and before its move does.
pub fn Partition.receive(edit self, reading: Reading, edit progress: Progress) {
  @readings[(reading.topic.position, reading.topic.place)] = reading.stack
  @advance(reading.topic.partner, edit progress)
}

fn Partition.advance(edit self, place: Place, edit progress: Progress) {
  while @records.get(place)?.turns.first() is some(first) {
    turn = copy first
    @read_stack(place, turn, edit progress)
    verdict = @verdict_for(turn) else return
    @finish(place, turn, verdict)
    progress.decisions.push(Decision { position: turn.position, move: turn.move, place, verdict })
  }
}

fn Partition.read_stack(edit self, place: Place, turn: Turn, edit progress: Progress) {
  if @readings.has((turn.position, place)) { return }
  stack = @records[place].stack
  @readings[(turn.position, place)] = stack
  topic = Topic { position: turn.position, place, partner: partner_of(turn.move, place) }
  progress.readings.push(Reading { topic, stack })
}

// This is none until both stacks have been read.
fn Partition.verdict_for(self, turn: Turn) -> Verdict? {
  source = try @readings.get((turn.position, turn.move.from))
  target = try @readings.get((turn.position, turn.move.order.to))
  judge(turn.move, source, target, @layout.sites[turn.move.order.to].limit)
}

fn Partition.finish(edit self, place: Place, turn: Turn, verdict: Verdict) {
  edit record = @records[place]
  if verdict == :accepted { carry_out(turn.move, place, edit record.stack) }
  record.turns.pop_front()
  @verdicts[turn.position] = verdict
}

// This is none if the move hasn't had its turn yet. The reading is then sent when it does.
pub fn Partition.reading(self, topic: Topic) -> Reading? {
  Reading { topic, stack: try @readings.get((topic.position, topic.place)) }
}

// The readings that the first `depth` turns of each stack are waiting for. That includes any of its
// own, since it's the message that wakes the other stack.
pub fn Partition.missing(self, depth: Size) -> List<Topic> {
  var topics = List<Topic>()
  for place, record in @records {
    for at in 0..min(depth, record.turns.size) {
      turn = record.turns[at]
      other = partner_of(turn.move, place)
      topics.push(Topic { position: turn.position, place: other, partner: place })
    }
  }

  topics
}

// What one of its own stacks holds now.
pub fn Partition.stack(self, place: Place) -> read Stack? { @records.get(place)?.stack }

pub fn Partition.is_idle(self) -> Bool { @records.all((_, record) => record.turns.is_empty()) }
