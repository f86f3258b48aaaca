// How the nodes agree on batches. In each epoch every node proposes one part, which may be empty,
// and the epoch's batch is those parts in node order. A part is logged before it's sent and never
// changes, so no two nodes can put together different batches.
import ./terminal { Move, NodeId }

// Names one node's part of one epoch's batch.
pub data Slot { epoch: Size, author: NodeId }

pub data Part { slot: Slot, moves: List<Move> }

// What survives a crash.
pub data Log {
  proposals: List<List<Move>> = [],  // This node's part for each epoch.
  agreed: List<Move> = [],           // All the batches, end to end.
  batch_ends: List<Size> = [],
}

pub type Sequencer {
  pub readonly me: NodeId,
  pub readonly node_count: Size,
  pub readonly log: Log,
  waiting: List<Move> = [],
  parts: Map<Slot, List<Move>> = Map(),
  opened: Size = 0,  // How many epochs it has heard of.
}

pub fn Sequencer.new(me: NodeId, node_count: Size, take log: Log) -> Sequencer {
  Sequencer { me, node_count, opened: log.proposals.size, log }
}

// The epoch whose batch comes next.
pub fn Sequencer.epoch(self) -> Size { @log.batch_ends.size }

pub fn Sequencer.submit(edit self, take move: Move) { @waiting.push(move) }

// Logs its part of the next batch, if that's due, and returns it to be sent to every node. An epoch
// only opens when some node has a move, so an idle terminal is silent.
pub fn Sequencer.propose(edit self) -> Part? {
  epoch = @epoch()
  if @log.proposals.size != epoch or @is_idle() { return none }
  moves = replace(edit @waiting, [])
  @log.proposals.push(moves)
  @opened = max(@opened, epoch + 1)
  Part { slot: Slot { epoch, author: @me }, moves }
}

pub fn Sequencer.receive(edit self, part: Part) {
  @opened = max(@opened, part.slot.epoch + 1)
  if part.slot.epoch >= @epoch() { @parts[part.slot] = part.moves }
}

// Answers a node that lacks this one's part. If there's none yet, the question makes it due.
pub fn Sequencer.recall(edit self, epoch: Size) -> Part? {
  @opened = max(@opened, epoch + 1)
  Part { slot: Slot { epoch, author: @me }, moves: try @log.proposals.get(epoch) }
}

// Logs the next batch and returns true, if all its parts are here.
pub fn Sequencer.agree(edit self) -> Bool {
  epoch = @epoch()
  var batch = List<Move>()
  if @parts.size < @node_count { return false }
  for author in 0..@node_count {
    moves = @parts.get(Slot { epoch, author }) else return false
    batch.extend(moves)
  }

  @parts.retain((slot, _) => slot.epoch > epoch)
  @log.agreed.append(batch)
  @log.batch_ends.push(@log.agreed.size)
  true
}

// The parts that it's waiting for.
pub fn Sequencer.missing(self) -> List<Slot> {
  if @opened <= @epoch() { return [] }
  List
    .filled_by(@node_count, author => Slot { epoch: @epoch(), author })
    .filter(slot => not @parts.has(slot))
}

pub fn Sequencer.is_idle(self) -> Bool { @waiting.is_empty() and @opened <= @epoch() }
