// How the nodes agree on batches. In each epoch every node proposes one part, which may be empty,
// and the epoch's batch is those parts in node order. A part is logged before it's sent and never
// changes, so no two nodes can put together different batches.
part proofs/merging

import ./attempts { attempts_rise, may_all_precede, may_begin }
import ./serial { Plan }
import ./terminal { Layout, Move, NodeId }

// Names one node's part of one epoch's batch.
pub data Slot { epoch: Size, author: NodeId }

pub data Part { slot: Slot, moves: List<Move> }

// What survives a crash.
pub data Log {
  proposals: List<List<Move>> = [],  // This node's part for each epoch.
  agreed: List<Move> = [],           // All the batches, end to end.
  batch_ends: List<Size> = [],
}

pub type Sequencer {
  pub readonly me: NodeId,
  pub readonly node_count: Size,
  pub readonly log: Log,
  waiting: List<Move> = [],
  parts: Map<Slot, List<Move>> = Map(),
  opened: Size = 0,  // How many epochs it has heard of.
}

// In the claims, this stands for every part that will ever be proposed, by author and then by
// epoch.
pub type Proposals = List<List<List<Move>>>

spec fn proposed(all: Proposals, author: Int, epoch: Int) -> [Move] {
  parts = all.get(author) else return []
  moves = parts.get(epoch) else return []
  moves
}

// The parts of an epoch's batch that come from the first few nodes.
spec fn batch_of(all: Proposals, epoch: Int, authors: Int) -> [Move] {
  if authors <= 0 { return [] }
  batch_of(all, epoch, authors - 1) + proposed(all, authors - 1, epoch)
}

// The first few batches, end to end.
pub spec fn order_of(all: Proposals, node_count: Int, epochs: Int) -> [Move] {
  if epochs <= 0 { return [] }
  order_of(all, node_count, epochs - 1) + batch_of(all, epochs - 1, node_count)
}

pub proof fn order_only_grows(all: Proposals, node_count: Int, fewer: Int, more: Int) {
  require fewer <= more

  claim order_of(all, node_count, fewer).is_prefix_of(order_of(all, node_count, more))
}

pub spec fn Part.is_true(self, all: Proposals) -> Bool {
  @moves == proposed(all, @slot.author, @slot.epoch)
}

// `all` has the parts that this node has proposed so far.
pub spec fn Sequencer.fits(self, all: Proposals) -> Bool {
  every epoch, moves in @log.proposals { moves == proposed(all, @me, epoch) }
}

pub spec fn Log.follows(self, all: Proposals, node_count: Int) -> Bool {
  @agreed == order_of(all, node_count, @batch_ends.size)
    and every epoch, end in @batch_ends { end == order_of(all, node_count, epoch + 1).size }
}

// How many moves were agreed before an epoch.
pub spec fn Log.start_of(self, epoch: Int) -> Int { @batch_ends.get(epoch - 1) else 0 }

// All that a proposed step is after had succeeded in the batches before its own.
pub spec fn Log.keeps_order(self, layout: Layout, plan: Plan) -> Bool {
  @start_of(@batch_ends.size) == @agreed.size and every epoch, moves in @proposals {
    every move in moves { may_begin(layout, plan, move.order, @start_of(epoch)) }
  }
}

// What it has heard and agreed is as `all` has it.
pub spec fn Sequencer.follows(self, all: Proposals) -> Bool {
  @log.follows(all, @node_count)
    and every slot, moves in @parts { moves == proposed(all, slot.author, slot.epoch) }
}

// The moves that it has proposed, and then those that are waiting for its next part.
pub spec fn Sequencer.submitted(self) -> [Move] {
  @log.proposals.flat_map(moves => moves) + @waiting
}

pub fn Sequencer.new(me: NodeId, node_count: Size, take log: Log) -> Sequencer {
  Sequencer { me, node_count, opened: log.proposals.size, log }
}

// The epoch whose batch comes next.
pub fn Sequencer.epoch(self) -> Size { @log.batch_ends.size }

pub fn Sequencer.submit(edit self, take move: Move) { @waiting.push(move) }

// Logs its part of the next batch, if that's due, and returns it to be sent to every node. An epoch
// only opens when some node has a move, so an idle terminal is silent.
pub fn Sequencer.propose(edit self) -> Part? {
  claim @me == old @me and @node_count == old @node_count and @log.agreed == old @log.agreed
  claim @submitted() == (old self).submitted()
  claim every all: Proposals {
    if (old self).follows(all) { @follows(all) }
  }

  claim every all: Proposals {
    if @fits(all) {
      (old self).fits(all) and if result is some(part) { part.is_true(all) }
    }
  }

  claim every layout: Layout {
    every plan: Plan {
      if (old @log).keeps_order(layout, plan)
          and every move in @submitted() { may_begin(layout, plan, move.order, @log.agreed.size) } {
        @log.keeps_order(layout, plan)
      }
    }
  }

  epoch = @epoch()
  if @log.proposals.size != epoch or @is_idle() { return none }
  moves = replace(edit @waiting, [])
  @log.proposals.push(moves)
  @opened = max(@opened, epoch + 1)
  Part { slot: Slot { epoch, author: @me }, moves }
}

pub fn Sequencer.receive(edit self, part: Part) {
  claim every all: Proposals {
    if (old self).follows(all) and part.is_true(all) { @follows(all) }
  }

  @opened = max(@opened, part.slot.epoch + 1)
  if part.slot.epoch >= @epoch() { @parts[part.slot] = part.moves }
}

// Answers a node that lacks this one's part. If there's none yet, the question makes it due.
pub fn Sequencer.recall(edit self, epoch: Size) -> Part? {
  claim every all: Proposals {
    if @fits(all) and result is some(part) { part.is_true(all) }
  }

  @opened = max(@opened, epoch + 1)
  Part { slot: Slot { epoch, author: @me }, moves: try @log.proposals.get(epoch) }
}

// Logs the next batch and returns true, if all its parts are here.
pub fn Sequencer.agree(edit self) -> Bool {
  claim @me == old @me and @node_count == old @node_count and @submitted() == (old self).submitted()
  claim @log.proposals == old @log.proposals and (old @log.agreed).is_prefix_of(@log.agreed)
  claim every all: Proposals {
    if (old self).follows(all) { @follows(all) }
  }

  claim every layout: Layout {
    every plan: Plan {
      if (old @log).keeps_order(layout, plan) { @log.keeps_order(layout, plan) }
    }
  }

  epoch = @epoch()
  if @parts.size < @node_count { return false }

  // This runs after every message, so it copies nothing until it has every part.
  for author in 0..@node_count {
    if not @parts.has(Slot { epoch, author }) { return false }
  }

  var batch = List<Move>()
  for author in 0..@node_count {
    invariant every all: Proposals {
      if @follows(all) { batch == batch_of(all, epoch, author) }
    }

    batch.extend(@parts[Slot { epoch, author }])
  }

  @parts.retain((slot, _) => slot.epoch > epoch)
  @log.agreed.append(batch)
  @log.batch_ends.push(@log.agreed.size)
  true
}

// The parts that it's waiting for.
pub fn Sequencer.missing(self) -> List<Slot> {
  if @opened <= @epoch() { return [] }
  List
    .filled_by(@node_count, author => Slot { epoch: @epoch(), author })
    .filter(slot => not @parts.has(slot))
}

pub fn Sequencer.is_idle(self) -> Bool { @waiting.is_empty() and @opened <= @epoch() }
