// All the nodes, and the messages between them. A caller chooses what happens next, in any order,
// but can't forge a message or reach into a node.
import ./node { Disk, Envelope, Node, Output }
import ./partition { Decision }
import ./terminal { Layout, Move, NodeId, Order, Stack, Verdict }

// Messages are numbered as they're sent.
pub type MessageId = Size

pub type Cluster {
  pub readonly layout: Layout,
  pub readonly nodes: List<Node>,
  pub readonly in_flight: Map<MessageId, Envelope> = Map(),
  pub readonly sent_count: Size = 0,
}

pub type Event =
  | request(Order)
  | deliver(MessageId)
  | lose(MessageId)
  | repeat(MessageId)  // Sends a copy of it.
  | retry(NodeId)
  | restart(NodeId)  // The node forgets all but its disk.

// `verdicts` has an item for each move, and `stacks` one for each place.
pub data Outcome {
  moves: List<Move>,
  batch_ends: List<Size>,
  verdicts: List<Verdict>,
  stacks: List<Stack>,
}

pub fn Cluster.new(layout: Layout) -> Cluster {
  var nodes = List<Node>(), output = Output {}
  for me in 0..layout.node_count { nodes.push(Node.start(layout, me, Disk {}, edit output)) }
  var cluster = Cluster { layout, nodes }
  cluster.post(output.sent)
  cluster
}

// Returns the decisions that the event led to.
pub fn Cluster.apply(edit self, event: Event) -> List<Decision> {
  var output = Output {}
  match event {
    :request(order) => @nodes[@layout.sites[order.to].owner].request(order, edit output)
    :deliver(id) => {
      envelope = @take_message(id)
      @nodes[envelope.to].receive(envelope.from, envelope.message, edit output)
    }
    :lose(id) => _ = @take_message(id)
    :repeat(id) => output.sent.push(@in_flight[id])
    :retry(me) => @nodes[me].retry(edit output)
    :restart(me) => @nodes[me] = Node.start(@layout, me, @nodes[me].disk(), edit output)
  }

  @post(output.sent)
  output.decisions
}

fn Cluster.take_message(edit self, id: MessageId) -> Envelope {
  @in_flight.swap_remove(id) else panic("an event names a message that's in flight")
}

fn Cluster.post(edit self, take envelopes: List<Envelope>) {
  for envelope in take envelopes {
    @in_flight[@sent_count] = envelope
    @sent_count += 1
  }
}

// Whether every node has the same batches, and nothing left to do.
pub fn Cluster.is_settled(self) -> Bool {
  @nodes.all(node => node.is_idle() and node.sequencer.epoch() == @nodes[0].sequencer.epoch())
}

// Collects each stack from its node, and each verdict from the node of the move's destination.
pub fn Cluster.outcome(self) -> Outcome {
  require @nodes.size > 0 and @is_settled()

  log = @nodes[0].sequencer.log
  var verdicts = List<Verdict>(), stacks = List<Stack>()
  for position, move in log.agreed {
    owner = @nodes[@layout.sites[move.order.to].owner]
    verdicts.push(owner.partition.verdicts.get(position) else panic("an idle node has decided"))
  }

  for place, site in @layout.sites {
    stacks.push(@nodes[site.owner].partition.stack(place) else panic("a node has its own stacks"))
  }

  Outcome { moves: log.agreed, batch_ends: log.batch_ends, verdicts, stacks }
}
