import ./terminal { Move, Site, Verdict }

const ship_and_yard = Layout {
  node_count: 2,
  sites: [Site { owner: 0, limit: 2, start: [0, 1] }, Site { owner: 1, limit: 2, start: [] }],
}

const unload = Order { request: 0, container: 1, to: 1 }

fn started(edit output: Output) -> List<Node> {
  List.filled_by(2, me => Node.start(ship_and_yard, me, Disk {}, 0, edit output))
}

// Delivers the messages in order, along with those that they cause.
fn deliver_all(edit nodes: List<Node>, edit output: Output, now: Int = 0) {
  while not output.sent.is_empty() {
    envelope = output.sent.remove(0)
    nodes[envelope.to].receive(envelope.from, envelope.message, now, edit output)
  }
}

test "a request is found, agreed and carried out, and then the nodes fall silent" {
  var output = Output {}, nodes = started(edit output)
  nodes[1].request(unload, edit output)
  deliver_all(edit nodes, edit output)
  expect nodes[0].partition.stack(0) == [0] and nodes[1].partition.stack(1) == [1]
  expect output.decisions.map(decision => decision.verdict) == [:accepted, :accepted]

  for edit node in nodes { node.retry(0, edit output) }
  expect nodes.all(node => node.work() == :idle) and output.sent == []
}

test "a crash loses the stacks, and a replay rebuilds them, even if both nodes crash" {
  var output = Output {}, nodes = started(edit output)
  nodes[1].request(unload, edit output)
  deliver_all(edit nodes, edit output)

  crashed: List<NodeId> = each([0], [1], [0, 1])
  for me in crashed {
    nodes[me] = Node.start(ship_and_yard, me, nodes[me].disk(), 0, edit output)
    expect nodes[me].partition.stack(me) == ship_and_yard.sites[me].start
  }

  deliver_all(edit nodes, edit output)
  expect nodes[0].partition.stack(0) == [0] and nodes[1].partition.stack(1) == [1]
  expect nodes.all(node => node.work() == :idle and node.sequencer.log.agreed.size == 1)
}

test "a move that was in time still is when it's replayed after its deadline" {
  var output = Output {}, nodes = started(edit output)
  nodes[1].request(Order { ..unload, deadline: 50 }, edit output)
  deliver_all(edit nodes, edit output, now: 50)

  crashed: List<NodeId> = each([0], [1], [0, 1])
  for me in crashed {
    nodes[me] = Node.start(ship_and_yard, me, nodes[me].disk(), 900, edit output)
  }

  deliver_all(edit nodes, edit output, now: 900)
  expect nodes[0].partition.stack(0) == [0] and nodes[1].partition.stack(1) == [1]
  expect output.decisions.map(decision => decision.verdict)
    == List.filled(2 + crashed.size, Verdict.accepted)
}

test "a search waits for the replay of its container's stack, and no longer" {
  var output = Output {}, nodes = started(edit output)
  nodes[1].request(unload, edit output)
  deliver_all(edit nodes, edit output)

  // The ship's stack has container 0 throughout, but only a replay takes container 1 off it.
  order = Order { request: 1, container: 0, to: 1 }
  nodes[0] = Node.start(ship_and_yard, 0, nodes[0].disk(), 0, edit output)
  output = Output {}
  nodes[0].receive(1, :ask(:search(order)), 0, edit output)
  expect output.sent == []

  [topic] = nodes[0].partition.missing() else panic("the replay lacks one reading")
  reading = nodes[1].partition.reading(topic) else panic("the yard keeps its readings")
  nodes[0].receive(1, :reading(reading), 0, edit output)
  expect output.sent
    == [Envelope { from: 0, to: 1, message: :found(Move { order, from: 0, predicted: [0] }) }]
}

test "a receipt that's asked for early is sent once the move is decided, and again if it's asked for" {
  var output = Output {}, nodes = started(edit output), receipts = List<Envelope>()
  end = End { position: 0, place: 0 }
  for _ in 0..2 { nodes[0].receive(1, :ask(:receipt(end)), 0, edit output) }
  expect output.sent == []

  nodes[1].request(unload, edit output)
  while output.sent.pop() is some(envelope) {
    if envelope.message is :receipt(_) { receipts.push(envelope) }
    nodes[envelope.to].receive(envelope.from, envelope.message, 0, edit output)
  }

  expect receipts
    == [Envelope { from: 0, to: 1, message: :receipt(Receipt { end, verdict: :accepted }) }]
  nodes[0].receive(1, :ask(:receipt(end)), 0, edit output)
  expect output.sent == receipts
}

test "a node tells its peer of a restart until it's answered, and an earlier one's answer won't do" {
  var output = Output {}, nodes = started(edit output)
  notice = Envelope { from: 0, to: 1, message: :restarted }
  for now in [10, 20] {
    output = Output {}
    nodes[0] = Node.start(ship_and_yard, 0, nodes[0].disk(), now, edit output)
    expect output.sent == [notice]
  }

  output = Output {}
  nodes[0].receive(1, :welcome(15), 21, edit output)
  nodes[0].retry(21, edit output)
  expect output.sent == [notice] and nodes[0].needs_retry()

  deliver_all(edit nodes, edit output, now: 22)
  expect not nodes[0].needs_retry()
}

// Node 1's search has reached nobody, and it has begun to insist.
fn insisting(edit output: Output) -> List<Node> {
  var nodes = started(edit output)
  nodes[1].request(unload, edit output)
  for now in [21, 42] {
    output = Output {}
    nodes[1].retry(now, edit output)
  }

  expect output.sent.map(envelope => envelope.message) == List.filled(2, :insist(:search(unload)))
  nodes
}

test "a node stops asking a peer that has promised, unless that peer may have forgotten" {
  var output = Output {}, nodes = insisting(edit output)
  promise: Message = :promise(:search(unload), 45)
  (messages, asks_again) = each(
    ([promise][..], false),
    ([promise, :restarted][..], true),
    ([Message.restarted, promise][..], true),
    ([Message.promise(:search(unload), 42)][..], true),  // It's from before the node insisted.
  )

  for message in messages { nodes[1].receive(0, message, 50, edit output) }
  output = Output {}
  nodes[1].retry(63, edit output)
  expect output.sent.any(envelope => envelope.to == 0) == asks_again
}

test "a promised answer is sent again until the asker has it" {
  var output = Output {}, nodes = started(edit output)
  question: Question = :receipt(End { position: 0, place: 0 })
  nodes[0].receive(1, :insist(question), 5, edit output)
  expect output.sent == [Envelope { from: 0, to: 1, message: :promise(question, 5) }]
  expect not nodes[0].needs_retry()

  nodes[1].request(unload, edit output)
  deliver_all(edit nodes, edit output, now: 10)
  nodes[0].receive(1, :thanks(question, 9), 11, edit output)  // This is too early to count.
  nodes[0].retry(31, edit output)
  expect output.sent.map(envelope => envelope.message) is [:receipt(_), :check(_)]

  deliver_all(edit nodes, edit output, now: 32)
  expect not nodes[0].needs_retry()
}
