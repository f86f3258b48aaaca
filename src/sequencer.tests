import ./terminal { Order, RequestId }

fn move_of(request: RequestId) -> Move {
  Move { order: Order { request, container: 0, to: 0 }, from: 0, predicted: [0] }
}

fn Sequencer.due_part(edit self) -> Part { @propose() else panic("a part is due") }

test "a batch is in node order, whichever part comes first" {
  var first = Sequencer(0, 2, Log {}), second = Sequencer(1, 2, Log {})
  expect first.propose() is none and first.missing() == []
  second.submit(move_of(1))
  second.submit(move_of(2))
  first.submit(move_of(3))
  parts = [first.due_part(), second.due_part()]
  for part in parts { first.receive(part) }
  second.receive(parts[1])
  expect not second.agree() and second.missing() == [Slot { epoch: 0, author: 0 }]

  second.receive(parts[0])
  expect first.agree() and second.agree()
  expect first.log.agreed == [move_of(3), move_of(1), move_of(2)]
  expect second.log.agreed == first.log.agreed

  // A repeat of an old part changes nothing.
  for part in parts { first.receive(part) }
  expect not first.agree() and first.is_idle()
}

test "a node with no moves proposes an empty part once it's asked" {
  var node = Sequencer(1, 2, Log {})
  expect node.recall(0) is none
  expect node.propose() == Part { slot: Slot { epoch: 0, author: 1 }, moves: [] }
}

test "a part never changes, even after a crash, and a later move waits for the next epoch" {
  var node = Sequencer(0, 1, Log {})
  node.submit(move_of(1))
  part = node.due_part()

  node = Sequencer(0, 1, node.log)
  node.submit(move_of(2))
  expect node.propose() is none and node.recall(0) == part and node.missing() == [part.slot]

  node.receive(part)
  expect node.agree()
  expect node.propose() == Part { slot: Slot { epoch: 1, author: 0 }, moves: [move_of(2)] }
}
