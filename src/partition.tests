import ./terminal { Container, Order, Site }

// Node 0 has places 0 and 1, and node 1 has places 2 and 3.
const two_nodes = Layout {
  node_count: 2,
  sites: [
    Site { owner: 0, limit: 2, start: [0, 1] },
    Site { owner: 0, limit: 2, start: [2] },
    Site { owner: 1, limit: 1, start: [] },
    Site { owner: 1, limit: 2, start: [] },
  ],
}

fn move_of(container: Container, from: Place, to: Place, predicted: [Container]) -> Move {
  Move { order: Order { request: 0, container, to }, from, predicted }
}

fn reading_of(
  position: Position,
  place: Place,
  partner: Place,
  view: View,
  at: Int = 0,
) -> Reading {
  Reading { topic: Topic { end: End { position, place }, partner }, sample: Sample { view, at } }
}

test "two nodes swap readings, and each does its half" {
  var ship = Partition(two_nodes, 0), yard = Partition(two_nodes, 1)
  var from_ship = Progress {}, from_yard = Progress {}
  ship.admit(move_of(1, 0, 2, [0, 1]), 0, edit from_ship)
  expect from_ship == Progress { readings: [reading_of(0, 0, 2, :contents([0, 1]))] }
  expect ship.missing() == [Topic { end: End { position: 0, place: 2 }, partner: 0 }]

  // The yard gets the ship's reading before it has the move.
  yard.receive(from_ship.readings[0], 0, edit from_yard)
  yard.admit(move_of(1, 0, 2, [0, 1]), 0, edit from_yard)
  expect yard.verdicts.get(0) == :accepted and not ship.is_idle()

  for _ in 0..2 { ship.receive(from_yard.readings[0], 0, edit from_ship) }
  expect from_ship.decisions.map(decision => decision.verdict) == [:accepted]
  expect ship.stack(0) == [0] and yard.stack(2) == [1] and ship.stack(2) is none
  expect ship.is_idle() and yard.is_idle()
  expect ship.reading(Topic { end: End { position: 0, place: 0 }, partner: 2 })
    == reading_of(0, 0, 2, :contents([0, 1]))
}

test "an unrelated move overtakes one that waits, but a move on the same stack doesn't" {
  var ship = Partition(two_nodes, 0), progress = Progress {}
  ship.admit(move_of(1, 0, 2, [0, 1]), 0, edit progress)
  ship.admit(move_of(0, 0, 3, [0, 1]), 0, edit progress)
  ship.admit(move_of(2, 1, 3, [2]), 0, edit progress)
  expect ship.missing().map(topic => ship.awaits(topic)) == [true, false, true]

  ship.receive(reading_of(1, 3, 0, :height(0)), 0, edit progress)
  ship.receive(reading_of(2, 3, 1, :height(0)), 0, edit progress)
  expect ship.verdicts.keys() == [2]
  expect ship.reading(Topic { end: End { position: 1, place: 0 }, partner: 3 }) is none

  ship.receive(reading_of(0, 2, 0, :height(0)), 0, edit progress)
  expect ship.verdicts == Map.of_pairs([(0, :accepted), (1, :stale), (2, :accepted)])
  expect ship.stack(0) == [0] and ship.stack(1) == []
}

test "a move to the same stack is decided once, with no help" {
  var ship = Partition(two_nodes, 0), progress = Progress {}
  ship.admit(move_of(2, 1, 1, [2]), 0, edit progress)
  expect progress.decisions.map(decision => decision.verdict) == [:already_there]
}

test "a stack asks again for a reading from its own node, in case that message was lost" {
  var ship = Partition(two_nodes, 0), progress = Progress {}
  ship.admit(move_of(1, 0, 1, [0, 1]), 0, edit progress)
  topic = Topic { end: End { position: 0, place: 1 }, partner: 0 }
  expect ship.missing() == [topic] and ship.awaits(topic)

  ship.receive(reading_of(0, 1, 0, :height(1)), 0, edit progress)
  expect ship.is_idle() and ship.stack(0) == [0] and ship.stack(1) == [2, 1]
}

test "each stack gives its own receipt, once it has decided" {
  var ship = Partition(two_nodes, 0), progress = Progress {}
  source = End { position: 0, place: 0 }
  target = End { position: 0, place: 1 }
  expect ship.receipt(target) is none

  ship.admit(move_of(1, 0, 1, [0, 1]), 0, edit progress)
  expect ship.receipt(target) == Receipt { end: target, verdict: :accepted }
  expect ship.receipt(source) is none

  ship.receive(reading_of(0, 1, 0, :height(1)), 0, edit progress)
  ship.admit(move_of(0, 0, 2, [0]), 0, edit progress)
  expect ship.receipt(source) == Receipt { end: source, verdict: :accepted }
}

const due_by_50 = Move {
  order: Order { request: 0, container: 1, to: 2, deadline: 50 },
  from: 0,
  predicted: [0, 1],
}

test "both stacks go by when the later one reached the move, however long the readings take" {
  var ship = Partition(two_nodes, 0), yard = Partition(two_nodes, 1)
  var from_ship = Progress {}, from_yard = Progress {}
  (ship_at, yard_at) = (each(10, 50, 51), each(10, 50, 51))
  ship.admit(due_by_50, ship_at, edit from_ship)
  yard.admit(due_by_50, yard_at, edit from_yard)
  yard.receive(from_ship.readings[0], max(ship_at, yard_at), edit from_yard)
  ship.receive(from_yard.readings[0], 900, edit from_ship)
  if ship_at == 51 or yard_at == 51 {
    expect ship.verdicts.get(0) == :too_late and ship.stack(0) == [0, 1] and yard.stack(2) == []
  } else {
    expect ship.verdicts.get(0) == :accepted and ship.stack(0) == [0] and yard.stack(2) == [1]
  }

  expect yard.verdicts == ship.verdicts
}

test "a move that's agreed in time is too late if the one ahead of it holds it up" {
  var ship = Partition(two_nodes, 0), progress = Progress {}
  ship.admit(move_of(0, 0, 3, [0, 1]), 10, edit progress)
  ship.admit(due_by_50, 10, edit progress)
  ship.receive(reading_of(1, 2, 0, :height(0), at: 10), 15, edit progress)
  ship.receive(reading_of(0, 3, 0, :height(0), at: 10), 51, edit progress)
  expect ship.verdicts == Map.of_pairs([(0, :buried), (1, :too_late)])

  // Nothing is kept for the move that has no deadline.
  expect ship.stamps == Map.of_pairs([(End { position: 1, place: 0 }, 51)])
}
