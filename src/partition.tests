import ./terminal { Container, Order, Site }

// Node 0 has places 0 and 1, and node 1 has places 2 and 3.
const two_nodes = Layout {
  node_count: 2,
  sites: [
    Site { owner: 0, limit: 2, start: [0, 1] },
    Site { owner: 0, limit: 2, start: [2] },
    Site { owner: 1, limit: 1, start: [] },
    Site { owner: 1, limit: 2, start: [] },
  ],
}

fn move_of(container: Container, from: Place, to: Place, predicted: [Container]) -> Move {
  Move { order: Order { request: 0, container, to }, from, predicted }
}

fn reading_of(position: Position, place: Place, partner: Place, view: View) -> Reading {
  Reading { topic: Topic { position, place, partner }, view }
}

test "two nodes swap readings, and each does its half" {
  var ship = Partition(two_nodes, 0), yard = Partition(two_nodes, 1)
  var from_ship = Progress {}, from_yard = Progress {}
  ship.admit(move_of(1, 0, 2, [0, 1]), edit from_ship)
  expect from_ship == Progress { readings: [reading_of(0, 0, 2, :contents([0, 1]))] }
  expect ship.missing(1) == [Topic { position: 0, place: 2, partner: 0 }]

  // The yard gets the ship's reading before it has the move.
  yard.receive(from_ship.readings[0], edit from_yard)
  yard.admit(move_of(1, 0, 2, [0, 1]), edit from_yard)
  expect yard.verdicts.get(0) == :accepted and not ship.is_idle()

  for _ in 0..2 { ship.receive(from_yard.readings[0], edit from_ship) }
  expect from_ship.decisions.map(decision => decision.verdict) == [:accepted]
  expect ship.stack(0) == [0] and yard.stack(2) == [1] and ship.stack(2) is none
  expect ship.is_idle() and yard.is_idle()
  expect ship.reading(Topic { position: 0, place: 0, partner: 2 })
    == reading_of(0, 0, 2, :contents([0, 1]))
}

test "an unrelated move overtakes one that waits, but a move on the same stack doesn't" {
  var ship = Partition(two_nodes, 0), progress = Progress {}
  ship.admit(move_of(1, 0, 2, [0, 1]), edit progress)
  ship.admit(move_of(0, 0, 3, [0, 1]), edit progress)
  ship.admit(move_of(2, 1, 3, [2]), edit progress)
  expect ship.missing(1).size == 2 and ship.missing(3).size == 3

  ship.receive(reading_of(1, 3, 0, :height(0)), edit progress)
  ship.receive(reading_of(2, 3, 1, :height(0)), edit progress)
  expect ship.verdicts.keys() == [2]
  expect ship.reading(Topic { position: 1, place: 0, partner: 3 }) is none

  ship.receive(reading_of(0, 2, 0, :height(0)), edit progress)
  expect ship.verdicts == Map.of_pairs([(0, :accepted), (1, :stale), (2, :accepted)])
  expect ship.stack(0) == [0] and ship.stack(1) == []
}

test "a move to the same stack is decided once, with no help" {
  var ship = Partition(two_nodes, 0), progress = Progress {}
  ship.admit(move_of(2, 1, 1, [2]), edit progress)
  expect progress.decisions.map(decision => decision.verdict) == [:already_there]
}

test "a stack asks again for a reading from its own node, in case that message was lost" {
  var ship = Partition(two_nodes, 0), progress = Progress {}
  ship.admit(move_of(1, 0, 1, [0, 1]), edit progress)
  expect ship.missing(1) == [Topic { position: 0, place: 1, partner: 0 }]

  ship.receive(reading_of(0, 1, 0, :height(1)), edit progress)
  expect ship.is_idle() and ship.stack(0) == [0] and ship.stack(1) == [2, 1]
}

test "each stack gives its own receipt, once it has decided" {
  var ship = Partition(two_nodes, 0), progress = Progress {}
  source = End { position: 0, place: 0 }
  target = End { position: 0, place: 1 }
  expect ship.receipt(target) is none

  ship.admit(move_of(1, 0, 1, [0, 1]), edit progress)
  expect ship.receipt(target) == Receipt { end: target, verdict: :accepted }
  expect ship.receipt(source) is none

  ship.receive(reading_of(0, 1, 0, :height(1)), edit progress)
  ship.admit(move_of(0, 0, 2, [0]), edit progress)
  expect ship.receipt(source) == Receipt { end: source, verdict: :accepted }
}
