import ./terminal { Verdict }

fn step_of(request: RequestId, after: [RequestId]) -> Order {
  Order { request, container: 0, to: 1, after }
}

fn move_of(request: RequestId, from: Place = 0) -> Move {
  Move { order: step_of(request, []), from, predicted: [0] }
}

fn ends_of(position: Position) -> List<End> {
  [End { position, place: 0 }, End { position, place: 1 }]
}

// Gives it both of a move's receipts. The first releases nothing, however often it comes.
fn Waitlist.hear(edit self, position: Position, verdict: Verdict) -> List<Order> {
  ends = ends_of(position)
  for _ in 0..2 { expect @receive(Receipt { end: ends[0], verdict }) == [] }
  @receive(Receipt { end: ends[1], verdict })
}

test "a step asks nothing until the move before it is agreed, and then needs both its stacks" {
  var waitlist = Waitlist {}, wanted = List<End>()
  waitlist.add(step_of(5, [4]), [], edit wanted)
  waitlist.catch_up([move_of(3)], edit wanted)
  expect wanted == [] and waitlist.is_idle()

  waitlist.catch_up([move_of(3), move_of(4)], edit wanted)
  expect wanted == ends_of(1) and waitlist.missing() == wanted and not waitlist.is_idle()
  expect waitlist.hear(1, each(:accepted, :already_there)) == [step_of(5, [4])]
  expect waitlist.hear(1, :accepted) == [] and waitlist.is_idle() and waitlist.orders() == []
}

test "a step waits through a stale move, and for good after a rejected one" {
  var waitlist = Waitlist {}, wanted = List<End>()
  waitlist.add(step_of(5, [4]), [move_of(4)], edit wanted)
  expect waitlist.hear(0, :stale) == []

  waitlist.catch_up([move_of(4), move_of(4)], edit wanted)
  expect waitlist.missing() == ends_of(1)
    and waitlist.hear(1, each(:too_late, :buried, :full)) == []
  expect waitlist.is_idle() and waitlist.orders() == [step_of(5, [4])]
}

test "steps that come late ask only about the last try, and only once" {
  var waitlist = Waitlist {}, wanted = List<End>()
  agreed = [move_of(4), move_of(4)]
  waitlist.add(step_of(6, [4]), agreed, edit wanted)
  waitlist.add(step_of(5, [4]), agreed, edit wanted)
  expect wanted == ends_of(1)
  expect waitlist.hear(1, :accepted) == [step_of(5, [4]), step_of(6, [4])]
}

test "a step needs all that it's after, in any order, and a repeat is harmless" {
  var waitlist = Waitlist {}, wanted = List<End>()
  first = each(0..2)
  waitlist.add(step_of(5, [3, 4, 3]), [move_of(3), move_of(4)], edit wanted)
  expect waitlist.hear(first, :accepted) == []
  expect waitlist.hear(1 - first, :accepted) == [step_of(5, [3, 4, 3])]
}

test "a move with only one stack has only one receipt" {
  var waitlist = Waitlist {}, wanted = List<End>()
  waitlist.add(step_of(5, [4]), [move_of(4, from: 1)], edit wanted)
  expect wanted == [End { position: 0, place: 1 }]
  expect waitlist.receive(Receipt { end: wanted[0], verdict: :already_there }) == [step_of(5, [4])]
}
