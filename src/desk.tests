import ./terminal { End, Verdict }

fn attempt(number: Size) -> Move {
  Move {
    order: Order { request: 4, attempt: number, container: 0, to: 1, deadline: 50 },
    from: 0,
    predicted: [0],
  }
}

fn decision_on(number: Size, verdict: Verdict) -> Decision {
  Decision { end: End { position: 0, place: 1 }, move: attempt(number), verdict }
}

test "a stale move is resubmitted once, and any other verdict ends the request" {
  var desk = Desk {}
  desk.open(attempt(1).order)
  expect desk.adopt(attempt(1)) and not desk.adopt(attempt(1)) and desk.searches() == []

  expect desk.conclude(decision_on(1, :stale)) == attempt(2).order
  expect desk.conclude(decision_on(1, :stale)) is none
  expect not desk.adopt(attempt(1)) and desk.adopt(attempt(2))

  expect desk.conclude(decision_on(2, each(:accepted, :too_late, :already_there, :buried, :full)))
    is none
  expect desk.is_idle() and not desk.adopt(attempt(2))
}

test "a replay doesn't resubmit what was resubmitted before the crash" {
  var desk = Desk.recover([attempt(1).order], [[attempt(1)], [], [attempt(2)]])
  expect desk.searches() == [] and desk.conclude(decision_on(1, :stale)) is none
  expect desk.conclude(decision_on(2, :stale)) == attempt(3).order
}

test "a request that hadn't been proposed is searched for again" {
  expect Desk.recover([attempt(1).order], [[]]).searches() == [attempt(1).order]
}
