// A move from place 0.
fn move_of(container: Container, to: Place, predicted: [Container]) -> Move {
  Move { order: Order { request: 0, container, to }, from: 0, predicted }
}

test "the top container goes to a stack that has room" {
  move = move_of(8, 1, [7, 8])
  var source: Stack = [7, 8], target: Stack = [9]
  expect judge(move, source, target.size, 2, 0) == :accepted
  carry_out(move, 0, edit source)
  carry_out(move, 1, edit target)
  expect source == [7] and target == [9, 8]
}

test "each reason to reject a move" {
  expect judge(move_of(7, 1, [7, 8]), [7, 8], 0, 2, 0) == :buried
  expect judge(move_of(8, 1, [7, 8]), [7, 8], 2, 2, 0) == :full
  expect judge(move_of(8, 1, [7, 8]), [7, 8], 0, 0, 0) == :full
  expect judge(move_of(7, 0, [7, 8]), [7, 8], 2, 2, 0) == :already_there
}

test "any change to the source makes a move stale, and comes before the other reasons" {
  source: Stack = each([], [7], [8], [6, 8], [8, 7], [7, 8, 9])
  expect judge(move_of(8, each(0, 1), [7, 8]), source, 0, each(0, 2), 0) == :stale
}

test "a move is in time up to its deadline, and after that it's too late before all else" {
  plain = move_of(each(7, 8), each(0, 1), [7, 8])
  deadline: Millis = each(0, 50, 1_000_000_000_000)
  move = Move { ..plain, order: Order { ..plain.order, deadline } }
  source: Stack = each([7, 8], [7])
  limit = each(0, 2)
  usual = judge(plain, source, 0, limit, Int.max_value())
  expect usual != :too_late and judge(move, source, 0, limit, deadline) == usual
  expect judge(move, source, 0, limit, deadline + 1) == :too_late
}
