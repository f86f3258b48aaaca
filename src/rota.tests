import ./terminal { End }

fn Rota.count_for(edit self, node: NodeId) -> Int { @round().count(((peer, _)) => peer == node) }

test "a silent peer is sent fewer and fewer questions, until it's heard from" {
  var rota = Rota()
  for position in 0..1000 { rota.add(7, :receipt(End { position, place: 0 }), 0) }
  counts = List.filled_by(2000, _ => rota.count_for(7))
  expect counts[..4] == [1000, 500, 250, 167] and counts.min() == 1

  rota.hear_from(8)
  expect rota.count_for(7) == 1

  rota.hear_from(7)
  expect rota.count_for(7) == 1000
}
