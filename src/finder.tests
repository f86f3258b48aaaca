import ./terminal { Site }

test "a container's last arrival counts, in whatever order the stacks replay" {
  ship = Layout { node_count: 1, sites: [Site { owner: 0, limit: 2, start: [0, 1] }] }
  var arrivals = Arrivals.at_start(ship, 0)
  arrivals.note(1, 9, 5)
  arrivals.note(1, 3, 6)
  expect arrivals.latest.get(1) == (9, 5) and arrivals.latest.get(0) == (-1, 0)
}
