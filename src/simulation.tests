import ./model
import ./terminal { Site }

// Node 0 holds container 0, and each of the other two has an empty stack.
const three_nodes = Layout {
  node_count: 3,
  sites: [
    Site { owner: 0, limit: 1, start: [0] },
    Site { owner: 1, limit: 1, start: [] },
    Site { owner: 2, limit: 1, start: [] },
  ],
}

fn request_for(request: Size, to: Place, at: Millis) -> Request {
  Request { at, order: Order { request, container: 0, to } }
}

test "every run ends, and ends as the serial run does" (
  seed: Int,
  loss: Percent,
  repeats: Percent,
) {
  var rng = random.new(seed)
  layout = model.random_layout(edit rng)
  orders = List.filled_by(rng.below(12), request => model.random_order(edit rng, layout, request))
  script = Script { layout, requests: orders.map(order => Request { at: rng.below(300), order }) }

  conditions = Conditions {
    seed,
    max_delay: 1 + rng.below(20),
    loss,
    repeats,
    random_crashes: u16(rng.below(6)),
  }

  model.check_outcome(layout, orders, run(script, conditions).outcome)
}

test "a move gets through the worst network" {
  script = Script { layout: three_nodes, requests: [request_for(0, 1, 0)] }
  done = run(script, Conditions { loss: each(0, 99), repeats: each(0, 99) })
  expect done.outcome.stacks == [[], [0], []]
}

test "of two moves that race for a container, the second is resubmitted" {
  script = Script { layout: three_nodes, requests: [request_for(0, 1, 0), request_for(1, 2, 0)] }
  done = run(script, Conditions { max_delay: 1 })
  expect done.outcome.verdicts == [:accepted, :stale, :accepted]
  expect done.outcome.stacks == [[], [], [0]]
}

test "a move waits out the longest outage of any node, even with a shorter one inside it" {
  node = each(0..3)
  script = Script {
    layout: three_nodes,
    requests: [request_for(0, 1, 5)],
    crashes: [Crash { at: 0, node, outage: 1_000_000_000_000 }, Crash { at: 1, node, outage: 1 }],
  }

  done = run(script, Conditions {})
  expect done.outcome.stacks == [[], [0], []] and done.counts.crashes == 1
  expect done.done_at[0] > 1_000_000_000_000
}

test "a seed repeats its run, and another seed doesn't" {
  script = Script { layout: three_nodes, requests: [request_for(0, 1, 0), request_for(1, 2, 9)] }
  rough = Conditions { loss: 20, repeats: 20, random_crashes: 3, is_traced: true }
  expect run(script, rough) == run(script, rough)
  expect run(script, rough).trace != run(script, Conditions { ..rough, seed: 2 }).trace
}
