// Random scenarios, the text that a user would write for them, and conditions to run them in.
import random
import ./jobs { Job, JobId }
import ./model
import ./scenario { Scenario }
import ./simulation { Conditions, Crash, Request, Script }
import ./terminal { Layout, Order }

// Its times are close together and in no order, so they tie, and outages overlap.
pub fn random_scenario(
  edit rng: random.Rng,
  has_jobs: Bool = false,
  has_deadlines: Bool = false,
) -> Scenario {
  var layout = model.random_layout(edit rng), container_count = 0

  // A scenario lists its stacks node by node, and numbers its containers as they appear.
  layout.sites.sort_by(site => site.owner)
  for edit site in layout.sites {
    site.start = List.filled_by(site.start.size, at => Size(container_count + at))
    container_count += site.start.size
  }

  var requests = List<Request>(), jobs = List<Job>()
  for _ in 0..rng.below(12) {
    if has_jobs and rng.below(3) > 0 {
      add_job(edit rng, layout, edit requests, edit jobs)
    } else {
      requests.push(Request {
        at: 10 * rng.below(20),
        order: model.random_order(edit rng, layout, requests.size),
      })
    }
  }

  for edit request in requests {
    if has_deadlines and rng.below(3) > 0 { request.order.deadline = request.at + rng.below(300) }
  }

  crashes = List.filled_by(rng.below(4), _ => {
    Crash { at: 10 * rng.below(25), node: rng.below(layout.node_count), outage: 10 * rng.below(8) }
  })

  Scenario {
    nodes: List.filled_by(layout.node_count, node => "n{node}"),
    places: List.filled_by(layout.sites.size, place => "s{place}"),
    containers: List.filled_by(container_count, container => "c{container}"),
    script: Script { layout, requests, crashes },
    jobs,
  }
}

fn add_job(
  edit rng: random.Rng,
  layout: Layout,
  edit requests: List<Request>,
  edit jobs: List<Job>,
) {
  at = 10 * rng.below(20)
  first = requests.size
  earlier = List.filled_by(rng.below(min(jobs.size, 2) + 1), _ => JobId(rng.below(jobs.size)))
  var after = earlier.map(job => jobs[Int(job)].last)
  for _ in 0..=rng.below(4) {
    order = Order { ..model.random_order(edit rng, layout, requests.size), after }
    after = [order.request]
    requests.push(Request { at, order })
  }

  jobs.push(Job { name: "j{jobs.size}", after: earlier, first, last: requests.size - 1 })
}

pub fn text_of(given: Scenario) -> Text {
  var text = ""
  for node, name in given.nodes {
    text.add("node {name}\n")
    for place, site in given.script.layout.sites {
      if site.owner != node { continue }
      contents = site.start.map(container => given.containers[container]).join(" ")
      text.add("stack {given.places[place]} max {site.limit}")
      text.add(if contents == "" { "\n" } else { " holds {contents}\n" })
    }
  }

  for Request { at, order } in given.script.requests {
    match given.jobs.first_where(job => job.first <= order.request <= job.last) {
      none => text.add("at {at} ")
      some(job) => if order.request == job.first {
        names = job.after.map(other => given.jobs[Int(other)].name).join(" ")
        text.add("at {at} job {job.name}")
        text.add(if names == "" { "\n" } else { " after {names}\n" })
      }
    }

    text.add("move {given.containers[order.container]} to {given.places[order.to]}")
    text.add(if order.deadline is some(deadline) { " by {deadline}\n" } else { "\n" })
  }

  for Crash { at, node, outage } in given.script.crashes {
    text.add("at {at} crash {given.nodes[node]} for {outage}\n")
  }

  text
}

pub fn random_conditions(edit rng: random.Rng, seed: Int) -> Conditions {
  Conditions {
    seed,
    max_delay: 1 + rng.below(20),
    loss: 10 * fault_level(edit rng),
    repeats: 10 * fault_level(edit rng),
    random_crashes: u16(fault_level(edit rng)),
  }
}

// A third of the runs are free of each kind of fault, and the others have from 1 to 6 units of it.
fn fault_level(edit rng: random.Rng) -> Int {
  if rng.below(3) == 0 { 0 } else { 1 + rng.below(6) }
}
