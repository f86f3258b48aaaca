// Jobs: moves that run in the order they were planned. The nodes only see their steps, each of
// which is a request that's after some others.
part proofs/chains

import ./cluster { Outcome }
import ./simulation { Request, answers }
import ./terminal { Position, RequestId }

// A job's position in the scenario's list. It's distinct so that it can't be taken for a request's.
pub type JobId = distinct Int

// Its steps are the requests from `first` to `last`.
pub data Job { name: Text, after: List<JobId>, first: RequestId, last: RequestId }

pub fn Job.step_count(self) -> Int { @last - @first + 1 }

pub spec fn Job.has(self, request: Int) -> Bool { @first <= request <= @last }

// No step is agreed until every earlier step of its job, and of the jobs that it's after, has
// succeeded.
pub spec fn ran_in_order(jobs: [Job], outcome: Outcome) -> Bool {
  every job in jobs {
    every position, move in outcome.moves {
      if job.has(move.order.request) { is_clear(jobs, job, move.order.request, outcome, position) }
    }
  }
}

// Every request is accepted or rejected, unless it's a step whose job stopped before it or was
// skipped.
pub spec fn skipped_fairly(jobs: [Job], request_count: Int, outcome: Outcome) -> Bool {
  every request in 0..request_count {
    outcome.concludes(request) or any job in jobs {
      job.has(request) and not is_clear(jobs, job, request, outcome, outcome.moves.size)
    }
  }
}

// All that was planned to come before this step has succeeded within the first `count` moves.
spec fn is_clear(jobs: [Job], job: Job, step: Int, outcome: Outcome, count: Int) -> Bool {
  have_succeeded(job.first, step, outcome, count) and every number in job.after {
    jobs.get(Int(number)) is some(other)
      and have_succeeded(other.first, other.last + 1, outcome, count)
  }
}

spec fn have_succeeded(first: Int, end: Int, outcome: Outcome, count: Int) -> Bool {
  every step in first..end { outcome.has_succeeded(step, count) }
}

// The requests are linked as the jobs call for, and those outside any job are after nothing.
pub spec fn are_linked(jobs: [Job], requests: [Request]) -> Bool {
  (every job in jobs { job.is_linked(jobs, requests) })
    and only_steps_wait(jobs, requests, requests.size)
}

pub spec fn Job.is_linked(self, jobs: [Job], requests: [Request]) -> Bool {
  @first <= @last < requests.size
    and are_last_steps(requests[@first].order.after, @after, jobs)
    and is_chain(requests, @first, @last + 1)
    // So no jobs wait in a circle.
    and every step in requests[@first].order.after { step < @first }
}

pub spec fn are_last_steps(steps: [RequestId], numbers: [JobId], jobs: [Job]) -> Bool {
  steps.size == numbers.size
    and every at, number in numbers { jobs.get(Int(number))?.last == steps[at] }
}

// Each of these requests but the first is after just the one before.
pub spec fn is_chain(requests: [Request], first: Int, end: Int) -> Bool {
  every step in first + 1..end {
    requests.get(step) is some(request) and request.order.after is [earlier] and earlier == step - 1
  }
}

pub spec fn only_steps_wait(jobs: [Job], requests: [Request], count: Int) -> Bool {
  every number, request in requests {
    number >= count or request.order.after.is_empty() or any job in jobs { job.has(number) }
  }
}

pub type Ending =
  | done(last_move: Position)
  | stopped(rejected_move: Position)
  | skipped(after: JobId)

// `successes` counts its steps that succeeded.
pub data Result { successes: Size, ending: Ending }

// How each job ended.
pub fn results(jobs: [Job], outcome: Outcome) -> List<Result> {
  var last_moves = Map<RequestId, Position>(), found = List<Result>()
  for position, move in outcome.moves { last_moves[move.order.request] = position }
  for job in jobs {
    if job.after.first_where(other => found[Int(other)].ending is not :done(_)) is some(other) {
      found.push(Result { successes: 0, ending: :skipped(other) })
    } else {
      found.push(job.result_once_begun(outcome, last_moves))
    }
  }

  found
}

fn Job.result_once_begun(self, outcome: Outcome, last_moves: Map<RequestId, Position>) -> Result {
  for step in @first..@last + 1 {
    position = last_moves.get(step) else panic("a step is only skipped after one that failed")
    if not outcome.verdicts[position].is_success() {
      return Result { successes: step - @first, ending: :stopped(position) }
    }
  }

  Result { successes: @step_count(), ending: :done(last_moves[@last]) }
}

// A step's name, such as unload.2. A plain request has none.
pub fn step_name(jobs: [Job], request: RequestId) -> Text? {
  job = try jobs.get(jobs.partition_point(other => other.last < request))
  if job.first <= request { "{job.name}.{request - job.first + 1}" } else { none }
}
