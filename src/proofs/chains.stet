// Why jobs run as they were planned, if each request waits for just those that it's after.
part of jobs

spec fn is_run_of(outcome: Outcome, requests: [Request]) -> Bool {
  answers(outcome, requests)
    and outcome.keeps_order()
    and every number, request in requests { request.order.request == number }
}

// If a step has succeeded, so have all those before it in its job.
proof fn success_reaches_back(
  outcome: Outcome,
  requests: [Request],
  first: Int,
  step: Int,
  count: Int,
) {
  require is_run_of(outcome, requests) and first <= step and is_chain(requests, first, step + 1)
  require outcome.has_succeeded(step, count)
  decreases step - first

  claim have_succeeded(first, step + 1, outcome, count)

  if step > first {
    success_reaches_back(outcome, requests, first, step - 1, count)
  }
}

proof fn step_was_clear(
  jobs: [Job],
  job: Job,
  outcome: Outcome,
  requests: [Request],
  position: Int,
) {
  require is_run_of(outcome, requests) and are_linked(jobs, requests) and jobs.has(job)
  require 0 <= position < outcome.moves.size and job.has(outcome.moves[position].order.request)

  spec step = outcome.moves[position].order.request
  claim is_clear(jobs, job, step, outcome, position)

  if step > job.first {
    success_reaches_back(outcome, requests, job.first, step - 1, position)
    prove outcome.has_succeeded(job.first, position)
  }

  // The job's first step was agreed no later, and that waited for the other jobs' last steps.
  spec awaited = requests[job.first].order.after

  prove every at in 0..job.after.size {
    have_succeeded(
      jobs[Int(job.after[at])].first,
      jobs[Int(job.after[at])].last + 1,
      outcome,
      position,
    )
  } by {
    success_reaches_back(outcome, requests, jobs[Int(job.after[at])].first, awaited[at], position)
  }
}

pub proof fn links_keep_the_plan(jobs: [Job], outcome: Outcome, requests: [Request]) {
  require is_run_of(outcome, requests) and are_linked(jobs, requests)

  claim ran_in_order(jobs, outcome) and skipped_fairly(jobs, requests.size, outcome)

  prove every job in jobs {
    every position in 0..outcome.moves.size {
      if job.has(outcome.moves[position].order.request) {
        is_clear(jobs, job, outcome.moves[position].order.request, outcome, position)
      }
    }
  } by {
    step_was_clear(jobs, job, outcome, requests, position)
  }
}
