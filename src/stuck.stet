// When a node counts as stuck, and how long it then waits between retries.

// What a node has left to do.
pub type Work =
  | idle
  | receipts  // All that it lacks is receipts for its waiting steps.
  | moves     // It has a request to see through, a batch to agree or a move to decide.

// What its next retry is for. A node that has been promised all that it lacks has work, but no
// questions.
pub type Retry =
  | nothing
  | reminders  // Only its peers may lack something: a promised answer, or the news of a restart.
  | questions

// What the rule looks at in a node, before and after each event.
pub data Status {
  work: Work,
  retry: Retry,
  batches: Size,
  waiting_steps: Size,
  restarts_heard: Size,
}

// Whether an event ends the time that a node has been stuck for.
pub fn is_progress(before: Status, after: Status, has_decided: Bool, has_restarted: Bool) -> Bool {
  if has_decided or after.batches > before.batches { return true }
  if after.waiting_steps < before.waiting_steps { return true }

  // The node that's back may be all that this one was stuck for.
  if has_restarted or after.restarts_heard > before.restarts_heard { return true }

  // Time that was spent on reminders or on receipts mustn't slow the retries of other work.
  (before.retry != :questions and after.retry == :questions)
    or (before.work == :receipts and after.work != :receipts)
}

const longest_retry_wait = 3_600_000
const stuck_time_per_wait = 8  // A wait is an eighth of the time that the node has been stuck for.

// A node waits for more than a round trip, and longer once it has been stuck for a while.
pub fn retry_wait(stuck_for: Int, max_delay: Int) -> Int {
  round_trip = 2 * max_delay
  max(round_trip + 1, min(stuck_for / stuck_time_per_wait, longest_retry_wait))
}
