// Jobs: moves that run in the order they were planned. The nodes only see their steps, each of
// which is a request that's after some others.
import ./cluster { Outcome }
import ./terminal { Position }

// Its steps are the requests from `first` to `last`. `after` has the numbers of earlier jobs.
pub data Job { name: Text, after: List<Size>, first: Size, last: Size }

pub fn Job.step_count(self) -> Int { @last - @first + 1 }

pub type Ending =
  | done(last_move: Position)
  | stopped(rejected_move: Position)
  | skipped(after: Size)

// `successes` counts its steps that succeeded.
pub data Result { successes: Size, ending: Ending }

// How each job ended.
pub fn results(jobs: [Job], outcome: Outcome) -> List<Result> {
  var last_moves = Map<Size, Position>(), found = List<Result>()
  for position, move in outcome.moves { last_moves[move.order.request] = position }
  for job in jobs {
    if job.after.first_where(other => found[other].ending is not :done(_)) is some(other) {
      found.push(Result { successes: 0, ending: :skipped(other) })
    } else {
      found.push(job.result_once_begun(outcome, last_moves))
    }
  }

  found
}

fn Job.result_once_begun(self, outcome: Outcome, last_moves: Map<Size, Position>) -> Result {
  for step in @first..@last + 1 {
    position = last_moves.get(step) else panic("a step is only skipped after one that failed")
    if not outcome.verdicts[position].is_success() {
      return Result { successes: step - @first, ending: :stopped(position) }
    }
  }

  Result { successes: @step_count(), ending: :done(last_moves[@last]) }
}

// A step's name, such as unload.2. A plain request has none.
pub fn step_name(jobs: [Job], request: Size) -> Text? {
  job = try jobs.get(jobs.partition_point(other => other.last < request))
  if job.first <= request { "{job.name}.{request - job.first + 1}" } else { none }
}
