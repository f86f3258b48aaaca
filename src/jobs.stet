// Jobs: moves that run in the order they were planned. The nodes only see their steps, each of
// which is a request that's after some others.

// Its steps are the requests from `first` to `last`. `after` has the numbers of earlier jobs.
pub data Job { name: Text, after: List<Size>, first: Size, last: Size }
