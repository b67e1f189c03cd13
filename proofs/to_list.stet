// Lemmas on the values that `to_list` sets aside on its way down.

part of stackforest

// Whether each run is in the values, and was met after no more singles than the next one was.
spec fn are_runs_within(runs: [Run], single_count: Int, value_count: Int) -> Bool {
  decreases runs.size

  run = runs.last() else return true
  run.start <= run.end <= value_count
    and run.singles_above <= single_count
    and are_runs_within(runs[..runs.size - 1], run.singles_above, value_count)
}

// The values that a copy has passed on its way down, from the lowest up.
spec fn set_aside<T: Exact>(values: [T], singles: [T], runs: [Run]) -> [T] {
  require are_runs_within(runs, singles.size, values.size)
  decreases runs.size

  run = runs.last() else return singles.reversed()
  singles[run.singles_above..].reversed()
    + values[run.start..run.end]
    + set_aside(values, singles[..run.singles_above], runs[..runs.size - 1])
}

proof fn one_more_single<T: Exact>(values: [T], singles: [T], runs: [Run], single: T) {
  require are_runs_within(runs, singles.size, values.size)
  claim are_runs_within(runs, singles.size + 1, values.size)
  claim identical(
    set_aside(values, singles + [single], runs),
    [single] + set_aside(values, singles, runs),
  )
}

proof fn one_more_run<T: Exact>(values: [T], singles: [T], runs: [Run], run: Run) {
  require are_runs_within(runs, singles.size, values.size)
  require run.start <= run.end <= values.size, run.singles_above == singles.size
  claim are_runs_within(runs + [run], singles.size, values.size)
  claim identical(
    set_aside(values, singles, runs + [run]),
    values[run.start..run.end] + set_aside(values, singles, runs),
  )
}
