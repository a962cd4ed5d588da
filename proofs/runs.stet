// Lemmas about joined runs.
part of runs

// A set of numbers has only one joined list of runs.
pub proof fn joined_is_unique(a: [Run], b: [Run]) {
  require is_joined(a), is_joined(b)
  require every at: Int { covers(a, at) == covers(b, at) }
  claim a == b

  prove every run in a { b.has(run) } by { has_same_run(a, b, run) }
  prove every run in b { a.has(run) } by { has_same_run(b, a, run) }
}

proof fn has_same_run(a: [Run], b: [Run], run: Run) {
  require is_joined(a), is_joined(b), a.has(run)
  require every at: Int { covers(a, at) == covers(b, at) }
  claim b.has(run)

  has_gaps_around(a, run)
  prove covers(a, run.start)
  if b.first_where(other => other.start <= run.start < other.end) is some(other) {
    has_gaps_around(b, other)
  }
}

pub proof fn has_gaps_around(runs: [Run], run: Run) {
  require is_joined(runs), runs.has(run)
  claim not covers(runs, run.start - 1) and not covers(runs, run.end)
}

pub proof fn one_run_covers(runs: [Run], part: Run) {
  require is_joined(runs), every at in part.start..part.end { covers(runs, at) }
  claim any run in runs { run.start <= part.start and part.end <= run.end }

  if runs.first_where(run => run.start <= part.start < run.end) is some(run) {
    has_gaps_around(runs, run)
  }
}
