// Sets of whole numbers, kept as runs. The numbers are minutes or days, counted from any origin.

// The numbers from `start` up to, but not including, `end`.
pub data Run { start: Int, end: Int } where start < end

pub spec fn covers(runs: [Run], at: Int) -> Bool {
  any run in runs { run.start <= at < run.end }
}

// The runs are in order, and there's a gap between any two of them.
pub spec fn is_joined(runs: [Run]) -> Bool {
  every j in 0..runs.size {
    every i in 0..j { runs[i].end < runs[j].start }
  }
}

// Sorts the runs, and makes one run of any that touch or overlap.
pub fn join(runs: [Run]) -> List<Run> {
  claim is_joined(result)
  claim every at: Int { covers(result, at) == covers(runs, at) }

  var sorted = copy runs
  sorted.sort_by_int(run => run.start)

  var joined = List<Run>()
  for i, run in sorted {
    invariant is_joined(joined)
    invariant every done in joined {
      every j in i..sorted.size { done.start <= sorted[j].start }
    }

    invariant every at: Int { covers(joined, at) == covers(sorted[..i], at) }

    if joined.last() is some(last) and run.start <= last.end {
      joined[joined.size - 1] = Run { start: last.start, end: max(last.end, run.end) }
    } else {
      joined.push(run)
    }
  }

  joined
}

// A set of numbers has only one joined list of runs.
pub proof fn joined_is_unique(a: [Run], b: [Run]) {
  require is_joined(a), is_joined(b)
  require every at: Int { covers(a, at) == covers(b, at) }
  claim a == b

  prove every run in a { b.has(run) } by { has_same_run(a, b, run) }
  prove every run in b { a.has(run) } by { has_same_run(b, a, run) }

  same_members_sorted(a, b, (x, y) => x.start < y.start)
}

proof fn has_same_run(a: [Run], b: [Run], run: Run) {
  require is_joined(a), is_joined(b), a.has(run)
  require every at: Int { covers(a, at) == covers(b, at) }
  claim b.has(run)

  has_gaps_around(a, run)
  prove covers(a, run.start)
  if b.first_where(other => other.start <= run.start < other.end) is some(other) {
    has_gaps_around(b, other)
    prove if other.start < run.start { covers(b, run.start - 1) }
    prove if other.end < run.end { covers(a, other.end) }
    prove if run.end < other.end { covers(b, run.end) }
    prove other == run
  }
}

pub proof fn has_gaps_around(runs: [Run], run: Run) {
  require is_joined(runs), runs.has(run)
  claim not covers(runs, run.start - 1) and not covers(runs, run.end)
}
