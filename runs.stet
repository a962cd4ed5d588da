// Sets of whole numbers, kept as runs. The numbers are minutes or days, counted from any origin.
part proofs/runs

// The numbers from `start` up to, but not including, `end`.
pub data Run { start: Int, end: Int } where start < end

pub spec fn covers(runs: [Run], at: Int) -> Bool {
  any run in runs { run.start <= at < run.end }
}

// The runs are in order, and there's a gap between any two of them.
pub spec fn is_joined(runs: [Run]) -> Bool {
  every j in 0..runs.size {
    every i in 0..j { runs[i].end < runs[j].start }
  }
}

// Sorts the runs, and makes one run of any that touch or overlap.
pub fn join(runs: [Run]) -> List<Run> {
  claim is_joined(result)
  claim every at: Int { covers(result, at) == covers(runs, at) }

  var sorted = copy runs
  sorted.sort_by_int(run => run.start)

  var joined = List<Run>()
  for i, run in sorted {
    invariant every done in joined {
      every j in i..sorted.size { done.start <= sorted[j].start }
    }

    invariant every at: Int { covers(joined, at) == covers(sorted[..i], at) }

    if joined.last() is some(last) and run.start <= last.end {
      joined[joined.size - 1] = Run { start: last.start, end: max(last.end, run.end) }
    } else {
      joined.push(run)
    }
  }

  joined
}
