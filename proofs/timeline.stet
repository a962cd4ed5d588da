// Lemmas about a timeline's runs.
part of timeline

pub proof fn run_is_stretch(line: Timeline, run: Run) {
  require line.runs.has(run)
  claim is_stretch(run.start, run.end, at => line.has(at))
}

pub proof fn owner_in_run(line: Timeline, run: Run, minute: Int) {
  require line.runs.has(run), run.start <= minute < run.end
  claim meaning.owner(minute, at => line.has(at))
    == day_of_minute(if run.end - run.start > minutes_per_day { minute } else { run.start })

  run_is_stretch(line, run)
}

pub proof fn stretches_are_runs(line: Timeline) {
  claim every start: Int {
    every end: Int {
      if is_stretch(start, end, at => line.has(at)) {
        any run in line.runs { run.start == start and run.end == end }
      }
    }
  } by {
    if line.runs.first_where(run => run.start <= start < run.end) is some(run) {
      run_is_stretch(line, run)
    }
  }
}
