// Lemmas about a timeline's runs.
part of timeline

pub proof fn run_is_stretch(line: Timeline, run: Run) {
  require line.runs.has(run)
  claim is_stretch(run.start, run.end, at => line.has(at))
}

pub proof fn owner_in_run(line: Timeline, run: Run, minute: Int) {
  require line.runs.has(run), run.start <= minute < run.end
  claim meaning.owner(minute, at => line.has(at))
    == day_of_minute(if run.end - run.start > minutes_per_day { minute } else { run.start })

  run_is_stretch(line, run)
}
