// Why the dates that are found keep a span under the date that it starts on.
part of changes

proof fn night_is_told(
  found: [Exception],
  week: Week,
  exceptions: [Exception],
  open: Timeline,
  to_tell: Timeline,
  days: [Int],
  start: Int,
  end: Int,
) {
  require Int.min_value() <= start, end <= Int.max_value()
  require are_enough(days, open, week, exceptions), is_part(to_tell, open, days)
  require is_telling(found, week, open, to_tell, days)
  require has_night(week, exceptions, start, end)
  claim tells_night(found, week, start, end)

  day = day_of_minute(start)
  meaning.night_belongs_to_first_day(start, end, at => is_open(week, exceptions, at))
  if days.has(day) {
    night_is_a_run(week, exceptions, open, to_tell, days, start, end)
  }

  if found.first_where(change => day_of_date(change.date) == day) is some(change) {
    prove to_tell.is_told_on(day, start)

    time.epoch_day_round_trip(change.date)
    meaning.stretch_is_one_span(change.spans, day, start, end)
  } else {
    prove keeps_usual_hours(week, day, at => is_open(week, exceptions, at))
    meaning.only_a_night_crosses(start, end, at => week.has(at))
  }
}

proof fn night_is_a_run(
  week: Week,
  exceptions: [Exception],
  open: Timeline,
  to_tell: Timeline,
  days: [Int],
  start: Int,
  end: Int,
) {
  spec day = day_of_minute(start)

  require Int.min_value() <= start, end <= Int.max_value()
  require are_enough(days, open, week, exceptions), is_part(to_tell, open, days)
  require has_night(week, exceptions, start, end), days.has(day)

  claim meaning.is_stretch(start, end, at => to_tell.is_told_on(day, at))

  only_open_minutes_are_told(week, exceptions, open, to_tell, days, start - 1)
  runs.one_run_covers(to_tell.runs, Run { start, end })
}

proof fn only_open_minutes_are_told(
  week: Week,
  exceptions: [Exception],
  open: Timeline,
  to_tell: Timeline,
  days: [Int],
  minute: Int,
) {
  require are_enough(days, open, week, exceptions), is_part(to_tell, open, days)
  claim if to_tell.has(minute) { is_open(week, exceptions, minute) }
}

proof fn filling_keeps_night(
  filled: [Exception],
  week: Week,
  found: [Exception],
  start: Int,
  end: Int,
) {
  require only_adds_usual_hours(filled, week, found), tells_night(found, week, start, end)
  claim tells_night(filled, week, start, end)

  day = day_of_minute(start)
  if is_replaced(found, day) { return }
  if filled.first_where(each => day_of_date(each.date) == day) is some(added) {
    prove has_usual_hours(week, added)
    meaning.stretch_is_one_span(added.spans, day, start, end)
  }
}

// Each span of more than 24 hours is one whole run.
spec fn has_whole_runs(change: Exception, to_tell: Timeline) -> Bool {
  midnight = day_of_date(change.date) * minutes_per_day
  every span in change.spans {
    span.end - span.start <= minutes_per_day or any run in to_tell.runs {
      run.start == midnight + span.start and run.end == midnight + span.end and not is_whole(run)
    }
  }
}

spec fn run_keeps_its_start(run: Run, week: Week, exceptions: [Exception]) -> Bool {
  run.end - run.start <= minutes_per_day
    or is_whole(run)
    or not is_open(week, exceptions, run.start - 1)
    or (run.start % minutes_per_day == 0
      and every at in run.start - minutes_per_day..run.start { is_open(week, exceptions, at) })
}

proof fn long_spans_are_runs(
  found: [Exception],
  week: Week,
  exceptions: [Exception],
  to_tell: Timeline,
) {
  require every change in found { has_whole_runs(change, to_tell) }
  require every run in to_tell.runs { run_keeps_its_start(run, week, exceptions) }
  claim keep_their_starts(found, week, exceptions)
}

proof fn long_run_keeps_its_start(
  run: Run,
  week: Week,
  exceptions: [Exception],
  open: Timeline,
  changed: [Int],
  changed_minutes: Timeline,
  evenings: [Int],
  days: [Int],
  to_tell: Timeline,
) {
  require every day in changed { is_right_on(open, week, exceptions, day - 1) }
  require is_part(changed_minutes, open, changed), is_part(to_tell, open, days)
  require are_evenings(evenings, open, changed_minutes.runs)
  require every day: Int { days.has(day) == (changed.has(day) or evenings.has(day)) }
  require to_tell.runs.has(run)
  require are_enough(days, open, week, exceptions)
  claim run_keeps_its_start(run, week, exceptions)

  if run.end - run.start <= minutes_per_day or is_whole(run) { return }
  if not is_open(week, exceptions, run.start - 1) { return }

  day = day_of_minute(run.start)
  run_starts_on_its_day(to_tell, open, days, run)
  prove is_right_on(open, week, exceptions, day)
  prove run.start == day * minutes_per_day

  // Its first day is open throughout, so that day is told for a change and not for its evening.
  prove every minute in run.start..run.start + minutes_per_day {
    to_tell.has(minute) and open.has(minute)
  }

  prove every minute in run.start..run.start + minutes_per_day { open.belongs_to(day, minute) }
  prove not has_evening(open, day)
  prove changed.has(day)
  evening_would_be_told(run, open, changed, changed_minutes, evenings, days, to_tell)
}

proof fn evening_would_be_told(
  run: Run,
  open: Timeline,
  changed: [Int],
  changed_minutes: Timeline,
  evenings: [Int],
  days: [Int],
  to_tell: Timeline,
) {
  spec day = day_of_minute(run.start)

  require is_part(changed_minutes, open, changed), is_part(to_tell, open, days)
  require are_evenings(evenings, open, changed_minutes.runs)
  require every each: Int { days.has(each) == (changed.has(each) or evenings.has(each)) }
  require to_tell.runs.has(run), run.end - run.start > minutes_per_day, not is_whole(run)
  require run.start == day * minutes_per_day, changed.has(day), open.belongs_to(day, run.start)

  claim if has_evening(open, day - 1) { evenings.has(day - 1) }

  timeline.run_is_stretch(to_tell, run)
  prove changed_minutes.has(run.start)
  if changed_minutes.runs.first_where(first => first.start <= run.start < first.end)
      is some(first) {
    if first.end < run.end {
      meaning.owner_only_changes_at_midnight(first.end, at => open.has(at))
    }
  }
}
