// What each stage of `find` gives the next, and why that's enough.
part of changes

spec fn is_rising(days: [Int]) -> Bool {
  every j in 0..days.size {
    every i in 0..j { days[i] < days[j] }
  }
}

// The days include all whose minutes the exception can change, and one more on each side.
spec fn has_margins(days: Run, exception: Exception) -> Bool {
  day = day_of_date(exception.date)
  days.start < day and day + 2 < days.end and every span in exception.spans {
    day * minutes_per_day + span.end <= (days.end - 1) * minutes_per_day
  }
}

// The spans are within the day's usual hours.
spec fn are_usually_open(week: Week, day: Int, spans: [Span]) -> Bool {
  every span in spans {
    every minute in day * minutes_per_day + span.start..day * minutes_per_day + span.end {
      week.belongs_to(day, minute)
    }
  }
}

spec fn keeps_usual_hours(week: Week, day: Int, open: fn(Int) -> Bool) -> Bool {
  every minute in day * minutes_per_day..(day + 2) * minutes_per_day {
    if week.belongs_to(day, minute) { open(minute) }
  }
}

// The day's usual hours are all open, and no others belong to it.
spec fn is_as_usual(week: Week, day: Int, open: fn(Int) -> Bool) -> Bool {
  keeps_usual_hours(week, day, open)
    and every minute in day * minutes_per_day..(day + 2) * minutes_per_day {
      if meaning.belongs_to(day, minute, open) { week.belongs_to(day, minute) }
    }
}

spec fn is_falling(days: [Int]) -> Bool {
  every j in 0..days.size {
    every i in 0..j { days[i] > days[j] }
  }
}

spec fn are_near(nearby: [Run], exceptions: [Exception]) -> Bool {
  every exception in exceptions {
    any days in nearby { has_margins(days, exception) }
  }
}

// No span reaches further from the calendar than this, so these days' minutes fit in an Int.
spec fn are_in_reach(nearby: [Run]) -> Bool {
  every days in nearby { -10_000_000 < days.start and days.end < 10_000_000 }
}

// The days have dates, and so does the evening before them.
spec fn has_dates(days: Run) -> Bool {
  meaning.is_in_calendar(days.start - 1) and meaning.is_in_calendar(days.end - 1)
}

spec fn is_needed(nearby: [Run], day: Int) -> Bool {
  any days in nearby { days.start - 3 <= day <= days.end }
}

// The runs have the exceptions' minutes, and the usual ones of each day that's done and has none.
spec fn is_laid_out(
  open: [Run],
  week: Week,
  exceptions: [Exception],
  is_done: fn(Int) -> Bool,
) -> Bool {
  every minute: Int {
    runs.covers(open, minute)
      == (is_given(exceptions, minute)
        or (is_open(week, exceptions, minute)
          and is_done(meaning.owner(minute, at => week.has(at)))))
  }
}

spec fn is_right_near(open: Timeline, week: Week, exceptions: [Exception], nearby: [Run]) -> Bool {
  every days in nearby {
    every minute in (days.start - 2) * minutes_per_day..(days.end + 1) * minutes_per_day {
      open.has(minute) == is_open(week, exceptions, minute)
    }
  }
}

// The timeline can stand in for the schedule in any question about this day.
spec fn is_right_on(open: Timeline, week: Week, exceptions: [Exception], day: Int) -> Bool {
  every minute in day * minutes_per_day..(day + 2) * minutes_per_day {
    open.has(minute) == is_open(week, exceptions, minute)
      and open.belongs_to(day, minute)
        == meaning.belongs_to(day, minute, at => is_open(week, exceptions, at))
  }
}

spec fn is_changed(week: Week, exceptions: [Exception], day: Int) -> Bool {
  not is_as_usual(week, day, at => is_open(week, exceptions, at))
}

// Every day that's changed is among these, and the timeline is right on them all.
spec fn are_enough(days: [Int], open: Timeline, week: Week, exceptions: [Exception]) -> Bool {
  (every day in days { is_right_on(open, week, exceptions, day) })
    and every day: Int { days.has(day) or not is_changed(week, exceptions, day) }
}

// `part` has just the open minutes that belong to these days.
spec fn is_part(part: Timeline, open: Timeline, days: [Int]) -> Bool {
  every minute: Int {
    part.has(minute) == (open.has(minute) and days.has(meaning.owner(minute, at => open.has(at))))
  }
}

// What belongs to the day stops at just the midnight that ends it, and isn't the whole day.
spec fn has_evening(open: Timeline, day: Int) -> Bool {
  midnight = (day + 1) * minutes_per_day
  open.belongs_to(day, midnight - 1)
    and not open.belongs_to(day, midnight)
    and any minute in day * minutes_per_day..midnight { not open.belongs_to(day, minute) }
}

// The run goes on into the morning of a day that's told for its evening.
spec fn joins_an_evening(run: Run, evenings: [Int], open: Timeline) -> Bool {
  run.end % minutes_per_day == 0 and evenings.has(day_of_minute(run.end)) and open.has(run.end)
}

spec fn has_its_evening(run: Run, evenings: [Int], open: Timeline) -> Bool {
  day = day_of_minute(run.start) - 1
  ends_on_later_day = run.end - run.start > minutes_per_day and run.end % minutes_per_day != 0
  run.start % minutes_per_day != 0
    or evenings.has(day)
      == (has_evening(open, day) and (ends_on_later_day or joins_an_evening(run, evenings, open)))
}

// Each of the evenings comes just before a changed run, and each run that needs one has it.
spec fn are_evenings(evenings: [Int], open: Timeline, changed: [Run]) -> Bool {
  (every run in changed { has_its_evening(run, evenings, open) }) and every day in evenings {
    any run in changed { run.start == (day + 1) * minutes_per_day }
  }
}

spec fn tells_only_usual_hours(week: Week, to_tell: Timeline, day: Int) -> Bool {
  every minute: Int {
    if to_tell.is_told_on(day, minute) { week.belongs_to(day, minute) }
  }
}

spec fn are_spans_to_tell(spans: [Span], open: Timeline, to_tell: Timeline, day: Int) -> Bool {
  schedule.are_joined(spans)
    and if any minute: Int { to_tell.is_told_on(day, minute) } {
      every minute: Int {
        spans_have(spans, day, minute) == to_tell.is_told_on(day, minute)
      }
    } else {
      every minute: Int {
        spans_have(spans, day, minute) == open.belongs_to(day, minute)
      }
    }
}

// `found` has each of the days whose usual hours won't do, with the spans to tell for it.
spec fn is_telling(
  found: [Exception],
  week: Week,
  open: Timeline,
  to_tell: Timeline,
  days: [Int],
) -> Bool {
  are_in_order(found)
    and (every change in found {
      days.has(day_of_date(change.date))
        and are_spans_to_tell(change.spans, open, to_tell, day_of_date(change.date))
    })
    and every day in days {
      is_replaced(found, day)
        != (tells_only_usual_hours(week, to_tell, day)
          and keeps_usual_hours(week, day, at => open.has(at)))
    }
}

spec fn has_usual_hours(week: Week, exception: Exception) -> Bool {
  are_spans_of(exception.spans, day_of_date(exception.date), at => week.has(at))
}

spec fn only_adds_usual_hours(filled: [Exception], week: Week, changes: [Exception]) -> Bool {
  (every change in changes { filled.has(change) })
    and every each in filled { changes.has(each) or has_usual_hours(week, each) }
}

proof fn far_days_are_as_usual(week: Week, exceptions: [Exception], affected: [Run], day: Int) {
  require are_near(affected, exceptions)
  require not runs.covers(affected, day)
  claim is_as_usual(week, day, at => is_open(week, exceptions, at))

  // No exception reaches the three days that decide what belongs to this one.
  prove every minute in (day - 1) * minutes_per_day..(day + 2) * minutes_per_day {
    is_open(week, exceptions, minute) == week.has(minute)
  }

  prove every minute in day * minutes_per_day..(day + 2) * minutes_per_day {
    meaning.belongs_to(day, minute, at => is_open(week, exceptions, at))
      == week.belongs_to(day, minute)
  } by {
    meaning.belonging_is_local(day, minute, at => is_open(week, exceptions, at), at => week.has(at))
  }
}

proof fn right_on_day(
  open: Timeline,
  week: Week,
  exceptions: [Exception],
  nearby: [Run],
  day: Int,
) {
  require is_right_near(open, week, exceptions, nearby)
  require runs.covers(nearby, day) or runs.covers(nearby, day + 1)
  claim is_right_on(open, week, exceptions, day)
}

// Looking only near the exceptions finds each changed day in the whole calendar.
proof fn finds_every_change(
  week: Week,
  exceptions: [Exception],
  nearby: [Run],
  open: Timeline,
  changed: [Int],
) {
  require are_near(nearby, exceptions), is_right_near(open, week, exceptions, nearby)
  require every day: Int {
    changed.has(day)
      == (runs.covers(nearby, day) and not is_as_usual(week, day, at => open.has(at)))
  }

  claim every day: Int { changed.has(day) == is_changed(week, exceptions, day) } by {
    if runs.covers(nearby, day) {
      right_on_day(open, week, exceptions, nearby, day)
    } else {
      far_days_are_as_usual(week, exceptions, nearby, day)
    }
  }

  claim every day in changed {
    is_right_on(open, week, exceptions, day) and is_right_on(open, week, exceptions, day - 1)
  }
}

proof fn run_starts_on_its_day(part: Timeline, open: Timeline, days: [Int], run: Run) {
  require is_part(part, open, days), part.runs.has(run)
  claim days.has(day_of_minute(run.start)) and not part.has(run.start - 1)

  timeline.run_is_stretch(part, run)
}

proof fn evening_is_a_span(spans: [Span], open: Timeline, day: Int) {
  require are_spans_of(spans, day, at => open.has(at))
  claim has_evening(open, day)
    == any span in spans { span.start > 0 and span.end == minutes_per_day }

  prove every span in spans {
    not spans_have(spans, day, day * minutes_per_day + span.start - 1)
  }
}

proof fn evenings_come_before_changes(
  evenings: [Int],
  open: Timeline,
  part: Timeline,
  changed: [Int],
) {
  require is_part(part, open, changed), are_evenings(evenings, open, part.runs)
  claim every day in evenings { changed.has(day + 1) and not changed.has(day) }
}

// Each minute is told on one of the days that it was taken from.
proof fn minute_is_told(part: Timeline, open: Timeline, days: [Int], minute: Int) {
  require is_part(part, open, days), part.has(minute)
  claim any day in days { part.is_told_on(day, minute) }

  if part.runs.first_where(run => run.start <= minute < run.end) is some(run) {
    if is_whole(run) {
      // No night reaches the last minute of the next day, so that minute's day is one of `days`.
      prove open.belongs_to(
        day_of_minute(minute),
        (day_of_minute(minute) + 1) * minutes_per_day - 1,
      )
    } else {
      run_starts_on_its_day(part, open, days, run)
    }
  }
}

proof fn adds_no_minute(
  found: [Exception],
  week: Week,
  exceptions: [Exception],
  open: Timeline,
  to_tell: Timeline,
  days: [Int],
  minute: Int,
) {
  require Int.min_value() <= minute <= Int.max_value()
  require are_enough(days, open, week, exceptions), is_part(to_tell, open, days)
  require is_telling(found, week, open, to_tell, days)
  claim if is_open(week, found, minute) { is_open(week, exceptions, minute) }

  if is_given(found, minute) {
    prove to_tell.has(minute)
  } else if is_open(week, found, minute) {
    day = meaning.owner(minute, at => week.has(at))
    prove days.has(day) or not is_changed(week, exceptions, day)
  }
}

proof fn loses_no_minute(
  found: [Exception],
  week: Week,
  exceptions: [Exception],
  open: Timeline,
  to_tell: Timeline,
  days: [Int],
  minute: Int,
) {
  require Int.min_value() <= minute <= Int.max_value()
  require are_enough(days, open, week, exceptions), is_part(to_tell, open, days)
  require is_telling(found, week, open, to_tell, days)
  claim if is_open(week, exceptions, minute) { is_open(week, found, minute) }

  owner = meaning.owner(minute, at => is_open(week, exceptions, at))
  if not is_open(week, exceptions, minute) { return }
  if days.has(owner) {
    minute_is_told(to_tell, open, days, minute)
  } else {
    prove week.belongs_to(owner, minute)
  }
}

// The parameters are the values that `find` works out, under the same names.
proof fn telling_is_faithful(
  found: [Exception],
  week: Week,
  exceptions: [Exception],
  open: Timeline,
  changed: [Int],
  changed_minutes: Timeline,
  evenings: [Int],
  days: [Int],
  to_tell: Timeline,
) {
  require every day in changed { is_right_on(open, week, exceptions, day - 1) }
  require is_part(changed_minutes, open, changed), is_part(to_tell, open, days)
  require are_evenings(evenings, open, changed_minutes.runs)
  require every day: Int { days.has(day) == (changed.has(day) or evenings.has(day)) }
  require are_enough(days, open, week, exceptions), is_telling(found, week, open, to_tell, days)
  require every change in found { has_whole_runs(change, to_tell) }
  claim are_faithful(found, week, exceptions)

  prove every minute: Int {
    is_open(week, found, minute) == is_open(week, exceptions, minute)
  } by {
    adds_no_minute(found, week, exceptions, open, to_tell, days, minute)
    loses_no_minute(found, week, exceptions, open, to_tell, days, minute)
  }

  prove every start: Int {
    every end: Int {
      if has_night(week, exceptions, start, end) { tells_night(found, week, start, end) }
    }
  } by {
    night_is_told(found, week, exceptions, open, to_tell, days, start, end)
  }

  prove every run in to_tell.runs { run_keeps_its_start(run, week, exceptions) } by {
    long_run_keeps_its_start(
      run, week, exceptions, open, changed, changed_minutes, evenings, days, to_tell,
    )
  }

  proof long_spans_are_runs(found, week, exceptions, to_tell)
}

proof fn filling_is_faithful(
  filled: [Exception],
  week: Week,
  found: [Exception],
  exceptions: [Exception],
) {
  require are_in_order(filled), only_adds_usual_hours(filled, week, found)
  require are_faithful(found, week, exceptions)
  claim are_faithful(filled, week, exceptions)

  prove every minute: Int {
    is_open(week, filled, minute) == is_open(week, found, minute)
  }

  prove every start: Int {
    every end: Int {
      if tells_night(found, week, start, end) { tells_night(filled, week, start, end) }
    }
  } by {
    filling_keeps_night(filled, week, found, start, end)
  }
}

pub proof fn week_stands_for_intervals(
  week: Week,
  intervals: [Interval],
  exceptions: [Exception],
  minute: Int,
) {
  require every at in 0..minutes_per_week { week.is_open(at) == is_usually_open(intervals, at) }
  claim is_open(week, exceptions, minute) == meaning.is_scheduled(intervals, exceptions, minute)

  meaning.owner_is_local(minute, at => week.has(at), at => is_usually_open(intervals, at))
}
