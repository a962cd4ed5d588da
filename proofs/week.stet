// Lemmas about the usual week.
part of week

pub proof fn same_minutes_same_week(a: Week, b: Week) {
  require every minute in 0..minutes_per_week { a.is_open(minute) == b.is_open(minute) }
  claim identical(a, b)

  runs.joined_is_unique(a.three_weeks.runs, b.three_weeks.runs)
}

pub proof fn open_minutes_are_told(week: Week, minute: Int) {
  require 0 <= minute < minutes_per_week
  claim week.is_open(minute) == any day in Weekday.all { week.is_told_on(day, minute) }

  // A run that began last week is told where it comes again, at the end of this one.
  if week.three_weeks.runs.first_where(run => run.start <= minute < run.end) is some(run) {
    is_whole = run.start % minutes_per_day == 0 and run.end % minutes_per_day == 0
    if run.start < 0 and not is_whole { comes_again(week, run) }
  }
}

// A run that crosses the start of the week crosses its end too, unless the week has no gap.
proof fn comes_again(week: Week, run: Run) {
  require week.three_weeks.runs.has(run), run.start < 0 < run.end
  require run.start > -minutes_per_week or run.end < 2 * minutes_per_week
  claim any other in week.three_weeks.runs {
    other.start == run.start + minutes_per_week and other.end == run.end + minutes_per_week
  }

  all = week.three_weeks.runs
  runs.has_gaps_around(all, run)

  prove week.is_open(run.start) and week.is_open(run.start + minutes_per_week)
  if all.first_where(other => other.start <= run.start + minutes_per_week < other.end)
      is some(other) {
    runs.has_gaps_around(all, other)
  }
}

// The gap before a run comes round again.
proof fn ends_within_a_week(week: Week, run: Run) {
  require week.three_weeks.runs.has(run), 0 <= run.start < minutes_per_week
  claim run.end - run.start < minutes_per_week

  runs.has_gaps_around(week.three_weeks.runs, run)
}

proof fn spans_come_again(week: Week, spans: [Span], day: Int) {
  require are_spans_of(spans, day.floor_mod(7), at => week.three_weeks.has(at))
  claim are_spans_of(spans, day, at => week.has(at))

  weekday = day.floor_mod(7)
  offset = (day - weekday) * minutes_per_day

  prove every minute in day * minutes_per_day..(day + 2) * minutes_per_day {
    meaning.spans_have(spans, day, minute) == week.belongs_to(day, minute)
  } by {
    meaning.belonging_shifts(
      weekday,
      minute - offset,
      day - weekday,
      at => week.three_weeks.has(at),
      at => week.has(at),
    )
  }
}

pub proof fn one_open_week_is_all(week: Week, from: Int, minute: Int) {
  require every at in from..from + minutes_per_week { week.has(at) }
  claim week.has(minute)

  prove week.has(from + (minute - from).floor_mod(minutes_per_week))
}

// A run in the middle week is a stretch of every week, unless there's no gap.
proof fn run_is_in_every_week(week: Week, run: Run, monday: Int) {
  require week.three_weeks.runs.has(run), 0 < run.end, run.start < minutes_per_week
  require monday % minutes_per_week == 0
  claim if run.end - run.start < minutes_per_week {
    meaning.is_stretch(monday + run.start, monday + run.end, at => week.has(at))
  } else {
    run.start == -minutes_per_week and run.end == 2 * minutes_per_week
  }

  runs.has_gaps_around(week.three_weeks.runs, run)
}

pub proof fn has_no_long_span_at(week: Week, minute: Int) {
  require not week.has_long_span
  claim every start in minute - minutes_per_week..minute + 1 {
    every end in minute + 1..start + minutes_per_week {
      not meaning.is_long_span(start, end, at => week.has(at))
    }
  }

  within = minute.floor_mod(minutes_per_week)
  if week.three_weeks.runs.first_where(run => run.start <= within < run.end) is some(run) {
    run_is_in_every_week(week, run, minute - within)
  }
}

pub proof fn stretch_is_under_a_week(week: Week, start: Int, end: Int) {
  require meaning.is_stretch(start, end, at => week.has(at))
  claim end - start < minutes_per_week
}
