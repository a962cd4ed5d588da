// The usual week, as a timeline whose day 0 is a Monday.
part proofs/week

import ./meaning { are_spans_of }
import ./runs { Run, covers }
import ./schedule {
  Interval, Span, Weekday, has_weekly, is_usually_open, minutes_per_day, minutes_per_week,
  whole_day,
}
import ./timeline { Timeline }

// The timeline has the weeks before and after too, so that Sunday night joins Monday morning as any
// other night would. `has_long_span` could be worked out from it, and is only kept to make
// `Weeks.has_leftover` fast.
pub type Week { three_weeks: Timeline, pub readonly has_long_span: Bool }
  claim @has_long_span == @three_weeks.runs.any(run => is_long_span(run))
  claim every run in @three_weeks.runs {
    -minutes_per_week <= run.start and run.end <= 2 * minutes_per_week
  }

  claim every minute in -minutes_per_week..minutes_per_week {
    covers(@three_weeks.runs, minute) == covers(@three_weeks.runs, minute + minutes_per_week)
  }

pub spec fn Week.is_open(self, minute: Int) -> Bool { covers(@three_weeks.runs, minute) }

// The same for a minute of any week.
pub spec fn Week.has(self, minute: Int) -> Bool { @is_open(minute.floor_mod(minutes_per_week)) }

pub spec fn Week.belongs_to(self, day: Int, minute: Int) -> Bool {
  meaning.belongs_to(day, minute, at => @has(at))
}

pub fn Week.new(intervals: [Interval]) -> Week {
  claim every minute in -minutes_per_week..2 * minutes_per_week {
    result.is_open(minute) == is_usually_open(intervals, minute)
  }

  one_week = runs.join(wrap_all(intervals))
  before = shift(one_week, -minutes_per_week)
  after = shift(one_week, minutes_per_week)
  spec middle = one_week
  three_weeks = Timeline.new(before + one_week + after)
  prove every minute: Int {
    covers(three_weeks.runs, minute)
      == (covers(middle, minute + minutes_per_week)
        or covers(middle, minute)
        or covers(middle, minute - minutes_per_week))
  }

  prove every run in three_weeks.runs {
    covers(three_weeks.runs, run.start) and covers(three_weeks.runs, run.end - 1)
  }

  Week { has_long_span: three_weeks.runs.any(run => is_long_span(run)), three_weeks }
}

// Returns the spans that a description gives for this day.
pub fn Week.told_on(self, day: Weekday) -> List<Span> {
  claim every minute in 0..minutes_per_week {
    (any span in result { has_weekly(day, span, minute) }) == @is_told_on(day, minute)
  }

  claim every span in result { @is_in_one_piece(day, span) }
  claim schedule.are_joined(result)

  prove every run in @three_weeks.runs {
    if 0 <= run.start < minutes_per_week { run.end - run.start < minutes_per_week }
  } by {
    ends_within_a_week(self, run)
  }

  @three_weeks.told_on(Int(day))
}

// Nothing is open just before the span or just after it, so it isn't part of a night that was cut.
pub spec fn Week.is_in_one_piece(self, day: Weekday, span: Span) -> Bool {
  midnight = Int(day) * minutes_per_day
  is_extended = @is_open(midnight + span.start - 1) or @is_open(midnight + span.end)
  span == whole_day or (not is_extended and span.end - span.start < minutes_per_week)
}

pub spec fn Week.is_told_on(self, day: Weekday, minute: Int) -> Bool {
  @three_weeks.is_told_on(Int(day), minute)
    or @three_weeks.is_told_on(Int(day), minute + minutes_per_week)
}

// Returns the spans that an exception on this day, in any week, would replace.
pub fn Week.belonging_to(self, day: Int) -> List<Span> {
  claim are_spans_of(result, day, at => @has(at)) by { spans_come_again(self, result, day) }

  @three_weeks.belonging_to(day.floor_mod(7))
}

// True if any hours belong to this day.
pub fn Week.has_hours(self, day: Weekday) -> Bool {
  claim result or @told_on(day).is_empty()

  not @three_weeks.belonging_to(Int(day)).is_empty()
}

// True if it opens at just the start of these minutes, and next closes at just their end.
pub fn Week.has_stretch(self, minutes: Run) -> Bool {
  claim result == meaning.is_stretch(minutes.start, minutes.end, at => @has(at))

  @is_open_throughout(minutes)
    and not @is_open_throughout(Run { start: minutes.start - 1, end: minutes.start })
    and not @is_open_throughout(Run { start: minutes.end, end: minutes.end + 1 })
}

// Returns the minutes of the span that has this one, in any week, unless it's told as whole days.
pub fn Week.span_at(self, minute: Int) -> Run? {
  claim if result is some(span) {
    span.start <= minute < span.end
      and span.end - span.start < minutes_per_week
      and meaning.is_span(span.start, span.end, at => @has(at))
  }

  claim if result is none {
    every start in minute - minutes_per_week..minute + 1 {
      every end in minute + 1..start + minutes_per_week {
        not meaning.is_span(start, end, at => @has(at))
      }
    }
  }

  monday = minute.round_down(minutes_per_week)
  run = try @three_weeks.run_at(minute - monday)
  proof run_is_in_every_week(self, run, monday)
  if timeline.is_whole_days(run) { return none }
  Run { start: monday + run.start, end: monday + run.end }
}

// The same, if that span is over 24 hours.
pub fn Week.long_span_at(self, minute: Int) -> Run? {
  claim if result is some(span) {
    span.start <= minute < span.end
      and span.end - span.start < minutes_per_week
      and meaning.is_long_span(span.start, span.end, at => @has(at))
  }

  claim if result is none {
    every start in minute - minutes_per_week..minute + 1 {
      every end in minute + 1..start + minutes_per_week {
        not meaning.is_long_span(start, end, at => @has(at))
      }
    }
  }

  span = try @span_at(minute)
  if is_long_span(span) { span } else { none }
}

fn is_long_span(run: Run) -> Bool {
  timeline.is_over_a_day(run) and not timeline.is_whole_days(run)
}

pub fn Week.never_closes(self) -> Bool {
  claim result == every minute in 0..minutes_per_week { @has(minute) }

  @is_open_throughout(Run { start: 0, end: minutes_per_week })
}

// The minutes can be in any week, or in several.
pub fn Week.is_open_throughout(self, minutes: Run) -> Bool {
  claim result == every minute in minutes.start..minutes.end { @has(minute) }

  start = minutes.start.floor_mod(minutes_per_week)
  length = min(minutes.end - minutes.start, minutes_per_week)
  prove every at in start..start + length {
    if every minute in minutes.start..minutes.end { @has(minute) } { @is_open(at) }
  } by {
    prove @has(at - start + minutes.start)
  }

  @three_weeks.is_open_throughout(Run { start, end: start + length })
}

fn wrap_all(intervals: [Interval]) -> List<Run> {
  claim every minute: Int {
    covers(result, minute)
      == (0 <= minute < minutes_per_week and is_usually_open(intervals, minute))
  }

  var open = List<Run>()
  for interval in intervals { open.append(wrap(interval)) }
  open
}

// Returns an interval's minutes within one week. Any that are past its end go at its beginning.
fn wrap(interval: Interval) -> List<Run> {
  claim every minute: Int {
    covers(result, minute)
      == (0 <= minute < minutes_per_week and has_weekly(interval.day, interval.span, minute))
  }

  run = timeline.place(interval.span, Int(interval.day))
  if run.end <= minutes_per_week { return [run] }

  [
    Run { start: run.start, end: minutes_per_week },
    Run { start: 0, end: min(run.end - minutes_per_week, minutes_per_week) },
  ]
}

fn shift(open: [Run], minutes: Int) -> List<Run> {
  claim every minute: Int { covers(result, minute) == covers(open, minute - minutes) }

  open.map(run => Run { start: run.start + minutes, end: run.end + minutes })
}
