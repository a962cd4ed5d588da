// A set of open minutes, and the spans that it has on each day. Day 0 begins at minute 0.
part proofs/timeline

import time
import ./meaning { are_spans_of, day_of_date, day_of_minute, is_stretch, spans_have }
import ./runs { Run }
import ./schedule { Span, are_joined, minutes_per_day, whole_day }

// Days are counted from Monday, December 29, 1969, so that day 0 is a Monday as it is in a Week.
const days_before_1970 = 3

pub type Timeline { pub readonly runs: List<Run> }
  claim runs.is_joined(@runs)

pub spec fn Timeline.has(self, minute: Int) -> Bool { runs.covers(@runs, minute) }

pub fn Timeline.new(open: [Run]) -> Timeline {
  claim every minute: Int {
    runs.covers(result.runs, minute) == runs.covers(open, minute)
  }

  Timeline { runs: runs.join(open) }
}

pub fn Timeline.filter(self, keep: pure fn(Run) -> Bool) -> Timeline {
  claim result.runs == @runs.filter(keep)

  Timeline { runs: @runs.filter(keep) }
}

// Returns the minutes of a span that starts on this day.
pub fn place(span: Span, day: Int) -> Run {
  Run { start: day * minutes_per_day + span.start, end: day * minutes_per_day + span.end }
}

pub fn place_all(spans: [Span], day: Int) -> List<Run> {
  claim every minute: Int {
    runs.covers(result, minute) == spans_have(spans, day, minute)
  }

  spans.map(span => place(span, day))
}

pub spec fn is_on(minute: Int, day: Int) -> Bool {
  day * minutes_per_day <= minute < (day + 1) * minutes_per_day
}

pub spec fn Timeline.is_told_on(self, day: Int, minute: Int) -> Bool {
  any run in @runs { run_is_told_on(run, day, minute) }
}

pub spec fn is_whole(run: Run) -> Bool {
  run.start % minutes_per_day == 0 and run.end % minutes_per_day == 0
}

pub spec fn run_is_told_on(run: Run, day: Int, minute: Int) -> Bool {
  run.start <= minute < run.end and is_on(if is_whole(run) { minute } else { run.start }, day)
}

// Returns the spans that a description gives for this day.
pub fn Timeline.told_on(self, day: Int) -> List<Span> {
  claim every minute: Int { spans_have(result, day, minute) == @is_told_on(day, minute) }
  claim are_joined(result)
  claim every span in result {
    span == whole_day or any run in @runs {
      run.start == day * minutes_per_day + span.start
        and run.end == day * minutes_per_day + span.end
        and not is_whole(run)
    }
  }

  midnight = day * minutes_per_day
  @during(midnight, midnight + minutes_per_day).filter_map(run => told_part(run, midnight))
}

// A run is told in one piece, under the day that it starts on, unless it's made of whole days.
fn told_part(run: Run, midnight: Int) -> Span? {
  if is_whole_days(run) { part_within_day(run, midnight) } else { if_it_starts(run, midnight) }
}

pub spec fn Timeline.belongs_to(self, day: Int, minute: Int) -> Bool {
  meaning.belongs_to(day, minute, at => @has(at))
}

// Returns the spans that an exception on this day would replace. Each open minute belongs to one
// day.
pub fn Timeline.belonging_to(self, day: Int) -> List<Span> {
  claim every minute: Int { spans_have(result, day, minute) == @belongs_to(day, minute) } by {
    if @runs.first_where(run => run.start <= minute < run.end) is some(run) {
      owner_in_run(self, run, minute)
    }
  }

  claim are_spans_of(result, day, at => @has(at))

  midnight = day * minutes_per_day
  @during(midnight, midnight + minutes_per_day).filter_map(run => belonging_part(run, midnight))
}

// A night belongs to the day that it starts on. A longer run is shared out among its days, or
// closing one of them would either close them all or do nothing.
fn belonging_part(run: Run, midnight: Int) -> Span? {
  if is_over_a_day(run) { part_within_day(run, midnight) } else { if_it_starts(run, midnight) }
}

pub fn Timeline.is_open_throughout(self, minutes: Run) -> Bool {
  claim result == every minute in minutes.start..minutes.end { @has(minute) }

  [run] = @during(minutes.start, minutes.end) else return false
  run.start <= minutes.start and minutes.end <= run.end
}

// Returns the run that has both this minute and the one before it.
pub fn Timeline.run_across(self, minute: Int) -> Run? {
  claim if result is some(run) {
    @runs.has(run)
      and run.start < minute < run.end
      and is_stretch(run.start, run.end, at => @has(at))
  }

  claim (result is not none) == (@has(minute - 1) and @has(minute))

  run = try @run_at(minute)
  if run.start < minute { run } else { none }
}

// True if it opens at just the start of these minutes, and next closes at just their end.
pub fn Timeline.has_run(self, minutes: Run) -> Bool {
  claim result == is_stretch(minutes.start, minutes.end, at => @has(at))

  run = @run_at(minutes.start) else return false
  run == minutes
}

pub fn Timeline.run_at(self, minute: Int) -> Run? {
  claim if result is some(run) { @runs.has(run) and run.start <= minute < run.end }
  claim (result is not none) == @has(minute)

  @during(minute, minute + 1).first()
}

// Returns the days that have any of these minutes.
pub fn days_of(minutes: Run) -> Run {
  Run {
    start: minutes.start.floor_div(minutes_per_day),
    end: minutes.end.ceil_div(minutes_per_day),
  }
}

pub fn is_over_a_day(run: Run) -> Bool { run.end - run.start > minutes_per_day }

pub fn is_whole_days(run: Run) -> Bool {
  run.start % minutes_per_day == 0 and run.end % minutes_per_day == 0
}

fn part_within_day(run: Run, midnight: Int) -> Span {
  Span { start: max(run.start - midnight, 0), end: min(run.end - midnight, minutes_per_day) }
}

fn if_it_starts(run: Run, midnight: Int) -> Span? {
  if run.start < midnight { return none }
  Span { start: run.start - midnight, end: run.end - midnight }
}

// Returns the runs that have any of the minutes in from..to.
fn Timeline.during(self, from: Int, to: Int) -> [Run] {
  claim runs.is_joined(result)
  claim every run in result { @runs.has(run) and from < run.end and run.start < to }
  claim every run in @runs {
    if from < run.end and run.start < to { result.has(run) }
  }

  rest = @runs[@runs.partition_point(run => run.end <= from)..]
  rest[..rest.partition_point(run => run.start < to)]
}

pub fn day_of(date: time.Date) -> Int {
  claim result == day_of_date(date)

  date.day_number() + days_before_1970
}

pub fn date_of(day: Int) -> time.Date? {
  claim (result is not none) == meaning.is_in_calendar(day)
  claim if result is some(date) { day_of_date(date) == day }

  time.Date.from_day_number(try time.DayNumber.of(day - days_before_1970))
}
