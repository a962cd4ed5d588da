// The usual week, as a timeline whose day 0 is a Monday.
import ./runs { Run }
import ./schedule { Interval, Span, Weekday, minutes_per_day }
import ./timeline { Timeline }

pub const minutes_per_week = 7 * minutes_per_day

// The timeline has the weeks before and after too, so that Sunday night joins Monday morning as any
// other night would.
pub type Week { three_weeks: Timeline }

pub fn Week.new(intervals: [Interval]) -> Week {
  one_week = runs.join(intervals.flat_map(interval => wrap(interval)))
  before = shift(one_week, -minutes_per_week)
  after = shift(one_week, minutes_per_week)
  Week { three_weeks: Timeline.new(before + one_week + after) }
}

// Returns the spans that a description gives for this day.
pub fn Week.told_on(self, day: Weekday) -> List<Span> { @three_weeks.told_on(Int(day)) }

// Returns the spans that an exception on this day of the week would replace.
pub fn Week.belonging_to(self, day: Weekday) -> List<Span> { @three_weeks.belonging_to(Int(day)) }

// Returns an interval's minutes within one week. Any that are past its end go at its beginning.
fn wrap(interval: Interval) -> List<Run> {
  run = timeline.place(interval.span, Int(interval.day))
  if run.end <= minutes_per_week { return [run] }

  [
    Run { start: run.start, end: minutes_per_week },
    Run { start: 0, end: min(run.end - minutes_per_week, minutes_per_week) },
  ]
}

fn shift(open: [Run], minutes: Int) -> List<Run> {
  open.map(run => Run { start: run.start + minutes, end: run.end + minutes })
}
