// Finds the dates that a description has to mention.
//
// The exceptions are first applied to the usual week, and the dates are then read off the open
// minutes alone. So the way that the exceptions were written can't show in the result.
import time
import ./runs { Run }
import ./schedule { Exception, Span, minutes_per_day }
import ./timeline { Timeline, place }
import ./week { Week }

// Days are counted from Monday, December 29, 1969, so that day 0 is a Monday as it is in a Week.
const days_before_1970 = 3

// An exception changes the hours of a day before the year 0 or after 9999, which has no date.
pub data OutsideCalendar {}

OutsideCalendar is Shown {
  fn text(self) -> Text {
    "an exception changes the hours of a day outside the years 0 to 9999"
  }
}

// Returns exceptions that give the same open minutes as these do. They're in order, with one for
// each date, and none that the usual hours already describe.
pub fn find(week: Week, exceptions: [Exception]) -> List<Exception> fails OutsideCalendar {
  nearby = runs.join(exceptions.map(exception => days_affected(exception)))
  open = open_minutes(week, exceptions, nearby)
  days = with_evenings(open, changed_days(week, open, nearby))

  // A long span is put back together only across these days. Otherwise one that reopens a
  // round-the-clock week would run on until the next exception, or for ever.
  to_tell = minutes_of(open, days)
  tell(week, open, to_tell, days)
}

fn changed_days(week: Week, open: Timeline, nearby: [Run]) -> List<Int> {
  var changed = List<Int>()
  for days in nearby {
    for day in days.start..days.end {
      if not usual_hours_suffice(week, open, day, open.belonging_to(day)) { changed.push(day) }
    }
  }

  changed
}

fn with_evenings(open: Timeline, take changed: List<Int>) -> List<Int> {
  changed.append(evenings_that_lead_in(open, changed))
  changed.sort()
  changed
}

// Gives each of the days its spans in `to_tell`, unless its usual hours will do.
fn tell(week: Week, open: Timeline, to_tell: Timeline, days: [Int]) -> List<Exception> {
  var found = List<Exception>()
  for day in days {
    date = date_of(day) else fail OutsideCalendar {}
    told = to_tell.told_on(day)
    if usual_hours_suffice(week, open, day, told) { continue }

    // A day within a long span may still need its usual hours canceled, but it isn't "closed".
    spans = if told.is_empty() { open.belonging_to(day) } else { told }
    found.push(Exception { date, spans })
  }

  found
}

// Adds the dates between two changes if they usually have the hours that both changes give. A
// fortnight's closure is then one range of dates, and not one on each side of the weekend.
pub fn fill_gaps(week: Week, changes: [Exception]) -> List<Exception> {
  var filled = List<Exception>()
  for i, change in changes {
    if i > 0 and changes[i - 1].spans == change.spans {
      filled.append(alike_between(week, changes[i - 1].date, change))
    }

    filled.push(change)
  }

  filled
}

// Returns the dates between `since` and the change, or none of them if any usually has other hours.
fn alike_between(week: Week, since: time.Date, change: Exception) -> List<Exception> {
  var alike = List<Exception>()
  for day in day_of(since) + 1..day_of(change.date) {
    if week.belonging_to(day) != change.spans { return [] }
    alike.push(Exception { ..change, date: date_of(day) else panic("it's between two dates") })
  }

  alike
}

fn minutes_of(open: Timeline, days: [Int]) -> Timeline {
  Timeline.new(days.flat_map(day => open.belonging_to(day).map(span => place(span, day))))
}

// A long span can begin with an evening's usual hours. This returns the days of those evenings, so
// that such a span is told from its start, and not from the midnight after.
fn evenings_that_lead_in(open: Timeline, changed: [Int]) -> List<Int> {
  // This goes backward, since a day that's added brings its morning too, which may carry the run
  // before it past midnight.
  var evenings = List<Int>()
  for run in reverse minutes_of(open, changed).runs {
    if run.start % minutes_per_day != 0 { continue }
    ends_on_later_day = run.end - run.start > minutes_per_day and run.end % minutes_per_day != 0
    is_carried_on = evenings.last() is some(next)
      and run.end == next * minutes_per_day
      and open.is_open_throughout(Run { start: run.end, end: run.end + 1 })

    day_before = run.start / minutes_per_day - 1
    if (ends_on_later_day or is_carried_on) and has_evening_to_midnight(open, day_before) {
      evenings.push(day_before)
    }
  }

  evenings
}

fn has_evening_to_midnight(open: Timeline, day: Int) -> Bool {
  open.belonging_to(day).any(span => span.start > 0 and span.end == minutes_per_day)
}

// An exception can change the minutes of its own day, of the next morning, and of any day that its
// spans reach. Those can join or leave a run on the day to either side.
fn days_affected(exception: Exception) -> Run {
  day = day_of(exception.date)
  end = exception.spans.map(span => span.end).max() else 0
  last_changed = day + max(end / minutes_per_day, 1)
  Run { start: day - 1, end: last_changed + 2 }
}

// Returns a timeline that can say what belongs to each of the `nearby` days, and to the evening
// before them. That takes the minutes of a day on either side, and of the night that runs into the
// first.
fn open_minutes(week: Week, exceptions: [Exception], nearby: [Run]) -> Timeline {
  var open = exceptions.flat_map(exception => {
    exception.spans.map(span => place(span, day_of(exception.date)))
  })

  replaced = Set.of(exceptions.map(exception => day_of(exception.date)))
  for days in nearby {
    for day in days.start - 3..days.end + 1 {
      if not replaced.has(day) {
        open.append(week.belonging_to(day).map(span => place(span, day)))
      }
    }
  }

  Timeline.new(open)
}

// True if a reader who goes by the day's usual hours misses none of these spans, and finds it open
// whenever those say so.
fn usual_hours_suffice(week: Week, open: Timeline, day: Int, spans: [Span]) -> Bool {
  usual = week.belonging_to(day)
  usual_day = Timeline.new(usual.map(span => place(span, 0)))
  spans.all(span => usual_day.is_open_throughout(place(span, 0)))
    and usual.all(span => open.is_open_throughout(place(span, day)))
}

fn day_of(date: time.Date) -> Int { date.day_number() + days_before_1970 }

fn date_of(day: Int) -> time.Date? {
  time.Date.from_day_number(try time.DayNumber.of(day - days_before_1970))
}
