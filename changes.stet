// Finds the dates that a description has to mention.
//
// The exceptions are first applied to the usual week, and the dates are then read off the open
// minutes alone. So the way that the exceptions were written can't show in the result.
part proofs/changes, proofs/nights, proofs/same_dates

import time
import ./meaning {
  are_in_order, are_spans_of, day_of_date, day_of_minute, is_given, is_replaced, spans_have,
}
import ./runs { Run }
import ./schedule { Exception, Interval, Span, is_usually_open, minutes_per_day, minutes_per_week }
import ./timeline { Timeline, is_whole, place, place_all }
import ./week { Week }

// Days are counted from Monday, December 29, 1969, so that day 0 is a Monday as it is in a Week.
const days_before_1970 = 3

// An exception changes the hours of a day before the year 0 or after 9999, which has no date.
pub data OutsideCalendar {}

OutsideCalendar is Shown {
  fn text(self) -> Text {
    "an exception changes the hours of a day outside the years 0 to 9999"
  }
}

pub spec fn is_open(week: Week, exceptions: [Exception], minute: Int) -> Bool {
  meaning.is_open(exceptions, minute, at => week.has(at))
}

pub spec fn have_same_minutes(week: Week, a: [Exception], b: [Exception]) -> Bool {
  every minute: Int { is_open(week, a, minute) == is_open(week, b, minute) }
}

// The night is one span of its first date, or else that date isn't mentioned and it's a usual one.
pub spec fn tells_night(told: [Exception], week: Week, start: Int, end: Int) -> Bool {
  day = day_of_minute(start)
  if not is_replaced(told, day) { return meaning.is_night(start, end, at => week.has(at)) }
  any each in told {
    day_of_date(each.date) == day and meaning.has_span(each.spans, day, start, end)
  }
}

pub spec fn has_night(week: Week, exceptions: [Exception], start: Int, end: Int) -> Bool {
  meaning.is_night(start, end, at => is_open(week, exceptions, at))
}

pub spec fn keep_their_starts(told: [Exception], week: Week, exceptions: [Exception]) -> Bool {
  every each in told {
    every span in each.spans {
      meaning.keeps_its_start(span, day_of_date(each.date), at => is_open(week, exceptions, at))
    }
  }
}

// With the usual week, `told` has the same minutes as the exceptions do, and cuts no night.
pub spec fn are_faithful(told: [Exception], week: Week, exceptions: [Exception]) -> Bool {
  have_same_minutes(week, told, exceptions)
    and keep_their_starts(told, week, exceptions)
    and every start: Int {
      every end: Int {
        if has_night(week, exceptions, start, end) { tells_night(told, week, start, end) }
      }
    }
}

// Returns each date that a description mentions, with its spans.
pub fn to_mention(week: Week, exceptions: [Exception]) -> List<Exception> fails OutsideCalendar {
  claim if succeeds {
    are_in_order(result) and every each in result { schedule.are_joined(each.spans) }
  }

  claim if succeeds { are_faithful(result, week, exceptions) }
  claim if fails {
    any each in exceptions { not meaning.is_well_inside_calendar(each) }
  }

  found = find(week, exceptions)
  filled = fill_gaps(week, found)
  proof filling_is_faithful(filled, week, found, exceptions)
  filled
}

// Returns exceptions that give the same open minutes as these do. They're in order, with one for
// each date, and none that the usual hours already describe.
fn find(week: Week, exceptions: [Exception]) -> List<Exception> fails OutsideCalendar {
  claim if succeeds {
    are_in_order(result) and every each in result { schedule.are_joined(each.spans) }
  }

  claim if succeeds { are_faithful(result, week, exceptions) }
  claim if fails {
    any each in exceptions { not meaning.is_well_inside_calendar(each) }
  }

  nearby = days_near(exceptions)
  open = open_minutes(week, exceptions, nearby)
  changed = changed_days(week, open, nearby)
  proof finds_every_change(week, exceptions, nearby, open, changed)
  changed_minutes = minutes_of(open, changed)
  evenings = evenings_that_lead_in(open, changed_minutes)
  proof evenings_come_before_changes(evenings, open, changed_minutes, changed)
  days = merge(changed, evenings)

  // A long span is put back together only across these days. Otherwise one that reopens a
  // round-the-clock week would run on until the next exception, or for ever.
  to_tell = minutes_of(open, days)
  found = tell(week, open, to_tell, days)
  proof telling_is_faithful(
    found, week, exceptions, open, changed, changed_minutes, evenings, days, to_tell,
  )
  found
}

fn changed_days(week: Week, open: Timeline, nearby: [Run]) -> List<Int> {
  proved require runs.is_joined(nearby)
  claim is_rising(result)
  claim every day: Int {
    result.has(day) == (runs.covers(nearby, day) and not is_as_usual(week, day, at => open.has(at)))
  }

  var changed = List<Int>()
  for i, days in nearby {
    for day in days.start..days.end {
      invariant every other in changed { other < day }
      invariant every other: Int {
        changed.has(other)
          == ((runs.covers(nearby[..i], other) or days.start <= other < day)
            and not is_as_usual(week, other, at => open.has(at)))
      }

      if not usual_hours_suffice(week, open, day, open.belonging_to(day)) { changed.push(day) }
    }
  }

  changed
}

fn merge(changed: [Int], evenings: [Int]) -> List<Int> {
  proved require is_rising(changed), is_falling(evenings)
  proved require every day in evenings { not changed.has(day) }
  claim is_rising(result)
  claim every day: Int { result.has(day) == (changed.has(day) or evenings.has(day)) }

  var days = changed + evenings
  days.sort()
  days
}

// Gives each of the days its spans in `to_tell`, unless its usual hours will do.
fn tell(week: Week, open: Timeline, to_tell: Timeline, days: [Int]) -> List<Exception> {
  proved require is_rising(days)
  claim if fails {
    any day in days { not meaning.is_in_calendar(day) }
  }

  claim if succeeds { is_telling(result, week, open, to_tell, days) }
  claim if succeeds {
    every change in result { has_whole_runs(change, to_tell) }
  }

  // This comes first, since a run that leaves the calendar may be too long for a Span.
  if days.any(day => date_of(day) is none) { fail OutsideCalendar {} }

  var found = List<Exception>()
  for i, day in days {
    invariant is_telling(found, week, open, to_tell, days[..i])

    date = date_of(day) else panic("the days were checked")
    told = to_tell.told_on(day)
    prove if told.first() is some(span) {
      to_tell.is_told_on(day, day * minutes_per_day + span.start)
    }

    prove are_usually_open(week, day, told) == tells_only_usual_hours(week, to_tell, day)
    prove not is_replaced(found, day)
    if usual_hours_suffice(week, open, day, told) { continue }

    // A day within a long span may still need its usual hours canceled, but it isn't "closed".
    spans = if told.is_empty() { open.belonging_to(day) } else { told }
    found.push(Exception { date, spans })
  }

  found
}

// Adds the dates between two changes if they usually have the hours that both changes give. A
// fortnight's closure is then one range of dates, and not one on each side of the weekend.
fn fill_gaps(week: Week, changes: [Exception]) -> List<Exception> {
  proved require are_in_order(changes)
  claim are_in_order(result)
  claim only_adds_usual_hours(result, week, changes)

  var filled = List<Exception>()
  for i, change in changes {
    invariant every done in filled {
      i > 0 and day_of_date(done.date) <= day_of_date(changes[i - 1].date)
    }

    if i > 0 and changes[i - 1].spans == change.spans {
      filled.append(alike_between(week, changes[i - 1].date, change))
    }

    filled.push(change)
  }

  filled
}

// Returns the dates between `since` and the change, or none of them if any usually has other hours.
fn alike_between(week: Week, since: time.Date, change: Exception) -> List<Exception> {
  claim are_in_order(result)
  claim every each in result {
    day_of_date(since) < day_of_date(each.date) < day_of_date(change.date)
      and has_usual_hours(week, each)
  }

  var alike = List<Exception>()
  for day in day_of(since) + 1..day_of(change.date) {
    if week.belonging_to(day) != change.spans { return [] }
    alike.push(Exception { ..change, date: date_of(day) else panic("it's between two dates") })
  }

  alike
}

fn minutes_of(open: Timeline, days: [Int]) -> Timeline {
  claim is_part(result, open, days)

  Timeline.new(days.flat_map(day => place_all(open.belonging_to(day), day)))
}

// A long span can begin with an evening's usual hours. This returns the days of those evenings, so
// that such a span is told from its start, and not from the midnight after.
fn evenings_that_lead_in(open: Timeline, changed: Timeline) -> List<Int> {
  claim is_falling(result)
  claim are_evenings(result, open, changed.runs)

  // This goes backward, since a day that's added brings its morning too, which may carry the run
  // before it past midnight.
  var evenings = List<Int>()
  for i, run in reverse changed.runs {
    invariant is_falling(evenings)
    invariant every day in evenings {
      any later in changed.runs[i..] { later.start == (day + 1) * minutes_per_day }
    }

    invariant every later in changed.runs[i..] { has_its_evening(later, evenings, open) }

    if run.start % minutes_per_day != 0 { continue }
    ends_on_later_day = run.end - run.start > minutes_per_day and run.end % minutes_per_day != 0
    is_carried_on = evenings.last() is some(next)
      and run.end == next * minutes_per_day
      and open.is_open_throughout(Run { start: run.end, end: run.end + 1 })

    day_before = run.start / minutes_per_day - 1
    if (ends_on_later_day or is_carried_on) and has_evening_to_midnight(open, day_before) {
      evenings.push(day_before)
    }
  }

  evenings
}

fn has_evening_to_midnight(open: Timeline, day: Int) -> Bool {
  claim result == has_evening(open, day)

  spans = open.belonging_to(day)
  proof evening_is_a_span(spans, open, day)
  spans.any(span => span.start > 0 and span.end == minutes_per_day)
}

fn days_near(exceptions: [Exception]) -> List<Run> {
  claim runs.is_joined(result)
  claim are_near(result, exceptions)
  claim are_in_reach(result)
  claim if every each in exceptions { meaning.is_well_inside_calendar(each) } {
    every days in result { has_dates(days) }
  }

  affected = exceptions.map(exception => days_affected(exception))
  nearby = runs.join(affected)
  prove every days in affected {
    any run in nearby { run.start <= days.start and days.end <= run.end }
  } by {
    runs.one_run_covers(nearby, days)
  }

  prove every days in nearby {
    runs.covers(affected, days.start) and runs.covers(affected, days.end - 1)
  }

  nearby
}

// An exception can change the minutes of its own day, of the next morning, and of any day that its
// spans reach. Those can join or leave a run on the day to either side.
fn days_affected(exception: Exception) -> Run {
  claim has_margins(result, exception)
  claim if meaning.is_well_inside_calendar(exception) { has_dates(result) }

  day = day_of(exception.date)
  end = exception.spans.map(span => span.end).max() else 0
  last_changed = day + max(end / minutes_per_day, 1)
  Run { start: day - 1, end: last_changed + 2 }
}

// Returns a timeline that can say what belongs to each of the `nearby` days, and to the evening
// before them. That takes the minutes of a day on either side, and of the night that runs into the
// first.
fn open_minutes(week: Week, exceptions: [Exception], nearby: [Run]) -> Timeline {
  proved require are_in_reach(nearby)
  claim is_right_near(result, week, exceptions, nearby)

  var open = exceptions.flat_map(exception => place_all(exception.spans, day_of(exception.date)))
  prove every minute: Int { runs.covers(open, minute) == is_given(exceptions, minute) }

  replaced = Set.of(exceptions.map(exception => day_of(exception.date)))
  prove every day: Int { replaced.has(day) == is_replaced(exceptions, day) }
  for i, days in nearby {
    invariant is_laid_out(open, week, exceptions, other => is_needed(nearby[..i], other))

    for day in days.start - 3..days.end + 1 {
      invariant is_laid_out(open, week, exceptions, other => {
        is_needed(nearby[..i], other) or days.start - 3 <= other < day
      })

      if not replaced.has(day) { open.append(place_all(week.belonging_to(day), day)) }
    }
  }

  Timeline.new(open)
}

// True if a reader who goes by the day's usual hours misses none of these spans, and finds it open
// whenever those say so.
fn usual_hours_suffice(week: Week, open: Timeline, day: Int, spans: [Span]) -> Bool {
  claim result
    == (are_usually_open(week, day, spans) and keeps_usual_hours(week, day, at => open.has(at)))

  usual = week.belonging_to(day)
  usual_day = Timeline.new(place_all(usual, day))
  spans.all(span => usual_day.is_open_throughout(place(span, day)))
    and usual.all(span => open.is_open_throughout(place(span, day)))
}

fn day_of(date: time.Date) -> Int {
  claim result == day_of_date(date)

  date.day_number() + days_before_1970
}

fn date_of(day: Int) -> time.Date? {
  claim (result is not none) == meaning.is_in_calendar(day)
  claim if result is some(date) { day_of_date(date) == day }

  time.Date.from_day_number(try time.DayNumber.of(day - days_before_1970))
}
