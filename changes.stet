// Finds the dates that a description has to mention.
//
// The exceptions are first applied to the usual week, and the dates are then read off the open
// minutes alone. So the way that the exceptions were written can't show in the result.
part proofs/changes, proofs/nearby, proofs/nights, proofs/repeats, proofs/same_dates

import time
import ./meaning {
  are_in_order, are_spans_of, day_of_date, day_of_minute, is_given, is_replaced, spans_have,
}
import ./runs { Run }
import ./schedule { Exception, Interval, Span, is_usually_open, minutes_per_day, minutes_per_week }
import ./timeline { Timeline, date_of, day_of, place, place_all }
import ./week { Week, one_open_week_is_all }

// How many days the usual hours can carry an opening on. Any gap in them comes round within a week.
const margin = 7

// An exception changes the hours of a day before the year 0 or after 9999, which has no date.
pub data OutsideCalendar {}

OutsideCalendar is Shown {
  fn text(self) -> Text {
    "an exception changes the hours of a day outside the years 0 to 9999"
  }
}

pub spec fn is_open(week: Week, exceptions: [Exception], minute: Int) -> Bool {
  meaning.is_open(exceptions, minute, at => week.has(at))
}

pub spec fn have_same_minutes(week: Week, a: [Exception], b: [Exception]) -> Bool {
  every minute: Int { is_open(week, a, minute) == is_open(week, b, minute) }
}

// The night is one span of its first date, or else that date isn't mentioned and it's a usual one.
pub spec fn tells_night(told: [Exception], week: Week, start: Int, end: Int) -> Bool {
  day = day_of_minute(start)
  if not is_replaced(told, day) { return meaning.is_night(start, end, at => week.has(at)) }
  any each in told {
    day_of_date(each.date) == day and meaning.has_span(each.spans, day, start, end)
  }
}

pub spec fn has_night(week: Week, exceptions: [Exception], start: Int, end: Int) -> Bool {
  meaning.is_night(start, end, at => is_open(week, exceptions, at))
}

// The same for a longer opening.
pub spec fn tells_long(told: [Exception], week: Week, start: Int, end: Int) -> Bool {
  day = day_of_minute(start)
  if not is_replaced(told, day) { return is_usual(week, start, end) }
  any each in told {
    day_of_date(each.date) == day and meaning.has_span(each.spans, day, start, end)
  }
}

pub spec fn has_long(week: Week, exceptions: [Exception], start: Int, end: Int) -> Bool {
  is_long(week, start, end, at => is_open(week, exceptions, at))
}

pub spec fn keep_their_starts(told: [Exception], week: Week, exceptions: [Exception]) -> Bool {
  every each in told {
    every span in each.spans {
      meaning.keeps_its_start(span, day_of_date(each.date), at => is_open(week, exceptions, at))
    }
  }
}

// With the usual week, `told` has the same minutes as the exceptions do, and cuts no opening.
pub spec fn are_faithful(told: [Exception], week: Week, exceptions: [Exception]) -> Bool {
  have_same_minutes(week, told, exceptions)
    and keep_their_starts(told, week, exceptions)
    and every start: Int {
      every end: Int {
        if has_night(week, exceptions, start, end) { tells_night(told, week, start, end) }
      }
    }
    and every start: Int {
      every end: Int {
        if has_long(week, exceptions, start, end) { tells_long(told, week, start, end) }
      }
    }
}

// Each date gives or cancels other hours than an earlier date's long span has, or joins two ranges.
pub spec fn are_all_needed(told: [Exception], week: Week, exceptions: [Exception]) -> Bool {
  every each in told {
    gives_other_hours(each, told, week)
      or not keeps_usual_hours(week, day_of_date(each.date), at => is_open(week, exceptions, at))
      or (has_usual_hours(week, each) and is_like_its_neighbors(each, told))
  }
}

pub spec fn gives_other_hours(each: Exception, told: [Exception], week: Week) -> Bool {
  day = day_of_date(each.date)
  any minute: Int {
    spans_have(each.spans, day, minute)
      and not week.belongs_to(day, minute)
      and not is_in_earlier_long(told, day, minute)
  }
}

pub spec fn is_in_earlier_long(told: [Exception], day: Int, minute: Int) -> Bool {
  any each in told {
    day_of_date(each.date) < day
      and meaning.long_spans_have(each.spans, day_of_date(each.date), minute)
  }
}

pub spec fn has_refused_day(week: Week, exceptions: [Exception]) -> Bool {
  meaning.lacks_a_date(at => is_open(week, exceptions, at), at => week.has(at))
}

// Returns each date that a description mentions, with its spans.
pub fn to_mention(week: Week, exceptions: [Exception]) -> List<Exception> fails OutsideCalendar {
  claim if succeeds {
    are_in_order(result) and every each in result { schedule.are_joined(each.spans) }
  }

  claim if succeeds { are_faithful(result, week, exceptions) }
  claim if succeeds { are_all_needed(result, week, exceptions) }
  claim fails == has_refused_day(week, exceptions)
  claim if fails {
    any each in exceptions { not meaning.is_well_inside_calendar(each) }
  }

  found = find(week, exceptions)
  filled = fill_gaps(week, found)
  proof filling_is_faithful(filled, week, found, exceptions)
  proof every_date_is_needed(filled, week, found, exceptions)
  filled
}

// Returns exceptions that give the same open minutes as these do. They're in order, with one for
// each date, and none that the usual hours already describe.
fn find(week: Week, exceptions: [Exception]) -> List<Exception> fails OutsideCalendar {
  claim if succeeds {
    are_in_order(result) and every each in result { schedule.are_joined(each.spans) }
  }

  claim fails == has_refused_day(week, exceptions)

  // The refused day's minutes fit in an Int, so two schedules can be compared on it.
  claim if fails {
    any day in -reach..reach { is_refused(week, day, at => is_open(week, exceptions, at)) }
  }

  claim if succeeds { tells_every_change(result, week, exceptions) }
  claim if succeeds { are_faithful(result, week, exceptions) }
  claim if fails {
    any each in exceptions { not meaning.is_well_inside_calendar(each) }
  }

  nearby = days_near(exceptions)
  open = open_minutes(week, exceptions, nearby)
  proof stays_in_calendar(week, exceptions, nearby, open)
  proof finds_every_refusal(week, exceptions, nearby, open)
  found = tell(week, open, nearby)
  proof finds_every_change(found, week, exceptions, nearby, open)
  proof telling_is_faithful(found, week, exceptions)
  found
}

// Gives each of the `nearby` days its spans, unless its usual hours will do.
fn tell(week: Week, open: Timeline, nearby: [Run]) -> List<Exception> fails OutsideCalendar {
  proved require runs.is_joined(nearby)
  claim fails == any day: Int {
    runs.covers(nearby, day) and is_refused(week, day, at => open.has(at))
  }

  claim if succeeds {
    is_telling(result, week, at => open.has(at), day => runs.covers(nearby, day))
  }

  var found = List<Exception>()
  for i, days in nearby {
    invariant is_telling(found, week, at => open.has(at), other => runs.covers(nearby[..i], other))
    invariant every day: Int {
      if runs.covers(nearby[..i], day) { not is_refused(week, day, at => open.has(at)) }
    }

    for day in days.start..days.end {
      invariant is_telling(
        found,
        week,
        at => open.has(at),
        other => { runs.covers(nearby[..i], other) or days.start <= other < day },
      )

      invariant every other in days.start..day { not is_refused(week, other, at => open.has(at)) }

      if mention(week, open, day) is some(change) { found.push(change) }
    }
  }

  found
}

// Returns this day's date and the spans to tell for it, or none if its usual hours will do.
fn mention(week: Week, open: Timeline, day: Int) -> Exception? fails OutsideCalendar {
  claim fails == is_refused(week, day, at => open.has(at))
  claim if succeeds {
    (result is not none) == needs_mention(week, day, at => open.has(at))
  }

  claim if succeeds and result is some(change) {
    day_of_date(change.date) == day
      and are_spans_to_tell(change.spans, week, day, at => open.has(at))
  }

  untold = not_told_earlier(week, open, day)
  long = long_opening_from(week, open, day)
  starts_unusual_opening = long is some(run) and not week.has_stretch(run)
  proof untold_spans_are_minutes(untold, week, day, at => open.has(at))
  if not starts_unusual_opening and usual_hours_suffice(week, open, day, untold) { return none }

  date = date_of(day) else fail OutsideCalendar {}
  if long is some(run) {
    // This comes first, since a run that leaves the calendar may be too long for a Span.
    if date_of((run.end - 1).floor_div(minutes_per_day)) is none { fail OutsideCalendar {} }

    whole = Span { start: run.start - day * minutes_per_day, end: run.end - day * minutes_per_day }
    spans = untold.filter(span => span.end < whole.start) + [whole]
    proof long_span_comes_last(spans, untold, whole, week, day, at => open.has(at))
    return Exception { date, spans }
  }

  // A day within a long span may still need its usual hours canceled, but it isn't "closed".
  Exception { date, spans: if untold.is_empty() { open.belonging_to(day) } else { untold } }
}

// Returns the spans that belong to this day, apart from one that an earlier date's long span has.
fn not_told_earlier(week: Week, open: Timeline, day: Int) -> List<Span> {
  claim are_untold(result, week, day, at => open.has(at))

  spans = open.belonging_to(day)
  if long_opening_across(week, open, day * minutes_per_day) is some(run)
      and not week.has_stretch(run) {
    return spans.filter(span => span.start > 0)
  }

  spans
}

fn long_opening_from(week: Week, open: Timeline, day: Int) -> Run? {
  claim every start: Int {
    every end: Int {
      (result is some(run) and run.start == start and run.end == end)
        == (day_of_minute(start) == day and is_long(week, start, end, at => open.has(at)))
    }
  }

  run = try long_opening_across(week, open, (day + 1) * minutes_per_day)
  if run.start >= day * minutes_per_day { run } else { none }
}

// Returns the opening that crosses this midnight, if it's over 24 hours and is told in one piece.
fn long_opening_across(week: Week, open: Timeline, midnight: Int) -> Run? {
  claim every start: Int {
    every end: Int {
      (result is some(run) and run.start == start and run.end == end)
        == (start < midnight < end and is_long(week, start, end, at => open.has(at)))
    }
  }

  run = try open.run_across(midnight)
  if run.end - run.start <= minutes_per_day or goes_by_days(week, run) { none } else { run }
}

// Days that are open round the clock are left to the weekly clauses. Otherwise an opening in a
// week with no gap would run on until the next exception, or for ever.
fn goes_by_days(week: Week, run: Run) -> Bool {
  claim result == meaning.goes_by_days(run.start, run.end, at => week.has(at))

  dates = Run {
    start: run.start.round_down(minutes_per_day),
    end: run.end.round_up(minutes_per_day),
  }

  has_whole_day = run.start.ceil_div(minutes_per_day) < run.end.floor_div(minutes_per_day)
  run == dates or (has_whole_day and week.is_open_throughout(dates))
}

// Adds the dates between two changes if they usually have the hours that both changes give. A
// fortnight's closure is then one range of dates, and not one on each side of the weekend.
fn fill_gaps(week: Week, changes: [Exception]) -> List<Exception> {
  proved require are_in_order(changes)
  claim are_in_order(result)
  claim only_adds_usual_hours(result, week, changes)

  var filled = List<Exception>()
  for i, change in changes {
    invariant every done in filled {
      i > 0 and day_of_date(done.date) <= day_of_date(changes[i - 1].date)
    }

    if i > 0 and changes[i - 1].spans == change.spans {
      alike = alike_between(week, changes[i - 1].date, change)
      proof gap_is_filled(filled, changes[i - 1], alike, change)
      filled.append(alike)
    }

    filled.push(change)
  }

  filled
}

// Returns the dates between `since` and the change, or none of them if any usually has other hours.
fn alike_between(week: Week, since: time.Date, change: Exception) -> List<Exception> {
  claim are_in_order(result)
  claim every each in result {
    day_of_date(since) < day_of_date(each.date) < day_of_date(change.date)
      and has_usual_hours(week, each)
      and each.spans == change.spans
  }

  claim result.is_empty() or every day in day_of_date(since) + 1..day_of_date(change.date) {
    gives(result, day, change.spans)
  }

  var alike = List<Exception>()
  for day in day_of(since) + 1..day_of(change.date) {
    if week.belonging_to(day) != change.spans { return [] }
    alike.push(Exception { ..change, date: date_of(day) else panic("it's between two dates") })
  }

  alike
}

fn days_near(exceptions: [Exception]) -> List<Run> {
  claim runs.is_joined(result)
  claim are_near(result, exceptions)
  claim are_in_reach(result)
  claim if every each in exceptions { meaning.is_well_inside_calendar(each) } {
    every days in result { has_dates(days) }
  }

  affected = exceptions.map(exception => days_affected(exception))
  nearby = runs.join(affected)
  prove every days in affected {
    any run in nearby { run.start <= days.start and days.end <= run.end }
  } by {
    runs.one_run_covers(nearby, days)
  }

  prove every days in nearby {
    runs.covers(affected, days.start) and runs.covers(affected, days.end - 1)
  }

  nearby
}

// An exception can change the minutes of its own day, of the next morning, and of any day that its
// spans reach. Those can join or leave an opening that goes on into the days to either side.
fn days_affected(exception: Exception) -> Run {
  claim has_margins(result, exception)
  claim if meaning.is_well_inside_calendar(exception) { has_dates(result) }

  day = day_of(exception.date)
  end = exception.spans.map(span => span.end).max() else 0
  last_changed = day + max(end / minutes_per_day, 1)
  Run { start: day - margin, end: last_changed + 1 + margin }
}

// Returns a timeline with both ends of each opening on the `nearby` days. That takes the minutes of
// a week on either side, and of the night that runs into the first.
fn open_minutes(week: Week, exceptions: [Exception], nearby: [Run]) -> Timeline {
  proved require are_in_reach(nearby)
  claim is_right_near(result, week, exceptions, nearby)

  var open = exceptions.flat_map(exception => place_all(exception.spans, day_of(exception.date)))
  prove every minute: Int { runs.covers(open, minute) == is_given(exceptions, minute) }

  replaced = Set.of(exceptions.map(exception => day_of(exception.date)))
  prove every day: Int { replaced.has(day) == is_replaced(exceptions, day) }
  for i, days in nearby {
    invariant is_laid_out(open, week, exceptions, other => is_needed(nearby[..i], other))

    for day in days.start - margin - 1..days.end + margin {
      invariant is_laid_out(open, week, exceptions, other => {
        is_needed(nearby[..i], other) or days.start - margin - 1 <= other < day
      })

      if not replaced.has(day) { open.append(place_all(week.belonging_to(day), day)) }
    }
  }

  Timeline.new(open)
}

// True if a reader who goes by the day's usual hours misses none of these spans, and finds it open
// whenever those say so.
fn usual_hours_suffice(week: Week, open: Timeline, day: Int, spans: [Span]) -> Bool {
  claim result
    == (are_usually_open(week, day, spans) and keeps_usual_hours(week, day, at => open.has(at)))

  usual = week.belonging_to(day)
  usual_day = Timeline.new(place_all(usual, day))
  spans.all(span => usual_day.is_open_throughout(place(span, day)))
    and usual.all(span => open.is_open_throughout(place(span, day)))
}
