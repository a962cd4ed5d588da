// Finds the dates that a description has to mention.
//
// The exceptions are first applied to each date's week, and the dates are then read off the open
// minutes alone. So the way that the exceptions were written can't show in the result.
part proofs/changes, proofs/nearby, proofs/nights, proofs/repeats, proofs/same_dates

import time
import ./meaning {
  are_in_order, are_spans_of, day_of_date, day_of_minute, is_given, is_replaced, spans_have,
}
import ./runs { Run }
import ./schedule { Exception, Interval, Span, is_usually_open, minutes_per_day, minutes_per_week }
import ./timeline { Timeline, date_of, day_of, days_of, place, place_all }
import ./week { one_open_week_is_all }
import ./weeks { Weeks }

// How many days the usual hours can carry an opening on. Any gap in them comes round within a week.
// `past.open_around` needs this to be at least a week too.
const margin = 7

// An exception, or a season's edge, changes the hours of a day before the year 0 or after 9999,
// which has no date.
pub data OutsideCalendar {}

OutsideCalendar is Shown {
  fn text(self) -> Text {
    "an exception or a season's edge changes the hours of a day outside the years 0 to 9999"
  }
}

pub spec fn is_open(weeks: Weeks, exceptions: [Exception], minute: Int) -> Bool {
  meaning.is_open(exceptions, minute, (on, at) => weeks.has(on, at))
}

pub spec fn have_same_minutes(weeks: Weeks, a: [Exception], b: [Exception]) -> Bool {
  every minute: Int { is_open(weeks, a, minute) == is_open(weeks, b, minute) }
}

// The night is one span of its first date, or else that date isn't mentioned and it's a usual one.
pub spec fn tells_night(changed: [Exception], weeks: Weeks, start: Int, end: Int) -> Bool {
  day = day_of_minute(start)
  if not is_replaced(changed, day) {
    return meaning.is_night(start, end, at => weeks.has(day, at))
  }

  any each in changed {
    day_of_date(each.date) == day and meaning.has_span(each.spans, day, start, end)
  }
}

pub spec fn has_night(weeks: Weeks, exceptions: [Exception], start: Int, end: Int) -> Bool {
  meaning.is_night(start, end, at => is_open(weeks, exceptions, at))
}

// The same for a longer opening.
pub spec fn tells_long(changed: [Exception], weeks: Weeks, start: Int, end: Int) -> Bool {
  day = day_of_minute(start)
  if not is_replaced(changed, day) { return is_usual(weeks, start, end) }
  any each in changed {
    day_of_date(each.date) == day and meaning.has_span(each.spans, day, start, end)
  }
}

// It's one span of its first date, or else of that date's week, which an edge may cut later on.
pub spec fn tells_span(changed: [Exception], weeks: Weeks, start: Int, end: Int) -> Bool {
  day = day_of_minute(start)
  if not is_replaced(changed, day) { return meaning.is_span(start, end, at => weeks.has(day, at)) }
  any each in changed {
    day_of_date(each.date) == day and meaning.has_span(each.spans, day, start, end)
  }
}

pub spec fn has_long(weeks: Weeks, exceptions: [Exception], start: Int, end: Int) -> Bool {
  is_long_opening(weeks, start, end, at => is_open(weeks, exceptions, at))
}

pub spec fn keep_their_starts(changed: [Exception], weeks: Weeks, exceptions: [Exception]) -> Bool {
  every each in changed {
    every span in each.spans {
      meaning.keeps_its_start(span, day_of_date(each.date), at => is_open(weeks, exceptions, at))
    }
  }
}

// With the weeks, `told` has the same minutes as the exceptions do, and cuts no opening.
pub spec fn are_faithful(changed: [Exception], weeks: Weeks, exceptions: [Exception]) -> Bool {
  have_same_minutes(weeks, changed, exceptions)
    and keep_their_starts(changed, weeks, exceptions)
    and every start: Int {
      every end: Int {
        if has_night(weeks, exceptions, start, end) { tells_night(changed, weeks, start, end) }
      }
    }
    and every start: Int {
      every end: Int {
        if has_long(weeks, exceptions, start, end) { tells_long(changed, weeks, start, end) }
      }
    }
}

pub spec fn give_leftovers(changed: [Exception], weeks: Weeks, exceptions: [Exception]) -> Bool {
  every minute: Int {
    if is_open(weeks, exceptions, minute)
        and is_leftover(weeks, minute, at => is_open(weeks, exceptions, at)) {
      is_given(changed, minute)
    }
  }
}

// Each open minute is told under its own date, unless it's in last night's opening or in an earlier
// date's long one.
pub spec fn tell_each_day(changed: [Exception], weeks: Weeks, open: fn(Int) -> Bool) -> Bool {
  opaque
  every minute: Int {
    if open(minute) { tell_minute(changed, weeks, minute, open) }
  }
}

pub spec fn tell_minute(
  changed: [Exception],
  weeks: Weeks,
  minute: Int,
  open: fn(Int) -> Bool,
) -> Bool {
  day = day_of_minute(minute)
  meaning.is_in_last_night(minute, open)
    or is_told_earlier(weeks, day, minute, open)
    or (not is_replaced(changed, day) and goes_without_saying(weeks, day, minute, open))
    or any each in changed {
      day_of_date(each.date) == day and spans_have(each.spans, day, minute)
    }
}

// Each date gives or cancels other hours than an earlier date's long span has, or joins two ranges.
pub spec fn are_all_needed(changed: [Exception], weeks: Weeks, exceptions: [Exception]) -> Bool {
  every each in changed {
    gives_other_hours(each, changed, weeks, at => is_open(weeks, exceptions, at))
      or not keeps_usual_hours(weeks, day_of_date(each.date), at => is_open(weeks, exceptions, at))
      or (has_usual_hours(weeks, each) and is_like_its_neighbors(each, changed))
  }
}

pub spec fn gives_other_hours(
  each: Exception,
  changed: [Exception],
  weeks: Weeks,
  open: fn(Int) -> Bool,
) -> Bool {
  day = day_of_date(each.date)
  any minute: Int {
    spans_have(each.spans, day, minute)
      and not goes_without_saying(weeks, day, minute, open)
      and not is_in_earlier_long(changed, day, minute)
  }
}

pub spec fn is_in_earlier_long(changed: [Exception], day: Int, minute: Int) -> Bool {
  any each in changed {
    day_of_date(each.date) < day
      and meaning.long_spans_have(each.spans, day_of_date(each.date), minute)
  }
}

pub spec fn has_refused_day(weeks: Weeks, exceptions: [Exception]) -> Bool {
  meaning.lacks_a_date(at => is_open(weeks, exceptions, at), (on, at) => weeks.has(on, at))
}

pub spec fn are_well_inside_calendar(weeks: Weeks, exceptions: [Exception]) -> Bool {
  (every each in exceptions { meaning.is_well_inside_calendar(each) })
    and every period in weeks.periods {
      meaning.has_room_around(period.first) and meaning.has_room_around(period.last)
    }
}

// Returns each date that a description mentions, with its spans.
pub fn to_mention(weeks: Weeks, exceptions: [Exception]) -> List<Exception> fails OutsideCalendar {
  claim if succeeds {
    are_in_order(result) and every each in result { schedule.are_joined(each.spans) }
  }

  claim if succeeds { are_faithful(result, weeks, exceptions) }
  claim if succeeds { are_all_needed(result, weeks, exceptions) }
  claim if succeeds { give_leftovers(result, weeks, exceptions) }
  claim if succeeds {
    tell_each_day(result, weeks, at => is_open(weeks, exceptions, at))
  }

  claim fails == has_refused_day(weeks, exceptions)
  claim if fails { not are_well_inside_calendar(weeks, exceptions) }

  found = find(weeks, exceptions)
  filled = fill_gaps(weeks, found)
  proof filling_is_faithful(filled, weeks, found, exceptions)
  proof every_date_is_needed(filled, weeks, found, exceptions)
  proof every_leftover_is_given(filled, weeks, found, exceptions)
  proof each_day_is_told(filled, weeks, found, at => is_open(weeks, exceptions, at))
  filled
}

// Returns exceptions that give the same open minutes as these do. They're in order, with one for
// each date, and none that the usual hours already describe.
fn find(weeks: Weeks, exceptions: [Exception]) -> List<Exception> fails OutsideCalendar {
  claim if succeeds {
    are_in_order(result) and every each in result { schedule.are_joined(each.spans) }
  }

  claim fails == has_refused_day(weeks, exceptions)

  // The refused day's minutes fit in an Int, so two schedules can be compared on it.
  claim if fails {
    any day in -reach..reach { is_refused(weeks, day, at => is_open(weeks, exceptions, at)) }
  }

  claim if succeeds { tells_every_change(result, weeks, exceptions) }
  claim if succeeds { are_faithful(result, weeks, exceptions) }
  claim if fails { not are_well_inside_calendar(weeks, exceptions) }

  nearby = days_near(weeks, exceptions)
  open = open_minutes(weeks, exceptions, nearby)
  proof stays_in_calendar(weeks, exceptions, nearby, open)
  proof finds_every_refusal(weeks, exceptions, nearby, open)
  found = tell(weeks, open, nearby)
  proof finds_every_change(found, weeks, exceptions, nearby, open)
  proof telling_is_faithful(found, weeks, exceptions)
  found
}

// Gives each of the `nearby` days its spans, unless its usual hours will do.
fn tell(weeks: Weeks, open: Timeline, nearby: [Run]) -> List<Exception> fails OutsideCalendar {
  proved require runs.is_joined(nearby)
  claim fails == any day: Int {
    runs.covers(nearby, day) and is_refused(weeks, day, at => open.has(at))
  }

  claim if succeeds {
    is_telling(result, weeks, at => open.has(at), day => runs.covers(nearby, day))
  }

  long = long_openings(weeks, open)
  var found = List<Exception>()
  for days in nearby {
    for day in days.start..days.end {
      if mention(weeks, open, long, day) is some(change) { found.push(change) }
    }
  }

  found
}

// Returns this day's date and the spans to tell for it, or none if its usual hours will do.
fn mention(weeks: Weeks, open: Timeline, long: Timeline, day: Int) -> Exception?
    fails OutsideCalendar {
  proved require are_the_long(long, weeks, at => open.has(at))
  claim fails == is_refused(weeks, day, at => open.has(at))
  claim if succeeds {
    (result is not none) == needs_mention(weeks, day, at => open.has(at))
  }

  claim if succeeds and result is some(change) {
    day_of_date(change.date) == day
      and are_spans_to_tell(change.spans, weeks, day, at => open.has(at))
  }

  untold = not_told_earlier(weeks, open, long, day)
  starting = opening_from(long, day)
  starts_unusual_opening = starting is some(run) and not weeks.has_stretch(run)
  proof untold_spans_are_minutes(untold, weeks, day, at => open.has(at))
  if not starts_unusual_opening and usual_hours_suffice(weeks, open, day, untold) { return none }

  date = date_of(day) else fail OutsideCalendar {}
  if starting is some(run) {
    // This comes first, since a run that leaves the calendar may be too long for a Span.
    if date_of((run.end - 1).floor_div(minutes_per_day)) is none { fail OutsideCalendar {} }

    whole = Span { start: run.start - day * minutes_per_day, end: run.end - day * minutes_per_day }
    spans = untold.filter(span => span.end < whole.start) + [whole]
    proof long_span_comes_last(spans, untold, whole, weeks, day, at => open.has(at))
    return Exception { date, spans }
  }

  // A day within a long span may still need its usual hours canceled, but it isn't "closed".
  Exception { date, spans: if untold.is_empty() { open.belonging_to(day) } else { untold } }
}

// Returns the spans that belong to this day, apart from one that an earlier date's long span has.
fn not_told_earlier(weeks: Weeks, open: Timeline, long: Timeline, day: Int) -> List<Span> {
  proved require are_the_long(long, weeks, at => open.has(at))
  claim are_untold(result, weeks, day, at => open.has(at))

  spans = open.belonging_to(day)
  if long.run_across(day * minutes_per_day) is some(run) and not weeks.has_stretch(run) {
    proof long_span_comes_first(spans, run, weeks, day, at => open.has(at))
    return spans.filter(span => span.start > 0)
  }

  spans
}

// Returns the opening that starts on this day and runs past its end.
fn opening_from(long: Timeline, day: Int) -> Run? {
  run = try long.run_across((day + 1) * minutes_per_day)
  if run.start >= day * minutes_per_day { run } else { none }
}

// Returns the openings that are over 24 hours and are told in one piece. Deciding that takes a look
// at each of an opening's days, so it mustn't be done again for every day.
fn long_openings(weeks: Weeks, open: Timeline) -> Timeline {
  claim are_the_long(result, weeks, at => open.has(at))

  proof timeline.stretches_are_runs(open)
  open.filter(run => run.end - run.start > minutes_per_day and not goes_by_days(weeks, run))
}

// Days that are open round the clock are left to the weekly clauses. Otherwise an opening in a
// week with no gap would run on until the next exception, or for ever.
fn goes_by_days(weeks: Weeks, run: Run) -> Bool {
  claim result == meaning.goes_by_days(run.start, run.end, (on, at) => weeks.has(on, at))

  if timeline.is_whole_days(run) { return true }

  whole_from = run.start.ceil_div(minutes_per_day)
  whole_to = run.end.floor_div(minutes_per_day)
  if any day in whole_from..whole_to { weeks.on(day).never_closes() } { return true }

  days = days_of(run)
  whole_from < whole_to and every day in days.start..days.end {
    weeks.on(day).is_open_throughout(place(schedule.whole_day, day))
  }
}

// Adds the dates between two changes if they usually have the hours that both changes give. A
// fortnight's closure is then one range of dates, and not one on each side of the weekend.
fn fill_gaps(weeks: Weeks, changes: [Exception]) -> List<Exception> {
  proved require are_in_order(changes)
  claim are_in_order(result)
  claim only_adds_usual_hours(result, weeks, changes)

  var filled = List<Exception>()
  for i, change in changes {
    invariant every done in filled {
      i > 0 and day_of_date(done.date) <= day_of_date(changes[i - 1].date)
    }

    if i > 0 and changes[i - 1].spans == change.spans {
      alike = alike_between(weeks, changes[i - 1].date, change)
      proof gap_is_filled(filled, changes[i - 1], alike, change)
      filled.append(alike)
    }

    filled.push(change)
  }

  filled
}

// Returns the dates between `since` and the change, or none of them if any usually has other hours.
fn alike_between(weeks: Weeks, since: time.Date, change: Exception) -> List<Exception> {
  claim are_in_order(result)
  claim every each in result {
    day_of_date(since) < day_of_date(each.date) < day_of_date(change.date)
      and has_usual_hours(weeks, each)
      and each.spans == change.spans
  }

  claim result.is_empty() or every day in day_of_date(since) + 1..day_of_date(change.date) {
    gives(result, day, change.spans)
  }

  var alike = List<Exception>()
  for day in day_of(since) + 1..day_of(change.date) {
    if weeks.belonging_to(day) != change.spans { return [] }
    alike.push(Exception { ..change, date: date_of(day) else panic("it's between two dates") })
  }

  alike
}

fn days_near(weeks: Weeks, exceptions: [Exception]) -> List<Run> {
  claim runs.is_joined(result)
  claim are_near(result, weeks, exceptions)
  claim are_in_reach(result)
  claim if are_well_inside_calendar(weeks, exceptions) {
    every days in result { has_dates(days) }
  }

  // An edge changes no more days than closing the date beside it would.
  affected = exceptions.map(exception => days_affected(exception))
    + weeks.periods.map(period => days_affected(Exception { date: period.first }))
    + weeks.periods.map(period => days_affected(Exception { date: period.last }))
  nearby = runs.join(affected)
  prove every days in affected {
    any run in nearby { run.start <= days.start and days.end <= run.end }
  } by {
    runs.one_run_covers(nearby, days)
  }

  prove every days in nearby {
    runs.covers(affected, days.start) and runs.covers(affected, days.end - 1)
  }

  nearby
}

// An exception can change the minutes of its own day, of the next morning, and of any day that its
// spans reach. Those can join or leave an opening that goes on into the days to either side.
fn days_affected(exception: Exception) -> Run {
  claim has_margins(result, exception)
  claim if meaning.is_well_inside_calendar(exception) { has_dates(result) }

  day = day_of(exception.date)
  end = exception.spans.map(span => span.end).max() else 0
  last_changed = day + max(end / minutes_per_day, 1)
  Run { start: day - margin, end: last_changed + 1 + margin }
}

// Returns a timeline with both ends of each opening on the `nearby` days. That takes the minutes of
// a week on either side, and of the night that runs into the first.
internal fn open_minutes(weeks: Weeks, exceptions: [Exception], nearby: [Run]) -> Timeline {
  proved require are_in_reach(nearby)
  claim is_right_near(result, weeks, exceptions, nearby)

  var open = exceptions.flat_map(exception => place_all(exception.spans, day_of(exception.date)))
  prove every minute: Int { runs.covers(open, minute) == is_given(exceptions, minute) }

  replaced = Set.of(exceptions.map(exception => day_of(exception.date)))
  prove every day: Int { replaced.has(day) == is_replaced(exceptions, day) }
  for i, days in nearby {
    invariant is_laid_out(open, weeks, exceptions, other => is_within_margins(nearby[..i], other))

    for day in days.start - margin - 1..days.end + margin {
      invariant is_laid_out(open, weeks, exceptions, other => {
        is_within_margins(nearby[..i], other) or days.start - margin - 1 <= other < day
      })

      if not replaced.has(day) { open.append(place_all(weeks.belonging_to(day), day)) }
    }
  }

  Timeline.new(open)
}

// True if a reader who goes by the day's usual hours misses none of these spans, finds it open
// whenever those say so, and can't take what's left of a long span for all of it.
fn usual_hours_suffice(weeks: Weeks, open: Timeline, day: Int, spans: [Span]) -> Bool {
  claim result
    == (go_without_saying(weeks, day, spans, at => open.has(at))
      and keeps_usual_hours(weeks, day, at => open.has(at)))

  usual = weeks.belonging_to(day)
  usual_day = Timeline.new(place_all(usual, day))
  spans.all(span => usual_day.is_open_throughout(place(span, day)))
    and usual.all(span => open.is_open_throughout(place(span, day)))
    and not spans.any(span => weeks.has_leftover(place(span, day), open))
}
