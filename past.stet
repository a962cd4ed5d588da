// Leaves out what's past, before it's put into words.
//
// People read a span whole, from the day that it starts on. So a day that's past can still say when
// the place closes today, or that a weekly span doesn't apply. Its range stays if the weekly hours
// wouldn't say the same.
part proofs/past, proofs/needed, proofs/under_way

import time
import ./changes
import ./dated { DateRange, DatedClause }
import ./meaning { are_in_order, day_of_date, day_of_minute, is_replaced, spans_have }
import ./runs { Run }
import ./schedule { Exception, Span, minutes_per_day, minutes_per_week }
import ./timeline { Timeline, day_of, days_of, is_over_a_day }
import ./week { Week }
import ./weeks { Weeks }

// A weekly span is shorter than this, so one that runs into today lies within this many days of it.
const days_per_week = 7

// What's still told of a schedule.
pub data Rest { weeks: Weeks, changed: List<Exception> }

// The minute is in this day's hours, which are its usual ones unless it's mentioned.
spec fn is_in_hours_of(weeks: Weeks, changed: [Exception], day: Int, minute: Int) -> Bool {
  if not is_replaced(changed, day) { return weeks.belongs_to(day, minute) }
  any change in changed {
    day_of_date(change.date) == day and spans_have(change.spans, day, minute)
  }
}

// This day and the next are in one range of dates.
pub spec fn runs_on(changed: [Exception], day: Int) -> Bool {
  any one in changed {
    any next in changed {
      day_of_date(one.date) == day and day_of_date(next.date) == day + 1 and one.spans == next.spans
    }
  }
}

// Nothing is added or altered, and all that's about today or a later day is still there.
pub spec fn Rest.is_part_of(self, weeks: Weeks, changed: [Exception], today: Int) -> Bool {
  @weeks.usual == weeks.usual
    and (every period in @weeks.periods { weeks.periods.has(period) })
    and (every period in weeks.periods {
      if today <= day_of_date(period.last) { @weeks.periods.has(period) }
    })
    and (every change in @changed { changed.has(change) })
    and every change in changed {
      if today <= day_of_date(change.date) { @changed.has(change) }
    }
}

pub spec fn Rest.has_whole_ranges(self, changed: [Exception]) -> Bool {
  every day: Int {
    if runs_on(changed, day) { is_replaced(@changed, day) == is_replaced(@changed, day + 1) }
  }
}

// Each range that has ended could bear on today.
pub spec fn Rest.is_current(self, weeks: Weeks, today: Int) -> Bool {
  (every period in @weeks.periods { could_bear_on(weeks, today, day_of_date(period.last), []) })
    and every change in @changed {
      day = day_of_date(change.date)
      runs_on(@changed, day) or could_bear_on(weeks, today, day, change.spans)
    }
}

pub spec fn Rest.keeps_minutes(self, weeks: Weeks, changed: [Exception], today: Int) -> Bool {
  every minute: Int {
    if today <= day_of_minute(minute) {
      changes.is_open(@weeks, @changed, minute) == changes.is_open(weeks, changed, minute)
    }
  }
}

// Each past day that has gone is one that the weeks that are left can stand in for.
pub spec fn Rest.has_what_is_needed(self, weeks: Weeks, changed: [Exception], today: Int) -> Bool {
  opaque
  any open: Timeline { @has_what_is_needed_for(open, weeks, changed, today) }
}

internal fn leave_out(weeks: Weeks, changed: [Exception], today: Int) -> Rest {
  proved require are_in_order(changed), meaning.is_in_calendar(today)
  claim are_in_order(result.changed) and result.is_part_of(weeks, changed, today)
  claim agree_from(weeks, result.weeks, today)
  claim result.has_whole_ranges(changed)
  claim result.is_current(weeks, today)
  claim result.has_what_is_needed(weeks, changed, today)

  // The seasons are settled first, since a date that's left out goes by those that stay.
  open = open_around(weeks, changed, today)
  weeks_left = seasons_left(weeks, changed, open, today)
  needed =
    dates_with_cuts(weeks_left, changed, open, today) + dates_under_way(weeks_left, changed, today)
  rest = Rest { weeks: weeks_left, changed: ranges_left(changed, needed, today) }
  proof rest_is_current(rest, weeks, changed, needed, open, today)
  prove rest.has_what_is_needed_for(open, weeks, changed, today)
  rest
}

// Returns a timeline that has the open minutes of a week on either side of today.
fn open_around(weeks: Weeks, changed: [Exception], today: Int) -> Timeline {
  proved require meaning.is_in_calendar(today)
  claim is_right_around(result, weeks, changed, today)

  near = changed.filter(change => {
    day = day_of(change.date)
    day <= today + days_per_week
      and (today - days_per_week - 1) * minutes_per_day <= end_of(change.spans, day)
  })

  prove every minute in (today - days_per_week) * minutes_per_day
      ..(today + 1 + days_per_week) * minutes_per_day {
    changes.is_open(weeks, near, minute) == changes.is_open(weeks, changed, minute)
  }

  changes.open_minutes(weeks, near, [Run { start: today, end: today + 1 }])
}

// Returns the weeks without the seasons that have ended, apart from those that today depends on.
fn seasons_left(weeks: Weeks, changed: [Exception], open: Timeline, today: Int) -> Weeks {
  proved require meaning.is_in_calendar(today)
  claim result.usual == weeks.usual and agree_from(weeks, result, today)
  claim every period in weeks.periods {
    if today <= day_of_date(period.last) { result.periods.has(period) }
  }

  claim every period in result.periods {
    weeks.periods.has(period) and could_bear_on(weeks, today, day_of_date(period.last), [])
  }

  claim has_needed_seasons(result, weeks, changed, open, today)

  var needed = List<Int>()
  for day in today - days_per_week..today {
    invariant every on in needed { could_bear_on(weeks, today, on, []) }
    invariant every on in today - days_per_week..day {
      needed.has(on) or is_replaced(changed, on) or usual_week_will_do(weeks, open, on, today)
    }

    // A date that's mentioned doesn't go by its season.
    if needs_season(weeks, open, day, today) and find_day(changed, day) is none { needed.push(day) }
  }

  weeks.since(today, needed)
}

// True if the usual week would promise a closed minute from this day, or wouldn't tell an opening
// that's under way as the day's own week does.
fn needs_season(weeks: Weeks, open: Timeline, day: Int, today: Int) -> Bool {
  proved require day < today
  claim if result { could_bear_on(weeks, today, day, []) }
  claim result or usual_week_will_do(weeks, open, day, today)

  proof spans_bear_on_today(weeks, day, today)
  if misleading_span(weeks.usual, open, day, today) is not none { return true }

  opening = span_into(weeks.on(day), day, today) else return false
  if not open.has_run(opening) { return false }
  usual = span_into(weeks.usual, day, today) else return true

  // An edge would cut a long span at midnight, so it can't stand in for a night.
  usual.end != opening.end or (is_over_a_day(usual) and not is_over_a_day(opening))
}

// Returns the dates that keep the spans of `weeks_left` from promising a closed minute.
fn dates_with_cuts(
  weeks_left: Weeks,
  changed: [Exception],
  open: Timeline,
  today: Int,
) -> List<Exception> {
  proved require are_in_order(changed), meaning.is_in_calendar(today)
  claim every change in result {
    changed.has(change) and has_reason(change, weeks_left, changed, open, today)
  }

  claim has_cuts(result, weeks_left, changed, open, today)

  var found = List<Exception>()
  for day in today - days_per_week..today {
    if date_with_cut(weeks_left, changed, open, day, today) is some(change) { found.push(change) }
  }

  found
}

// Returns the one for a span that starts on this day.
fn date_with_cut(
  weeks_left: Weeks,
  changed: [Exception],
  open: Timeline,
  day: Int,
  today: Int,
) -> Exception? {
  proved require are_in_order(changed), day < today
  claim if result is some(change) {
    changed.has(change)
      and has_reason(change, weeks_left, changed, open, today)
      and has_cut(change, weeks_left, changed, open, day, today)
  } else {
    needs_no_date(weeks_left, changed, open, day, today)
  }

  date_with_start(changed, try misleading_span(weeks_left.on(day), open, day, today))
}

// Returns the dates before today whose hours run into it, unless `weeks_left` say when they
// end.
fn dates_under_way(weeks_left: Weeks, changed: [Exception], today: Int) -> List<Exception> {
  proved require are_in_order(changed)
  claim every change in result { changed.has(change) and is_still_open(change, today) }
  claim has_closings(result, weeks_left, changed, today)

  changed.filter(change => tells_closing(change, weeks_left, changed, today))
}

// Returns the week's span that starts on this day and runs into today.
fn span_into(week: Week, day: Int, today: Int) -> Run? {
  proved require day < today
  claim if result is some(span) {
    day_of_minute(span.start) == day and runs_into(week, span.start, span.end, today)
  }

  claim every start: Int {
    every end: Int {
      if day_of_minute(start) == day and runs_into(week, start, end, today) {
        result is some(span) and span.start == start and span.end == end
      }
    }
  }

  span = try week.span_at(today * minutes_per_day)
  if days_of(span).start == day { span } else { none }
}

// The same, if it promises a closed minute from today on.
fn misleading_span(week: Week, open: Timeline, day: Int, today: Int) -> Run? {
  proved require day < today
  claim if result is some(span) {
    day_of_minute(span.start) == day and misleads(week, span.start, span.end, open, today)
  }

  claim every start: Int {
    every end: Int {
      if day_of_minute(start) == day and misleads(week, start, end, open, today) {
        result is some(span) and span.start == start and span.end == end
      }
    }
  }

  span = try span_into(week, day, today)
  if open.is_open_throughout(Run { ..span, start: today * minutes_per_day }) { none } else { span }
}

// Returns the span's first date if that's mentioned, or else an earlier one whose hours have its
// start.
fn date_with_start(changed: [Exception], span: Run) -> Exception? {
  proved require are_in_order(changed)
  claim if result is some(change) {
    changed.has(change) and has_start(change, changed, span.start)
  } else {
    not is_replaced(changed, day_of_minute(span.start))
      and not meaning.is_given(changed, span.start)
  }

  first = days_of(span).start
  if find_day(changed, first) is some(at) { return changed[at] }
  changed.first_where(change => {
    day = day_of(change.date)
    day < first and span.start < end_of(change.spans, day)
  })
}

// True if this date's hours run into today, and `weeks_left` don't say when they end.
fn tells_closing(change: Exception, weeks_left: Weeks, changed: [Exception], today: Int) -> Bool {
  proved require are_in_order(changed)
  claim if result { is_still_open(change, today) }
  claim result
    or not is_still_open(change, today)
    or weeks_will_do(weeks_left, change, changed, today)

  day = day_of(change.date)
  if today <= day { return false }
  end = end_of(change.spans, day)
  today * minutes_per_day < end and not closes_as_usual(weeks_left, changed, day, end, today)
}

// True if the weeks tell a night or a longer span under that same day, with that same end.
fn closes_as_usual(weeks: Weeks, changed: [Exception], day: Int, end: Int, today: Int) -> Bool {
  proved require are_in_order(changed)
  proved require day < today
  claim if result {
    any start: Int {
      day_of_minute(start) == day and stands_in(weeks, changed, start, end, today)
    }
  }

  span = span_into(weeks.on(day), day, today) else return false
  if span.end != end { return false }
  if not is_over_a_day(span) { return true }

  // A later date that's mentioned may not repeat its part of it.
  weeks.has_stretch(span) and every on in today..days_of(span).end {
    min(end, (on + 1) * minutes_per_day) <= open_until(weeks, changed, on)
  }
}

// Returns the first minute from this day's start that its own hours don't have.
fn open_until(weeks: Weeks, changed: [Exception], day: Int) -> Int {
  proved require are_in_order(changed)
  claim every minute in day * minutes_per_day..result {
    is_in_hours_of(weeks, changed, day, minute)
  }

  end_of(hours_on(weeks, changed, day).filter(span => span.start == 0), day)
}

// Returns the minute that a day's spans end at, or the day's start if there are none.
fn end_of(spans: [Span], day: Int) -> Int {
  claim every span in spans { day * minutes_per_day + span.end <= result }
  claim if spans.is_empty() {
    result == day * minutes_per_day
  } else {
    any span in spans { day * minutes_per_day + span.end == result }
  }

  day * minutes_per_day + (spans.map(span => span.end).max() else 0)
}

fn hours_on(weeks: Weeks, changed: [Exception], day: Int) -> List<Span> {
  proved require are_in_order(changed)
  claim every minute: Int {
    spans_have(result, day, minute) == is_in_hours_of(weeks, changed, day, minute)
  }

  if find_day(changed, day) is some(at) { changed[at].spans } else { weeks.belonging_to(day) }
}

// Returns the ranges that haven't ended, and those that have a `needed` date.
fn ranges_left(changed: [Exception], needed: [Exception], today: Int) -> List<Exception> {
  proved require are_in_order(changed)
  proved require every change in needed { changed.has(change) }
  claim are_in_order(result) and every change in result { changed.has(change) }
  claim every change in changed {
    if today <= day_of_date(change.date) or needed.has(change) { result.has(change) }
  }

  claim every day: Int {
    if runs_on(changed, day) { is_replaced(result, day) == is_replaced(result, day + 1) }
  }

  claim every change in result { leads_to_need(change, result, needed, today) }

  first = range_around(changed, today).start
  ranges = needed.map(change => range_around(changed, day_of(change.date)))
  kept = changed.filter(change => {
    day = day_of(change.date)
    first <= day or ranges.any(days => days.start <= day < days.end)
  })

  proof ranges_stay_whole(kept, changed, needed, ranges, first, today)
  kept
}

// Returns the range of dates that has this day, or else just the day.
fn range_around(changed: [Exception], day: Int) -> Run {
  proved require are_in_order(changed)
  claim is_range_around(changed, result, day)

  at = find_day(changed, day) else return Run { start: day, end: day + 1 }
  var first = at, last = at
  while first > 0 and are_in_one_range(changed[first - 1], changed[first]) {
    // The dates from here to the day are all in its range.
    invariant every on in day_of_date(changed[first].date)..day { runs_on(changed, on) }

    first -= 1
  }

  while last + 1 < changed.size and are_in_one_range(changed[last], changed[last + 1]) {
    invariant day <= day_of_date(changed[last].date) and changed[last].spans == changed[at].spans
    invariant every on in day..day_of_date(changed[last].date) { runs_on(changed, on) }

    last += 1
  }

  Run { start: day_of(changed[first].date), end: day_of(changed[last].date) + 1 }
}

fn are_in_one_range(one: Exception, next: Exception) -> Bool {
  day_of(one.date) + 1 == day_of(next.date) and one.spans == next.spans
}

fn find_day(changed: [Exception], day: Int) -> Size? {
  claim if result is some(at) {
    at < changed.size and day_of_date(changed[at].date) == day
  } else {
    not is_replaced(changed, day)
  }

  changed.find_where(change => day_of(change.date) == day)
}
