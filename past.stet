// Leaves out what's past, before it's put into words.
//
// People read a span whole, from the day that it starts on. So a day that's past can still say when
// the place closes today, or that a weekly span doesn't apply. Its range stays if the weekly hours
// wouldn't say the same.
part proofs/past

import time
import ./changes
import ./dated { DateRange, DatedClause }
import ./meaning { are_in_order, day_of_date, day_of_minute, is_replaced, spans_have }
import ./runs { Run }
import ./schedule { Exception, Span, minutes_per_day, minutes_per_week }
import ./timeline { Timeline, day_of, days_of, is_long }
import ./week { Week }
import ./weeks { Weeks }

// What's still told of a schedule.
pub data Rest { weeks: Weeks, changed: List<Exception> }

// The minute is in this day's hours, which are its usual ones unless it's mentioned.
spec fn gives(weeks: Weeks, changed: [Exception], day: Int, minute: Int) -> Bool {
  if not is_replaced(changed, day) { return weeks.belongs_to(day, minute) }
  any change in changed {
    day_of_date(change.date) == day and spans_have(change.spans, day, minute)
  }
}

// This day and the next are in one range of dates.
pub spec fn runs_on(changed: [Exception], day: Int) -> Bool {
  any one in changed {
    any next in changed {
      day_of_date(one.date) == day and day_of_date(next.date) == day + 1 and one.spans == next.spans
    }
  }
}

// Nothing is added or altered, and all that's about today or a later day is still there.
pub spec fn Rest.is_part_of(self, weeks: Weeks, changed: [Exception], today: Int) -> Bool {
  @weeks.usual == weeks.usual
    and (every period in @weeks.periods { weeks.periods.has(period) })
    and (every period in weeks.periods {
      if today <= day_of_date(period.last) { @weeks.periods.has(period) }
    })
    and (every change in @changed { changed.has(change) })
    and every change in changed {
      if today <= day_of_date(change.date) { @changed.has(change) }
    }
}

pub spec fn Rest.has_whole_ranges(self, changed: [Exception]) -> Bool {
  every day: Int {
    if runs_on(changed, day) { is_replaced(@changed, day) == is_replaced(@changed, day + 1) }
  }
}

// Each range that has ended could bear on today.
pub spec fn Rest.is_current(self, weeks: Weeks, today: Int) -> Bool {
  (every period in @weeks.periods { could_bear_on(weeks, today, day_of_date(period.last), []) })
    and every change in @changed {
      day = day_of_date(change.date)
      runs_on(@changed, day) or could_bear_on(weeks, today, day, change.spans)
    }
}

internal fn leave_out(weeks: Weeks, changed: [Exception], today: Int) -> Rest {
  proved require are_in_order(changed), meaning.is_in_calendar(today)
  claim are_in_order(result.changed) and result.is_part_of(weeks, changed, today)
  claim agree_from(weeks, result.weeks, today)
  claim result.has_whole_ranges(changed)
  claim result.is_current(weeks, today)
  claim result.has_what_is_needed(weeks, changed, today)

  // The seasons are settled first, since a date that's left out goes by those that stay.
  open = open_around(weeks, changed, today)
  told = seasons_left(weeks, changed, open, today)
  needed = dates_needed(told, changed, open, today)
  Rest { weeks: told, changed: ranges_left(changed, needed, today) }
}

// Returns a timeline that has the open minutes of a week on either side of today.
fn open_around(weeks: Weeks, changed: [Exception], today: Int) -> Timeline {
  near = changed.filter(change => {
    day = day_of(change.date)
    day <= today + 7 and (today - 8) * minutes_per_day <= end_of(change.spans, day)
  })

  changes.open_minutes(weeks, near, [Run { start: today, end: today + 1 }])
}

// A weekly span is under a week long, so only these days can start one that runs into today.
fn week_before(today: Int) -> List<Int> { List.filled_by(7, i => today - 7 + i) }

// Returns the weeks without the seasons that have ended, apart from those that today depends on.
fn seasons_left(weeks: Weeks, changed: [Exception], open: Timeline, today: Int) -> Weeks {
  // A date that's mentioned doesn't go by its season.
  needed = week_before(today).filter(day => {
    needs_season(weeks, open, day, today) and find_day(changed, day) is none
  })

  weeks.since(today, needed)
}

// True if the usual week would promise a closed minute from this day, or wouldn't tell an opening
// that's under way as the day's own week does.
fn needs_season(weeks: Weeks, open: Timeline, day: Int, today: Int) -> Bool {
  if misleading_span(weeks.usual, open, day, today) is not none { return true }

  opening = span_into(weeks.on(day), day, today) else return false
  if open.run_at(today * minutes_per_day) != opening { return false }
  usual = span_into(weeks.usual, day, today) else return true

  // An edge would cut a long span at midnight, so it can't stand in for a night.
  usual.end != opening.end or (is_long(usual) and not is_long(opening))
}

// Returns the dates before today that the `told` weeks can't stand in for.
fn dates_needed(told: Weeks, changed: [Exception], open: Timeline, today: Int) -> List<Exception> {
  misleading = week_before(today).filter_map(day => misleading_span(told.on(day), open, day, today))
  cuts = misleading.filter_map(span => changed.last_where(change => has_start_of(change, span)))
  cuts + changed.filter(change => tells_closing(change, told, changed, today))
}

// Returns the week's span that starts on this day and runs into today.
fn span_into(week: Week, day: Int, today: Int) -> Run? {
  span = try week.span_at(today * minutes_per_day)
  if days_of(span).start == day { span } else { none }
}

// The same, if it promises a closed minute from today on.
fn misleading_span(week: Week, open: Timeline, day: Int, today: Int) -> Run? {
  span = try span_into(week, day, today)
  if open.is_open_throughout(Run { ..span, start: today * minutes_per_day }) { none } else { span }
}

// True if the span starts on this date, or on a later one while this date's hours still go on.
fn has_start_of(change: Exception, span: Run) -> Bool {
  day = day_of(change.date)
  day * minutes_per_day <= span.start < max((day + 1) * minutes_per_day, end_of(change.spans, day))
}

// True if this date's hours run into today, and the `told` weeks don't say when they end.
fn tells_closing(change: Exception, told: Weeks, changed: [Exception], today: Int) -> Bool {
  proved require are_in_order(changed)

  day = day_of(change.date)
  if today <= day { return false }
  end = end_of(change.spans, day)
  today * minutes_per_day < end and not closes_as_usual(told, changed, day, end, today)
}

// True if the weeks tell a night or a longer span under that same day, with that same end.
fn closes_as_usual(weeks: Weeks, changed: [Exception], day: Int, end: Int, today: Int) -> Bool {
  proved require are_in_order(changed)

  span = span_into(weeks.on(day), day, today) else return false
  if span.end != end { return false }
  if not is_long(span) { return true }

  // A later date that's mentioned may not repeat its part of it.
  weeks.has_stretch(span) and every on in today..days_of(span).end {
    min(end, (on + 1) * minutes_per_day) <= open_until(weeks, changed, on)
  }
}

// Returns the first minute from this day's start that its own hours don't have.
fn open_until(weeks: Weeks, changed: [Exception], day: Int) -> Int {
  proved require are_in_order(changed)
  claim every minute in day * minutes_per_day..result { gives(weeks, changed, day, minute) }

  end_of(hours_on(weeks, changed, day).filter(span => span.start == 0), day)
}

// Returns the minute that a day's spans end at, or the day's start if there are none.
fn end_of(spans: [Span], day: Int) -> Int {
  claim every span in spans { day * minutes_per_day + span.end <= result }
  claim if spans.is_empty() {
    result == day * minutes_per_day
  } else {
    any span in spans { day * minutes_per_day + span.end == result }
  }

  day * minutes_per_day + (spans.map(span => span.end).max() else 0)
}

fn hours_on(weeks: Weeks, changed: [Exception], day: Int) -> List<Span> {
  proved require are_in_order(changed)
  claim every minute: Int {
    spans_have(result, day, minute) == gives(weeks, changed, day, minute)
  }

  if find_day(changed, day) is some(at) { changed[at].spans } else { weeks.belonging_to(day) }
}

// Returns the ranges that haven't ended, and those that have a `needed` date.
fn ranges_left(changed: [Exception], needed: [Exception], today: Int) -> List<Exception> {
  proved require are_in_order(changed)

  first = range_around(changed, today).start
  ranges = needed.map(change => range_around(changed, day_of(change.date)))
  changed.filter(change => {
    day = day_of(change.date)
    first <= day or ranges.any(days => days.start <= day < days.end)
  })
}

// Returns the range of dates that has this day, or else just the day.
fn range_around(changed: [Exception], day: Int) -> Run {
  proved require are_in_order(changed)

  at = find_day(changed, day) else return Run { start: day, end: day + 1 }
  var first = at, last = at
  while first > 0 and are_in_one_range(changed[first - 1], changed[first]) { first -= 1 }
  while last + 1 < changed.size and are_in_one_range(changed[last], changed[last + 1]) { last += 1 }
  Run { start: day_of(changed[first].date), end: day_of(changed[last].date) + 1 }
}

fn are_in_one_range(one: Exception, next: Exception) -> Bool {
  day_of(one.date) + 1 == day_of(next.date) and one.spans == next.spans
}

fn find_day(changed: [Exception], day: Int) -> Size? {
  changed.find_where(change => day_of(change.date) == day)
}
