// Leaves out what's past, before it's put into words.
//
// A night or a longer span is told under the day that it starts on, so a day that's past can still
// say when the place closes today. Its range stays if the weekly hours wouldn't say the same.
part proofs/past

import time
import ./changes
import ./dated { DateRange, DatedClause }
import ./meaning { are_in_order, day_of_date, day_of_minute, is_replaced, spans_have }
import ./runs { Run }
import ./schedule { Exception, Span, minutes_per_day }
import ./timeline { day_of, days_of }
import ./weeks { Weeks }

// What's still told of a schedule.
pub data Rest { weeks: Weeks, changed: List<Exception> }

// The hours of this day, or the last of them, end at this minute.
data Closing { day: Int, end: Int }

// The minute is in this day's hours, which are its usual ones unless it's mentioned.
spec fn gives(weeks: Weeks, changed: [Exception], day: Int, minute: Int) -> Bool {
  if not is_replaced(changed, day) { return weeks.belongs_to(day, minute) }
  any change in changed {
    day_of_date(change.date) == day and spans_have(change.spans, day, minute)
  }
}

// This day and the next are in one range of dates.
pub spec fn runs_on(changed: [Exception], day: Int) -> Bool {
  any one in changed {
    any next in changed {
      day_of_date(one.date) == day and day_of_date(next.date) == day + 1 and one.spans == next.spans
    }
  }
}

// Nothing is added or altered, and all that's about today or a later day is still there.
pub spec fn Rest.is_part_of(self, weeks: Weeks, changed: [Exception], today: Int) -> Bool {
  @weeks.usual == weeks.usual
    and (every period in @weeks.periods { weeks.periods.has(period) })
    and (every period in weeks.periods {
      if today <= day_of_date(period.last) { @weeks.periods.has(period) }
    })
    and (every change in @changed { changed.has(change) })
    and every change in changed {
      if today <= day_of_date(change.date) { @changed.has(change) }
    }
}

pub spec fn Rest.has_whole_ranges(self, changed: [Exception]) -> Bool {
  every day: Int {
    if runs_on(changed, day) { is_replaced(@changed, day) == is_replaced(@changed, day + 1) }
  }
}

// No range ended before yesterday, unless it has a span that runs into today.
pub spec fn Rest.is_current(self, today: Int) -> Bool {
  (every period in @weeks.periods { today - 1 <= day_of_date(period.last) })
    and every change in @changed {
      day = day_of_date(change.date)
      today - 1 <= day
        or runs_on(@changed, day)
        or spans_have(change.spans, day, today * minutes_per_day)
    }
}

pub spec fn Rest.keeps_minutes(self, weeks: Weeks, changed: [Exception], today: Int) -> Bool {
  every minute: Int {
    if today <= day_of_minute(minute) {
      changes.is_open(@weeks, @changed, minute) == changes.is_open(weeks, changed, minute)
    }
  }
}

internal fn leave_out(weeks: Weeks, changed: [Exception], today: Int) -> Rest {
  proved require are_in_order(changed), meaning.is_in_calendar(today)
  claim are_in_order(result.changed) and result.is_part_of(weeks, changed, today)
  claim agree_from(weeks, result.weeks, today)
  claim result.has_whole_ranges(changed)
  claim result.is_current(today)
  claim result.keeps_minutes(weeks, changed, today)

  later = weeks.since(today)
  spec instead = later
  needed = days_needed(weeks, later, changed, today)
  ranges = needed.map(day => Run { start: start_of_range(changed, day), end: day + 1 })
  first = start_of_range(changed, today)
  kept = changed.filter(change => {
    day = day_of(change.date)
    first <= day or ranges.any(days => days.start <= day < days.end)
  })

  // A date that's mentioned doesn't go by its season.
  yesterday = today - 1
  needs_season = needed.has(yesterday) and find_day(changed, yesterday) is none
  rest = Rest { weeks: if needs_season { weeks.since(yesterday) } else { later }, changed: kept }
  prove every day: Int {
    is_replaced(rest.changed, day)
      == (is_replaced(changed, day) and (first <= day or runs.covers(ranges, day)))
  }

  prove rest.is_part_of(weeks, changed, today)
  proof ranges_stay_whole(rest, changed, needed, ranges, first, today)
  prove rest.has_needed_days(weeks, instead, changed, needed, today)
  prove every minute: Int {
    if today <= day_of_minute(minute) {
      changes.is_open(rest.weeks, rest.changed, minute) == changes.is_open(weeks, changed, minute)
    }
  } by {
    needed_days_keep_minute(rest, weeks, instead, changed, needed, today, minute)
  }

  rest
}

// Returns the days before today that the weekly hours can't stand in for. `later` has the weeks
// without the seasons that have ended.
fn days_needed(weeks: Weeks, later: Weeks, changed: [Exception], today: Int) -> List<Int> {
  proved require are_in_order(changed), agree_from(weeks, later, today)
  claim every day in result {
    day == today - 1 or ends_range_and_runs_into(changed, day, today)
  }

  claim every minute: Int {
    if today <= day_of_minute(minute) { suffice(result, weeks, later, changed, today, minute) }
  }

  last = last_to_close(weeks, changed, today)
  own_end = open_until(weeks, changed, today)
  var needed = List<Int>()

  // It tells the opening that's under way, unless today's own hours go on for longer.
  is_under_way = today * minutes_per_day < last.end and own_end <= last.end
  if is_under_way and not closes_as_usual(later, changed, last, today) { needed.push(last.day) }

  prove every minute in today * minutes_per_day..last.end {
    gives(weeks, changed, today, minute)
      or gives(weeks, changed, day_of_minute(minute), minute)
      or (last.day == today - 1 and later.belongs_to(today - 1, minute))
      or needed.has(last.day)
  } by {
    same_week_same_hours(weeks, later, day_of_minute(minute), minute)
  }

  // Without yesterday, a night that it canceled or cut short would come back.
  yesterday = today - 1
  if max(last.end, own_end) < end_of(later.belonging_to(yesterday), yesterday) {
    needed.push(yesterday)
  }

  needed
}

// Of the days before today, returns the one whose hours end last. A dated one wins a tie.
fn last_to_close(weeks: Weeks, changed: [Exception], today: Int) -> Closing {
  proved require are_in_order(changed)
  claim result.day < today and closes_last(result, weeks, changed, today)
  claim if result.day < today - 1 and today * minutes_per_day < result.end {
    ends_range_and_runs_into(changed, result.day, today)
  }

  night = Closing { day: today - 1, end: end_of(hours_on(weeks, changed, today - 1), today - 1) }
  past = changed[..changed.partition_point(change => day_of(change.date) < today)]
  change = past.max_by(each => end_of(each.spans, day_of(each.date))) else return night
  day = day_of(change.date)
  end = end_of(change.spans, day)
  if end < night.end { night } else { Closing { day, end } }
}

// True if the weeks tell a night or a longer span under that same day, with that same end.
fn closes_as_usual(weeks: Weeks, changed: [Exception], closing: Closing, today: Int) -> Bool {
  proved require are_in_order(changed), closing.day < today
  claim if result {
    every minute in today * minutes_per_day..closing.end {
      (closing.day == today - 1 and weeks.belongs_to(today - 1, minute))
        or gives(weeks, changed, day_of_minute(minute), minute)
    }
  }

  Closing { day, end } = closing
  if end_of(weeks.belonging_to(day), day) == end { return true }

  span = weeks.on(day).long_span_at(end - 1) else return false
  days = days_of(span)

  // A later date that's mentioned may not repeat its part of it.
  days.start == day
    and span.end == end
    and weeks.has_stretch(span)
    and every on in today..days.end {
      min(end, (on + 1) * minutes_per_day) <= open_until(weeks, changed, on)
    }
}

// Returns the first minute from this day's start that its own hours don't have.
fn open_until(weeks: Weeks, changed: [Exception], day: Int) -> Int {
  proved require are_in_order(changed)
  claim every minute in day * minutes_per_day..result { gives(weeks, changed, day, minute) }

  end_of(hours_on(weeks, changed, day).filter(span => span.start == 0), day)
}

// Returns the minute that a day's spans end at, or the day's start if there are none.
fn end_of(spans: [Span], day: Int) -> Int {
  claim every span in spans { day * minutes_per_day + span.end <= result }
  claim if spans.is_empty() {
    result == day * minutes_per_day
  } else {
    any span in spans { day * minutes_per_day + span.end == result }
  }

  day * minutes_per_day + (spans.map(span => span.end).max() else 0)
}

fn hours_on(weeks: Weeks, changed: [Exception], day: Int) -> List<Span> {
  proved require are_in_order(changed)
  claim every minute: Int {
    spans_have(result, day, minute) == gives(weeks, changed, day, minute)
  }

  if find_day(changed, day) is some(at) { changed[at].spans } else { weeks.belonging_to(day) }
}

// Returns the first day of the range of dates that has this one, or else the day itself.
fn start_of_range(changed: [Exception], day: Int) -> Int {
  proved require are_in_order(changed)
  claim starts_range(changed, result, day)

  var at = find_day(changed, day) else return day
  while at > 0 and are_in_one_range(changed[at - 1], changed[at]) {
    invariant day_of_date(changed[at].date) <= day

    // The dates from here to the day are all in its range.
    invariant every on in day_of_date(changed[at].date)..day { runs_on(changed, on) }

    at -= 1
  }

  day_of(changed[at].date)
}

fn are_in_one_range(one: Exception, next: Exception) -> Bool {
  day_of(one.date) + 1 == day_of(next.date) and one.spans == next.spans
}

fn find_day(changed: [Exception], day: Int) -> Size? {
  changed.find_where(change => day_of(change.date) == day)
}
