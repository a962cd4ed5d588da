// What it takes for the weekly hours to stand in for a day that's past, and why no other day stays.
part of past

spec fn could_bear_on(weeks: Weeks, today: Int, last: Int, spans: [Span]) -> Bool {
  meaning.could_bear_on(
    today,
    last,
    spans,
    at => weeks.usual.has(at),
    (on, at) => weeks.has(on, at),
  )
}

spec fn is_right_around(open: Timeline, weeks: Weeks, changed: [Exception], today: Int) -> Bool {
  opaque
  every minute in (today - days_per_week) * minutes_per_day
      ..(today + 1 + days_per_week) * minutes_per_day {
    open.has(minute) == changes.is_open(weeks, changed, minute)
  }
}

// The week has this span, which starts before today and ends after today's start.
spec fn runs_into(week: Week, start: Int, end: Int, today: Int) -> Bool {
  start < today * minutes_per_day < end < start + minutes_per_week
    and meaning.is_span(start, end, at => week.has(at))
}

spec fn misleads(week: Week, start: Int, end: Int, open: Timeline, today: Int) -> Bool {
  runs_into(week, start, end, today)
    and meaning.has_closed_minute(start, end, today, at => open.has(at))
}

// From this day, the usual week promises no closed minute. If the day's own week has the opening
// that's under way, the usual one has a span with the same end, and it's a night if that is.
spec fn usual_week_will_do(weeks: Weeks, open: Timeline, day: Int, today: Int) -> Bool {
  opaque
  every start: Int {
    every end: Int {
      if day_of_minute(start) == day {
        not misleads(weeks.usual, start, end, open, today)
          and if runs_into(weeks.week_of(day), start, end, today)
              and meaning.is_stretch(start, end, at => open.has(at)) {
                has_span_like(weeks.usual, start, end, today)
              }
      }
    }
  }
}

spec fn has_span_like(week: Week, start: Int, end: Int, today: Int) -> Bool {
  any from: Int {
    day_of_minute(from) == day_of_minute(start)
      and runs_into(week, from, end, today)
      and (end - from <= minutes_per_day or end - start > minutes_per_day)
  }
}

spec fn has_needed_seasons(
  weeks_left: Weeks,
  weeks: Weeks,
  changed: [Exception],
  open: Timeline,
  today: Int,
) -> Bool {
  every day in today - days_per_week..today {
    weeks_left.week_of(day) == weeks.week_of(day)
      or (weeks_left.week_of(day) == weeks.usual
        and (is_replaced(changed, day) or usual_week_will_do(weeks, open, day, today)))
  }
}

spec fn covers_start(change: Exception, changed: [Exception], start: Int) -> Bool {
  day = day_of_date(change.date)
  if is_replaced(changed, day_of_minute(start)) {
    day == day_of_minute(start)
  } else {
    spans_have(change.spans, day, start)
  }
}

// This date has the start of any span from that day that would mislead.
spec fn is_correction(
  change: Exception,
  weeks_left: Weeks,
  changed: [Exception],
  open: Timeline,
  day: Int,
  today: Int,
) -> Bool {
  opaque
  every start: Int {
    every end: Int {
      if day_of_minute(start) == day
          and misleads(weeks_left.week_of(day), start, end, open, today) {
        covers_start(change, changed, start)
      }
    }
  }
}

// There's no such span, or no date has its start.
spec fn needs_no_correction(
  weeks_left: Weeks,
  changed: [Exception],
  open: Timeline,
  day: Int,
  today: Int,
) -> Bool {
  opaque
  every start: Int {
    every end: Int {
      if day_of_minute(start) == day
          and misleads(weeks_left.week_of(day), start, end, open, today) {
        not is_replaced(changed, day) and not meaning.is_given(changed, start)
      }
    }
  }
}

spec fn has_corrections(
  kept: [Exception],
  weeks_left: Weeks,
  changed: [Exception],
  open: Timeline,
  today: Int,
) -> Bool {
  every day in today - days_per_week..today {
    needs_no_correction(weeks_left, changed, open, day, today)
      or any change in kept { is_correction(change, weeks_left, changed, open, day, today) }
  }
}

spec fn is_still_open(change: Exception, today: Int) -> Bool {
  day = day_of_date(change.date)
  day < today and spans_have(change.spans, day, today * minutes_per_day)
}

// It's a weekly night, or a long span that its later days carry on.
spec fn stands_in(weeks: Weeks, changed: [Exception], start: Int, end: Int, today: Int) -> Bool {
  runs_into(weeks.week_of(day_of_minute(start)), start, end, today)
    and if end - start > minutes_per_day {
      is_carried_to_its_end(weeks, changed, start, end, today)
    }
}

spec fn is_carried_to_its_end(
  weeks: Weeks,
  changed: [Exception],
  start: Int,
  end: Int,
  today: Int,
) -> Bool {
  meaning.is_usual_stretch(start, end, (on, at) => weeks.has(on, at))
    and every minute in today * minutes_per_day..end {
      is_in_hours_of(weeks, changed, day_of_minute(minute), minute)
    }
}

// Such a span starts on this date, and ends when the date's hours do.
spec fn weeks_will_do(
  weeks_left: Weeks,
  change: Exception,
  changed: [Exception],
  today: Int,
) -> Bool {
  opaque
  any start: Int {
    any end: Int {
      stands_in(weeks_left, changed, start, end, today) and matches(change, start, end)
    }
  }
}

spec fn matches(change: Exception, start: Int, end: Int) -> Bool {
  day = day_of_date(change.date)
  day_of_minute(start) == day
    and (any span in change.spans { day * minutes_per_day + span.end == end })
    and every span in change.spans { day * minutes_per_day + span.end <= end }
}

spec fn has_closings(
  kept: [Exception],
  weeks_left: Weeks,
  changed: [Exception],
  today: Int,
) -> Bool {
  every change in changed {
    if is_still_open(change, today) {
      kept.has(change) or weeks_will_do(weeks_left, change, changed, today)
    }
  }
}

spec fn Rest.has_what_is_needed_for(
  self,
  open: Timeline,
  weeks: Weeks,
  changed: [Exception],
  today: Int,
) -> Bool {
  is_right_around(open, weeks, changed, today)
    and has_needed_seasons(@weeks, weeks, changed, open, today)
    and has_corrections(@changed, @weeks, changed, open, today)
    and has_closings(@changed, @weeks, changed, today)
}

spec fn has_reason(
  change: Exception,
  weeks_left: Weeks,
  changed: [Exception],
  open: Timeline,
  today: Int,
) -> Bool {
  opaque
  is_still_open(change, today) or any start: Int {
    any end: Int {
      misleads(weeks_left.week_of(day_of_minute(start)), start, end, open, today)
        and covers_start(change, changed, start)
    }
  }
}

proof fn spans_bear_on_today(weeks: Weeks, day: Int, today: Int) {
  claim every start: Int {
    every end: Int {
      if day_of_minute(start) == day
          and (runs_into(weeks.usual, start, end, today)
            or runs_into(weeks.week_of(day), start, end, today)) {
        could_bear_on(weeks, today, day, [])
      }
    }
  }
}

proof fn later_end_bears_too(weeks: Weeks, today: Int, day: Int, last: Int, spans: [Span]) {
  require day <= last, could_bear_on(weeks, today, day, spans)
  claim could_bear_on(weeks, today, last, spans)
}

proof fn rest_is_current(
  rest: Rest,
  weeks: Weeks,
  changed: [Exception],
  needed_changes: [Exception],
  open: Timeline,
  today: Int,
) {
  require meaning.is_in_calendar(today), is_right_around(open, weeks, changed, today)
  require has_needed_seasons(rest.weeks, weeks, changed, open, today)
  require every change in needed_changes { has_reason(change, rest.weeks, changed, open, today) }
  require every change in rest.changed {
    leads_to_need(change, rest.changed, needed_changes, today)
  }

  claim every change in rest.changed {
    day = day_of_date(change.date)
    runs_on(rest.changed, day) or could_bear_on(weeks, today, day, change.spans)
  } by {
    last = day_of_date(change.date)
    if needed_changes.first_where(
      one => day_of_date(one.date) <= last and one.spans == change.spans
    ) is some(one) {
      reason_bears_on_today(one, rest.weeks, weeks, changed, open, today)
      later_end_bears_too(weeks, today, day_of_date(one.date), last, change.spans)
    }
  }
}

proof fn reason_bears_on_today(
  change: Exception,
  weeks_left: Weeks,
  weeks: Weeks,
  changed: [Exception],
  open: Timeline,
  today: Int,
) {
  require meaning.is_in_calendar(today), is_right_around(open, weeks, changed, today)
  require has_needed_seasons(weeks_left, weeks, changed, open, today),
    has_reason(change, weeks_left, changed, open, today)
  claim could_bear_on(weeks, today, day_of_date(change.date), change.spans)

  prove every start: Int {
    every end: Int {
      if misleads(weeks_left.week_of(day_of_minute(start)), start, end, open, today)
          and covers_start(change, changed, start) {
        could_bear_on(weeks, today, day_of_date(change.date), change.spans)
      }
    }
  } by {
    day = day_of_minute(start)
    prove meaning.reaches(day_of_date(change.date), change.spans, start)
    if not is_replaced(changed, day) and end - start <= minutes_per_day {
      // The night of a date that isn't mentioned is open, so it can't mislead.
      prove weeks_left.week_of(day) == weeks.week_of(day)
      prove every minute in today * minutes_per_day..end { open.has(minute) } by {
        prove weeks.belongs_to(day, minute)
      }
    }
  }
}
