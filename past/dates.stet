// Which past dates today depends on. A correction is a date that keeps a weekly span from promising
// a closed minute. A date that's under way says when the place closes.
part of past

// Returns the corrections for all the weekly spans that start before today.
fn corrections(
  weeks_left: Weeks,
  changed: [Exception],
  open: Timeline,
  today: Int,
) -> List<Exception> {
  proved require are_in_order(changed), meaning.is_in_calendar(today)
  claim every change in result {
    changed.has(change) and has_reason(change, weeks_left, changed, open, today)
  }

  claim has_corrections(result, weeks_left, changed, open, today)

  var found = List<Exception>()
  for day in today - days_per_week..today {
    if correction_for_day(weeks_left, changed, open, day, today) is some(change) {
      found.push(change)
    }
  }

  found
}

// Returns the correction for the weekly span that starts on this day, if it needs one.
fn correction_for_day(
  weeks_left: Weeks,
  changed: [Exception],
  open: Timeline,
  day: Int,
  today: Int,
) -> Exception? {
  proved require are_in_order(changed), day < today
  claim if result is some(change) {
    changed.has(change)
      and has_reason(change, weeks_left, changed, open, today)
      and is_correction(change, weeks_left, changed, open, day, today)
  } else {
    needs_no_correction(weeks_left, changed, open, day, today)
  }

  date_covering_start(changed, try misleading_span(weeks_left.on(day), open, day, today))
}

// Returns the span's first date if that's mentioned, or else an earlier one whose hours have its
// start.
fn date_covering_start(changed: [Exception], span: Run) -> Exception? {
  proved require are_in_order(changed)
  claim if result is some(change) {
    changed.has(change) and covers_start(change, changed, span.start)
  } else {
    not is_replaced(changed, day_of_minute(span.start))
      and not meaning.is_given(changed, span.start)
  }

  first = days_of(span).start
  if find_day(changed, first) is some(at) { return changed[at] }
  changed.first_where(change => {
    day = day_of(change.date)
    day < first and span.start < end_of(change.spans, day)
  })
}

// Returns the dates before today whose hours run into it, unless `weeks_left` say when they end.
fn dates_under_way(weeks_left: Weeks, changed: [Exception], today: Int) -> List<Exception> {
  proved require are_in_order(changed)
  claim every change in result { changed.has(change) and is_still_open(change, today) }
  claim has_closings(result, weeks_left, changed, today)

  var found = List<Exception>()
  for change in changed {
    if tells_closing(change, weeks_left, changed, today) { found.push(change) }
  }

  found
}

// True if this date's hours run into today, and `weeks_left` don't say when they end.
fn tells_closing(change: Exception, weeks_left: Weeks, changed: [Exception], today: Int) -> Bool {
  proved require are_in_order(changed)
  claim if result { is_still_open(change, today) }
  claim result
    or not is_still_open(change, today)
    or weeks_will_do(weeks_left, change, changed, today)

  day = day_of(change.date)
  if today <= day { return false }
  end = end_of(change.spans, day)
  if end <= today * minutes_per_day { return false }
  not can_stand_in(weeks_left.on(day), day, end, today, span => {
    later_days_carry_on(span, weeks_left, changed, today)
  })
}

// True if no edge cuts this long span, and each day from today on has its part of it. A date that's
// mentioned may not repeat its part.
fn later_days_carry_on(span: Run, weeks: Weeks, changed: [Exception], today: Int) -> Bool {
  proved require are_in_order(changed)
  claim if result {
    is_carried_to_its_end(weeks, changed, span.start, span.end, today)
  }

  weeks.has_stretch(span) and every on in today..days_of(span).end {
    min(span.end, (on + 1) * minutes_per_day) <= open_until(weeks, changed, on)
  }
}

// Returns the first minute from this day's start that its own hours don't have.
fn open_until(weeks: Weeks, changed: [Exception], day: Int) -> Int {
  proved require are_in_order(changed)
  claim every minute in day * minutes_per_day..result {
    is_in_hours_of(weeks, changed, day, minute)
  }

  end_of(hours_on(weeks, changed, day).filter(span => span.start == 0), day)
}

fn hours_on(weeks: Weeks, changed: [Exception], day: Int) -> List<Span> {
  proved require are_in_order(changed)
  claim every minute: Int {
    spans_have(result, day, minute) == is_in_hours_of(weeks, changed, day, minute)
  }

  if find_day(changed, day) is some(at) { changed[at].spans } else { weeks.belonging_to(day) }
}

// The minute is in this day's hours, which are its usual ones unless it's mentioned.
spec fn is_in_hours_of(weeks: Weeks, changed: [Exception], day: Int, minute: Int) -> Bool {
  if not is_replaced(changed, day) { return weeks.belongs_to(day, minute) }
  any change in changed {
    day_of_date(change.date) == day and spans_have(change.spans, day, minute)
  }
}
