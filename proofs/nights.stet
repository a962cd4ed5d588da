// Why the dates that are found keep a span under the date that it starts on.
part of changes

proof fn night_is_told(
  found: [Exception],
  weeks: Weeks,
  start: Int,
  end: Int,
  open: fn(Int) -> Bool,
) {
  require Int.min_value() <= start, end <= Int.max_value()
  require is_telling(found, weeks, open, _ => true), meaning.is_night(start, end, open)
  claim tells_night(found, weeks, start, end)

  day = day_of_minute(start)
  prove every minute in start..end { is_untold(weeks, day, minute, open) }
  if found.first_where(change => day_of_date(change.date) == day) is some(change) {
    told_stretch_is_a_span(change, weeks, start, end, open)
  } else {
    meaning.only_a_night_crosses(start, end, at => weeks.has(day, at))
  }
}

proof fn long_is_told(
  found: [Exception],
  weeks: Weeks,
  start: Int,
  end: Int,
  open: fn(Int) -> Bool,
) {
  require Int.min_value() <= start, end <= Int.max_value()
  require is_telling(found, weeks, open, _ => true), is_long_opening(weeks, start, end, open)
  claim tells_long(found, weeks, start, end)

  day = day_of_minute(start)
  if found.first_where(change => day_of_date(change.date) == day) is some(change) {
    prove is_untold(weeks, day, start, open)
    told_stretch_is_a_span(change, weeks, start, end, open)
  }
}

proof fn told_stretch_is_a_span(
  change: Exception,
  weeks: Weeks,
  start: Int,
  end: Int,
  open: fn(Int) -> Bool,
) {
  spec day = day_of_date(change.date)

  require day == day_of_minute(start), end <= Int.max_value()
  require are_spans_to_tell(change.spans, weeks, day, open), meaning.is_stretch(start, end, open)
  require every minute in start..end { is_told_on(weeks, day, minute, open) }

  claim meaning.has_span(change.spans, day, start, end)

  time.epoch_day_round_trip(change.date)
  meaning.stretch_is_one_span(change.spans, day, start, end)
}

proof fn span_keeps_its_start(change: Exception, span: Span, weeks: Weeks, open: fn(Int) -> Bool) {
  spec day = day_of_date(change.date)

  require are_spans_to_tell(change.spans, weeks, day, open), change.spans.has(span)

  claim meaning.keeps_its_start(span, day, open)

  if span.end - span.start <= minutes_per_day { return }
  time.epoch_day_round_trip(change.date)
  start = day * minutes_per_day + span.start
  midnight = (day + 1) * minutes_per_day
  prove every minute in start..start + minutes_per_day + 1 { open(minute) }

  prove is_told_on(weeks, day, midnight, open) and not is_told_on(weeks, day, start - 1, open)
}

proof fn filling_keeps_night(
  filled: [Exception],
  weeks: Weeks,
  found: [Exception],
  start: Int,
  end: Int,
) {
  require only_adds_usual_hours(filled, weeks, found), tells_night(found, weeks, start, end)
  claim tells_night(filled, weeks, start, end)

  day = day_of_minute(start)
  if is_replaced(found, day) { return }
  if filled.first_where(each => day_of_date(each.date) == day) is some(added) {
    prove has_usual_hours(weeks, added)
    meaning.stretch_is_one_span(added.spans, day, start, end)
  }
}

// No long opening starts on a date that's added, since the dates on either side have the same
// hours.
proof fn filling_keeps_long(
  filled: [Exception],
  weeks: Weeks,
  found: [Exception],
  exceptions: [Exception],
  start: Int,
  end: Int,
) {
  require are_in_order(filled),
    only_adds_usual_hours(filled, weeks, found),
    have_same_minutes(weeks, filled, exceptions)
  require has_long(weeks, exceptions, start, end), tells_long(found, weeks, start, end)
  claim tells_long(filled, weeks, start, end)

  day = day_of_minute(start)
  if is_replaced(found, day) { return }
  if filled.first_where(each => day_of_date(each.date) == day) is some(added) {
    time.epoch_day_round_trip(added.date)
    gap_comes_again(filled, added, weeks, start, end)
  }
}

proof fn gap_comes_again(
  filled: [Exception],
  added: Exception,
  weeks: Weeks,
  start: Int,
  end: Int,
) {
  spec day = day_of_date(added.date)

  require are_in_order(filled),
    filled.has(added),
    has_usual_hours(weeks, added),
    is_like_its_neighbors(added, filled)
  require day_of_minute(start) == day, end - start > minutes_per_day, is_usual(weeks, start, end)
  require not is_given(filled, start - 1)

  claim not is_open(weeks, filled, start - 1 + minutes_per_day)
}
