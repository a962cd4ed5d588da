// What a weekly span that starts on a past day would tell a reader about today.
part of past

// Returns the week's span that starts on this day and runs into today.
fn span_into(week: Week, day: Int, today: Int) -> Run? {
  proved require day < today
  claim if result is some(span) {
    day_of_minute(span.start) == day and runs_into(week, span.start, span.end, today)
  }

  claim every start: Int {
    every end: Int {
      if day_of_minute(start) == day and runs_into(week, start, end, today) {
        result is some(span) and span.start == start and span.end == end
      }
    }
  }

  span = try week.span_at(today * minutes_per_day)
  if days_of(span).start == day { span } else { none }
}

// The same, if it promises a closed minute from today on.
fn misleading_span(week: Week, open: Timeline, day: Int, today: Int) -> Run? {
  proved require day < today
  claim if result is some(span) {
    day_of_minute(span.start) == day and misleads(week, span.start, span.end, open, today)
  }

  claim every start: Int {
    every end: Int {
      if day_of_minute(start) == day and misleads(week, start, end, open, today) {
        result is some(span) and span.start == start and span.end == end
      }
    }
  }

  span = try span_into(week, day, today)
  if open.is_open_throughout(Run { ..span, start: today * minutes_per_day }) { none } else { span }
}

// True if the week can stand in for an opening that starts on this day and ends at `end`. It needs
// a span from the same day to the same end. A night all belongs to that day, but a long span is
// shared out among its days, so the later ones have to carry it on.
fn can_stand_in(
  week: Week,
  day: Int,
  end: Int,
  today: Int,
  is_carried_on: pure fn(Run) -> Bool,
) -> Bool {
  proved require day < today

  span = span_into(week, day, today) else return false
  span.end == end and (not is_over_a_day(span) or is_carried_on(span))
}
