// What a weekly span that starts on a past day would tell a reader about today.
part of past

// Returns the week's span that starts on this day and runs into today.
fn span_into(week: Week, day: Int, today: Int) -> Run? {
  proved require day < today
  claim if result is some(span) {
    day_of_minute(span.start) == day and runs_into(week, span.start, span.end, today)
  }

  claim every start: Int {
    every end: Int {
      if day_of_minute(start) == day and runs_into(week, start, end, today) {
        result is some(span) and span.start == start and span.end == end
      }
    }
  }

  span = try week.span_at(today * minutes_per_day)
  if days_of(span).start == day { span } else { none }
}

// The same, if it promises a closed minute from today on.
fn misleading_span(week: Week, open: Timeline, day: Int, today: Int) -> Run? {
  proved require day < today
  claim if result is some(span) {
    day_of_minute(span.start) == day and misleads(week, span.start, span.end, open, today)
  }

  claim every start: Int {
    every end: Int {
      if day_of_minute(start) == day and misleads(week, start, end, open, today) {
        result is some(span) and span.start == start and span.end == end
      }
    }
  }

  span = try span_into(week, day, today)
  if open.is_open_throughout(Run { ..span, start: today * minutes_per_day }) { none } else { span }
}
