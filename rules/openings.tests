// An opening is told in one piece, and what a cut leaves of a long span is told too.
import ../generators { days_to_try, long_span_schedules, mixed_schedules, random_schedules }
import ../helpers { described }
import ../hours { Exception, Interval, Span, Weekday }
import ../model {
  Schedule, cell_of, cells_per_day, cells_per_week, date_of, day_of, ends_endless_day,
  leftover_cells, usual_spans,
}
import ../model_reader { schedule_of }

test "a weekly span is told in one piece, unless it's made of whole days" (seed: u64) {
  for given in random_schedules(seed) {
    usual = model.usual_cells(given.intervals)
    told = schedule_of(described(given)).intervals
    whole_days = model.usual_cells(told.filter(each => each.span == Span { start: 0, end: 1440 }))
    for Interval { day, span } in told {
      before = (cell_of(Int(day), span.start) - 1).floor_mod(cells_per_week)
      after = cell_of(Int(day), span.end) % cells_per_week
      for cell in [before, after] {
        expect not usual[cell] or (span == Span { start: 0, end: 1440 } and whole_days[cell])
      }
    }
  }
}

test "a dated span that crosses midnight starts when it opens" (seed: u64) {
  for given in mixed_schedules(seed) {
    open = model.open_cells(given)
    for Exception { date, spans } in schedule_of(described(given)).exceptions {
      for span in spans.filter(span => span.end > 1440) {
        expect not open.has(cell_of(day_of(date), span.start) - 1)
      }
    }
  }
}

test "an opening that crosses midnight is one span of its first date, or is round the clock" (
  seed: u64,
) {
  for given in mixed_schedules(seed) {
    open = model.open_cells(given)
    told = schedule_of(described(given))
    for day in days_to_try(given) {
      midnight = cell_of(day + 1, 0)
      var start = midnight, end = midnight
      while start >= cell_of(day, 0) and open.has(start - 1) { start -= 1 }
      if start / cells_per_day != day { continue }
      while open.has(end) and not ends_endless_day(open, start, end) { end += 1 }
      if ends_endless_day(open, start, end) { continue }

      is_whole_days = start % cells_per_day == 0 and end % cells_per_day == 0
      is_round_the_clock = every cell in cell_of(day, 0)..end.round_up(cells_per_day) {
        open.week_on(cell / cells_per_day)[cell % cells_per_week]
      }

      if end == midnight or is_whole_days or is_round_the_clock { continue }
      span = model.span_of_cells(start, end - start)
      if told.exceptions.first_where(each => each.date == date_of(day)) is some(dated) {
        expect dated.spans.has(span)
      } else {
        season =
          told.seasons.first_where(each => each.first <= date_of(day) and date_of(day) <= each.last)
        week = if season is some(found) { found.intervals } else { told.intervals }
        expect week.has(Interval { day: Weekday.all[day % 7], span })
      }
    }
  }
}

test "two dates don't cut an opening at midnight, unless it's told a day at a time" (seed: u64) {
  for given in random_schedules(seed) {
    leftovers = leftover_cells(given)
    told = schedule_of(described(given)).exceptions
    pieces = told.flat_map(each => {
      day = day_of(each.date)
      each.spans.map(span => (cell_of(day, span.start), cell_of(day, span.end)))
    })

    for (start, cut) in pieces {
      for (_, end) in pieces.filter(next => next.0 == cut) {
        are_whole_days = cut - start == cells_per_day and end - cut == cells_per_day

        // A later date may repeat its part of a long span, to cancel its usual hours.
        is_repeated = pieces.any(long => long.0 <= start and end <= long.1)

        // What's left of a long span goes by days if it has a whole one, and lies on dates that are
        // usually open round the clock.
        is_left_by_days = leftovers.has(cut)
          and max(cut - start, end - cut) == cells_per_day
          and every day in cut / cells_per_day - 1..=cut / cells_per_day {
            usual_spans(given, day) == [Span { start: 0, end: 1440 }]
          }

        expect cut % cells_per_day == 0 and (are_whole_days or is_repeated or is_left_by_days)
      }
    }
  }
}

test "all that's left open of a long span that's cut is in dated clauses" (seed: u64) {
  for given in mixed_schedules(seed) + long_span_schedules(seed) {
    open = model.open_cells(given)
    exceptions = schedule_of(described(given)).exceptions
    dated = model.open_cells(Schedule { intervals: [], exceptions })
    for cell in leftover_cells(given) { expect dated.has(cell) == open.has(cell) }
  }
}
