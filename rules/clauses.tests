// Equal hours are told together and in order, and no date is mentioned needlessly.
import ../generators { long_span_schedules, mixed_schedules, random_schedules, seasonal_schedules }
import ../helpers { described }
import ../hours { Exception, Weekday, Wording, describe }
import ../model { Schedule, day_of, has_hours, joins_across_edge, leftover_cells, usual_spans }
import ../model_reader { intervals_of, schedule_of }

test "days with the same hours share a clause, and no day is in two" (seed: u64) {
  for given in mixed_schedules(seed) {
    description = described(given)
    expect has_no_repeats(description.weekly.map(clause => clause.spans))
    expect has_no_repeats(description.dated.map(clause => clause.spans))
    expect has_no_repeats(description.weekly.flat_map(clause => clause.days))
    expect has_no_repeats(schedule_of(description).exceptions.map(exception => exception.date))
  }
}

test "seasons get one clause for each week, in order, with all its hours and its closed days" (
  seed: u64,
) {
  for given in seasonal_schedules(seed) {
    clauses = described(given).seasons
    weeks = clauses.map(clause => intervals_of(clause.weekly)) + [given.intervals]
    dates = clauses.map(clause => clause.dates.flat_map(range => range.first.through(range.last)))
    expect has_no_repeats(weeks.map(week => model.usual_cells(week)))
    expect has_no_repeats(dates.flat_map(each => each))
    expect dates.is_sorted() and dates.all(each => each.is_sorted())

    for i, clause in clauses {
      open = describe(weeks[i]).weekly
      closed =
        Weekday.all.filter(day => has_hours(given.intervals, day) and not has_hours(weeks[i], day))
      expect clause.weekly[..open.size] == open
      expect clause.weekly.size == open.size + Int(not closed.is_empty())
      expect clause.weekly[open.size..].all(last => last.days == closed and last.spans.is_empty())
    }
  }
}

fn has_no_repeats<T: Key + Copy>(items: [T]) -> Bool { Set.of(items).size == items.size }

test "clauses, days and dates come in order" (seed: u64, first_weekday: Weekday) {
  for given in random_schedules(seed) {
    description = describe(given.intervals, given.exceptions, Wording { first_weekday })
    days = description.weekly.map(clause => {
      clause.days.map(day => (Int(day) + 7 - Int(first_weekday)) % 7)
    })

    dates = description.dated.map(clause => clause.dates.map(range => range.first))
    expect days.is_sorted() and days.all(each => each.is_sorted())
    expect dates.is_sorted() and dates.all(each => each.is_sorted())
  }
}

test "a date is only mentioned if its usual hours won't do, or to join two ranges" (seed: u64) {
  for given in mixed_schedules(seed, 20) + long_span_schedules(seed, 10) {
    description = described(given)
    told = schedule_of(description)
    leftovers = leftover_cells(given)
    for clause in description.dated {
      // No day's usual hours have a span this long, and it has to be told under its first date even
      // if the later dates repeat the rest of it.
      if clause.spans.any(span => span.end - span.start > 1440) { continue }

      for range in clause.dates {
        for date in range.first.through(range.last) {
          cells = model.cells_of(day_of(date), clause.spans)
          if cells.any(cell => leftovers.has(cell)) { continue }
          if clause.spans.any(span => joins_across_edge(given, day_of(date), span)) { continue }

          without = Schedule {
            ..told,
            exceptions: told.exceptions.filter(each => each.date != date),
          }

          if model.have_same_minutes(without, given) {
            expect range.first < date and date < range.last
            expect clause.spans == usual_spans(given, day_of(date))
          }
        }
      }
    }
  }
}

test "exceptions that repeat the usual hours aren't mentioned" (seed: u64) {
  for given in random_schedules(seed) {
    repeats = given.exceptions.map(each => {
      Exception { ..each, spans: usual_spans(given, day_of(each.date)) }
    })

    description = describe(given.intervals, repeats)
    expect description.dated.is_empty() and description == describe(given.intervals)
  }
}

test "a range of dates only breaks at a day with other hours" (seed: u64) {
  for given in mixed_schedules(seed) {
    description = described(given)
    mentioned = schedule_of(description).exceptions.map(each => day_of(each.date))
    for clause in description.dated {
      for i in 1..clause.dates.size {
        expect any day in day_of(clause.dates[i - 1].last) + 1..day_of(clause.dates[i].first) {
          mentioned.has(day) or usual_spans(given, day) != clause.spans
        }
      }
    }
  }
}
