// Tries the rules in NOTES.md on random schedules.
import random
import ./hours { Description, Exception, Interval, Span, Weekday, describe }
import ./model {
  Schedule, cell_of, cells_per_day, cells_per_week, date_of, day_of, random_schedules,
}

fn described(schedule: Schedule) -> Description {
  describe(schedule.intervals, schedule.exceptions)
}

fn schedule_of(description: Description) -> Schedule {
  var intervals = List<Interval>(), exceptions = List<Exception>()
  for clause in description.weekly {
    for day in clause.days {
      intervals.append(clause.spans.map(span => Interval { day, span }))
    }
  }

  for clause in description.dated {
    dates = clause.dates.flat_map(range => range.first.through(range.last))
    exceptions.append(dates.map(date => Exception { date, spans: clause.spans }))
  }

  Schedule { intervals, exceptions }
}

test "the clauses cover exactly the minutes that were given" (seed: u64) {
  for given in random_schedules(seed) {
    expect model.have_same_minutes(schedule_of(described(given)), given)
  }
}

test "intervals can be split, repeated and shuffled, and the words stay the same" (seed: u64) {
  var rng = random.new(seed)
  for given in random_schedules(seed) {
    var other = Schedule { intervals: [], exceptions: [] }
    for interval in given.intervals {
      first = cell_of(Int(interval.day), interval.span.start)
      for cell in first..cell_of(Int(interval.day), interval.span.end) {
        other.intervals.push(interval_of_cell(cell))
      }

      if rng.chance(0.3) { other.intervals.push(interval) }
    }

    for Exception { date, spans } in given.exceptions {
      other.exceptions.push(Exception { date })
      other.exceptions.append(spans.map(span => Exception { date, spans: [span] }))
    }

    rng.shuffle(edit other.intervals)
    rng.shuffle(edit other.exceptions)
    expect described(other) == described(given)
  }
}

fn interval_of_cell(cell: Int) -> Interval {
  Interval { day: Weekday.all[cell / cells_per_day % 7], span: model.span_of_cells(cell, 1) }
}

test "the same minutes give the same words, even if every date is spelled out" (seed: u64) {
  for given in random_schedules(seed) {
    open = model.open_cells(given)
    var exceptions = List<Exception>()
    days = model.days_around(given.exceptions + far_from(given.exceptions))
    for day in days {
      var spans = List<Span>()
      for cell in day * cells_per_day..(day + 1) * cells_per_day {
        // The last date in a row has to keep its night, since no exception gives those cells.
        var count = 0
        while count < cells_per_day and open.has(cell + count) { count += 1 }
        if count > 0 {
          spans.push(model.span_of_cells(cell, if days.has(day + 1) { 1 } else { count }))
        }
      }

      exceptions.push(Exception { date: date_of(day), spans })
    }

    spelled_out = Schedule { ..given, exceptions }
    expect model.have_same_minutes(spelled_out, given)
    expect described(spelled_out) == described(given)
  }
}

// Dates that are a week from the given ones, and one for a schedule that has none.
fn far_from(given: [Exception]) -> List<Exception> {
  days = given.flat_map(each => [day_of(each.date) - 7, day_of(each.date) + 7]) + [740_000]
  days.map(day => Exception { date: date_of(day) })
}

test "a weekly span is told in one piece, unless it's made of whole days" (seed: u64) {
  for given in random_schedules(seed) {
    usual = model.usual_cells(given.intervals)
    told = schedule_of(described(given)).intervals
    whole_days = model.usual_cells(told.filter(each => each.span == Span { start: 0, end: 1440 }))
    for Interval { day, span } in told {
      before = (cell_of(Int(day), span.start) - 1).floor_mod(cells_per_week)
      after = cell_of(Int(day), span.end) % cells_per_week
      for cell in [before, after] {
        expect not usual[cell] or (span == Span { start: 0, end: 1440 } and whole_days[cell])
      }
    }
  }
}

test "a date is told with all the minutes that belong to it, and no night but its own" (seed: u64) {
  for given in random_schedules(seed) {
    open = model.open_cells(given)
    told = schedule_of(described(given)).exceptions
    for Exception { date, spans } in told {
      day = day_of(date)
      starts = spans.map(span => cell_of(day, span.start))
      expect starts.all(cell => open.owner(cell) == day)

      // Only a span from an earlier date may have told a cell already, and never for "closed".
      sources =
        told.filter(other => other.date == date or (other.date < date and not spans.is_empty()))
      covered = model.open_cells(Schedule { intervals: [], exceptions: sources })
      for cell in day * cells_per_day..(day + 2) * cells_per_day {
        if open.owner(cell) == day { expect covered.has(cell) }
      }
    }
  }
}

test "a dated span that crosses midnight starts when it opens, or after a whole open day" (
  seed: u64,
) {
  for given in random_schedules(seed) {
    open = model.open_cells(given)
    for Exception { date, spans } in schedule_of(described(given)).exceptions {
      for span in spans.filter(span => span.end > 1440) {
        start = cell_of(day_of(date), span.start)
        is_after_whole_day = span.start == 0
          and every cell in start - cells_per_day..start { open.has(cell) }
        expect not open.has(start - 1) or is_after_whole_day
      }
    }
  }
}

test "days with the same hours share a clause, and no day is in two" (seed: u64) {
  for given in random_schedules(seed) {
    description = described(given)
    expect has_no_repeats(description.weekly.map(clause => clause.spans))
    expect has_no_repeats(description.dated.map(clause => clause.spans))
    expect has_no_repeats(description.weekly.flat_map(clause => clause.days))
    expect has_no_repeats(schedule_of(description).exceptions.map(exception => exception.date))
  }
}

fn has_no_repeats<T: Key + Copy>(items: [T]) -> Bool { Set.of(items).size == items.size }
