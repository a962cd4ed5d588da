// Tries the rules in NOTES.md on random schedules.
import random
import time
import ./generators {
  long_span_schedules, mixed_schedules, random_schedules, seasonal_schedules, with_todays,
}
import ./helpers { described }
import ./hours {
  DateRange, Description, Exception, Interval, OutsideCalendar, Season, Span, Weekday, WeeklyClause,
  Wording, describe, describe_with_seasons,
}
import ./model {
  Schedule, cell_of, cells_per_day, cells_per_week, date_of, day_of, ends_endless_day, has_hours,
  interval_of_cell, joins_across_edge, landmarks, leftover_cells, usual_spans,
}
import ./model_reader {
  intervals_of, is_dated, keeps_opening_under_way, misleading_starts, schedule_of,
}

test "the clauses cover exactly the minutes that were given" (seed: u64) {
  for given in mixed_schedules(seed) {
    expect model.have_same_minutes(schedule_of(described(given)), given)
  }
}

test "intervals can be split, repeated and shuffled, and the words stay the same" (seed: u64) {
  var rng = random.new(seed)
  for given in random_schedules(seed) {
    var other = Schedule { intervals: [], exceptions: [] }
    for interval in given.intervals {
      first = cell_of(Int(interval.day), interval.span.start)
      for cell in first..cell_of(Int(interval.day), interval.span.end) {
        other.intervals.push(interval_of_cell(cell))
      }

      if rng.chance(0.3) { other.intervals.push(interval) }
    }

    for Exception { date, spans } in given.exceptions {
      other.exceptions.push(Exception { date })
      other.exceptions.append(spans.map(span => Exception { date, spans: [span] }))
    }

    rng.shuffle(edit other.intervals)
    rng.shuffle(edit other.exceptions)
    expect described(other) == described(given)
  }
}

test "the same minutes give the same words, even if every date is spelled out" (seed: u64) {
  for given in mixed_schedules(seed) {
    open = model.open_cells(given)
    var exceptions = List<Exception>()
    days = model.days_around(landmarks(given) + far_from(landmarks(given)))
    for day in days {
      var spans = List<Span>()
      for cell in day * cells_per_day..(day + 1) * cells_per_day {
        // The last date in a row has to keep its night, since no exception gives those cells.
        var count = 0
        while count < cells_per_day and open.has(cell + count) { count += 1 }
        if count > 0 {
          spans.push(model.span_of_cells(cell, if days.has(day + 1) { 1 } else { count }))
        }
      }

      exceptions.push(Exception { date: date_of(day), spans })
    }

    spelled_out = Schedule { ..given, exceptions }
    expect model.have_same_minutes(spelled_out, given)
    expect described(spelled_out) == described(given)
  }
}

// Dates that are a week from the given ones, and one for a schedule that has none.
fn far_from(given: [Exception]) -> List<Exception> {
  days = given.flat_map(each => [day_of(each.date) - 7, day_of(each.date) + 7]) + [740_000]
  days.map(day => Exception { date: date_of(day) })
}

test "a weekly span is told in one piece, unless it's made of whole days" (seed: u64) {
  for given in random_schedules(seed) {
    usual = model.usual_cells(given.intervals)
    told = schedule_of(described(given)).intervals
    whole_days = model.usual_cells(told.filter(each => each.span == Span { start: 0, end: 1440 }))
    for Interval { day, span } in told {
      before = (cell_of(Int(day), span.start) - 1).floor_mod(cells_per_week)
      after = cell_of(Int(day), span.end) % cells_per_week
      for cell in [before, after] {
        expect not usual[cell] or (span == Span { start: 0, end: 1440 } and whole_days[cell])
      }
    }
  }
}

test "a date is told with all the minutes that belong to it, and no night but its own" (seed: u64) {
  for given in mixed_schedules(seed) {
    open = model.open_cells(given)
    told = schedule_of(described(given)).exceptions
    for Exception { date, spans } in told {
      day = day_of(date)
      starts = spans.map(span => cell_of(day, span.start))
      expect starts.all(cell => open.owner(cell) == day)

      // Only a span from an earlier date may have told a cell already, and never for "closed".
      sources =
        told.filter(other => other.date == date or (other.date < date and not spans.is_empty()))
      covered = model.open_cells(Schedule { intervals: [], exceptions: sources })
      for cell in day * cells_per_day..(day + 2) * cells_per_day {
        if open.owner(cell) == day { expect covered.has(cell) }
      }
    }
  }
}

test "a dated span that crosses midnight starts when it opens" (seed: u64) {
  for given in mixed_schedules(seed) {
    open = model.open_cells(given)
    for Exception { date, spans } in schedule_of(described(given)).exceptions {
      for span in spans.filter(span => span.end > 1440) {
        expect not open.has(cell_of(day_of(date), span.start) - 1)
      }
    }
  }
}

test "an opening that crosses midnight is one span of its first date, or is round the clock" (
  seed: u64,
) {
  for given in mixed_schedules(seed) {
    open = model.open_cells(given)
    told = schedule_of(described(given))
    for day in model.days_around(landmarks(given) + far_from(landmarks(given))) {
      midnight = cell_of(day + 1, 0)
      var start = midnight, end = midnight
      while start >= cell_of(day, 0) and open.has(start - 1) { start -= 1 }
      if start / cells_per_day != day { continue }
      while open.has(end) and not ends_endless_day(open, start, end) { end += 1 }
      if ends_endless_day(open, start, end) { continue }

      is_whole_days = start % cells_per_day == 0 and end % cells_per_day == 0
      is_round_the_clock = every cell in cell_of(day, 0)..end.round_up(cells_per_day) {
        open.week_on(cell / cells_per_day)[cell % cells_per_week]
      }

      if end == midnight or is_whole_days or is_round_the_clock { continue }
      span = model.span_of_cells(start, end - start)
      if told.exceptions.first_where(each => each.date == date_of(day)) is some(dated) {
        expect dated.spans.has(span)
      } else {
        season =
          told.seasons.first_where(each => each.first <= date_of(day) and date_of(day) <= each.last)
        week = if season is some(found) { found.intervals } else { told.intervals }
        expect week.has(Interval { day: Weekday.all[day % 7], span })
      }
    }
  }
}

test "two dates don't cut an opening at midnight, unless it's told a day at a time" (seed: u64) {
  for given in random_schedules(seed) {
    leftovers = leftover_cells(given)
    told = schedule_of(described(given)).exceptions
    pieces = told.flat_map(each => {
      day = day_of(each.date)
      each.spans.map(span => (cell_of(day, span.start), cell_of(day, span.end)))
    })

    for (start, cut) in pieces {
      for (_, end) in pieces.filter(next => next.0 == cut) {
        are_whole_days = cut - start == cells_per_day and end - cut == cells_per_day

        // A later date may repeat its part of a long span, to cancel its usual hours.
        is_repeated = pieces.any(long => long.0 <= start and end <= long.1)

        // What's left of a long span goes by days if it has a whole one, and lies on dates that are
        // usually open round the clock.
        is_left_by_days = leftovers.has(cut)
          and max(cut - start, end - cut) == cells_per_day
          and every day in cut / cells_per_day - 1..=cut / cells_per_day {
            usual_spans(given, day) == [Span { start: 0, end: 1440 }]
          }

        expect cut % cells_per_day == 0 and (are_whole_days or is_repeated or is_left_by_days)
      }
    }
  }
}

test "a date is only mentioned if its usual hours won't do, or to join two ranges" (seed: u64) {
  for given in mixed_schedules(seed, 20) + long_span_schedules(seed, 10) {
    description = described(given)
    told = schedule_of(description)
    leftovers = leftover_cells(given)
    for clause in description.dated {
      // No day's usual hours have a span this long, and it has to be told under its first date even
      // if the later dates repeat the rest of it.
      if clause.spans.any(span => span.end - span.start > 1440) { continue }

      for range in clause.dates {
        for date in range.first.through(range.last) {
          cells = model.cells_of(day_of(date), clause.spans)
          if cells.any(cell => leftovers.has(cell)) { continue }
          if clause.spans.any(span => joins_across_edge(given, day_of(date), span)) { continue }

          without = Schedule {
            ..told,
            exceptions: told.exceptions.filter(each => each.date != date),
          }

          if model.have_same_minutes(without, given) {
            expect range.first < date and date < range.last
            expect clause.spans == usual_spans(given, day_of(date))
          }
        }
      }
    }
  }
}

test "exceptions that repeat the usual hours aren't mentioned" (seed: u64) {
  for given in random_schedules(seed) {
    repeats = given.exceptions.map(each => {
      Exception { ..each, spans: usual_spans(given, day_of(each.date)) }
    })

    description = describe(given.intervals, repeats)
    expect description.dated.is_empty() and description == describe(given.intervals)
  }
}

test "a range of dates only breaks at a day with other hours" (seed: u64) {
  for given in mixed_schedules(seed) {
    description = described(given)
    mentioned = schedule_of(description).exceptions.map(each => day_of(each.date))
    for clause in description.dated {
      for i in 1..clause.dates.size {
        expect any day in day_of(clause.dates[i - 1].last) + 1..day_of(clause.dates[i].first) {
          mentioned.has(day) or usual_spans(given, day) != clause.spans
        }
      }
    }
  }
}

// Moving a schedule by whole weeks moves its description. So one that's made further inside the
// calendar shows which days have to be told of.
test "a schedule is refused just if it would have to tell of a day with no date" (seed: u64) {
  first = day_of(time.Date { year: 0, month: 1, day: 1 })
  last = day_of(time.Date { year: 9999, month: 12, day: 31 })
  for given in random_schedules(seed, 20) {
    days = given.exceptions.map(each => day_of(each.date)).sorted()
    if days.is_empty() { continue }

    told_of = schedule_of(described(given)).exceptions.flat_map(each => {
      day = day_of(each.date)
      long = each.spans.filter(span => span.end - span.start > 1440)
      long.map(span => day + (span.end - 1) / 1440) + [day]
    })

    back = (first - days[0]).round_up(7)
    forward = (last - days[days.size - 1]).round_down(7)
    for shift in [back, back + 7, forward - 7, forward] {
      moved =
        given.exceptions.map(each => Exception { ..each, date: date_of(day_of(each.date) + shift) })
      if told_of.all(day => first <= day + shift <= last) {
        expect describe(given.intervals, moved) succeeds
      } else {
        expect describe(given.intervals, moved) fails OutsideCalendar {}
      }
    }
  }
}

test "clauses, days and dates come in order" (seed: u64, first_weekday: Weekday) {
  for given in random_schedules(seed) {
    description = describe(given.intervals, given.exceptions, Wording { first_weekday })
    days = description.weekly.map(clause => {
      clause.days.map(day => (Int(day) + 7 - Int(first_weekday)) % 7)
    })

    dates = description.dated.map(clause => clause.dates.map(range => range.first))
    expect days.is_sorted() and days.all(each => each.is_sorted())
    expect dates.is_sorted() and dates.all(each => each.is_sorted())
  }
}

test "days with the same hours share a clause, and no day is in two" (seed: u64) {
  for given in mixed_schedules(seed) {
    description = described(given)
    expect has_no_repeats(description.weekly.map(clause => clause.spans))
    expect has_no_repeats(description.dated.map(clause => clause.spans))
    expect has_no_repeats(description.weekly.flat_map(clause => clause.days))
    expect has_no_repeats(schedule_of(description).exceptions.map(exception => exception.date))
  }
}

fn has_no_repeats<T: Key + Copy>(items: [T]) -> Bool { Set.of(items).size == items.size }

test "seasons have the minutes that their dates' hours would, as exceptions" (seed: u64) {
  for given in seasonal_schedules(seed) {
    // Closures go first, since they count as exceptions.
    var exceptions = copy given.exceptions
    for season in given.seasons.sorted_by(each => each.intervals.size) {
      week = Schedule { intervals: season.intervals, exceptions: [] }
      for date in season.first.through(season.last) {
        if exceptions.any(each => each.date == date) { continue }
        exceptions.push(Exception { date, spans: usual_spans(week, day_of(date)) })
      }
    }

    spelled_out = schedule_of(describe(given.intervals, exceptions))
    expect model.have_same_minutes(schedule_of(described(given)), spelled_out)
  }
}

test "seasons can be split, repeated and shuffled, and the words stay the same" (seed: u64) {
  var rng = random.new(seed)
  for given in seasonal_schedules(seed) {
    var other = Schedule { ..given, seasons: [] }
    for season in given.seasons {
      var intervals = List<Interval>()
      for cell, is_open in model.usual_cells(season.intervals) {
        if is_open { intervals.push(interval_of_cell(cell)) }
      }

      for date in season.first.through(season.last) {
        if intervals.is_empty() {
          other.exceptions.push(Exception { date })
        } else {
          other.seasons.push(Season { first: date, last: date, intervals })
        }
      }

      if rng.chance(0.3) { other.seasons.push(season) }
    }

    rng.shuffle(edit other.seasons)
    expect described(other) == described(given)
  }
}

test "each other week has one clause, in order, with its whole week and its closed days" (
  seed: u64,
) {
  for given in seasonal_schedules(seed) {
    told = described(given).seasons
    weeks = told.map(clause => intervals_of(clause.weekly)) + [given.intervals]
    dates = told.map(clause => clause.dates.flat_map(range => range.first.through(range.last)))
    expect has_no_repeats(weeks.map(week => model.usual_cells(week)))
    expect has_no_repeats(dates.flat_map(each => each))
    expect dates.is_sorted() and dates.all(each => each.is_sorted())

    for i, clause in told {
      open = describe(weeks[i]).weekly
      closed =
        Weekday.all.filter(day => has_hours(given.intervals, day) and not has_hours(weeks[i], day))
      expect clause.weekly[..open.size] == open
      expect clause.weekly.size == open.size + Int(not closed.is_empty())
      expect clause.weekly[open.size..].all(last => last.days == closed and last.spans.is_empty())
    }
  }
}

test "all that's left open of a long span that's cut is in dated clauses" (seed: u64) {
  for given in mixed_schedules(seed) + long_span_schedules(seed) {
    open = model.open_cells(given)
    exceptions = schedule_of(described(given)).exceptions
    dated = model.open_cells(Schedule { intervals: [], exceptions })
    for cell in leftover_cells(given) { expect dated.has(cell) == open.has(cell) }
  }
}

fn schedules_and_todays(seed: u64) -> List<(Schedule, Int)> {
  with_todays(mixed_schedules(seed, 20) + long_span_schedules(seed), seed)
}

test "from today on, the clauses cover exactly the minutes that were given" (seed: u64) {
  for (given, today) in schedules_and_todays(seed) {
    expect model.have_same_minutes(
      schedule_of(described(given, today: date_of(today))),
      given,
      today,
    )
  }
}

// A range of dates, with a dated clause's spans or a season's weekly clauses.
data ToldRange { dates: DateRange, spans: List<Span> = [], weekly: List<WeeklyClause> = [] }

fn ranges_of(told: Description) -> List<ToldRange> {
  told.seasons.flat_map(one => one.dates.map(dates => ToldRange { dates, weekly: one.weekly }))
    + told.dated.flat_map(one => one.dates.map(dates => ToldRange { dates, spans: one.spans }))
}

test "today's date only leaves out ranges that have ended, and the rest come in order" (seed: u64) {
  for (given, today) in schedules_and_todays(seed) {
    whole = described(given)
    told = described(given, today: date_of(today))
    expect told.weekly == whole.weekly
    expect ranges_of(told).all(range => ranges_of(whole).has(range))
    expect ranges_of(whole)
      .all(range => day_of(range.dates.last) < today or ranges_of(told).has(range))

    for clauses in [told.seasons.map(one => one.dates), told.dated.map(one => one.dates)] {
      firsts = clauses.map(dates => dates.map(range => range.first))
      expect firsts.is_sorted() and firsts.all(each => each.is_sorted() and not each.is_empty())
    }
  }
}

test "an opening that's under way is still told under its first day, up to its end" (seed: u64) {
  for (given, today) in schedules_and_todays(seed) {
    told = schedule_of(described(given, today: date_of(today)))
    expect keeps_opening_under_way(told, schedule_of(described(given)), today)
  }
}

test "a long weekly span that's read whole promises no closed minute from today on" (seed: u64) {
  for (given, today) in schedules_and_todays(seed) {
    told = schedule_of(described(given, today: date_of(today)))
    expect misleading_starts(told, given, today).all(start => is_dated(told, start))
  }
}

test "a range that has ended only stays for today's minutes, that opening or such a span" (
  seed: u64,
) {
  for (given, today) in schedules_and_todays(seed) {
    whole = schedule_of(described(given))
    description = described(given, today: date_of(today))
    for range in ranges_of(description).filter(range => day_of(range.dates.last) < today) {
      var without = schedule_of(description)
      if range.weekly.is_empty() {
        without.exceptions.retain(each => not (range.dates.first <= each.date <= range.dates.last))
      } else {
        without.seasons.retain(each => each.first != range.dates.first)
      }

      expect not model.have_same_minutes(without, given, today)
        or not keeps_opening_under_way(without, whole, today)
        or misleading_starts(without, given, today).any(start => {
          range.dates.first <= date_of(start / cells_per_day) <= range.dates.last
            or not is_dated(without, start)
        })
    }
  }
}
