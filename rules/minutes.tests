// The clauses have just the minutes that were given, or else the schedule is refused.
import time
import ../generators { mixed_schedules, random_schedules, seasonal_schedules }
import ../helpers { described }
import ../hours { Exception, OutsideCalendar, describe }
import ../model { Schedule, cell_of, cells_per_day, date_of, day_of, usual_spans }
import ../model_reader { schedule_of }

test "the clauses cover exactly the minutes that were given" (seed: u64) {
  for given in mixed_schedules(seed) {
    expect model.have_same_minutes(schedule_of(described(given)), given)
  }
}

test "seasons give the same minutes as exceptions that spell out each of their dates" (seed: u64) {
  for given in seasonal_schedules(seed) {
    // Closures go first, since they count as exceptions.
    var exceptions = copy given.exceptions
    for season in given.seasons.sorted_by(each => each.intervals.size) {
      week = Schedule { intervals: season.intervals, exceptions: [] }
      for date in season.first.through(season.last) {
        if exceptions.any(each => each.date == date) { continue }
        exceptions.push(Exception { date, spans: usual_spans(week, day_of(date)) })
      }
    }

    spelled_out = schedule_of(describe(given.intervals, exceptions))
    expect model.have_same_minutes(schedule_of(described(given)), spelled_out)
  }
}

test "a date is told with all the minutes that belong to it, and no night but its own" (seed: u64) {
  for given in mixed_schedules(seed) {
    open = model.open_cells(given)
    told = schedule_of(described(given)).exceptions
    for Exception { date, spans } in told {
      day = day_of(date)
      starts = spans.map(span => cell_of(day, span.start))
      expect starts.all(cell => open.owner(cell) == day)

      // Only a span from an earlier date may have told a cell already, and never for "closed".
      sources =
        told.filter(other => other.date == date or (other.date < date and not spans.is_empty()))
      covered = model.open_cells(Schedule { intervals: [], exceptions: sources })
      for cell in day * cells_per_day..(day + 2) * cells_per_day {
        if open.owner(cell) == day { expect covered.has(cell) }
      }
    }
  }
}

// Moving a schedule by whole weeks moves its description. So one that's made further inside the
// calendar shows which days have to be told of.
test "a schedule is refused just if it would have to tell of a day with no date" (seed: u64) {
  first = day_of(time.Date { year: 0, month: 1, day: 1 })
  last = day_of(time.Date { year: 9999, month: 12, day: 31 })
  for given in random_schedules(seed, 20) {
    days = given.exceptions.map(each => day_of(each.date)).sorted()
    if days.is_empty() { continue }

    told_of = schedule_of(described(given)).exceptions.flat_map(each => {
      day = day_of(each.date)
      long = each.spans.filter(span => span.end - span.start > 1440)
      long.map(span => day + (span.end - 1) / 1440) + [day]
    })

    back = (first - days[0]).round_up(7)
    forward = (last - days[days.size - 1]).round_down(7)
    for shift in [back, back + 7, forward - 7, forward] {
      moved =
        given.exceptions.map(each => Exception { ..each, date: date_of(day_of(each.date) + shift) })
      if told_of.all(day => first <= day + shift <= last) {
        expect describe(given.intervals, moved) succeeds
      } else {
        expect describe(given.intervals, moved) fails OutsideCalendar {}
      }
    }
  }
}
