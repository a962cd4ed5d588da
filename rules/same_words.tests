// How a schedule is written doesn't show in its description.
import random
import ../generators { days_to_try, mixed_schedules, random_schedules, seasonal_schedules }
import ../helpers { described }
import ../hours { Exception, Interval, Season, Span }
import ../model { Schedule, cell_of, cells_per_day, date_of, interval_of_cell }

test "intervals can be split, repeated and shuffled, and the words stay the same" (seed: u64) {
  var rng = random.new(seed)
  for given in random_schedules(seed) {
    var other = Schedule { intervals: [], exceptions: [] }
    for interval in given.intervals {
      first = cell_of(Int(interval.day), interval.span.start)
      for cell in first..cell_of(Int(interval.day), interval.span.end) {
        other.intervals.push(interval_of_cell(cell))
      }

      if rng.chance(0.3) { other.intervals.push(interval) }
    }

    for Exception { date, spans } in given.exceptions {
      other.exceptions.push(Exception { date })
      other.exceptions.append(spans.map(span => Exception { date, spans: [span] }))
    }

    rng.shuffle(edit other.intervals)
    rng.shuffle(edit other.exceptions)
    expect described(other) == described(given)
  }
}

test "seasons can be split, repeated and shuffled, and the words stay the same" (seed: u64) {
  var rng = random.new(seed)
  for given in seasonal_schedules(seed) {
    var other = Schedule { ..given, seasons: [] }
    for season in given.seasons {
      var intervals = List<Interval>()
      for cell, is_open in model.usual_cells(season.intervals) {
        if is_open { intervals.push(interval_of_cell(cell)) }
      }

      for date in season.first.through(season.last) {
        if intervals.is_empty() {
          other.exceptions.push(Exception { date })
        } else {
          other.seasons.push(Season { first: date, last: date, intervals })
        }
      }

      if rng.chance(0.3) { other.seasons.push(season) }
    }

    rng.shuffle(edit other.seasons)
    expect described(other) == described(given)
  }
}

test "the same minutes give the same words, even if every date is spelled out" (seed: u64) {
  for given in mixed_schedules(seed) {
    open = model.open_cells(given)
    var exceptions = List<Exception>()
    days = days_to_try(given)
    for day in days {
      var spans = List<Span>()
      for cell in day * cells_per_day..(day + 1) * cells_per_day {
        // The last date in a row has to keep its night, since no exception gives those cells.
        var count = 0
        while count < cells_per_day and open.has(cell + count) { count += 1 }
        if count > 0 {
          spans.push(model.span_of_cells(cell, if days.has(day + 1) { 1 } else { count }))
        }
      }

      exceptions.push(Exception { date: date_of(day), spans })
    }

    spelled_out = Schedule { ..given, exceptions }
    expect model.have_same_minutes(spelled_out, given)
    expect described(spelled_out) == described(given)
  }
}
