// Seasons with no intervals, which are a short way to close each of their dates.
import ./meaning { is_closed, is_replaced, is_reversed }
import ./runs { Run }
import ./schedule { Exception, Season }
import ./timeline { date_of, day_of }

pub spec fn stand_for(closed: [Exception], seasons: [Season]) -> Bool {
  (every each in closed { each.spans.is_empty() })
    and every day: Int { is_replaced(closed, day) == is_closed(seasons, day) }
}

// Returns an exception for each date that they close, once however many seasons have it.
internal fn as_exceptions(seasons: [Season]) -> List<Exception> {
  proved require every season in seasons { not is_reversed(season) }
  claim stand_for(result, seasons)

  closed = seasons.filter(season => season.intervals.is_empty())
  ranges = closed.map(season => Run { start: day_of(season.first), end: day_of(season.last) + 1 })
  prove every day: Int { runs.covers(ranges, day) == is_closed(seasons, day) }
  joined = runs.join(ranges)

  var found = List<Exception>()
  for i, days in joined {
    for day in days.start..days.end {
      invariant every other: Int {
        is_replaced(found, other) == (runs.covers(joined[..i], other) or days.start <= other < day)
      }

      found.push(Exception { date: date_of(day) else panic("it's in a season") })
    }
  }

  found
}

// This also covers days that are too far off for an Int.
pub proof fn close_just_their_dates(closed: [Exception], seasons: [Season], day: Int) {
  require stand_for(closed, seasons)
  claim is_replaced(closed, day) == is_closed(seasons, day)
}
