// Seasons with no intervals, which are a short way to close each of their dates.
import ./runs { Run }
import ./schedule { Exception, Season }
import ./timeline { date_of, day_of }

// Returns an exception for each date that they close, once however many seasons have it.
pub fn as_exceptions(seasons: [Season]) -> List<Exception> {
  require every season in seasons { day_of(season.first) <= day_of(season.last) }

  closed = seasons.filter(season => season.intervals.is_empty())
  ranges = closed.map(season => Run { start: day_of(season.first), end: day_of(season.last) + 1 })

  var found = List<Exception>()
  for days in runs.join(ranges) {
    for day in days.start..days.end {
      found.push(Exception { date: date_of(day) else panic("it's in a season") })
    }
  }

  found
}
