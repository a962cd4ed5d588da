// Describes the largest schedule there is, with an exception on every date of the calendar.
import hours { Exception, Interval, Span, Weekday, Wording }
import time

fn main() -> u8 {
  night = Span.parse("18:00-02:00")
  intervals = Weekday.all.map(day => Interval { day, span: night })
  first = time.Date { year: 0, month: 1, day: 1 }
  dates = first.through(time.Date { year: 9999, month: 12, day: 31 })
  late_night = Span.parse("20:00-04:00")
  exceptions = dates.map(date => Exception { date, spans: [late_night] })
  no_year = Wording { with_year: `{dates}` }

  // Its one range stays whole, even on its last date.
  calls: List<(Wording, time.Date?)> = [
    (Wording {}, none),
    (no_year, none),
    (no_year, dates.last()),
  ]
  for (words, today) in calls {
    text = hours.describe(intervals, exceptions, words, today).text
    if text != "every day 18:00–02:00; 1 January 0000 to 31 December 9999 20:00–04:00" {
      Log.line("the description begins {text.first_bytes(200)}")
      return 1
    }
  }

  0
}
