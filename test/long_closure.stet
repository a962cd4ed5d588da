// Describes an office that's closed until further notice. costs.tests has what that may cost.
import hours { Exception, Interval, Season, Span, Weekday }
import time

fn on(month: time.Month, day: time.Day) -> time.Date { time.Date { year: 2027, month, day } }

fn main() -> u8 {
  span = Span.parse("09:00-17:00")
  office = Weekday.all[..5].map(day => Interval { day, span })
  seasons = [Season { first: on(3, 1), last: time.Date { year: 9998, month: 12, day: 31 } }]
  saturday = Exception { date: on(6, 5), spans: [Span.parse("10:00-14:00")] }

  whole = "1 March 2027 to 31 December 9998 closed"
  split = "1 March to 4 June 2027 and 7 June 2027 to 31 December 9998 closed"
  calls: List<(List<Exception>, time.Date?, Text)> = [
    ([], none, whole),
    ([], on(6, 1), whole),
    ([saturday], none, "{split}; 5 June 2027 10:00–14:00"),
  ]
  for (exceptions, today, dated) in calls {
    text = hours.describe_with_seasons(office, seasons, exceptions, today: today).text
    if text != "Monday to Friday 09:00–17:00; {dated}" {
      Log.line("the description begins {text.first_bytes(200)}")
      return 1
    }
  }

  0
}
