// Short ways to write a schedule in a test.
import ./schedule { Interval, Span, Weekday }

// Reads spans such as "09:00-12:00 13:00-17:00".
pub fn spans(text: Str) -> List<Span> {
  text.words().map(word => Span.parse(word) catch e { panic("{e}") })
}

// Gives the same spans to each of the days, which are written as in "mon tue".
pub fn on(days: Str, text: Str) -> List<Interval> {
  var intervals = List<Interval>()
  for word in days.words() {
    day = Weekday.all.first_where(day => day.name.starts_with(word)) else panic("that's no day")
    for span in spans(text) { intervals.push(Interval { day, span }) }
  }

  intervals
}

pub const all_week = "mon tue wed thu fri sat sun"
