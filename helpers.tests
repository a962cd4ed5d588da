// Short ways to write a schedule in a test, and the schedules that many tests use.
import time
import ./hours { Description, Exception, Interval, Season, Span, Weekday, Wording }
import ./model { Schedule }

pub const workdays = "mon tue wed thu fri"
pub const all_week = "mon tue wed thu fri sat sun"

// Reads spans such as "09:00-12:00 13:00-17:00".
pub fn spans(text: Str) -> List<Span> {
  text.words().map(word => Span.parse(word) catch e { panic("{e}") })
}

// Gives the same spans to each of the days, which are written as in "mon tue".
pub fn on(days: Str, text: Str) -> List<Interval> {
  var intervals = List<Interval>()
  for word in days.words() {
    day = Weekday.all.first_where(day => day.name.starts_with(word)) else panic("that's no day")
    for span in spans(text) { intervals.push(Interval { day, span }) }
  }

  intervals
}

pub fn date(text: Str) -> time.Date { time.Date.parse(text) else panic("that's no date") }

// Reads an exception such as "2027-12-24 09:00-12:00". A date by itself is closed.
pub fn exception(text: Str) -> Exception {
  (day, hours) = text.cut(' ')
  Exception { date: date(day), spans: spans(hours else "") }
}

pub fn exceptions(texts: [Str]) -> List<Exception> { texts.map(text => exception(text)) }

// Makes a season from dates such as "2027-07-01 2027-08-31".
pub fn season(dates: Str, intervals: [Interval] = []) -> Season {
  [first, last] = dates.words().list() else panic("a season has two dates")
  Season { first: date(first), last: date(last), intervals }
}

pub fn described(
  given: Schedule,
  words: Wording = Wording {},
  today: time.Date? = none,
) -> Description {
  hours.describe_with_seasons(given.intervals, given.seasons, given.exceptions, words, today)
}

pub fn office() -> List<Interval> { on(workdays, "09:00-17:00") }
pub fn bar() -> List<Interval> { on(all_week, "18:00-02:00") }

// A maintenance window, from Friday evening to Monday morning.
pub fn window() -> List<Interval> { on("fri", "18:00-06:00+3") }

// The office's earlier hours.
pub fn summer() -> Season { season("2027-07-01 2027-08-31", on(workdays, "08:00-14:00")) }
