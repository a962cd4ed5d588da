// Describes a bar's opening hours in three wordings, and then walks through the clauses.
import hours { Exception, Interval, Span, Weekday, Wording }
import time

const american = Wording {
  weekdays: ["Mon", "Tue", "Wed", "Thu", "Fri", "Sat", "Sun"],
  weekday_range: `{first}–{last}`,
  every_day: "daily",
  every_day_except: `daily except {days}`,
  date: `{month} {day}`,
  range_in_month: `{month} {first}–{last}`,
  with_year: `{dates}, {year}`,
  hour_style: :twelve_hour,
  time: `{hour}:{minute}{period}`,
  time_on_the_hour: `{hour}{period}`,
  end_of_day: "midnight",
  clause: `{days}: {hours}`,
}

const german = Wording {
  weekdays: ["Mo", "Di", "Mi", "Do", "Fr", "Sa", "So"],
  weekday_range: `{first}–{last}`,
  every_day: "täglich",
  every_day_except: `täglich außer {days}`,
  months: [
    "Januar", "Februar", "März", "April", "Mai", "Juni",
    "Juli", "August", "September", "Oktober", "November", "Dezember",
  ],
  date: `{day}. {month}`,
  date_range: `{first} bis {last}`,
  range_in_month: `{first}.–{last}. {month}`,
  hour_style: :plain,
  time_on_the_hour: `{hour}`,
  end_of_day: "24",
  span: `{start}–{end} Uhr`,
  all_day: "durchgehend",
  closed: "geschlossen",
  end_next_day: `Folgetag {time}`,
  end_days_later: `{count} Tage später {time}`,
  last_separator: " und ",
}

fn december(day: time.Day) -> time.Date { time.Date { year: 2027, month: 12, day } }

fn main() {
  // These are stored as many databases would have them, with each night cut at midnight.
  evening = Span.parse("18:00-24:00")
  small_hours = Span.parse("00:00-02:00")
  var intervals = List<Interval>()
  for day in Weekday.all {
    if day != :wednesday { intervals.push(Interval { day, span: evening }) }
    if day != :thursday { intervals.push(Interval { day, span: small_hours }) }
  }

  var exceptions = december(24).through(december(26)).map(date => Exception { date })
  exceptions.push(Exception { date: december(31), spans: [Span.parse("20:00-05:30")] })

  for words in [Wording {}, american, german] {
    Console.print(hours.describe(intervals, exceptions, words).text)
  }

  description = hours.describe(intervals, exceptions)
  for clause in description.weekly { Console.print("{clause.days} have {clause.spans}") }
  for clause in description.dated {
    for range in clause.dates {
      Console.print("{range.first} to {range.last} have {clause.spans}")
    }
  }
}
