// Describes a season in every month of the calendar, and one opening that runs through them all.
import hours { Exception, Interval, Season, Span }
import time

fn main() -> u8 {
  first = time.Date { year: 0, month: 1, day: 1 }
  seasons = List.filled_by(10_000 * 12, i => {
    month = first.plus_months(i) else panic("it's in the calendar")
    span = Span { start: i % 1000, end: 3000 + i / 1000 }
    Season {
      first: month.with_day(10),
      last: month.with_day(20),
      intervals: [Interval { day: :friday, span }],
    }
  })

  always = Exception { date: first, spans: [Span { start: 540, end: 3_652_424 * 1440 + 1020 }] }
  whole = hours.describe_with_seasons([], seasons, [always])
  if whole.seasons.size != seasons.size
      or not whole.text.ends_with("); 1 January 0000 09:00–31 December 9999 17:00") {
    Log.line("it has {whole.seasons.size} seasons, and ends {whole.text.last_bytes(200)}")
    return 1
  }

  // Near the end, one season is left, and that opening is still under way.
  today = time.Date { year: 9999, month: 12, day: 1 }
  rest = hours.describe_with_seasons([], seasons, [always], today: today)
  if rest.seasons != whole.seasons.last_items(1) or rest.dated != whole.dated {
    Log.line("on {today} it ends {rest.text.last_bytes(200)}")
    return 1
  }

  0
}
