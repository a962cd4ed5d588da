# hours
A Stet package that puts weekly hours and dated exceptions into a short phrase, and returns the
phrase's clauses as data too.

    Monday to Friday 09:00–12:00 and 13:00–17:00; 2–13 August 2027 closed
    every day except Wednesday 18:00–02:00; 31 December 2027 20:00–05:30
    Friday 18:00–Monday 06:00

Add it to your program with `stet add PATH local/hours`, where PATH is this folder.

```stet
import time
import local/hours { Exception, Interval, Span, Weekday, Wording }

fn main() {
  night = Span.parse("18:00-02:00")
  days = Weekday.all.filter(day => day != :wednesday)
  weekly = days.map(day => Interval { day, span: night })
  christmas = Exception { date: time.Date { year: 2027, month: 12, day: 25 } }

  // every day except Wednesday 18:00–02:00; 25 December 2027 closed
  Console.print(hours.describe(weekly, [christmas]).text)

  // daily but Wednesday from 18:00 to 02:00
  words = Wording { every_day_except: `daily but {days}`, span: `from {start} to {end}` }
  Console.print(hours.describe(weekly, [], words).text)
}
```

demo/main.stet is a longer program, with a twelve-hour clock and a German wording.

## What you pass to `describe`
- **Intervals,** each a weekday and a `Span`. They can be in any order, and may touch, overlap or
  repeat. `Span.parse` reads `09:00-17:00`, `22:00-02:00`, `00:00-24:00`, or `18:00-06:00+3` for one
  that ends three days later. `Span.of(1320, 1560)` takes minutes from the first midnight. Times are
  what the clock on the wall shows, so there are no time zones or clock changes.
- **Exceptions,** each a date and the spans that replace its usual hours. With no spans, it's closed.
  A night belongs to the day that it starts on, so closing a Saturday cancels Saturday night and
  leaves Friday night alone. A span of more than 24 hours loses just that date, from midnight to
  midnight.
- **A `Wording`,** which has every word, name and separator. It's English unless you change it.
  wording.stet lists its fields and their placeholders.

It fails with `BadWording` if a template lacks a placeholder or has an unknown one, and with
`OutsideCalendar` if an exception changes a day outside the years 0 to 9999.

## What you get back
| Field | What it holds |
|-|-|
| `text` | The whole description |
| `weekly` | A clause for each set of days with equal hours: its `days`, `spans`, `phrasing` and `text`. `days` has the days that are open then, even if the text says "every day except …" |
| `dated` | A clause for each set of dates with equal hours: its `dates` (as ranges), `spans` and `text` |

The clauses read as the input does: a dated clause replaces the usual hours of its dates.

## What's proved, and what's tested
These are proved of the weekly clauses' `days` and `spans`, for any intervals and wording:
- They have exactly the minutes of the weekly intervals.
- Each span is in one piece, under the day that it starts on, apart from whole days that are told
  one by one.
- No two clauses have the same list of spans, and no day is in two.

It's also proved that two lists of weekly intervals with the same minutes give the same description,
words included, when the exceptions and the wording are the same. The proofs are about calls that
return a description.

These are only tested, on examples and on random schedules against a slow model:
- The dated clauses have exactly the minutes that the exceptions leave open, keep a night under the
  date that it starts on, and don't depend on how the exceptions were split or ordered.
- The words say what the clauses say. A test reads them back into a schedule.
- The shorter phrasing is chosen. Every set of weekdays is tried in English.
- `describe` doesn't panic, and fails only for the two reasons above.

A week with a dozen exceptions takes well under a millisecond. The time and memory grow with the days
that the exceptions cover: one on every date of 10,000 years takes 2 to 8 seconds and about 1 GB.
