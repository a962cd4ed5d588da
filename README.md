# hours
A Stet package that puts weekly hours and dated exceptions into a short phrase, and returns the
phrase's clauses as data too.

    Monday to Friday 09:00–12:00 and 13:00–17:00; 2–13 August 2027 closed
    every day except Wednesday 18:00–02:00; 31 December 2027 20:00–05:30
    Friday 18:00–Monday 06:00

Add it to your program with `stet add PATH local/hours`, where PATH is this folder.

```stet
import time
import local/hours { Exception, Interval, Span, Weekday, Wording }

fn main() {
  night = Span.parse("18:00-02:00")
  days = Weekday.all.filter(day => day != :wednesday)
  weekly = days.map(day => Interval { day, span: night })
  christmas = Exception { date: time.Date { year: 2027, month: 12, day: 25 } }

  // every day except Wednesday 18:00–02:00; 25 December 2027 closed
  Console.print(hours.describe(weekly, [christmas]).text)

  // daily but Wednesday from 18:00 to 02:00
  words = Wording { every_day_except: `daily but {days}`, span: `from {start} to {end}` }
  Console.print(hours.describe(weekly, [], words).text)
}
```

demo/main.stet is a longer program, with a twelve-hour clock and a German wording.

## What you pass to `describe`
- **Intervals,** each a weekday and a `Span`. They can be in any order, and may touch, overlap or
  repeat. `Span.parse` reads `09:00-17:00`, `22:00-02:00`, `00:00-24:00`, or `18:00-06:00+3` for one
  that ends three days later. `Span.of(1320, 1560)` takes minutes from the first midnight. Times are
  what the clock on the wall shows, so there are no time zones or clock changes.
- **Exceptions,** each a date and the spans that replace its usual hours. With no spans, it's closed.
  A night belongs to the day that it starts on, so closing a Saturday cancels Saturday night and
  leaves Friday night alone. A span of more than 24 hours loses just that date, from midnight to
  midnight.
- **A `Wording`,** which has every word, name and separator. It's English unless you change it.
  wording.stet lists its fields and their placeholders.

It fails with `BadWording` if a template lacks a placeholder or has an unknown one, and with
`OutsideCalendar` only if a day that it would have to tell of is outside the years 0 to 9999.

## Changing a long opening once
**An exception on a long opening's first date leaves its later dates open.** If you close just the
Friday of "Friday 18:00–Monday 06:00", it's still open from Saturday 00:00 to Monday 06:00. Nor does
giving that Friday `18:00-06:00+2` end it on Sunday. The minutes can't tell a weekend window from a run
of 24-hour shifts, and closing the Monday of "Monday 08:00–Saturday 08:00" mustn't close the week.

So give an exception for each date whose hours change:

```stet
import time
import local/hours { Exception, Interval, Span }

fn december(day: time.Day) -> time.Date { time.Date { year: 2027, month: 12, day } }

fn main() {
  window = [Interval { day: :friday, span: Span.parse("18:00-06:00+3") }]

  // To cancel it once, close all four dates, from Friday to Monday.
  // Friday 18:00–Monday 06:00; 24–27 December 2027 closed
  canceled = december(24).through(december(27)).map(date => Exception { date })
  Console.print(hours.describe(window, canceled).text)

  // To end it on Sunday at 06:00, give Sunday the hours that it keeps, and close Monday.
  // Friday 18:00–Monday 06:00; 24 December 2027 18:00–26 December 2027 06:00;
  // 26 December 2027 00:00–06:00; 27 December 2027 closed
  sunday = Exception { date: december(26), spans: [Span.parse("00:00-06:00")] }
  Console.print(hours.describe(window, [sunday, Exception { date: december(27) }]).text)
}
```

An exception replaces all of its date's hours, so give again any others that the date should keep, such
as Monday's 09:00–17:00.

## Text without years
For a sign, set `with_year` to `{dates}`. The package has no clock, so **text without years speaks of
the twelve months from its earliest date,** whatever today is. It's up to you to leave out dates that
are past, or too far ahead.

If the text names a date on or after the first anniversary of its earliest, and neither `date` nor
`with_year` has `{year}`, the whole description is written with `with_needed_year` in place of
`with_year`. That's `{dates} {year}` unless you change it.

    24 December to 3 January closed
    30 December 2027 to 2 January 2029 closed

The anniversary of 29 February is 1 March. Only the dates that the text names count, in all its
clauses together: both ends of each range, and a long span's last day where that's named.

## What you get back
| Field | What it holds |
|-|-|
| `text` | The whole description |
| `weekly` | A clause for each set of days with equal hours: its `days`, `spans`, `phrasing` and `text`. `days` has the days that are open then, even if the text says "every day except …" |
| `dated` | A clause for each set of dates with equal hours: its `dates` (as ranges), `spans` and `text` |

The clauses read as the input does: a dated clause replaces the usual hours of its dates.

## What's proved, and what's tested
These are proved of the days, dates and spans in the clauses that `describe` returns, for any
intervals, exceptions and wording:
- **The same minutes.** The weekly clauses have exactly the minutes of the weekly intervals. With the
  dated clauses, they have exactly the schedule's minutes on every date. So hours that you give for a
  date are never lost, and a date that you close is open only for the end of the night before, or for
  a span that another exception gives.
- **A night is under the day that it starts on.** Any opening of up to 24 hours that runs past
  midnight is one span, in the clause for its first date, or for that weekday if the date has none.
- **So is a longer opening,** apart from two kinds that are told a day at a time: one that's made of
  whole days, and one that has a whole day and lies on dates that are all usually open round the
  clock. Each weekly span is in one piece, unless it's a whole day, and each dated span of over 24
  hours starts when you open.
- **Equal hours are told together.** No two weekly clauses have the same hours, and nor do two dated
  ones. No weekday or date is in two clauses, or twice in one.
- **No date is there just to repeat hours.** A date inside an earlier date's long span is mentioned
  only to give or cancel other hours, or to join two ranges. So is any other date: it gives a minute
  that's in neither its usual hours nor such a span, or it cancels a usual one, or its clause has its
  usual hours and the dates on both sides.

These are proved of the whole call:
- **The same words.** Two schedules with the same usual week, and the same open minutes on every
  date, get the same description in the same wording, text included, or are both refused. It doesn't
  matter how their intervals or exceptions were split, repeated or ordered.
- **The wording changes only the words.** Any two wordings give a schedule clauses with the same days,
  dates and spans, though `first_weekday` can reorder the weekly clauses and their days.
- **What's refused.** It fails with `BadWording` just when its check of the templates does, whatever
  the schedule. That check is only tested. Otherwise it fails with `OutsideCalendar` just when a day
  that it would have to tell of has no date. It has to tell of a day that loses usual hours, gains some
  that no earlier date's long span has, or starts a long span that the usual week doesn't have. It also
  has to tell of the last day of a span of over 24 hours that starts on such a day.

The proofs say nothing of a call that panics. Their terms, such as which minutes an exception
replaces, are defined in meaning.stet and schedule.stet, and those about clauses in weekly.stet and
dated.stet. The claims are on `describe` and in proved.stet.

These are only tested. The random schedules are checked against a slow model, and have exceptions
around leap days and new years, weeks apart, and in the same month of different years.
- The words say what the clauses say. Tests read random descriptions back into schedules, in a terse
  code and in the default English on all three clocks.
- Years are given just when they're needed, and text without them reads back as the twelve months from
  its earliest date. Those schedules have dates, ranges and spans that end close to an anniversary.
- The shorter phrasing is chosen. Every set of weekdays is tried in four wordings, with the week
  starting on each day, and on both sides of a tie.
- Leaving out a date would change the minutes, unless it starts a long span or joins two ranges.
- The two kinds of long opening that the proof leaves out are told a day at a time.
- The order of the clauses, and of their weekdays.
- `Span.parse`, and which templates are refused.
- `describe` doesn't panic, even at the ends of the calendar or with an exception on every date.

A week with a dozen exceptions takes well under a millisecond. The time and memory grow with the days
that the exceptions cover: one on every date of 10,000 years takes 2 to 8 seconds and 1 to 1.5 GB.
