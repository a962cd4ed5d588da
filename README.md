# hours
A Stet package that puts weekly hours, seasons and dated exceptions into a short phrase, and returns
the phrase's clauses as data too.

    Monday to Friday 09:00–12:00 and 13:00–17:00; 2–13 August 2027 closed
    every day except Wednesday 18:00–02:00; 31 December 2027 20:00–05:30
    Friday 18:00–Monday 06:00
    every day 18:00–02:00; 1–31 July 2027 (every day 20:00–04:00)

Add it to your program with `stet add PATH local/hours`, where PATH is this folder.

```stet
import time
import local/hours { Exception, Interval, Span, Weekday, Wording }

fn main() {
  night = Span.parse("18:00-02:00")
  days = Weekday.all.filter(day => day != :wednesday)
  weekly = days.map(day => Interval { day, span: night })
  christmas = Exception { date: time.Date { year: 2027, month: 12, day: 25 } }

  // every day except Wednesday 18:00–02:00; 25 December 2027 closed
  Console.print(hours.describe(weekly, [christmas]).text)

  // daily but Wednesday from 18:00 to 02:00
  words = Wording { every_day_except: `daily but {days}`, span: `from {start} to {end}` }
  Console.print(hours.describe(weekly, [], words).text)
}
```

demo/main.stet is a longer program, with a twelve-hour clock and a German wording.

## What you pass to `describe`
- **Intervals,** each a weekday and a `Span`. They can be in any order, and may touch, overlap or
  repeat. `Span.parse` reads `09:00-17:00`, `22:00-02:00`, `00:00-24:00`, or `18:00-06:00+3` for one
  that ends three days later. That count has one to three digits and no leading zero, apart from `+0`.
  `Span.of(1320, 1560)` takes minutes from the first midnight, and can make a longer span. Times are
  what the clock on the wall shows, so there are no time zones or clock changes. An offset such as
  `+0100` or `+01` fails with `BadSpan`, but **`+10` is always ten days.**
- **Exceptions,** each a date and the spans that replace its usual hours. With no spans, it's closed.
  A night belongs to the day that it starts on, so closing a Saturday cancels Saturday night and
  leaves Friday night alone. A span of more than 24 hours loses just that date, from midnight to
  midnight.
- **A `Wording`,** which has every word, name and separator. It's English unless you change it.
  wording.stet lists its fields and their placeholders.
- **Today's date,** if you want the dates that are past left out.

It fails with `BadWording` if a template lacks a placeholder or has an unknown one, and with
`OutsideCalendar` only if a day that it would have to tell of is outside the years 0 to 9999.

## Seasons
A `Season` has other weekly hours from its first date to its last, including both. Pass them to
`describe_with_seasons`, after the usual intervals and before any exceptions, wording and
today's date.

```stet
import time
import local/hours { Interval, Season, Span, Weekday }

fn on(month: time.Month, day: time.Day) -> time.Date { time.Date { year: 2027, month, day } }
fn workdays(span: Span) -> List<Interval> { Weekday.all[..5].map(day => Interval { day, span }) }

fn main() {
  office = workdays(Span.parse("09:00-17:00"))
  early = workdays(Span.parse("08:00-14:00"))
  summer = Season { first: on(7, 1), last: on(8, 31), intervals: early }
  closure = Season { first: on(8, 2), last: on(8, 13) }

  // Monday to Friday 09:00–17:00; 1 July to 31 August 2027 (Monday to Friday 08:00–14:00);
  // 2–13 August 2027 closed
  Console.print(hours.describe_with_seasons(office, [summer, closure]).text)
}
```

- **Seasons don't repeat yearly.** Give one for each year. Those with the same week share a clause, and
  one with the usual week isn't told.
- **If a season has no end, end it in 9998.** An edge at the end of 9999 can change the hours of a day
  that has no date, which fails with `OutsideCalendar`.
- **Exceptions are never turned into seasons,** however regular they are. An exception beats a season.
- **A season with no intervals** closes each of its dates, just as exceptions would. It may overlap any
  other.
- **At a season's edges,** a night runs to its end, and a span of more than 24 hours is cut at
  midnight. If it was told as one span, dated clauses tell what's left of it: "6–24 December 2027
  (Friday 18:00–Monday 06:00); 6 December 2027 00:00–06:00; 24 December 2027 18:00–24:00". Hours that
  join across an edge are one opening.

It can also fail with `BadSeason`, which comes after `BadWording` and before `OutsideCalendar`. That's
`:reversed_dates(first)` if a season ends before it starts, and otherwise `:overlap(date)` if two with
different weeks share a date. Each has the earliest such date.

## Leaving out what's past
The package has no clock, so pass `today` to `describe` or `describe_with_seasons`. It's the date on
the place's own wall. The description then speaks only for that day and later ones.

```stet
import time
import local/hours { Exception, Interval, Span, Weekday }

fn on(month: time.Month, day: time.Day) -> time.Date { time.Date { year: 2027, month, day } }

fn main() {
  office = Weekday.all[..5].map(day => Interval { day, span: Span.parse("09:00-17:00") })
  holidays = [on(1, 1), on(3, 26), on(12, 27)].map(date => Exception { date })

  // Monday to Friday 09:00–17:00; 26 March and 27 December 2027 closed
  Console.print(hours.describe(office, holidays, today: on(1, 7)).text)

  // Monday to Friday 09:00–17:00
  Console.print(hours.describe(office, holidays, today: on(12, 28)).text)
}
```

- **A range that ended before today is left out,** of the seasons' clauses and the dated ones, in the
  data as in the text. That goes by the clauses' ranges, however you gave the dates. One that has today
  in it stays whole, and a clause with no dates left goes.
- **It stays while today's hours depend on it.** "12 January 2027 20:00–04:00" is still told on the
  13th, and a longer span until its last day, unless the weekly hours tell the same end for it. So is
  "12 January 2027 closed" if that night usually runs past midnight, and a season whose last night ends
  today at another time than the usual one would.
- **People read a long weekly span whole,** from the day that it starts on. So a range also stays if
  such a span would otherwise start on one of its dates, and promise a closed minute from today on. With
  "Friday 18:00–Monday 06:00" and the rest of that weekend closed, "24 December 2027 18:00–24:00" is told
  until the 27th. That goes for the usual week's spans, and those of a season that's still told.
- **A season stays for an opening that's under way,** if it has that opening's first day and the usual
  week wouldn't tell the same end. That's so even if today's week has the same span.
- **What's refused stays the same,** even if the flaw is in the past.

## Changing a long opening once
**An exception on a long opening's first date leaves its later dates open.** If you close just the
Friday of "Friday 18:00–Monday 06:00", it's still open from Saturday 00:00 to Monday 06:00. Nor does
giving that Friday `18:00-06:00+2` end it on Sunday. The minutes can't tell a weekend window from a run
of 24-hour shifts, and closing the Monday of "Monday 08:00–Saturday 08:00" mustn't close the week.
Dated clauses tell all that's left, before the cut and after it: "Friday 18:00–Saturday 22:00;
24 December 2027 closed; 25 December 2027 00:00–22:00".

So give an exception for each date whose hours change:

```stet
import time
import local/hours { Exception, Interval, Span }

fn december(day: time.Day) -> time.Date { time.Date { year: 2027, month: 12, day } }

fn main() {
  window = [Interval { day: :friday, span: Span.parse("18:00-06:00+3") }]

  // To cancel it once, close all four dates, from Friday to Monday.
  // Friday 18:00–Monday 06:00; 24–27 December 2027 closed
  canceled = december(24).through(december(27)).map(date => Exception { date })
  Console.print(hours.describe(window, canceled).text)

  // To end it on Sunday at 06:00, give Sunday the hours that it keeps, and close Monday.
  // Friday 18:00–Monday 06:00; 24 December 2027 18:00–26 December 2027 06:00;
  // 26 December 2027 00:00–06:00; 27 December 2027 closed
  sunday = Exception { date: december(26), spans: [Span.parse("00:00-06:00")] }
  Console.print(hours.describe(window, [sunday, Exception { date: december(27) }]).text)
}
```

An exception replaces all of its date's hours, so give again any others that the date should keep, such
as Monday's 09:00–17:00.

## Text without years
For a sign, set `with_year` to `{dates}`, and pass today's date. **Text without years speaks of the
twelve months from its earliest date,** and today counts as one of its dates if you pass it. So a closure
that's a year or more ahead gets its year.

If the text names a date on or after the first anniversary of its earliest, and neither `date` nor
`with_year` has `{year}`, the whole description is written with `with_needed_year` in place of
`with_year`. That's `{dates} {year}` unless you change it.

    24 December to 3 January closed
    30 December 2027 to 2 January 2029 closed

The anniversary of 29 February is 1 March. Only the dates that the text names count, in all its
clauses together: both ends of each range, a season's too, and a long span's last day where that's
named. Dates that are left out as past don't count.

## What you get back
| Field | What it holds |
|-|-|
| `text` | The whole description |
| `weekly` | A clause for each set of days with equal hours: its `days`, `spans`, `phrasing` and `text`. `days` has the days that are open then, even if the text says "every day except …" |
| `seasons` | A clause for each other week: its `dates` (as ranges), its `weekly` clauses and `text`. If it closes days that usually have hours, its last weekly clause has those days and no spans |
| `dated` | A clause for each set of dates with equal hours: its `dates` (as ranges), `spans` and `text` |

The clauses read as the input does: a season's replaces the usual week on its dates, and a dated one
replaces the hours of its own.

## What's proved, and what's tested
These are proved of the days, dates and spans in the clauses that `describe` and
`describe_with_seasons` return, for any intervals, seasons, exceptions and wording. That the text says
the same is only tested. A date's usual hours are its season's, if it has one, and "long" means over 24
hours.
- **The same minutes.** The weekly clauses have exactly the minutes of the weekly intervals, and each
  date in a season is told exactly that season's week. With the dated clauses, they have exactly the
  schedule's minutes on every date. So hours that you give for a date are never lost. A date that you
  close is open only for the end of the night before, which can be most of the day, or for a span that
  another exception gives.
- **A night is under the day that it starts on.** Any opening of up to 24 hours that runs past
  midnight is one span, in the clause for its first date, or else for that weekday in that date's week.
- **So is a long opening,** apart from three kinds: one that's made of whole days, one that has a whole
  day and lies on dates that are all usually open round the clock, and one that has a whole day on a
  date whose week never closes. Each span of the usual week is in one piece, unless it's a whole day,
  and each long dated span starts when you open.
- **What an exception or a season's edge leaves of a long span is in dated clauses,** every open minute
  of it. An edge doesn't cut a span that both weeks have, and a week's whole days, as in "Monday to
  Friday 24 hours", aren't a long span.
- **A long weekly span can be read whole.** If it has a minute that's closed, then a dated clause has its
  first date, or has its start in an earlier date's span.
- **Equal hours are told together.** No two clauses of one week have the same hours, and nor do two
  dated ones. No two seasons' clauses have the same week, and none has the usual one. No weekday is told
  twice in a week, and no date twice among the seasons, or among the dated clauses.
- **No date is there just to repeat hours.** Each date in a dated clause loses some usual hours, joins
  two ranges, or has hours that are new or left of a long span that's cut. Hours that an earlier date's
  long span already tells don't count.

**If you pass today's date, those proofs start at today.** They cover the minutes from then on, open or
closed, and the openings that start then or later. A night or a long opening that's already under way is
proved to be one span under its first day, up to its end, apart from the same three kinds. If its date
has been left out, a weekly span tells it, and may give another start. That's the one case where what's
left of a long span, from today on, isn't in a dated clause.

These are proved of the whole call:
- **The same words.** It doesn't matter how you split, repeat or order your intervals, seasons and
  exceptions, as long as no season is refused. Two schedules with the same usual week, and the same week
  and open minutes on every date, get the same description, text included, or are both refused. That's
  with the same wording and `today`.
- **The wording changes only the words.** Any two wordings give a schedule clauses with the same days,
  dates and spans, though `first_weekday` can reorder the weekly clauses and their days.
- **Today's date only leaves things out.** The weekly clauses are the same, and each range that's told
  has the ends and the hours that it has without it. Every range that ends today or later is told. None
  is told that ended before yesterday, unless it has a span that runs into today, or lasts until the
  start of a long weekly span that does.
- **What's refused.** It fails for just these reasons, in this order, whatever today's date is:
  - `BadWording`, when its check of the templates fails. That check is only tested.
  - `BadSeason`, with the reason and date given under "Seasons".
  - `OutsideCalendar`, when a day that needs a dated clause, or the last day of a long span in such a
    clause, is outside the years 0 to 9999. That never happens if your dates and their spans keep clear
    of the calendar's first and last months.

The proofs say nothing of a call that panics. Their terms, such as which minutes an exception
replaces, are defined in meaning.stet and schedule.stet, and those about clauses in weekly.stet,
seasonal.stet and dated.stet. The claims are in hours.stet and proved.stet.

These are only tested. The random schedules are checked against a slow model, and have exceptions
around leap days and new years, weeks apart, and in the same month of different years. Their seasons are
short, often touch, and lie among the exceptions.
- The words say what the clauses say. Tests read random descriptions back into schedules, in the
  default English on all three clocks, and without seasons in a terse code.
- Giving each season's dates their hours as exceptions gets clauses with the same minutes.
- Which days a season calls closed. It's proved that its clauses still have just its week's minutes.
- Years are given just when they're needed, and text without them reads back as the twelve months from
  its earliest date, or from today if that's earlier. Those schedules have dates, ranges and spans that
  end close to an anniversary.
- The shorter phrasing is chosen. Every set of weekdays is tried in four wordings, with the week
  starting on each day, and on both sides of a tie.
- Leaving out a date would change the minutes, unless it starts a long span, joins two ranges, or has
  hours that an edge joins or a cut leaves.
- A range that has ended, even yesterday, stays only for the minutes from today on, for an opening that's
  under way, or for a long weekly span that would promise a closed minute.
- The three kinds of long opening that the proof leaves out are told a day at a time.
- The order of the clauses, and of their weekdays.
- `Span.parse`, and which templates are refused.
- A call doesn't panic, even at the ends of the calendar or with an exception on every date.
- A new program that adds the package can be released, with each example above as its main.

A week with a dozen exceptions takes well under a millisecond. The time and memory grow with the days
that the exceptions cover: one on every date of 10,000 years takes 2 to 8 seconds and 1 to 1.5 GB.
A season with no intervals costs what its exceptions would. With hours, the cost goes by how many
there are: a separate one on every date takes about 10 seconds and 1.8 GB. Dates that are past cost
about as much when they're left out.
