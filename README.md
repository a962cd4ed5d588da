# hours
This Stet package turns opening hours, support coverage or maintenance windows into a short phrase
that people can read. You give it the weekly hours, and any dates that differ. It groups the days that
have equal hours, and returns the phrase along with its clauses as data.

    Monday to Friday 09:00–12:00 and 13:00–17:00; 2–13 August 2027 closed
    every day except Wednesday 18:00–02:00; 31 December 2027 20:00–05:30

## Describe a schedule
Make a program and add the package to it, where PATH is this folder:

    stet new app tool empty
    cd app
    stet add PATH local/hours

Save this as src/main.stet, and type `stet run`. It prints the lines that are in its comments.

```stet
import time
import local/hours { Exception, Interval, Span, Weekday, Wording }

fn main() {
  night = Span.parse("18:00-02:00")
  days = Weekday.all.filter(day => day != :wednesday)
  weekly = days.map(day => Interval { day, span: night })
  christmas = Exception { date: time.Date { year: 2027, month: 12, day: 25 } }

  // every day except Wednesday 18:00–02:00; 25 December 2027 closed
  Console.print(hours.describe(weekly, [christmas]).text)

  // daily but Wednesday from 18:00 to 02:00
  words = Wording { every_day_except: `daily but {days}`, span: `from {start} to {end}` }
  Console.print(hours.describe(weekly, [], words).text)
}
```

`describe` takes four arguments, and only the first is required.
- **Intervals** are the usual week, and each is a weekday and a `Span`. They can be in any order, and
  may touch, overlap or repeat. `Span.parse` reads `09:00-17:00`, `22:00-02:00` or `00:00-24:00`. Times
  are what the clock on the wall shows, so there are no time zones or clock changes.
- **Exceptions** each have a date, and spans that replace all of its usual hours. A date with no spans is
  closed.
- **A `Wording`** has every word, name and separator, and is English unless you change it. wording.stet
  lists its fields, and `stet run demo/main.stet` shows a twelve-hour clock and German.
- **Today's date** leaves out the dates that are past.

The result has the whole description in `text`. Its clauses are in `weekly`, `seasons` and `dated`, and
each has a `text` of its own. A weekly clause has its `spans`, its `phrasing` and the `days` that are
open then, even if it reads "every day except …". A dated clause has `dates` and `spans`, which replace
those dates' usual hours.

The rest of this page uses three more words.
- A **night** is a span of up to 24 hours that runs past midnight. It belongs to the day that it starts
  on, so closing a Saturday cancels Saturday night and leaves Friday night alone.
- A **long** span lasts more than 24 hours, once touching intervals are joined. It's shared out among
  its days, so closing one of them closes it from midnight to midnight.
- A **range** is one or more dates in a row in a clause, such as "2–13 August 2027".

## Add seasons
A `Season` has other weekly hours from its first date to its last, including both. Pass the seasons to
`describe_with_seasons`, just after the usual intervals.

```stet
import time
import local/hours { Interval, Season, Span, Weekday }

fn on(month: time.Month, day: time.Day) -> time.Date { time.Date { year: 2027, month, day } }
fn workdays(span: Span) -> List<Interval> { Weekday.all[..5].map(day => Interval { day, span }) }

fn main() {
  office = workdays(Span.parse("09:00-17:00"))
  early = workdays(Span.parse("08:00-14:00"))
  summer = Season { first: on(7, 1), last: on(8, 31), intervals: early }
  closure = Season { first: on(8, 2), last: on(8, 13) }

  // Monday to Friday 09:00–17:00; 1 July to 31 August 2027 (Monday to Friday 08:00–14:00);
  // 2–13 August 2027 closed
  Console.print(hours.describe_with_seasons(office, [summer, closure]).text)
}
```

- Seasons don't repeat yearly, so give one for each year. Those with the same week share a clause, and
  one with the usual week isn't told.
- A season's clause has its `dates` and its own `weekly` clauses. If it closes weekdays that usually
  have hours, the last of those clauses has them, with no spans.
- A season with no intervals closes its dates, just as exceptions would, and may overlap any other.
- An exception beats a season. Exceptions are never turned into a season, however regular they are.
- An **edge** is a midnight where the week changes, as a season starts or ends. A night runs on past an
  edge, and joins any hours that it meets.

## Leave out what's past
The package has no clock, so pass `today`, which is the date on the place's own wall. The description
then speaks only for that day and later ones.

```stet
import time
import local/hours { Exception, Interval, Span, Weekday }

fn on(month: time.Month, day: time.Day) -> time.Date { time.Date { year: 2027, month, day } }

fn main() {
  office = Weekday.all[..5].map(day => Interval { day, span: Span.parse("09:00-17:00") })
  holidays = [on(1, 1), on(3, 26), on(12, 27)].map(date => Exception { date })

  // Monday to Friday 09:00–17:00; 26 March and 27 December 2027 closed
  Console.print(hours.describe(office, holidays, today: on(1, 7)).text)

  // Monday to Friday 09:00–17:00
  Console.print(hours.describe(office, holidays, today: on(12, 28)).text)
}
```

A range that ended before today is left out of the text and the data, and so is a clause with no dates
left. A range that has today in it stays whole. A past one stays while today's hours depend on it, so
"12 January 2027 20:00–04:00" is still told on the 13th. NOTES.md has the exact rule.

## Leave out the years
For a sign, set the wording's `with_year` to `{dates}`, and pass today's date. The text then speaks of
the twelve months from its earliest date, as in "24 December to 3 January closed". Only today and the
dates that the text names count.

If a date is on or after the first anniversary of the earliest, the whole description gets its years
back. It's then written with `with_needed_year`, unless `date` or `with_year` already has `{year}`. The
anniversary of 29 February is 1 March.

## What's refused
A call fails for the first of these reasons that applies, even if the flaw is in the past.
- `BadWording` means that a template lacks a placeholder, or has an unknown one.
- `BadSeason` is `:reversed_dates(first)` if a season ends before it starts. Otherwise it's
  `:overlap(date)`, if two with different weeks share a date. Each has the earliest such date.
- `OutsideCalendar` means that a dated clause would have to tell of a day outside the years 0 to 9999.
  An edge can cause that, so end a season in 9998 if it's meant to have no end.

## Long spans
`Span.parse` reads `18:00-06:00+3` as ending three days later, and that's told as "Friday 18:00–Monday
06:00". The count is from 0 to 999, with no leading zero. So a time zone's `+0100` or `+01` fails with
`BadSpan`, but **`+10` is always ten days.** `Span.of(1320, 1560)` takes minutes from the first midnight,
and can make a longer span.

An edge cuts a long span at midnight, unless both weeks have that span. **An exception on its first date
leaves its later dates open,** even if it gives a span that ends sooner. Dated clauses tell what's left:
"Friday 18:00–Saturday 22:00; 24 December 2027 closed; 25 December 2027 00:00–22:00". So give an
exception for each date whose hours change:

```stet
import time
import local/hours { Exception, Interval, Span }

fn december(day: time.Day) -> time.Date { time.Date { year: 2027, month: 12, day } }

fn main() {
  window = [Interval { day: :friday, span: Span.parse("18:00-06:00+3") }]

  // To cancel it once, close all four dates, from Friday to Monday.
  // Friday 18:00–Monday 06:00; 24–27 December 2027 closed
  canceled = december(24).through(december(27)).map(date => Exception { date })
  Console.print(hours.describe(window, canceled).text)

  // To end it on Sunday at 06:00, give Sunday the hours that it keeps, and close Monday.
  // Friday 18:00–Monday 06:00; 24 December 2027 18:00–26 December 2027 06:00;
  // 26 December 2027 00:00–06:00; 27 December 2027 closed
  sunday = Exception { date: december(26), spans: [Span.parse("00:00-06:00")] }
  Console.print(hours.describe(window, [sunday, Exception { date: december(27) }]).text)
}
```

## Three limits
- **An exception on the date that a long span ends on cancels that morning.** With "Friday 17:00–Monday
  09:00", giving a Monday `09:00-09:00+1` closes it until 09:00. To keep the morning, give it again, as
  in `00:00-09:00+1`.
- **An exception that's stored cut at midnight cancels the next evening.** If a bar gives 31 December
  `20:00-24:00` and 1 January `00:00-05:00`, the second replaces all of 1 January's hours. Give just
  31 December `20:00-05:00`, or give 1 January its evening too. Weekly intervals can be cut anywhere.
- **In text without years, last night's date looks like next year's.** On 13 January 2027, "12 January
  18:00–04:00" can be either last night or a night in 2028. If that could mislead your readers, keep
  `{year}` in `with_year`. The clauses' `dates` always have their years, so you can check them, and call
  again with the year only when one is past or nearly a year ahead.

## What's proved
The proofs are about the days, dates and spans in the clauses, for any input. That the text says the
same is only tested. An opening is the time from when you open until you next close.
- **The clauses have exactly your minutes.** That's so of the usual week, of each season's week and of
  every date. Hours that you give for a date are never lost. A date that you close is open only for the
  end of the night before, or for a span that another exception gives.
- **An opening that runs past midnight is one span, under the day that it starts on.** That's apart from
  three kinds with days that are open round the clock, which NOTES.md lists. Each span of the usual week
  is in one piece unless it's a whole day, and each long dated span starts when you open.
- **A cut in a long weekly span is told.** Every open minute that's left of the span is in a dated
  clause. If it has a closed minute, a dated clause has its first date or its start. Whole days, as in
  "Monday to Friday 24 hours", don't count as a long span.
- **Equal hours are told together,** within a week, among the seasons and among the dated clauses. No
  day is told twice in any of those, and no season's clause has the usual week.
- **No date is there just to repeat hours.** Each loses some usual hours or joins two ranges. Or else it
  has hours that are new or left by a cut, and that no earlier date's long span tells.
- **The same schedule gets the same description,** text included, however you split, repeat or order it,
  as long as no season is refused. That takes the same wording, `today` and usual week, and the same week
  and open minutes on every date.
- **The wording changes only the words,** though `first_weekday` can reorder the weekly clauses and
  their days.
- **Today's date only leaves things out.** The weekly clauses are the same, each range keeps its ends and
  hours, and every range that ends today or later is told. None is told that ended before yesterday,
  unless it runs into today, or lasts until the start of a long weekly span that does.
- **A call fails just as "What's refused" says,** though the check of the templates is only tested.
  `OutsideCalendar` never happens if your dates and their spans keep clear of the calendar's first and
  last months.

If you pass today's date, the first three hold from the start of today. An opening that's already under
way is still one span under its first day, up to its end, apart from the same three kinds. If its date
has been left out, a weekly span tells it in place of a dated one, and may give another start.

The proofs say nothing of a call that panics. The claims are in hours.stet and proved.stet, and
their main terms are defined in promises.stet and meaning.stet.

## What's only tested
Most of these are tried on random schedules, against a slow model.
- The words say what the clauses say. Tests read the text back into a schedule, in English on all three
  clocks, and without seasons in a terse code.
- Years are given just when they're needed, and text without them reads back as the right dates.
- The shorter phrasing is chosen, for every set of weekdays in four wordings.
- Clauses and weekdays come in order, and a season calls the right weekdays closed.
- Seasons give the same minutes as exceptions that spell out each of their dates.
- Leaving out a date would change the minutes, unless it starts a long span, joins two ranges, or has
  hours that an edge joins or a cut leaves.
- A past range goes as soon as nothing from today on depends on it.
- The three kinds of opening that the proof leaves out are told a day at a time.
- `Span.parse` reads the right spans, and the right templates are refused.
- A call doesn't panic, even at the ends of the calendar or with an exception on every date.
- A season with no intervals asks for no more memory than listing its dates as exceptions would, to
  within a kilobyte.
- Each example above can be released as a new program, and prints what it says.

## Speed
A week with a dozen exceptions takes well under a millisecond. The cost grows with the days that the
exceptions cover, even past ones, and a season with no intervals costs what its exceptions would. An
exception on every date of 10,000 years takes 2 to 8 seconds and 1 to 1.5 GB. A separate season on every
date takes about 10 seconds and 1.8 GB. A closure from 2027 to 9998 takes about a second and 400 MB.
