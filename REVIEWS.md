# Reviews

## 8 January 2027, at 0040046
I called the package from a program of my own, with README.md's examples, odd spans and wordings, ties,
seasons' edges and the calendar's last date. I also read the English of 150,000 random schedules back
into a separate model, with and without today's date, and checked their needed years. The open minutes
and the years were always right, and nothing panicked. Large inputs took under 3 seconds each: 1.8
million closed dates, 490,000 different hours, 300,000 seasons or repeats, and a week of 5,040 spans.

### Bugs
Both are in the telling, and in both NOTES.md has one rule against the answer and another that allows it.

1. **What an exception leaves of a long opening isn't told, if that's a day or less.**
   - Input: usually Friday `18:00-22:00+1`, and Friday 24 December 2027 closed.
   - Right answer: a further clause, "25 December 2027 00:00–22:00", since it's open then. NOTES.md says
     that what's left "is told under the date that it starts on, even if that date wasn't given". It's
     done for Friday `18:00-06:00+3`, and at a season's edge however little is left.
   - It gave "Friday 18:00–Saturday 22:00; 24 December 2027 closed", which reads as if that weekend's
     window were canceled. For Friday `20:00-20:00+1`, the same clause does mean that. Closing 24–26
     December of "Friday 18:00–Monday 06:00" likewise leaves Monday 00:00–06:00 open with no word of it.
   - The rule that allows it: "A date isn't mentioned if its usual hours already describe it".
2. **With today's date, an opening that's under way can lose its first day.**
   - Input: usually Friday `22:00-02:00`. A season from 3 to 24 December 2027 has Friday `18:00-06:00+3`.
     One from 25 December 2027 to 31 January 2028 has that and Wednesday `10:00-12:00`. Today is Saturday
     25 December 2027.
   - Right answer: the opening that began yesterday is still told under that day, up to Monday 06:00, by
     rule 2 of NOTES.md. README.md promised that too.
   - It gave "Friday 22:00–02:00; 25 December 2027 to 31 January 2028 (Wednesday 10:00–12:00; Friday
     18:00–Monday 06:00)". Yesterday now reads as a usual Friday, which closed at 02:00 today, 52 hours
     early.
   - The rule that allows it: "A season doesn't stay for a span of over 24 hours that today's week has
     too".

### For the owner to decide
These follow the written rules, but could hurt a user.
- **Whole days that an exception leaves aren't told either.** With "Friday 18:00–Sunday 24:00; 24
  December 2027 closed", it's open all Saturday and Sunday. If the span ends at 23:59, a clause says so.
- **On a sign, a past date that stays looks like next year's.** On 13 January 2027, "every day
  18:00–02:00; 12 January 18:00–04:00" is the text both for last night and for 12 January 2028. In the
  second case a reader who comes at 03:00 finds it closed.
- **A cut long span can look whole once the cut is past.** Take Friday `18:00-06:00+3`, and a season from
  Saturday 25 December 2027 with weekends 09:00–17:00. On the 25th, "24 December 2027 18:00–24:00" goes,
  and with it the only clause that says where that Friday's span stopped.
- **A "closed" date can be open all day.** A bar with 18:00–02:00 that gives 13 January 2027
  `02:00-18:00` gets "12 January 2027 18:00–13 January 2027 18:00; 13 January 2027 closed".
- **`Span.parse` takes a time zone's offset for days.** `09:00-17:00+0100` is accepted as 100 days long,
  so that one Monday interval gives "every day 24 hours".
- **A season that's meant to have no end can be refused.** With Friday `18:00-06:00+3` as the usual week,
  a season of office hours up to 31 December 9999 fails with `OutsideCalendar`. The message blames "an
  exception", though there's none.

## 8 January 2027, at 19a0bc9
I looked where the review above didn't: at shipping a program that imports the package, and at wordings
other than English. For 40,000 random schedules, each in a random wording, the text was just what a
separate model wrote from the clauses, with their order, shorter phrasing and years. I moved today's date
through 26 days of 8,000 more, and no range that had gone came back. Without today's date, 30,000 got the
same answers as at f735d88, as quickly. No odd text made `Span.parse` panic. The code hasn't changed, so
the two bugs above are still open.

### Bugs
1. **A program that adds the package and calls `describe` can't be released.**
   - Input: run `stet new app tool`, and in it `stet add PATH local/hours`. Remove the starter's test/ and
     what's in src/, save README.md's first example as src/main.stet, and run `stet release`.
   - Right answer: out/main is built. SPEC.md asks for "a package that other programs import", and this
     is README.md's own way to do it.
   - It exited with 1 and built nothing: "deps/local.hours/dated.stet:151: not proved: its proof doesn't
     get past `check`, and Stet can't say why." The program's `stet prove` fails the same way, even with
     `--thorough`. So does a release of README.md's seasons example, and one with `--fresh` of a `main`
     that only prints `hours.describe([]).text`.
   - The gate doesn't show it. The package's own `stet prove --thorough` and `stet release` pass, as does
     a release of demo/main.stet. So do an importer's `stet check`, `build`, `run` and `prove deps`.
   - That smallest program is released with the package at d7ac45a or fa9d5ed, but not at 1f456a4. All
     this was with Stet 20270105-b000e3838, which says that it "may be a gap in Stet".

### For the owner to decide
These follow the written rules, but could hurt a user.
- **Giving a holiday more hours can take some away.** Support has weekdays `17:00-09:00` and weekends
  `09:00-09:00+1`. Give Monday 27 December 2027 the weekend's hours, and 00:00–09:00 that morning is
  lost: "24 December 2027 17:00–26 December 2027 24:00; 27 December 2027 09:00–28 December 2027 09:00".
  The same exception on Wednesday the 29th keeps its morning.
- **An exception that's stored cut at midnight cancels the next evening.** A bar with 18:00–02:00 gives
  31 December `20:00-24:00` and 1 January `00:00-05:00`, and gets "31 December 2027 20:00–05:00; 1 January
  2028 closed". The demo stores its weekly hours cut that way, and only NOTES.md gives this case.
- **A season can call a weekday both open and closed.** Usually every day 09:00–17:00, with a season of
  Friday `20:00-20:00+1`, gives "(Friday 20:00–Saturday 20:00; every day except Friday closed)".
- **A `{year}` in `range_in_month` alone can put a date in the wrong year.** With `with_year` as `{dates}`
  and that as `{first}–{last} {month} {year}`, closing an office on 24 December 2027 and 3–4 January 2028
  gives "24 December and 3–4 January 2028 closed".
- **"Closed until further notice" is costly.** A season with no intervals from 1 March 2027 to
  31 December 9999 takes 0.5 to 1 second and 430 MB on each call, for one short clause.
