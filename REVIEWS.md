# Reviews

## 8 January 2027, at 0040046
I called the package from a program of my own, with README.md's examples, odd spans and wordings, ties,
seasons' edges and the calendar's last date. I also read the English of 150,000 random schedules back
into a separate model, with and without today's date, and checked their needed years. The open minutes
and the years were always right, and nothing panicked. Large inputs took under 3 seconds each: 1.8
million closed dates, 490,000 different hours, 300,000 seasons or repeats, and a week of 5,040 spans.

### Bugs
Both are in the telling, and in both NOTES.md has one rule against the answer and another that allows it.

1. **What an exception leaves of a long opening isn't told, if that's a day or less.**
   - Input: usually Friday `18:00-22:00+1`, and Friday 24 December 2027 closed.
   - Right answer: a further clause, "25 December 2027 00:00–22:00", since it's open then. NOTES.md says
     that what's left "is told under the date that it starts on, even if that date wasn't given". It's
     done for Friday `18:00-06:00+3`, and at a season's edge however little is left.
   - It gave "Friday 18:00–Saturday 22:00; 24 December 2027 closed", which reads as if that weekend's
     window were canceled. For Friday `20:00-20:00+1`, the same clause does mean that. Closing 24–26
     December of "Friday 18:00–Monday 06:00" likewise leaves Monday 00:00–06:00 open with no word of it.
   - The rule that allows it: "A date isn't mentioned if its usual hours already describe it".
2. **With today's date, an opening that's under way can lose its first day.**
   - Input: usually Friday `22:00-02:00`. A season from 3 to 24 December 2027 has Friday `18:00-06:00+3`.
     One from 25 December 2027 to 31 January 2028 has that and Wednesday `10:00-12:00`. Today is Saturday
     25 December 2027.
   - Right answer: the opening that began yesterday is still told under that day, up to Monday 06:00, by
     rule 2 of NOTES.md. README.md promised that too.
   - It gave "Friday 22:00–02:00; 25 December 2027 to 31 January 2028 (Wednesday 10:00–12:00; Friday
     18:00–Monday 06:00)". Yesterday now reads as a usual Friday, which closed at 02:00 today, 52 hours
     early.
   - The rule that allows it: "A season doesn't stay for a span of over 24 hours that today's week has
     too".

### For the owner to decide
These follow the written rules, but could hurt a user.
- **Whole days that an exception leaves aren't told either.** With "Friday 18:00–Sunday 24:00; 24
  December 2027 closed", it's open all Saturday and Sunday. If the span ends at 23:59, a clause says so.
- **On a sign, a past date that stays looks like next year's.** On 13 January 2027, "every day
  18:00–02:00; 12 January 18:00–04:00" is the text both for last night and for 12 January 2028. In the
  second case a reader who comes at 03:00 finds it closed.
- **A cut long span can look whole once the cut is past.** Take Friday `18:00-06:00+3`, and a season from
  Saturday 25 December 2027 with weekends 09:00–17:00. On the 25th, "24 December 2027 18:00–24:00" goes,
  and with it the only clause that says where that Friday's span stopped.
- **A "closed" date can be open all day.** A bar with 18:00–02:00 that gives 13 January 2027
  `02:00-18:00` gets "12 January 2027 18:00–13 January 2027 18:00; 13 January 2027 closed".
- **`Span.parse` takes a time zone's offset for days.** `09:00-17:00+0100` is accepted as 100 days long,
  so that one Monday interval gives "every day 24 hours".
- **A season that's meant to have no end can be refused.** With Friday `18:00-06:00+3` as the usual week,
  a season of office hours up to 31 December 9999 fails with `OutsideCalendar`. The message blames "an
  exception", though there's none.
