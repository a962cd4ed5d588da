# Notes
README.md explains the words night, long, edge and range.

## Rules that must always hold
1. The clauses cover exactly the minutes that I passed in: none is added, and none is lost. With
   seasons, those are the minutes that I'd get by giving each season's dates their hours as exceptions,
   apart from dates that already have one. If I pass today's date, that's from the start of today.
2. An opening that runs past midnight is told under the day that it starts on, in one piece, at a
   season's edges too, apart from the three kinds below that are told a day at a time. If I pass
   today's date, that's each opening that isn't over when today starts.
3. The same usual week, the same week on every date and the same open minutes give the same words,
   however I split, repeated or ordered my seasons, intervals and exceptions.
4. Days with the same hours are told together, and no day is in two clauses. A date inside an earlier
   date's long span is mentioned only to give or cancel other hours, or to join two ranges. No date is
   in two seasons' clauses.
5. I get the shorter of the direct listing and "every day except …", in my own wording.
6. The words say what the clauses say, so a reader isn't sent to a closed door.
7. In one description, a day and month without a year never stand for two dates, and no range or span
   reads as years shorter than it is.
8. The wording changes only the words and the choice of phrasing, never a clause's days, dates or
   spans. Its `first_weekday` sets the order that the weekly clauses and their days come in.
9. Passing today's date only leaves things out. Each range that's still told has the ends and the hours
   that it has without it, and what's refused is the same.
10. A program that imports the package as README.md shows can be released.
11. Someone who reads a long weekly span whole is told where it's cut and what's left of it. If I pass
    today's date, that's so wherever it bears on today or later.

## Other rules
### Which minutes are open
- A date's week is its season's, if it has one with hours, and otherwise the usual week. Its usual hours
  are those that belong to its weekday in that week, once touching intervals are joined. So five shifts
  of 08:00–08:00 in a row are one long span, and closing a day among them closes it from midnight.
- A weekly span of a week or more means that it's always open.
- If a date is given twice, its spans are put together, so one that's given both as closed and with
  hours has those hours. An exception's span that runs on into later dates is open on them, even if
  they're given as closed.
- A season whose week is the usual one still can't share a date with a different week.

### Which dates are mentioned
- A date is mentioned if its usual hours don't describe it, whether or not it was given as an exception.
  So early hours on 1 January that continue the evening before are told under 31 December.
- A range of dates runs on through days that usually have the same hours, such as the weekend in a
  fortnight's closure. A season's ranges have just its own dates.
- A date can be called "closed" while the night before runs into it, even for most of the day:
  "23 December 2027 20:00–24 December 2027 20:00; 24 December 2027 closed".

### Openings of more than 24 hours
- Three kinds are told a day at a time. One starts and ends at midnight, as in "Monday to Friday
  24 hours". Another has a whole day and lies on dates that are all usually open round the clock, each
  in its own week. The third has a whole day on a date whose week never closes. They're told only on
  the dates that change, or that have what's left of a long span. So closing that Friday early gives
  "24 December 2027 00:00–14:00", and not a span from Monday. One of their dates is called "24 hours"
  if it takes both its own hours and the night before, from across an edge, to fill it.
- Any other is told under the date that it starts on, unless the week of each of its dates has that
  very span. That's so even if that date wasn't given, or if later dates repeat the rest of it.
- A long weekly span is cut if exceptions close part of it, or if it crosses an edge and the two weeks'
  spans differ at all. Every open minute that's left of it is then in a dated clause, even on a date
  that has its usual hours. If that minute is in the night before, the night is told, even a usual one.
- A date that's mentioned repeats its part of a usual long span that ends on it. It repeats its part of
  an earlier date's long span if it has usual hours to cancel, and no others to give:
  "24 December 2027 18:00–25 December 2027 24:00; 25 December 2027 24 hours".

### When a past range stays
- A range that ended before today stays for just two reasons. A season never stays for a date that's in
  a dated range, since only the dated one can.
  - An opening that's told under one of its dates runs into today, even if today's week has the same
    span. The range still goes if the weekly hours that take its place tell an opening under that date,
    up to the same end. A long span that an edge cuts can only do that for another long weekly span.
  - A weekly span would otherwise start on one of its dates, or within one of its spans, and have a
    closed minute from today on. That's a night or a long span, of the usual week or of a season that's
    still told. If the weekly span's first date is in a dated range, only that range stays for it.

### Order and words
- Weekly clauses come first, in the order of their first days. The seasons' follow, and then the dated
  ones, each in the order of their first dates. If I pass today's date, what's left is ordered and
  worded from the dates that it still has.
- The shorter phrasing is chosen for each weekly clause, by the characters that a person sees. A tie
  goes to the listing. So in English "Monday to Saturday" beats "every day except Sunday", unless the
  wording has no `weekday_range`.
- Weekdays with no hours aren't listed, apart from those that a season closes. The end of a night isn't
  the next day's hours, so a season can read "(Friday 20:00–Saturday 20:00; every day except Friday
  closed)". A schedule with no hours at all is "closed", with no clauses.
- Three or more weekdays in a row make a range, which never wraps past the end of the wording's week.
  Two or more dates in a row make one.
- A span of 24 hours or more says which day it ends on, unless it's one whole day.
- If the wording has its `{year}` in `date` alone, a range within one month is written with
  `date_range`, since `range_in_month` would lose the year. If it's in `range_in_month` alone, such a
  range has its year twice when the years are needed.
