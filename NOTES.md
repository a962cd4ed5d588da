# Notes

## Open questions
1. Should a past date stay if its long span has the start of a weekly one that's cut? The ticket keeps a
   range if such a span would start "on one of its dates". With "Friday 18:00–Monday 06:00", the only
   clause that tells where a weekend stops can be Thursday's "23 December 2027 10:00–24 December 2027
   24:00". I count the Friday as one of its dates, since leaving it out would break rule 11 below.

## Rules that must always hold
1. The clauses cover exactly the minutes that I passed in: none is added, and none is lost. With
   seasons, those are the minutes that I'd get by giving each season's dates their hours as exceptions,
   apart from dates that already have one. If I pass today's date, that's from the start of today.
2. An opening that runs past midnight is told under the day that it starts on, in one piece, at a
   season's edges too, apart from the three kinds below that are told a day at a time. If I pass
   today's date, that's each opening that isn't over when today starts.
3. The same usual week, the same week on every date and the same open minutes give the same words,
   however I split, repeated or ordered my seasons, intervals and exceptions.
4. Days with the same hours are told together, and no day is in two clauses. A date inside an earlier
   date's long span is mentioned only to give or cancel other hours, or to join two ranges. No date is
   in two seasons' clauses.
5. I get the shorter of the direct listing and "every day except …", in my own wording.
6. The words say what the clauses say, so a reader isn't sent to a closed door.
7. In one description, a day and month without a year never stand for two dates, and no range or span
   reads as years shorter than it is.
8. The wording changes only the words and the choice of phrasing, never a clause's days, dates or
   spans. Its `first_weekday` sets the order that the weekly clauses and their days come in.
9. Passing today's date only leaves things out. Each range that's still told has the ends and the hours
   that it has without it, and what's refused is the same.
10. A program that imports the package as README.md shows can be released.
11. Someone who reads a long weekly span whole is told where it's cut and what's left of it. If I pass
    today's date, that's so wherever it bears on today or later.

## Other rules
- An exception replaces the hours that belong to its date. Once touching intervals are joined, a span
  of up to 24 hours belongs to the day that it starts on, and a longer one to each day that it touches,
  from midnight to midnight. Five shifts of 08:00–08:00 in a row are one long span, so closing a day
  among them closes it from midnight and not from 08:00.
- A date's week is its season's, if it has one with hours, and otherwise the usual week. Its usual hours
  are those that belong to its weekday in that week. An edge is a midnight where the week changes.
- Three kinds of long opening are told a day at a time. One starts and ends at midnight, as in "Monday
  to Friday 24 hours". Another has a whole day and lies on dates that are all usually open round the
  clock, each in its own week. The third has a whole day on a date whose week never closes. They're told
  only on the dates that change, or that have what's left of a long span. So closing that Friday early
  gives "24 December 2027 00:00–14:00", and not a span from Monday.
- Where an edge cuts a span that either week tells as over 24 hours, or exceptions close part of one,
  every open minute that's left of it is in a dated clause. If it's in the night before, that night is
  told, even if it's a usual one.
- An edge doesn't cut a long span that both weeks have. If a season changes only the weekdays, and starts
  in the middle of "Friday 18:00–Monday 06:00", that weekend gets no dated clause. It gets one if the two
  spans differ at all.
- An opening of over 24 hours that crosses an edge, and isn't told a day at a time, gets a dated clause
  unless the week of each of its dates has that very span.
- In an opening that's told a day at a time, a date is called "24 hours" if it takes both its own hours
  and the night before, from across an edge, to fill it.
- A season whose week is the usual one isn't told, but still can't share a date with a different week.
- A season near the first or last date of the calendar fails with `OutsideCalendar` if its edge leaves
  something to tell on a day that has no date. So does an exception that leaves part of a long span there.
- If a date is given twice, its spans are put together, so one that's given both as closed and with
  hours has those hours. An exception's span that runs on into later dates is open on them, even if
  they're given as closed.
- A date can be called "closed" while the night before runs into it, even for most of the day:
  "23 December 2027 20:00–24 December 2027 20:00; 24 December 2027 closed".
- A date repeats its part of an earlier date's long span if it has usual hours to cancel, and no others
  to give: "24 December 2027 18:00–25 December 2027 24:00; 25 December 2027 24 hours".
- The shorter phrasing is chosen for each weekly clause, by the characters that a person sees. A tie
  goes to the listing. So in English "Monday to Saturday" beats "every day except Sunday", unless the
  wording has no `weekday_range`.
- Weekly clauses come first, in the order of their first days. The seasons' follow, and then the dated
  ones, each in the order of their first dates.
- Weekdays with no hours aren't listed, except that a season ends by calling closed those that have
  hours in the usual week and none in its own. A schedule with no hours at all is "closed", with no
  clauses.
- Three or more weekdays in a row make a range, which never wraps past the end of the wording's week.
  Two or more dates in a row make one.
- A range of dates runs on through days that usually have the same hours, such as the weekend in a
  fortnight's closure. A season's ranges have just its own dates.
- A date isn't mentioned if its usual hours already describe it, even if it was given as an exception,
  unless it has what's left of a long span that's cut.
- The package has no clock, so past dates are mentioned like any others unless I pass today's date. Then
  a range that ended before today is left out, of the seasons' clauses and the dated ones, and one that
  has today stays whole. What's left is ordered and worded from the dates that it still has.
- A range that has ended stays if an opening that's told under one of its dates runs into today, even if
  today's week has the same span. It goes if the weekly hours that take its place tell an opening under
  that date, up to the same end. A long span that an edge cuts can only do that for another long weekly
  span.
- A range that has ended also stays if a weekly span would otherwise start on one of its dates, and have
  a minute from today on that's closed. That's a night or a long span, of the usual week or of a season
  that's still told.
- A season never stays for a date that's in a dated range. Only the dated one can.
- For needed years, only the dates that are still named count, and today counts as one of them.
- A date that wasn't given is mentioned if its night changes. Early hours on 1 January that continue
  the evening before are told under 31 December.
- An exception replaces all of its date's usual hours. So one for 20:00–24:00 and another for
  00:00–02:00 on the next date aren't a split of 20:00–02:00, which leaves the next date's hours alone.
- A span of 24 hours or more says which day it ends on, unless it's one whole day.
- If an exception changes an opening of more than 24 hours, what's left of it is told under the date
  that it starts on, even if that date wasn't given. A later date in it is mentioned again only if it
  has other hours to give or to cancel. Its first date is mentioned even if those later ones repeat
  the rest of it.
- A date that's mentioned repeats its part of a usual span of more than 24 hours that ends on it.
- If the wording has its `{year}` in `date` alone, a range within one month is written with
  `date_range`, since `range_in_month` would lose the year.
- A `{year}` in `range_in_month` alone doesn't count as the wording having a year. So when the years
  are needed, such a range has its year twice, as it would if `with_year` had one too.
- A weekly span of a week or more means that it's always open.
