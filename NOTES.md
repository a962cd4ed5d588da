# Notes

## Rules that must always hold
1. The clauses cover exactly the minutes that I passed in: none is added, and none is lost.
2. An opening that runs past midnight is told under the day that it starts on, in one piece, apart
   from the two kinds below that are told a day at a time.
3. The same open minutes give the same words, however I split, repeated or ordered my intervals.
4. Days with the same hours are told together, and no day is in two clauses. A date inside an earlier
   date's long span is mentioned only to give or cancel other hours, or to join two ranges.
5. I get the shorter of the direct listing and "every day except …", in my own wording.
6. The words say what the clauses say, so a reader isn't sent to a closed door.
7. In one description, a day and month without a year never stand for two dates, and no range or span
   reads as years shorter than it is.
8. The wording changes only the words and the choice of phrasing, never a clause's days, dates or
   spans. Its `first_weekday` sets the order that the weekly clauses and their days come in.

## Other rules
- An exception replaces the hours that belong to its date. Once touching intervals are joined, a span
  of up to 24 hours belongs to the day that it starts on, and a longer one to each day that it touches,
  from midnight to midnight. Five shifts of 08:00–08:00 in a row are one long span, so closing a day
  among them closes it from midnight and not from 08:00.
- Two kinds of long opening are told a day at a time. One starts and ends at midnight, as in "Monday to
  Friday 24 hours". The other has a whole day and lies on dates that are all usually open round the
  clock, and is told only on the dates that change. So closing that Friday early gives
  "24 December 2027 00:00–14:00", and not a span from Monday.
- If a date is given twice, its spans are put together, so one that's given both as closed and with
  hours has those hours. An exception's span that runs on into later dates is open on them, even if
  they're given as closed.
- A date can be called "closed" while the night before runs into it, even for most of the day:
  "23 December 2027 20:00–24 December 2027 20:00; 24 December 2027 closed".
- A date repeats its part of an earlier date's long span if it has usual hours to cancel, and no others
  to give: "24 December 2027 18:00–25 December 2027 24:00; 25 December 2027 24 hours".
- The shorter phrasing is chosen for each weekly clause, by the characters that a person sees. A tie
  goes to the listing. So in English "Monday to Saturday" beats "every day except Sunday", unless the
  wording has no `weekday_range`.
- Weekly clauses come first, in the order of their first days, and then dated ones in the order of
  their first dates.
- Weekdays with no hours aren't listed. A schedule with no hours at all is "closed", with no clauses.
- Three or more weekdays in a row make a range, which never wraps past the end of the wording's week.
  Two or more dates in a row make one.
- A range of dates runs on through days that usually have the same hours, such as the weekend in a
  fortnight's closure.
- A date isn't mentioned if its usual hours already describe it, even if it was given as an exception.
  Past dates are mentioned like any others, since the package has no clock.
- A date that wasn't given is mentioned if its night changes. Early hours on 1 January that continue
  the evening before are told under 31 December.
- An exception replaces all of its date's usual hours. So one for 20:00–24:00 and another for
  00:00–02:00 on the next date aren't a split of 20:00–02:00, which leaves the next date's hours alone.
- A span of 24 hours or more says which day it ends on, unless it's one whole day.
- If an exception changes an opening of more than 24 hours, what's left of it is told under the date
  that it starts on, even if that date wasn't given. A later date in it is mentioned again only if it
  has other hours to give or to cancel. Its first date is mentioned even if those later ones repeat
  the rest of it.
- A date that's mentioned repeats its part of a usual span of more than 24 hours that ends on it.
- If the wording has its `{year}` in `date` alone, a range within one month is written with
  `date_range`, since `range_in_month` would lose the year.
- A `{year}` in `range_in_month` alone doesn't count as the wording having a year. So when the years
  are needed, such a range has its year twice, as it would if `with_year` had one too.
- A weekly span of a week or more means that it's always open.
