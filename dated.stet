// The clauses about particular dates.
part proofs/dated

import time
import ./meaning { are_in_order, day_of_date }
import ./phrases
import ./schedule { Exception, Span }
import ./template { fill }
import ./wording { Wording }

// The dates from `first` to `last`, including both.
pub data DateRange { first: time.Date, last: time.Date }

// Each of these dates has these spans in place of its usual ones. With no spans, they're closed.
pub data DatedClause { dates: List<DateRange>, spans: List<Span>, text: Text }

pub spec fn has_day(dates: [DateRange], day: Int) -> Bool {
  any range in dates { day_of_date(range.first) <= day <= day_of_date(range.last) }
}

pub spec fn mention(all: [DatedClause], day: Int) -> Bool {
  any one in all { has_day(one.dates, day) }
}

// True if a clause has this very range, with these spans.
pub spec fn tell_range(all: [DatedClause], range: DateRange, spans: [Span]) -> Bool {
  any one in all { one.spans == spans and one.dates.has(range) }
}

pub spec fn give(all: [DatedClause], minute: Int) -> Bool {
  any one in all {
    any day: Int {
      has_day(one.dates, day) and meaning.spans_have(one.spans, day, minute)
    }
  }
}

// True if a clause gives this minute, or if it usually belongs to a day that none mentions.
pub spec fn say_open(all: [DatedClause], minute: Int, usual: fn(Int, Int) -> Bool) -> Bool {
  give(all, minute) or meaning.is_kept(minute, usual, day => mention(all, day))
}

// The clauses give all that's left open of each long span that's cut, from today on. That's apart
// from an opening that's under way and whose first date has gone.
pub spec fn give_leftovers_from(
  all: [DatedClause],
  today: Int,
  open: fn(Int) -> Bool,
  usual: fn(Int, Int) -> Bool,
) -> Bool {
  opaque
  every minute: Int {
    if today <= meaning.day_of_minute(minute)
        and open(minute)
        and meaning.is_leftover(minute, open, usual) {
      give(all, minute) or any start: Int {
        any end: Int {
          meaning.is_under_way(start, end, today, open, usual)
            and minute < end
            and not mention(all, meaning.day_of_minute(start))
        }
      }
    }
  }
}

// A dated span of over 24 hours starts when the place opens.
pub spec fn keep_their_starts(all: [DatedClause], open: fn(Int) -> Bool) -> Bool {
  every one in all {
    every span in one.spans {
      every day: Int {
        if has_day(one.dates, day) { meaning.keeps_its_start(span, day, open) }
      }
    }
  }
}

// A clause has this day for one of three reasons. It gives a minute that's in no earlier date's
// long span, and isn't among the day's usual hours or is left over from a cut. Or it cancels one
// that's usual, or it joins two ranges.
pub spec fn is_needed(
  all: [DatedClause],
  one: DatedClause,
  day: Int,
  open: fn(Int) -> Bool,
  usual: fn(Int, Int) -> Bool,
) -> Bool {
  gives = any minute: Int {
    meaning.spans_have(one.spans, day, minute)
      and not meaning.goes_without_saying(day, minute, open, usual)
      and not is_in_earlier_long(all, day, minute)
  }

  joins = has_day(one.dates, day - 1)
    and has_day(one.dates, day + 1)
    and meaning.are_spans_of(one.spans, day, at => usual(day, at))
  gives or not meaning.keeps_usual_hours(day, open, usual) or joins
}

pub spec fn is_in_earlier_long(all: [DatedClause], day: Int, minute: Int) -> Bool {
  any one in all {
    any earlier: Int {
      earlier < day
        and has_day(one.dates, earlier)
        and meaning.long_spans_have(one.spans, earlier, minute)
    }
  }
}

// No date is mentioned just to repeat its usual hours, or part of an earlier date's long span.
pub spec fn are_all_needed(
  all: [DatedClause],
  open: fn(Int) -> Bool,
  usual: fn(Int, Int) -> Bool,
) -> Bool {
  every one in all {
    every day: Int {
      if has_day(one.dates, day) { is_needed(all, one, day, open, usual) }
    }
  }
}

// The clauses have just the dates of these exceptions, each with its own spans.
pub spec fn restate(all: [DatedClause], changed: [Exception]) -> Bool {
  (every change in changed {
    any one in all { one.spans == change.spans }
  }) and every one in all { has_its_dates(one, changed) }
}

spec fn has_its_dates(one: DatedClause, changed: [Exception]) -> Bool {
  every day: Int {
    has_day(one.dates, day) == any change in changed {
      day_of_date(change.date) == day and change.spans == one.spans
    }
  }
}

// Dates with equal hours are told together, and no date is told twice.
pub spec fn are_grouped(all: [DatedClause]) -> Bool {
  every j, one in all {
    schedule.are_joined(one.spans) and are_apart(one.dates) and every i in 0..j {
      all[i].spans != one.spans
        and every day: Int { not (has_day(all[i].dates, day) and has_day(one.dates, day)) }
    }
  }
}

// The ranges are in order, with at least a day between any two.
pub spec fn are_apart(dates: [DateRange]) -> Bool {
  every j, range in dates {
    day_of_date(range.first) <= day_of_date(range.last)
      and every i in 0..j { day_of_date(dates[i].last) + 1 < day_of_date(range.first) }
  }
}

// These exceptions alone decide each clause's place, dates and spans.
pub spec fn are_decided_by(all: [DatedClause], changed: [Exception]) -> Bool {
  groups = by_spans(changed).entry_list()
  all.size == groups.size and every i, one in all {
    one.spans == groups[i].key and one.dates == ranges(groups[i].value)
  }
}

// Returns a clause for each set of dates that have the same spans.
internal fn clauses(changed: [Exception], words: Wording) -> List<DatedClause> {
  proved require are_in_order(changed)
  proved require every change in changed { schedule.are_joined(change.spans) }
  claim restate(result, changed)
  claim are_grouped(result)
  claim are_decided_by(result, changed)

  groups = by_spans(changed)
  prove every spans, group in groups {
    are_in_order(group) and group == changed.filter(change => change.spans == spans)
  }

  all = groups.map((spans, group) => clause(group, spans, words))
  spec entries = groups.entry_list()
  prove every i, entry in entries { all[i].spans == entry.key }
  prove every i, one in all { has_its_dates(one, changed) } by {
    prove entries[i].value == changed.filter(change => change.spans == one.spans)
    prove every day: Int {
      has_day(one.dates, day) == meaning.is_replaced(entries[i].value, day)
    }

    group_has_its_dates(one, entries[i].value, changed)
  }

  prove every i, one in all { are_apart(one.dates) and schedule.are_joined(one.spans) } by {
    prove changed.has(entries[i].value[0]) and entries[i].value[0].spans == one.spans
  }

  prove every j in 0..all.size {
    every i in 0..j {
      entries[i].key != entries[j].key and all[i].spans != all[j].spans
    }
  }

  all
}

fn by_spans(changed: [Exception]) -> Map<List<Span>, List<Exception>> {
  changed.group_by(change => change.spans)
}

fn clause(group: [Exception], spans: [Span], words: Wording) -> DatedClause {
  claim result.spans == spans and result.dates == ranges(group)
  claim every day: Int {
    has_day(result.dates, day) == meaning.is_replaced(group, day)
  }

  claim if are_in_order(group) { are_apart(result.dates) }

  dates = ranges(group)
  hours = phrases.hours(spans, words, later => name_later_date(dates, later, words))
  DatedClause { dates, spans, text: phrases.clause(name_dates(dates, words), hours, words) }
}

fn ranges(group: [Exception]) -> List<DateRange> {
  claim every day: Int { has_day(result, day) == meaning.is_replaced(group, day) }
  claim if are_in_order(group) { are_apart(result) }

  var found = List<DateRange>()
  for i, Exception { date, .. } in group {
    invariant every day: Int { has_day(found, day) == meaning.is_replaced(group[..i], day) }
    invariant every range in found { day_of_date(range.first) <= day_of_date(range.last) }
    invariant if found.last() is some(range) { i > 0 and range.last == group[i - 1].date }

    if found.last() is some(range) and time.days_between(range.last, date) == 1 {
      found[found.size - 1].last = date
    } else {
      found.push(DateRange { first: date, last: date })
    }
  }

  found
}

// True if the wording has no year, and the clauses and seasons name dates a year or more apart.
// Today counts as one of them.
pub fn lack_years(
  all: [DatedClause],
  seasons: [DateRange],
  today: time.Date?,
  words: Wording,
) -> Bool {
  if has_year(words.date) or has_year(words.with_year) { return false }

  var named = all.flat_map(one => named_dates(one)) + ends(seasons)
  if today is some(date) { named.push(date) }
  earliest = named.min() else return false

  // From February 29, the twelfth whole month is up on March 1.
  named.any(date => earliest.months_until(date) >= 12)
}

fn named_dates(one: DatedClause) -> List<time.Date> {
  ends(one.dates)
    + one.spans.filter_map(span => later_date(one.dates, try phrases.days_to_end(span)))
}

fn ends(dates: [DateRange]) -> List<time.Date> {
  dates.map(range => range.first) + dates.map(range => range.last)
}

pub fn name_dates(dates: [DateRange], words: Wording) -> Text {
  year = dates[0].first.year
  if dates[dates.size - 1].last.year == year {
    return with_year(phrases.list(dates.map(range => name_range(range, words)), words), year, words)
  }

  phrases.list(dates.map(range => name_range_with_year(range, words)), words)
}

fn name_range_with_year(range: DateRange, words: Wording) -> Text {
  DateRange { first, last } = range
  if first.year == last.year {
    return with_year(name_range(range, words), first.year, words)
  }

  from_to(name_date_with_year(first, words), name_date_with_year(last, words), words)
}

// Names a range that's within one year.
fn name_range(range: DateRange, words: Wording) -> Text {
  DateRange { first, last } = range
  if first == last { return name_date(first, words) }
  if words.range_in_month is some(form)
      and first.month == last.month
      and not loses_year(form, words) {
    return fill(form, [
      ("first", name_day(first, words)),
      ("last", name_day(last, words)),
      ("month", words.months[first.month - 1]),
      ("year", name_year(first.year)),
    ])
  }

  from_to(name_date(first, words), name_date(last, words), words)
}

// A range with no year, among dates that have theirs, would be read as in another date's year.
fn loses_year(range_in_month: Str, words: Wording) -> Bool {
  has_year(words.date) and not has_year(words.with_year) and not has_year(range_in_month)
}

fn has_year(form: Str) -> Bool { form.contains(`{year}`) }

fn from_to(first: Str, last: Str, words: Wording) -> Text {
  fill(words.date_range, [("first", first), ("last", last)])
}

fn name_later_date(dates: [DateRange], later: Int, words: Wording) -> Text? {
  name_date_with_year(try later_date(dates, later), words)
}

// Returns the date to name for the end of a span, if its clause is about one date. The day after
// December 31, 9999 has no name, so it's "the next day".
fn later_date(dates: [DateRange], later: Int) -> time.Date? {
  [range] = dates else return none
  if range.first != range.last { return none }
  range.first.plus_days(later)
}

fn name_date_with_year(date: time.Date, words: Wording) -> Text {
  with_year(name_date(date, words), date.year, words)
}

fn with_year(dates: Str, year: time.Year, words: Wording) -> Text {
  fill(words.with_year, [("dates", dates), ("year", name_year(year))])
}

fn name_date(date: time.Date, words: Wording) -> Text {
  month = words.months[date.month - 1]
  fill(words.date, [
    ("day", name_day(date, words)),
    ("month", month),
    ("year", name_year(date.year)),
  ])
}

fn name_day(date: time.Date, words: Wording) -> Text {
  if words.days_of_month is some(names) { names[date.day - 1] } else { "{date.day}" }
}

fn name_year(year: time.Year) -> Text { year.zero_pad(4) }
