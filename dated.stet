// The clauses about particular dates.
import time
import ./phrases
import ./schedule { Exception, Span }
import ./template { fill }
import ./wording { Wording }

// The dates from `first` to `last`, including both.
pub data DateRange { first: time.Date, last: time.Date }

// Each of these dates has these spans in place of its usual ones. With no spans, they're closed.
pub data DatedClause { dates: List<DateRange>, spans: List<Span>, text: Text }

// Returns a clause for each set of dates that have the same spans. `changed` is in order, and has
// no date twice.
pub fn clauses(changed: [Exception], words: Wording) -> List<DatedClause> {
  changed.group_by(change => change.spans).map((spans, group) => {
    dates = ranges(group.map(change => change.date))
    hours = phrases.hours(spans, words, later => name_later_date(dates, later, words))
    DatedClause { dates, spans, text: phrases.clause(name_dates(dates, words), hours, words) }
  })
}

fn ranges(dates: [time.Date]) -> List<DateRange> {
  var found = List<DateRange>()
  for date in dates {
    if found.last() is some(range) and time.days_between(range.last, date) == 1 {
      found[found.size - 1].last = date
    } else {
      found.push(DateRange { first: date, last: date })
    }
  }

  found
}

fn name_dates(dates: [DateRange], words: Wording) -> Text {
  year = dates[0].first.year
  if dates[dates.size - 1].last.year == year {
    return with_year(phrases.list(dates.map(range => name_range(range, words)), words), year, words)
  }

  phrases.list(dates.map(range => name_range_with_year(range, words)), words)
}

fn name_range_with_year(range: DateRange, words: Wording) -> Text {
  DateRange { first, last } = range
  if first.year == last.year {
    return with_year(name_range(range, words), first.year, words)
  }

  from_to(name_date_with_year(first, words), name_date_with_year(last, words), words)
}

// Names a range that's within one year.
fn name_range(range: DateRange, words: Wording) -> Text {
  DateRange { first, last } = range
  if first == last { return name_date(first, words) }
  if words.range_in_month is some(form) and first.month == last.month {
    return fill(form, [
      ("first", name_day(first, words)),
      ("last", name_day(last, words)),
      ("month", words.months[first.month - 1]),
      ("year", name_year(first.year)),
    ])
  }

  from_to(name_date(first, words), name_date(last, words), words)
}

fn from_to(first: Str, last: Str, words: Wording) -> Text {
  fill(words.date_range, [("first", first), ("last", last)])
}

// The day after December 31, 9999 has no name, so it's "the next day".
fn name_later_date(dates: [DateRange], later: Int, words: Wording) -> Text? {
  [range] = dates else return none
  if range.first != range.last { return none }
  name_date_with_year(try range.first.plus_days(later), words)
}

fn name_date_with_year(date: time.Date, words: Wording) -> Text {
  with_year(name_date(date, words), date.year, words)
}

fn with_year(dates: Str, year: time.Year, words: Wording) -> Text {
  fill(words.with_year, [("dates", dates), ("year", name_year(year))])
}

fn name_date(date: time.Date, words: Wording) -> Text {
  month = words.months[date.month - 1]
  fill(words.date, [
    ("day", name_day(date, words)),
    ("month", month),
    ("year", name_year(date.year)),
  ])
}

fn name_day(date: time.Date, words: Wording) -> Text {
  if words.days_of_month is some(names) { names[date.day - 1] } else { "{date.day}" }
}

fn name_year(year: time.Year) -> Text { year.zero_pad(4) }
