// The clauses about the usual week, or a season's.
part proofs/weekly

import unicode
import ./phrases
import ./runs { Run }
import ./schedule { Span, Weekday, has_weekly, minutes_per_week }
import ./template { fill }
import ./week { Week, open_minutes_are_told }
import ./wording { Wording }

// How a clause's text names its days.
pub type Phrasing = listed | every_day | every_day_except

// Each of `days` has these spans. They're the days that the clause is about whatever its phrasing,
// so "every day except Sunday" has six.
pub data WeeklyClause { days: List<Weekday>, spans: List<Span>, phrasing: Phrasing, text: Text }

// True if the clauses say that this minute of the week is open.
pub spec fn say_open(all: [WeeklyClause], minute: Int) -> Bool {
  any one in all {
    any day in one.days {
      any span in one.spans { has_weekly(day, span, minute) }
    }
  }
}

pub spec fn are_in_one_piece(all: [WeeklyClause], week: Week) -> Bool {
  every one in all {
    every day in one.days {
      every span in one.spans { week.is_in_one_piece(day, span) }
    }
  }
}

// Days with equal hours are told together, and no day is told twice.
pub spec fn are_grouped(all: [WeeklyClause]) -> Bool {
  every j, one in all {
    schedule.are_joined(one.spans) and one.days.all_distinct(day => day) and every i in 0..j {
      all[i].spans != one.spans and every day in all[i].days { not one.days.has(day) }
    }
  }
}

// The clauses have just this week's minutes, and cut no opening.
pub spec fn tell(all: [WeeklyClause], week: Week) -> Bool {
  are_in_one_piece(all, week)
    and every at in 0..minutes_per_week { say_open(all, at) == week.is_open(at) }
}

// This week and the usual one decide which clauses there are, and which days and spans each has.
pub spec fn are_decided_by(all: [WeeklyClause], week: Week, usual: Week) -> Bool {
  (every one in all { not one.days.is_empty() }) and every day: Weekday {
    spans = week.told_on(day)
    is_told = not spans.is_empty() or loses_hours(day, week, usual)
    (not is_told or any one in all { one.days.has(day) })
      and every one in all { one.days.has(day) == (is_told and one.spans == spans) }
  }
}

// True if a clause has the same days as this one, in any order, and the same spans.
pub spec fn has_same_clause(all: [WeeklyClause], one: WeeklyClause) -> Bool {
  any other in all {
    other.spans == one.spans and every day: Weekday { other.days.has(day) == one.days.has(day) }
  }
}

// Returns a clause for each set of days that have the same spans. Days with none are left out.
pub fn clauses(week: Week, words: Wording) -> List<WeeklyClause> {
  claim every minute in 0..minutes_per_week {
    say_open(result, minute) == week.is_open(minute)
  } by {
    open_minutes_are_told(week, minute)
  }

  claim are_grouped(result)
  claim are_in_one_piece(result, week)
  claim are_decided_by(result, week, week) and every one in result { not one.spans.is_empty() }

  spans_by_day = Weekday.all.map(day => week.told_on(day))
  group(spans_by_day, words)
}

// The same for a season. If some days lose all their usual hours, a last clause calls them closed.
pub fn season_clauses(week: Week, usual: Week, words: Wording) -> List<WeeklyClause> {
  claim tell(result, week)
  claim are_grouped(result)
  claim are_decided_by(result, week, usual)

  var all = clauses(week, words)
  closed = days_in_order(words).filter(day => loses_hours(day, week, usual))
  prove every day in closed { week.told_on(day).is_empty() }
  if not closed.is_empty() { all.push(clause(closed, [], words)) }
  all
}

fn loses_hours(day: Weekday, week: Week, usual: Week) -> Bool {
  usual.has_hours(day) and not week.has_hours(day)
}

// `spans_by_day` starts with Monday.
fn group(spans_by_day: [List<Span>], words: Wording) -> List<WeeklyClause> {
  require spans_by_day.size == 7
  claim every one in result {
    not one.spans.is_empty()
      and every day: Weekday { one.days.has(day) == (one.spans == spans_by_day[Int(day)]) }
  }

  claim every one in result {
    not one.days.is_empty() and one.days.all_distinct(day => day)
  }

  claim every day: Weekday {
    spans_by_day[Int(day)].is_empty() or any one in result { one.days.has(day) }
  }

  claim every j in 0..result.size {
    every i in 0..j { result[i].spans != result[j].spans }
  }

  days = days_in_order(words)
  var found = List<WeeklyClause>()
  for at, first in days {
    invariant every one in found {
      every day: Weekday { one.days.has(day) == (one.spans == spans_by_day[Int(day)]) }
    }

    invariant every day in days[..at] {
      spans_by_day[Int(day)].is_empty() or any one in found { one.days.has(day) }
    }

    spans = spans_by_day[Int(first)]
    if spans.is_empty() or found.any(one => one.spans == spans) { continue }
    found.push(clause(days.filter(day => spans_by_day[Int(day)] == spans), spans, words))
  }

  found
}

// A clause's phrasing doesn't affect any other, so the shorter of each makes the shortest whole.
fn clause(days: [Weekday], spans: [Span], words: Wording) -> WeeklyClause {
  claim result.days == days and result.spans == spans

  hours = phrases.hours(spans, words, later => name_later_day(days, later, words))
  listing = phrases.clause(name_days(days, words), hours, words)

  others = days_in_order(words).filter(day => not days.has(day))
  exclusion = phrases.clause(name_all_but(others, words), hours, words)

  if unicode.grapheme_count(listing) <= unicode.grapheme_count(exclusion) {
    return WeeklyClause { days, spans, phrasing: :listed, text: listing }
  }

  phrasing: Phrasing = if others.is_empty() { :every_day } else { :every_day_except }
  WeeklyClause { days, spans, phrasing, text: exclusion }
}

fn name_all_but(days: [Weekday], words: Wording) -> Text {
  if days.is_empty() { return words.every_day }
  fill(words.every_day_except, [("days", name_days(days, words))])
}

// A range stops at the end of the week, since "Thursday to Tuesday" is easy to misread.
fn name_days(days: [Weekday], words: Wording) -> Text {
  positions = days.map(day => (Int(day) - Int(words.first_weekday)).floor_mod(7))
  var items = List<Text>()
  for run in runs.join(positions.map(at => Run { start: at, end: at + 1 })) {
    names = days_in_order(words)[run.start..run.end].map(day => words.weekdays[Int(day)])
    if words.weekday_range is some(range) and names.size >= 3 {
      items.push(fill(range, [("first", names[0]), ("last", names[names.size - 1])]))
    } else {
      items.append(names)
    }
  }

  phrases.list(items, words)
}

fn name_later_day(days: [Weekday], later: Int, words: Wording) -> Text? {
  [day] = days else return none
  words.weekdays[(Int(day) + later) % 7]
}

fn days_in_order(words: Wording) -> List<Weekday> {
  claim every day: Weekday { result.has(day) }
  claim result.all_distinct(day => day)

  first = Int(words.first_weekday)
  Weekday.all[first..] + Weekday.all[..first]
}
