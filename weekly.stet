// The clauses about the usual week.
import unicode
import ./phrases
import ./runs { Run }
import ./schedule { Span, Weekday }
import ./template { fill }
import ./week { Week }
import ./wording { Wording }

// How a clause's text names its days.
pub type Phrasing = listed | every_day | every_day_except

// Each of `days` has these spans. They're the days that the clause is about whatever its phrasing,
// so "every day except Sunday" has six.
pub data WeeklyClause { days: List<Weekday>, spans: List<Span>, phrasing: Phrasing, text: Text }

// Returns a clause for each set of days that have the same spans. Days with none are left out.
pub fn clauses(week: Week, words: Wording) -> List<WeeklyClause> {
  open_days = days_in_order(words).filter(day => not week.told_on(day).is_empty())
  open_days.group_by(day => week.told_on(day)).map((spans, days) => clause(days, spans, words))
}

// A clause's phrasing doesn't affect any other, so the shorter of each makes the shortest whole.
fn clause(days: [Weekday], spans: [Span], words: Wording) -> WeeklyClause {
  hours = phrases.hours(spans, words, later => name_later_day(days, later, words))
  listing = phrases.clause(name_days(days, words), hours, words)

  others = days_in_order(words).filter(day => not days.has(day))
  exclusion = phrases.clause(name_all_but(others, words), hours, words)

  if unicode.grapheme_count(listing) <= unicode.grapheme_count(exclusion) {
    return WeeklyClause { days, spans, phrasing: :listed, text: listing }
  }

  phrasing: Phrasing = if others.is_empty() { :every_day } else { :every_day_except }
  WeeklyClause { days, spans, phrasing, text: exclusion }
}

fn name_all_but(days: [Weekday], words: Wording) -> Text {
  if days.is_empty() { return words.every_day }
  fill(words.every_day_except, [("days", name_days(days, words))])
}

// A range stops at the end of the week, since "Thursday to Tuesday" is easy to misread.
fn name_days(days: [Weekday], words: Wording) -> Text {
  positions = days.map(day => (Int(day) - Int(words.first_weekday)).floor_mod(7))
  var items = List<Text>()
  for run in runs.join(positions.map(at => Run { start: at, end: at + 1 })) {
    names = days_in_order(words)[run.start..run.end].map(day => words.weekdays[Int(day)])
    if words.weekday_range is some(range) and names.size >= 3 {
      items.push(fill(range, [("first", names[0]), ("last", names[names.size - 1])]))
    } else {
      items.append(names)
    }
  }

  phrases.list(items, words)
}

fn name_later_day(days: [Weekday], later: Int, words: Wording) -> Text? {
  [day] = days else return none
  words.weekdays[(Int(day) + later) % 7]
}

fn days_in_order(words: Wording) -> List<Weekday> {
  first = Int(words.first_weekday)
  Weekday.all[first..] + Weekday.all[..first]
}
