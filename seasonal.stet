// The clauses about seasons.
import ./dated { DateRange }
import ./template { fill }
import ./week { Week }
import ./weekly { WeeklyClause }
import ./weeks { Period, Weeks }
import ./wording { Wording }

// These dates go by these weekly clauses in place of the usual ones. The last has no spans if it
// calls some days closed.
pub data SeasonClause { dates: List<DateRange>, weekly: List<WeeklyClause>, text: Text }

// Returns a clause for each week that some dates have in place of the usual one.
pub fn clauses(weeks: Weeks, words: Wording) -> List<SeasonClause> {
  by_week(weeks.periods).map((week, group) => clause(group, week, weeks.usual, words))
}

fn by_week(periods: [Period]) -> Map<Week, List<Period>> { periods.group_by(period => period.week) }

fn clause(group: [Period], week: Week, usual: Week, words: Wording) -> SeasonClause {
  dates = group.map(period => DateRange { first: period.first, last: period.last })
  var all = weekly.clauses(week, words)
  if weekly.closed_clause(week, usual, words) is some(closed) { all.push(closed) }

  hours = all.map(one => one.text).join(words.clause_separator)
  text = fill(words.season, [("dates", dated.name_dates(dates, words)), ("hours", hours)])
  SeasonClause { dates, weekly: all, text }
}
