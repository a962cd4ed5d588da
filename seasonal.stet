// The clauses about seasons.
part proofs/seasonal

import ./dated { DateRange, has_day }
import ./meaning
import ./schedule { minutes_per_week }
import ./template { fill }
import ./week { Week }
import ./weekly { WeeklyClause }
import ./weeks { Period, Weeks, are_joined }
import ./wording { Wording }

// These dates go by these weekly clauses in place of the usual ones. The last has no spans if it
// calls some days closed.
pub data SeasonClause { dates: List<DateRange>, weekly: List<WeeklyClause>, text: Text }

// Seasons with the same minutes are told together, and no date or weekday is told twice.
pub spec fn are_grouped(all: [SeasonClause]) -> Bool {
  every j, one in all {
    weekly.are_grouped(one.weekly) and dated.are_apart(one.dates) and every i in 0..j {
      differ(all[i].weekly, one.weekly)
        and every day: Int { not (has_day(all[i].dates, day) and has_day(one.dates, day)) }
    }
  }
}

pub spec fn differ(a: [WeeklyClause], b: [WeeklyClause]) -> Bool {
  any at in 0..minutes_per_week { weekly.say_open(a, at) != weekly.say_open(b, at) }
}

// True if a clause has this very range, with the same minutes as this week has.
pub spec fn tell_range(all: [SeasonClause], range: DateRange, week: [WeeklyClause]) -> Bool {
  any one in all { not differ(one.weekly, week) and one.dates.has(range) }
}

// The weeks alone decide each clause's place, dates, days and spans.
pub spec fn are_decided_by(all: [SeasonClause], weeks: Weeks) -> Bool {
  groups = by_week(weeks.periods).entry_list()
  all.size == groups.size and every i, one in all {
    one.dates == ranges(groups[i].value)
      and weekly.are_decided_by(one.weekly, groups[i].key, weeks.usual)
  }
}

// They have the same dates, days and spans, though the weekly clauses may be in another order.
pub spec fn are_the_same(a: [SeasonClause], b: [SeasonClause]) -> Bool {
  a.size == b.size and every i, one in a {
    one.dates == b[i].dates
      and every each in one.weekly { weekly.has_same_clause(b[i].weekly, each) }
  }
}

// The clauses have just the dates of these periods, each with its own week.
pub spec fn restate(all: [SeasonClause], periods: [Period]) -> Bool {
  (every period in periods {
    any one in all { is_about(one, period.week, periods) }
  })
    and every one in all {
      any period in periods { is_about(one, period.week, periods) }
    }
}

spec fn is_about(one: SeasonClause, week: Week, periods: [Period]) -> Bool {
  weekly.tell(one.weekly, week)
    and (every range in one.dates {
      any period in periods { period.week == week and are_its_dates(range, period) }
    })
    and every period in periods {
      period.week != week or any range in one.dates { are_its_dates(range, period) }
    }
}

spec fn are_its_dates(range: DateRange, period: Period) -> Bool {
  range.first == period.first and range.last == period.last
}

// Returns a clause for each week that some dates have in place of the usual one.
pub fn clauses(weeks: Weeks, words: Wording) -> List<SeasonClause> {
  claim restate(result, weeks.periods)
  claim are_grouped(result)
  claim are_decided_by(result, weeks)

  groups = by_week(weeks.periods)
  all = groups.map((week, group) => clause(group, week, weeks.usual, words))
  spec entries = groups.entry_list()
  prove every i, one in all {
    is_about(one, entries[i].key, weeks.periods)
      and dated.are_apart(one.dates)
      and any period in weeks.periods { period.week == entries[i].key }
  } by {
    group_has_its_dates(one, entries[i].key, entries[i].value, weeks)
  }

  prove every j, one in all {
    every i in 0..j {
      differ(all[i].weekly, one.weekly)
        and every day: Int { not (has_day(all[i].dates, day) and has_day(one.dates, day)) }
    }
  } by {
    other_weeks_other_clauses(all[i], entries[i].key, one, entries[j].key, weeks)
  }

  all
}

fn by_week(periods: [Period]) -> Map<Week, List<Period>> { periods.group_by(period => period.week) }

fn clause(group: [Period], week: Week, usual: Week, words: Wording) -> SeasonClause {
  claim result.dates == ranges(group) and weekly.tell(result.weekly, week)
  claim weekly.are_grouped(result.weekly) and weekly.are_decided_by(result.weekly, week, usual)

  dates = ranges(group)
  all = weekly.season_clauses(week, usual, words)
  hours = all.map(one => one.text).join(words.clause_separator)
  text = fill(words.season, [("dates", dated.name_dates(dates, words)), ("hours", hours)])
  SeasonClause { dates, weekly: all, text }
}

fn ranges(group: [Period]) -> List<DateRange> {
  group.map(period => DateRange { first: period.first, last: period.last })
}
