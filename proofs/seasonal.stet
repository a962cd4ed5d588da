// Lemmas about the seasons' clauses.
part of seasonal

proof fn group_has_its_dates(one: SeasonClause, week: Week, group: [Period], weeks: Weeks) {
  require group == weeks.periods.filter(period => period.week == week),
    weekly.tell(one.weekly, week)
  require one.dates.size == group.size,
    every i, period in group { are_its_dates(one.dates[i], period) }
  claim is_about(one, week, weeks.periods)
  claim dated.are_apart(one.dates)

  prove are_joined(group)
}

proof fn other_weeks_other_clauses(
  a: SeasonClause,
  week_a: Week,
  b: SeasonClause,
  week_b: Week,
  weeks: Weeks,
) {
  require is_about(a, week_a, weeks.periods), is_about(b, week_b, weeks.periods), week_a != week_b
  claim differ(a.weekly, b.weekly)
  claim every day: Int { not (has_day(a.dates, day) and has_day(b.dates, day)) }

  if not differ(a.weekly, b.weekly) { week.same_minutes_same_week(week_a, week_b) }
}

pub proof fn day_has_its_week(all: [SeasonClause], weeks: Weeks, day: Int) {
  require restate(all, weeks.periods)
  claim every one in all {
    if has_day(one.dates, day) { weekly.tell(one.weekly, weeks.week_of(day)) }
  }

  claim weeks.week_of(day) == weeks.usual or any one in all { has_day(one.dates, day) }
}

pub proof fn none_is_the_usual_week(all: [SeasonClause], usual: [WeeklyClause], weeks: Weeks) {
  require restate(all, weeks.periods), weekly.tell(usual, weeks.usual)
  claim every one in all { differ(one.weekly, usual) } by {
    if weeks.periods.first_where(period => is_about(one, period.week, weeks.periods))
          is some(period)
        and not differ(one.weekly, usual) {
      week.same_minutes_same_week(period.week, weeks.usual)
    }
  }
}

pub proof fn same_weeks_same_clauses(a: [SeasonClause], b: [SeasonClause], weeks: Weeks) {
  require are_decided_by(a, weeks), are_decided_by(b, weeks)
  claim are_the_same(a, b)

  if by_week(weeks.periods) returns groups {
    prove every i, one in a {
      every each in one.weekly { weekly.has_same_clause(b[i].weekly, each) }
    } by {
      weekly.same_week_same_clauses(
        one.weekly,
        b[i].weekly,
        groups.entry_list()[i].key,
        weeks.usual,
      )
    }
  }
}

// The ranges of `a` that end on this day or later are in `b` too, if their periods are.
pub proof fn same_periods_same_ranges(
  a: [SeasonClause],
  periods_a: [Period],
  b: [SeasonClause],
  periods_b: [Period],
  day: Int,
) {
  require restate(a, periods_a), restate(b, periods_b)
  require every period in periods_a {
    if day <= meaning.day_of_date(period.last) { periods_b.has(period) }
  }

  claim every one in a {
    every range in one.dates {
      if day <= meaning.day_of_date(range.last) { tell_range(b, range, one.weekly) }
    }
  } by {
    if periods_a.first_where(
      period => are_its_dates(range, period) and weekly.tell(one.weekly, period.week)
    ) is some(period) {
      prove periods_b.has(period)
      if b.first_where(other => is_about(other, period.week, periods_b)) is some(other) {
        prove other.dates.has(range) and not differ(other.weekly, one.weekly)
      }
    }
  }
}
