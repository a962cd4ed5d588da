// Why the periods give each date its season's week, and depend on nothing else.
part of weeks

spec fn is_period_of(period: Period, season: Season) -> Bool {
  period.first == season.first
    and period.last == season.last
    and is_week_of(period.week, season.intervals)
}

spec fn are_periods_of(periods: [Period], seasons: [Season]) -> Bool {
  (every period in periods {
    any season in seasons {
      not season.intervals.is_empty() and is_period_of(period, season)
    }
  })
    and every season in seasons {
      season.intervals.is_empty() or any period in periods { is_period_of(period, season) }
    }
}

spec fn give(periods: [Period], day: Int, week: Week) -> Bool {
  any period in periods { period.has(day) and period.week == week }
}

// Any week that `a` gives a day, `b` gives it too.
spec fn are_within(a: [Period], b: [Period]) -> Bool {
  every period in a {
    every day in day_of_date(period.first)..day_of_date(period.last) + 1 {
      give(b, day, period.week)
    }
  }
}

spec fn have_ends_of(a: [Period], b: [Period]) -> Bool {
  every period in a {
    (any other in b { other.first == period.first })
      and any other in b { other.last == period.last }
  }
}

spec fn clash(periods: [Period], day: Int) -> Bool {
  any one in periods {
    any other in periods { one.has(day) and other.has(day) and one.week != other.week }
  }
}

proof fn periods_clash_as_seasons_do(periods: [Period], seasons: [Season]) {
  require are_periods_of(periods, seasons)
  claim every day: Int { clash(periods, day) == has_two_weeks(seasons, day) }

  prove every one in periods {
    every other in periods {
      if every at in 0..minutes_per_week { one.week.is_open(at) == other.week.is_open(at) } {
        one.week == other.week
      }
    }
  } by {
    week.same_minutes_same_week(one.week, other.week)
  }
}

proof fn weeks_stand_for_seasons(
  weeks: Weeks,
  joined: [Period],
  given: [Period],
  intervals: [Interval],
  seasons: [Season],
) {
  require are_periods_of(given, seasons), is_week_of(weeks.usual, intervals)
  require are_joined(joined), are_within(joined, given), are_within(given, joined)
  require weeks.periods == joined.filter(period => period.week != weeks.usual)
  claim weeks.stand_for(intervals, seasons)

  prove every day in -meaning.far()..meaning.far() {
    every at in -2 * meaning.far()..2 * meaning.far() {
      weeks.has(day, at) == week_has(intervals, seasons, day, at)
    }
  } by {
    prove every period in joined {
      if period.has(day) { period.week == weeks.week_of(day) }
    }

    prove every period in given {
      if period.has(day) { period.week == weeks.week_of(day) }
    }

    week_has_minute(weeks.week_of(day), intervals, seasons, day, at)
  }
}

proof fn week_has_minute(
  week: Week,
  intervals: [Interval],
  seasons: [Season],
  day: Int,
  minute: Int,
) {
  require every season in seasons {
    if meaning.gives_week(season, day) { is_week_of(week, season.intervals) }
  }

  require is_week_of(week, intervals) or any season in seasons { meaning.gives_week(season, day) }
  claim week.has(minute) == week_has(intervals, seasons, day, minute)
}

// However the seasons were written, the same week on every date gives the same periods.
pub proof fn same_minutes_same_weeks(a: Weeks, b: Weeks) {
  require every at in 0..minutes_per_week { a.usual.is_open(at) == b.usual.is_open(at) }
  require every day: Int {
    every at in 0..minutes_per_week { a.has(day, at) == b.has(day, at) }
  }

  claim identical(a, b)

  week.same_minutes_same_week(a.usual, b.usual)
  prove every day: Int { a.week_of(day) == b.week_of(day) } by {
    week.same_minutes_same_week(a.week_of(day), b.week_of(day))
  }

  prove every period in a.periods { b.periods.has(period) } by { has_same_period(a, b, period) }
  prove every period in b.periods { a.periods.has(period) } by { has_same_period(b, a, period) }
  same_members_sorted(a.periods, b.periods, (x, y) => day_of_date(x.first) < day_of_date(y.first))
}

proof fn has_same_period(a: Weeks, b: Weeks, period: Period) {
  require a.usual == b.usual, a.periods.has(period)
  require every day: Int { a.week_of(day) == b.week_of(day) }
  claim b.periods.has(period)

  period_is_longest(a, period)
  prove b.week_of(day_of_date(period.first)) == period.week
  if b.periods.first_where(other => other.has(day_of_date(period.first))) is some(other) {
    period_is_longest(b, other)
    prove day_of_date(other.first) == day_of_date(period.first)
    prove day_of_date(other.last) == day_of_date(period.last)
    time.epoch_day_round_trip(period.first)
  }
}

proof fn period_is_longest(weeks: Weeks, period: Period) {
  spec first = day_of_date(period.first)
  spec last = day_of_date(period.last)

  require weeks.periods.has(period)

  claim meaning.is_in_calendar(first) and meaning.is_in_calendar(last)
  claim meaning.is_stretch(first, last + 1, day => weeks.week_of(day) == period.week)
}
