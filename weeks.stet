// Which week each date goes by: its season's, or else the usual one.
part proofs/weeks

import time
import ./meaning { day_of_date, has_two_weeks, is_reversed, week_has }
import ./runs { Run }
import ./schedule { Interval, Season, Span, is_usually_open, minutes_per_day, minutes_per_week }
import ./timeline { Timeline, day_of, days_of }
import ./week { Week }

// Each has the earliest date that it applies to.
pub type BadSeason = reversed_dates(time.Date) | overlap(time.Date)

BadSeason is Shown {
  fn text(self) -> Text {
    match self {
      :reversed_dates(first) => "the season that starts on {first} ends before that date"
      :overlap(date) => "two seasons with different hours both have {date}"
    }
  }
}

pub spec fn is_first_flaw(flaw: BadSeason, seasons: [Season]) -> Bool {
  match flaw {
    :reversed_dates(first) => {
      (any season in seasons { is_reversed(season) and season.first == first })
        and every season in seasons {
          if is_reversed(season) { day_of_date(first) <= day_of_date(season.first) }
        }
    }
    :overlap(date) => {
      (every season in seasons { not is_reversed(season) })
        and has_two_weeks(seasons, day_of_date(date))
        and every day: Int {
          if day < day_of_date(date) { not has_two_weeks(seasons, day) }
        }
    }
  }
}

// The dates from `first` to `last`, including both, go by this week.
pub data Period { first: time.Date, last: time.Date, week: Week }

pub spec fn Period.has(self, day: Int) -> Bool { day_of_date(@first) <= day <= day_of_date(@last) }

// The periods are in order and share no date, and any that touch have different weeks.
pub spec fn are_joined(periods: [Period]) -> Bool {
  every j, period in periods {
    day_of_date(period.first) <= day_of_date(period.last) and every i in 0..j {
      day_of_date(periods[i].last) + Int(periods[i].week == period.week) < day_of_date(period.first)
    }
  }
}

// The week changes at both ends of each period, so how the seasons were written doesn't show.
pub type Weeks { pub readonly usual: Week, pub readonly periods: List<Period> }
  claim are_joined(@periods)
  claim every period in @periods { period.week != @usual }

// True if this day's week is open in this minute, which can be on any day.
pub spec fn Weeks.has(self, day: Int, minute: Int) -> Bool { @week_of(day).has(minute) }

pub spec fn Weeks.belongs_to(self, day: Int, minute: Int) -> Bool {
  meaning.is_usual_on(day, minute, (on, at) => @has(on, at))
}

pub spec fn Weeks.week_of(self, day: Int) -> Week {
  if @periods.first_where(period => period.has(day)) is some(period) { period.week } else { @usual }
}

// These are the weeks that the caller's lists give.
pub spec fn Weeks.stand_for(self, intervals: [Interval], seasons: [Season]) -> Bool {
  is_week_of(@usual, intervals)
    and meaning.weeks_agree(
      (on, at) => @has(on, at),
      (on, at) => week_has(intervals, seasons, on, at),
    )
}

spec fn is_week_of(week: Week, intervals: [Interval]) -> Bool {
  every at in 0..minutes_per_week { week.is_open(at) == is_usually_open(intervals, at) }
}

// A season with no intervals has no week, so only its dates are checked.
pub fn Weeks.new(intervals: [Interval], seasons: [Season]) -> Weeks fails BadSeason {
  claim fails == meaning.are_bad(seasons)
  claim if fails BadSeason(flaw) { is_first_flaw(flaw, seasons) }
  claim if succeeds { result.stand_for(intervals, seasons) }
  claim if succeeds {
    every period in result.periods {
      (any season in seasons { season.first == period.first })
        and any season in seasons { season.last == period.last }
    }
  }

  reversed = seasons.filter(season => day_of(season.last) < day_of(season.first))
  if reversed.min_by(season => day_of(season.first)) is some(season) {
    fail :reversed_dates(season.first)
  }

  given = periods_of(seasons)
  proof periods_clash_as_seasons_do(given, seasons)
  periods = join(given)

  // Those with the usual week are dropped last, since they can overlap another too.
  usual = Week.new(intervals)
  weeks = Weeks { periods: periods.filter(period => period.week != usual), usual }
  proof weeks_stand_for_seasons(weeks, periods, given, intervals, seasons)
  weeks
}

fn periods_of(seasons: [Season]) -> List<Period> {
  claim are_periods_of(result, seasons)

  seasons.filter(season => not season.intervals.is_empty()).map(season => period_of(season))
}

fn period_of(season: Season) -> Period {
  claim is_period_of(result, season)

  Period { first: season.first, last: season.last, week: Week.new(season.intervals) }
}

// Sorts the periods, and makes one of any with the same week that touch or overlap.
fn join(periods: [Period]) -> List<Period> fails BadSeason {
  proved require every period in periods { day_of_date(period.first) <= day_of_date(period.last) }
  claim if succeeds {
    are_joined(result) and are_within(result, periods) and are_within(periods, result)
  }

  claim if succeeds {
    have_ends_of(result, periods) and every day: Int { not clash(periods, day) }
  }

  claim if fails BadSeason(flaw) {
    flaw is :overlap(date) and clash(periods, day_of_date(date)) and every day: Int {
      if day < day_of_date(date) { not clash(periods, day) }
    }
  }

  var sorted = copy periods
  sorted.sort_by_int(period => day_of(period.first))

  var joined = List<Period>()
  for i, period in sorted {
    invariant are_joined(joined) and have_ends_of(joined, sorted[..i])
    invariant are_within(sorted[..i], joined)

    if joined.last() is some(before) {
      gap = day_of(period.first) - day_of(before.last) - 1
      if gap < 0 and before.week != period.week { fail :overlap(period.first) }
      if gap <= 0 and before.week == period.week {
        if day_of(before.last) < day_of(period.last) { joined[joined.size - 1].last = period.last }
        continue
      }
    }

    joined.push(period)
  }

  joined
}

// Returns the weeks without the periods that ended before this day, unless they have one of the
// `needed_days`.
pub fn Weeks.since(self, day: Int, needed_days: [Int]) -> Weeks {
  claim result.usual == @usual
  claim every period in result.periods {
    @periods.has(period)
      and (day <= day_of_date(period.last) or any on in needed_days { period.has(on) })
  }

  claim every period in @periods {
    if day <= day_of_date(period.last) { result.periods.has(period) }
  }

  claim every on: Int {
    result.week_of(on) == @week_of(on)
      or (on < day and not needed_days.has(on) and result.week_of(on) == @usual)
  }

  periods = @periods.filter(period => {
    last = day_of(period.last)
    day <= last or needed_days.any(on => day_of(period.first) <= on <= last)
  })

  Weeks { usual: @usual, periods }
}

pub fn Weeks.on(self, day: Int) -> read Week {
  claim result == @week_of(day)

  at = @periods.partition_point(period => day_of(period.last) < day)
  if at < @periods.size and day_of(@periods[at].first) <= day { @periods[at].week } else { @usual }
}

// Returns the day's usual hours.
pub fn Weeks.belonging_to(self, day: Int) -> List<Span> {
  claim meaning.are_spans_of(result, day, at => @has(day, at))

  @on(day).belonging_to(day)
}

// True if the week of each of its days has this very stretch. An edge within it then cuts nothing.
pub fn Weeks.has_stretch(self, minutes: Run) -> Bool {
  claim result == meaning.is_usual_stretch(minutes.start, minutes.end, (on, at) => @has(on, at))

  if @periods.is_empty() { return @usual.has_stretch(minutes) }
  days = days_of(minutes)
  every day in days.start..days.end { @on(day).has_stretch(minutes) }
}

// True if any of these minutes is in a span of over 24 hours that an edge cuts, or that isn't open
// throughout.
pub fn Weeks.has_leftover(self, minutes: Run, open: Timeline) -> Bool {
  claim result == any minute in minutes.start..minutes.end {
    meaning.is_leftover(minute, at => open.has(at), (on, at) => @has(on, at))
  }

  // This is only for speed. The loop gives the same answer, but it doubles the time that it takes
  // to describe an office with a dozen holidays.
  if @periods.is_empty() and not @usual.has_long_span {
    prove every minute in minutes.start..minutes.end {
      not meaning.is_leftover(minute, at => open.has(at), (on, at) => @has(on, at))
    } by {
      week.has_no_long_span_at(@usual, minute)
    }

    return false
  }

  days = days_of(minutes)
  for day in days.start..days.end {
    invariant every minute in minutes.start..min(minutes.end, day * minutes_per_day) {
      not meaning.is_leftover(minute, at => open.has(at), (on, at) => @has(on, at))
    }

    if @has_leftover_on(day, minutes, open) { return true }
  }

  false
}

// A long span reaches the start or the end of each of its days, so two minutes are enough to try.
fn Weeks.has_leftover_on(self, day: Int, minutes: Run, open: Timeline) -> Bool {
  proved require minutes.start < (day + 1) * minutes_per_day and day * minutes_per_day < minutes.end
  claim result == any minute in minutes.start..minutes.end {
    meaning.day_of_minute(minute) == day
      and meaning.is_leftover(minute, at => open.has(at), (on, at) => @has(on, at))
  }

  first = max(minutes.start, day * minutes_per_day)
  last = min(minutes.end, (day + 1) * minutes_per_day) - 1
  @is_leftover(first, open) or @is_leftover(last, open)
}

fn Weeks.is_leftover(self, minute: Int, open: Timeline) -> Bool {
  claim result == meaning.is_leftover(minute, at => open.has(at), (on, at) => @has(on, at))

  week = @on(minute.floor_div(minutes_per_day))
  span = week.long_span_at(minute) else return false
  not @has_stretch(span) or not open.is_open_throughout(span)
}
