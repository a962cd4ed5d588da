// Rules that compare two calls, and harms that never happen. This file is only here for its proofs,
// and users can't import it.
import time
import ./changes
import ./closures
import ./hours { Exception, Interval, Season, Wording, describe, describe_with_seasons }
import ./meaning {
  day_of_date, day_of_minute, is_given, is_closed, is_replaced, is_scheduled, week_has,
}
import ./past
import ./schedule { is_usually_open, minutes_per_day, minutes_per_week }
import ./seasonal
import ./weekly
import ./weeks { Weeks }

// Two schedules that are open in the same minutes get the same description, however their
// intervals and exceptions are split, repeated or ordered.
pub proof fn same_schedule_same_words(
  a: [Interval],
  dates_a: [Exception],
  b: [Interval],
  dates_b: [Exception],
  words: Wording,
  today: time.Date?,
) {
  require every minute in 0..minutes_per_week {
    is_usually_open(a, minute) == is_usually_open(b, minute)
  }

  require every minute: Int {
    is_scheduled(a, [], dates_a, minute) == is_scheduled(b, [], dates_b, minute)
  }

  claim if describe(a, dates_a, words, today) returns one
      and describe(b, dates_b, words, today) returns other {
    one == other
  }

  // Nor is one way of writing it refused, if another is described.
  claim if describe(a, dates_a, words, today) returns _ {
    not (describe(b, dates_b, words, today) fails)
  }

  same_seasons_same_words(a, [], dates_a, b, [], dates_b, words, today)
}

// With seasons, that also takes the same week on every date.
pub proof fn same_seasons_same_words(
  a: [Interval],
  seasons_a: [Season],
  dates_a: [Exception],
  b: [Interval],
  seasons_b: [Season],
  dates_b: [Exception],
  words: Wording,
  today: time.Date?,
) {
  require every minute in 0..minutes_per_week {
    is_usually_open(a, minute) == is_usually_open(b, minute) and every day: Int {
      week_has(a, seasons_a, day, minute) == week_has(b, seasons_b, day, minute)
    }
  }

  require every minute: Int {
    is_scheduled(a, seasons_a, dates_a, minute) == is_scheduled(b, seasons_b, dates_b, minute)
  }

  claim if describe_with_seasons(a, seasons_a, dates_a, words, today) returns one
      and describe_with_seasons(b, seasons_b, dates_b, words, today) returns other {
    one == other
  }

  claim if describe_with_seasons(a, seasons_a, dates_a, words, today) returns _
      and not meaning.are_bad(seasons_b) {
    not (describe_with_seasons(b, seasons_b, dates_b, words, today) fails)
  }

  if Weeks.new(a, seasons_a) returns weeks_a
      and Weeks.new(b, seasons_b) returns weeks_b
      and closures.as_exceptions(seasons_a) returns closed_a
      and closures.as_exceptions(seasons_b) returns closed_b {
    weeks.same_minutes_same_weeks(weeks_a, weeks_b)
    prove every minute: Int {
      changes.is_open(weeks_a, closed_a + dates_a, minute)
        == changes.is_open(weeks_a, closed_b + dates_b, minute)
    } by {
      hours.weeks_keep_minute(weeks_a, closed_a, a, seasons_a, dates_a, minute)
      hours.weeks_keep_minute(weeks_b, closed_b, b, seasons_b, dates_b, minute)
    }

    all_a = if closed_a.is_empty() { dates_a } else { closed_a + dates_a }
    all_b = if closed_b.is_empty() { dates_b } else { closed_b + dates_b }
    if max(all_a.size, all_b.size) <= Size.max_items() {
      changes.same_minutes_same_dates(weeks_a, all_a, all_b)
      prove (changes.to_mention(weeks_a, all_a) fails) == (changes.to_mention(weeks_a, all_b) fails)
    }
  }
}

// The wording never changes a clause's days, dates or spans. Its first weekday can reorder the
// weekly clauses and their days.
pub proof fn wording_changes_only_words(
  intervals: [Interval],
  seasons: [Season],
  exceptions: [Exception],
  a: Wording,
  b: Wording,
  today: time.Date?,
) {
  claim if describe_with_seasons(intervals, seasons, exceptions, a, today) returns one
      and describe_with_seasons(intervals, seasons, exceptions, b, today) returns other {
    one.dated.size == other.dated.size and every i, clause in one.dated {
      clause.dates == other.dated[i].dates and clause.spans == other.dated[i].spans
    }
  }

  claim if describe_with_seasons(intervals, seasons, exceptions, a, today) returns one
      and describe_with_seasons(intervals, seasons, exceptions, b, today) returns other {
    every clause in one.weekly { weekly.has_same_clause(other.weekly, clause) }
  }

  claim if describe_with_seasons(intervals, seasons, exceptions, a, today) returns one
      and describe_with_seasons(intervals, seasons, exceptions, b, today) returns other {
    seasonal.are_the_same(one.seasons, other.seasons)
  }

  if describe_with_seasons(intervals, seasons, exceptions, a, today) returns one
      and describe_with_seasons(intervals, seasons, exceptions, b, today) returns other
      and Weeks.new(intervals, seasons) returns weeks {
    weekly.same_week_same_clauses(one.weekly, other.weekly, weeks.usual, weeks.usual)
    if closures.as_exceptions(seasons) returns closed
        and hours.dates_to_mention(weeks, closed, exceptions) returns changed
        and past.leave_out(weeks, changed, today) returns rest {
      tells_changes(intervals, seasons, exceptions, a, today)
      tells_changes(intervals, seasons, exceptions, b, today)
      hours.same_changes_same_clauses(one, other, rest.weeks, rest.changed)
    }
  }
}

// What a call puts into words.
proof fn tells_changes(
  intervals: [Interval],
  seasons: [Season],
  exceptions: [Exception],
  words: Wording,
  today: time.Date?,
) {
  claim if describe_with_seasons(intervals, seasons, exceptions, words, today) returns description
      and Weeks.new(intervals, seasons) returns weeks
      and closures.as_exceptions(seasons) returns closed
      and hours.dates_to_mention(weeks, closed, exceptions) returns changed
      and past.leave_out(weeks, changed, today) returns rest {
    description.tells(rest.weeks, rest.changed)
  }
}

// Passing today's date only leaves things out, and only ranges that ended before it.
pub proof fn today_only_leaves_out(
  intervals: [Interval],
  seasons: [Season],
  exceptions: [Exception],
  words: Wording,
  today: time.Date,
) {
  claim if describe_with_seasons(intervals, seasons, exceptions, words) returns whole
      and describe_with_seasons(intervals, seasons, exceptions, words, today) returns description {
    description.is_left_of(whole, day_of_date(today))
  }

  if describe_with_seasons(intervals, seasons, exceptions, words) returns whole
      and describe_with_seasons(intervals, seasons, exceptions, words, today) returns description
      and Weeks.new(intervals, seasons) returns weeks
      and closures.as_exceptions(seasons) returns closed
      and hours.dates_to_mention(weeks, closed, exceptions) returns changed
      and past.leave_out(weeks, changed, none) returns _
      and past.leave_out(weeks, changed, today) returns rest {
    tells_changes(intervals, seasons, exceptions, words, none)
    tells_changes(intervals, seasons, exceptions, words, today)
    hours.clauses_are_only_left_out(description, whole, rest, weeks, changed, day_of_date(today))
  }
}

pub proof fn today_keeps_weekly_clauses(
  intervals: [Interval],
  seasons: [Season],
  exceptions: [Exception],
  words: Wording,
  today: time.Date,
) {
  claim if describe_with_seasons(intervals, seasons, exceptions, words) returns whole
      and describe_with_seasons(intervals, seasons, exceptions, words, today) returns description {
    description.weekly == whole.weekly
  }
}

// These don't use the rule for which day a minute belongs to, so they'd show a mistake in it.
pub proof fn nobody_is_misled(
  intervals: [Interval],
  exceptions: [Exception],
  words: Wording,
  minute: Int,
) {
  spec day = day_of_minute(minute)

  require meaning.is_in_calendar(day)

  // Hours that were given for a date are never lost.
  claim if describe(intervals, exceptions, words) returns description
      and is_given(exceptions, minute) {
    description.says_open(minute)
  }

  // Apart from its own spans, an exception only affects its date and the next.
  claim if describe(intervals, exceptions, words) returns description
      and not is_given(exceptions, minute)
      and not is_replaced(exceptions, day)
      and not is_replaced(exceptions, day - 1) {
    description.says_open(minute) == is_usually_open(intervals, minute)
  }

  // On a date whose hours were replaced, nobody is sent to the door at another time, unless it has
  // stayed open since the evening of an ordinary day.
  claim if describe(intervals, exceptions, words) returns description
      and description.says_open(minute)
      and is_replaced(exceptions, day)
      and not is_given(exceptions, minute) {
    not is_replaced(exceptions, day - 1)
      and every at in day * minutes_per_day - 1..minute + 1 { is_usually_open(intervals, at) }
  }

  without_seasons_each_minute_has_one_day(intervals, exceptions, minute)
  prove if describe(intervals, exceptions, words) returns description {
    description.says_open(minute) == is_scheduled(intervals, [], exceptions, minute)
  }
}

// Nor do these, which are about a date with no exception on it or on the day before.
pub proof fn no_season_misleads(
  intervals: [Interval],
  seasons: [Season],
  exceptions: [Exception],
  words: Wording,
  minute: Int,
) {
  spec day = day_of_minute(minute)

  require meaning.is_in_calendar(day), not is_given(exceptions, minute)
  require every on in day - 1..day + 1 {
    not is_replaced(exceptions, on) and not is_closed(seasons, on)
  }

  // Nobody is sent to the door unless the date's week is open, or it has stayed open since the
  // evening before, in that day's week.
  claim if describe_with_seasons(intervals, seasons, exceptions, words) returns description
      and description.says_open(minute) {
    week_has(intervals, seasons, day, minute) or every at in day * minutes_per_day - 1..minute + 1 {
      week_has(intervals, seasons, day - 1, at)
    }
  }

  // After a season's first date, it's open just when the season's intervals say.
  claim if describe_with_seasons(intervals, seasons, exceptions, words) returns description {
    every season in seasons {
      if meaning.gives_week(season, day - 1) and meaning.gives_week(season, day) {
        description.says_open(minute) == is_usually_open(season.intervals, minute)
      }
    }
  }

  prove every season in seasons {
    if not meaning.are_bad(seasons)
        and meaning.gives_week(season, day - 1)
        and meaning.gives_week(season, day) {
      is_scheduled(intervals, seasons, exceptions, minute)
        == is_usually_open(season.intervals, minute)
    }
  } by {
    meaning.season_gives_its_hours(intervals, seasons, season, day - 1, minute)
    meaning.season_gives_its_hours(intervals, seasons, season, day, minute)
  }
}

// The rest of this file checks that the claims' terms mean what they should if there are no
// seasons.

// A usual minute belongs to just one day, and is open unless that day is replaced.
pub proof fn without_seasons_each_minute_has_one_day(
  intervals: [Interval],
  exceptions: [Exception],
  minute: Int,
) {
  spec owner = meaning.owner(minute, at => is_usually_open(intervals, at))

  claim is_scheduled(intervals, [], exceptions, minute)
    == (is_given(exceptions, minute)
      or (is_usually_open(intervals, minute) and not is_replaced(exceptions, owner)))
}

// There are no edges, so each stretch of the usual week is whole. Nothing is left over unless a
// usual minute is closed.
pub proof fn without_seasons_no_edge_cuts(intervals: [Interval], start: Int, end: Int) {
  claim meaning.is_usual_stretch(start, end, (on, at) => week_has(intervals, [], on, at))
    == meaning.is_stretch(start, end, at => is_usually_open(intervals, at))

  claim not meaning.is_leftover(
    start,
    at => is_usually_open(intervals, at),
    (on, at) => week_has(intervals, [], on, at),
  )
}

// If the usual week never closes, then every date is usually open round the clock.
pub proof fn endless_week_fills_every_date(intervals: [Interval], day: Int) {
  require every at in 0..minutes_per_week { is_usually_open(intervals, at) }

  claim every minute in day * minutes_per_day..(day + 1) * minutes_per_day {
    is_usually_open(intervals, minute)
  } by {
    prove is_usually_open(intervals, minute.floor_mod(minutes_per_week))
  }
}
