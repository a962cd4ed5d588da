// Rules that compare two calls, and harms that never happen. This file is only here for its proofs,
// and users can't import it.
import ./changes
import ./hours { Exception, Interval, Weekday, Wording, describe }
import ./meaning { day_of_minute, is_given, is_replaced, is_scheduled }
import ./schedule { is_usually_open, minutes_per_day, minutes_per_week }
import ./week { Week }
import ./weekly
import ./weeks { Weeks }

// However the weekly intervals are split, repeated or ordered, the description is the same.
pub proof fn same_minutes_same_words(
  a: [Interval],
  b: [Interval],
  exceptions: [Exception],
  words: Wording,
) {
  require every minute in 0..minutes_per_week {
    is_usually_open(a, minute) == is_usually_open(b, minute)
  }

  claim if describe(a, exceptions, words) returns one
      and describe(b, exceptions, words) returns other {
    one == other
  }

  if Week.new(a) returns week_a and Week.new(b) returns week_b {
    week.same_minutes_same_week(week_a, week_b)
  }
}

// Two schedules that are open in the same minutes get the same description, however their
// intervals and exceptions are split, repeated or ordered.
pub proof fn same_schedule_same_words(
  a: [Interval],
  dates_a: [Exception],
  b: [Interval],
  dates_b: [Exception],
  words: Wording,
) {
  require every minute in 0..minutes_per_week {
    is_usually_open(a, minute) == is_usually_open(b, minute)
  }

  require every minute: Int {
    is_scheduled(a, [], dates_a, minute) == is_scheduled(b, [], dates_b, minute)
  }

  claim if describe(a, dates_a, words) returns one and describe(b, dates_b, words) returns other {
    one == other
  }

  // Nor is one way of writing it refused, if another is described.
  claim if describe(a, dates_a, words) returns _ { not (describe(b, dates_b, words) fails) }

  if Weeks.new(a, []) returns week_a and Weeks.new(b, []) returns week_b {
    week.same_minutes_same_week(week_a.usual, week_b.usual)
    prove every minute: Int {
      changes.is_open(week_a, dates_a, minute) == changes.is_open(week_a, dates_b, minute)
    } by {
      changes.week_stands_for_intervals(week_a, a, dates_a, minute)
    }

    changes.same_minutes_same_dates(week_a, dates_a, dates_b)
  }
}

// The wording never changes a clause's days, dates or spans. Its first weekday can reorder the
// weekly clauses and their days.
pub proof fn wording_changes_only_words(
  intervals: [Interval],
  exceptions: [Exception],
  a: Wording,
  b: Wording,
) {
  claim if describe(intervals, exceptions, a) returns one
      and describe(intervals, exceptions, b) returns other {
    one.dated.size == other.dated.size and every i, clause in one.dated {
      clause.dates == other.dated[i].dates and clause.spans == other.dated[i].spans
    }
  }

  claim if describe(intervals, exceptions, a) returns one
      and describe(intervals, exceptions, b) returns other {
    every clause in one.weekly { weekly.has_same_clause(other.weekly, clause) }
  }

  if describe(intervals, exceptions, a) returns one
      and describe(intervals, exceptions, b) returns other
      and Week.new(intervals) returns usual {
    weekly.same_week_same_clauses(one.weekly, other.weekly, usual)
  }
}

// These don't use the rule for which day a minute belongs to, so they'd show a mistake in it.
pub proof fn nobody_is_misled(
  intervals: [Interval],
  exceptions: [Exception],
  words: Wording,
  minute: Int,
) {
  spec day = day_of_minute(minute)

  require meaning.is_in_calendar(day)

  // Hours that were given for a date are never lost.
  claim if describe(intervals, exceptions, words) returns told and is_given(exceptions, minute) {
    told.says_open(minute)
  }

  // Apart from its own spans, an exception only affects its date and the next.
  claim if describe(intervals, exceptions, words) returns told
      and not is_given(exceptions, minute)
      and not is_replaced(exceptions, day)
      and not is_replaced(exceptions, day - 1) {
    told.says_open(minute) == is_usually_open(intervals, minute)
  }

  // On a date whose hours were replaced, nobody is sent to the door at another time, unless it has
  // stayed open since the evening of an ordinary day.
  claim if describe(intervals, exceptions, words) returns told
      and told.says_open(minute)
      and is_replaced(exceptions, day)
      and not is_given(exceptions, minute) {
    not is_replaced(exceptions, day - 1)
      and every at in day * minutes_per_day - 1..minute + 1 { is_usually_open(intervals, at) }
  }
}
