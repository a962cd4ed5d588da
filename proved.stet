// Rules that compare two calls. This file is only here for its proofs, and users can't import it.
import ./changes
import ./hours { Exception, Interval, Wording, describe }
import ./meaning { is_scheduled }
import ./schedule { is_usually_open, minutes_per_week }
import ./week { Week }

// However the weekly intervals are split, repeated or ordered, the description is the same.
pub proof fn same_minutes_same_words(
  a: [Interval],
  b: [Interval],
  exceptions: [Exception],
  words: Wording,
) {
  require every minute in 0..minutes_per_week {
    is_usually_open(a, minute) == is_usually_open(b, minute)
  }

  claim if describe(a, exceptions, words) returns one
      and describe(b, exceptions, words) returns other {
    one == other
  }

  if Week.new(a) returns week_a and Week.new(b) returns week_b {
    week.same_minutes_same_week(week_a, week_b)
  }
}

// Two schedules that are open in the same minutes get the same description, however their
// intervals and exceptions are split, repeated or ordered.
pub proof fn same_schedule_same_words(
  a: [Interval],
  dates_a: [Exception],
  b: [Interval],
  dates_b: [Exception],
  words: Wording,
) {
  require every minute in 0..minutes_per_week {
    is_usually_open(a, minute) == is_usually_open(b, minute)
  }

  require every minute: Int {
    is_scheduled(a, dates_a, minute) == is_scheduled(b, dates_b, minute)
  }

  claim if describe(a, dates_a, words) returns one and describe(b, dates_b, words) returns other {
    one == other
  }

  if Week.new(a) returns week_a and Week.new(b) returns week_b {
    week.same_minutes_same_week(week_a, week_b)
    prove every minute: Int {
      changes.is_open(week_a, dates_a, minute) == changes.is_open(week_a, dates_b, minute)
    } by {
      changes.week_stands_for_intervals(week_a, a, dates_a, minute)
      changes.week_stands_for_intervals(week_a, b, dates_b, minute)
    }

    changes.same_minutes_same_dates(week_a, dates_a, dates_b)
  }
}
