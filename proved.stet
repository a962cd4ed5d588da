// Rules that compare two calls. This file is only here for its proofs, and users can't import it.
import ./hours { Exception, Interval, Wording, describe }
import ./schedule { is_usually_open, minutes_per_week }
import ./week { Week }

// However the weekly intervals are split, repeated or ordered, the description is the same.
pub proof fn same_minutes_same_words(
  a: [Interval],
  b: [Interval],
  exceptions: [Exception],
  words: Wording,
) {
  require every minute in 0..minutes_per_week {
    is_usually_open(a, minute) == is_usually_open(b, minute)
  }

  claim if describe(a, exceptions, words) returns one
      and describe(b, exceptions, words) returns other {
    one == other
  }

  if Week.new(a) returns week_a and Week.new(b) returns week_b {
    week.same_minutes_same_week(week_a, week_b)
  }
}
