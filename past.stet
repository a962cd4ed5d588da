// Leaves out what's past, before it's put into words.
//
// People read a span whole, from the day that it starts on. So a day that's past can still say when
// the place closes today, or that a weekly span doesn't apply. Its range stays if the weekly hours
// wouldn't say the same.
part past/weekly_spans, past/seasons, past/dates, past/ranges
part proofs/past, proofs/needed, proofs/under_way

import time
import ./changes
import ./dated { DateRange, DatedClause }
import ./meaning { are_in_order, day_of_date, day_of_minute, is_replaced, spans_have }
import ./runs { Run }
import ./schedule { Exception, Span, minutes_per_day, minutes_per_week }
import ./timeline { Timeline, day_of, days_of, is_over_a_day }
import ./week { Week }
import ./weeks { Weeks }

// A weekly span is shorter than this, so one that runs into today lies within this many days of it.
const days_per_week = 7

// What's still told of a schedule.
pub data Rest { weeks: Weeks, changed: List<Exception> }

// Nothing is added or altered, and all that's about today or a later day is still there.
pub spec fn Rest.is_part_of(self, weeks: Weeks, changed: [Exception], today: Int) -> Bool {
  @weeks.usual == weeks.usual
    and (every period in @weeks.periods { weeks.periods.has(period) })
    and (every period in weeks.periods {
      if today <= day_of_date(period.last) { @weeks.periods.has(period) }
    })
    and (every change in @changed { changed.has(change) })
    and every change in changed {
      if today <= day_of_date(change.date) { @changed.has(change) }
    }
}

pub spec fn Rest.has_whole_ranges(self, changed: [Exception]) -> Bool {
  every day: Int {
    if runs_on(changed, day) { is_replaced(@changed, day) == is_replaced(@changed, day + 1) }
  }
}

// Each range that has ended could bear on today.
pub spec fn Rest.is_current(self, weeks: Weeks, today: Int) -> Bool {
  (every period in @weeks.periods { could_bear_on(weeks, today, day_of_date(period.last), []) })
    and every change in @changed {
      day = day_of_date(change.date)
      runs_on(@changed, day) or could_bear_on(weeks, today, day, change.spans)
    }
}

pub spec fn Rest.keeps_minutes(self, weeks: Weeks, changed: [Exception], today: Int) -> Bool {
  every minute: Int {
    if today <= day_of_minute(minute) {
      changes.is_open(@weeks, @changed, minute) == changes.is_open(weeks, changed, minute)
    }
  }
}

// Each past day that has gone is one that the weeks that are left can stand in for.
pub spec fn Rest.has_what_is_needed(self, weeks: Weeks, changed: [Exception], today: Int) -> Bool {
  opaque
  any open: Timeline { @has_what_is_needed_for(open, weeks, changed, today) }
}

// No day is past, so nothing has gone.
pub spec fn Rest.is_all_of(self, weeks: Weeks, changed: [Exception], today: Int) -> Bool {
  today == meaning.first_day(none) and @weeks == weeks and @changed == changed
}

// All that has gone is whole ranges that are past, and that today doesn't depend on.
pub spec fn Rest.is_left_of(self, weeks: Weeks, changed: [Exception], today: Int) -> Bool {
  are_in_order(@changed)
    and @is_part_of(weeks, changed, today)
    and agree_from(weeks, @weeks, today)
    and @has_whole_ranges(changed)
    and if meaning.is_in_calendar(today) {
      @has_what_is_needed(weeks, changed, today)
    } else {
      @is_all_of(weeks, changed, today)
    }
}

// Without today's date, nothing is past.
internal fn leave_out(take weeks: Weeks, take changed: List<Exception>, today: time.Date?) -> Rest {
  proved require are_in_order(changed)
  claim result.is_left_of(weeks, changed, meaning.first_day(today))
  claim if today is some(date) {
    result.is_current(weeks, day_of_date(date))
  } else {
    result.weeks == weeks and result.changed == changed
  }

  date = today else return Rest { weeks, changed }
  rest_from(weeks, changed, day_of(date))
}

fn rest_from(weeks: Weeks, changed: [Exception], today: Int) -> Rest {
  proved require are_in_order(changed), meaning.is_in_calendar(today)
  claim result.is_left_of(weeks, changed, today)
  claim result.is_current(weeks, today)

  // The seasons are settled first, since a date that's left out goes by those that stay.
  open = open_around(weeks, changed, today)
  weeks_left = seasons_left(weeks, changed, open, today)
  needed_changes =
    corrections(weeks_left, changed, open, today) + dates_under_way(weeks_left, changed, today)
  rest = Rest { weeks: weeks_left, changed: ranges_left(changed, needed_changes, today) }
  proof rest_is_current(rest, weeks, changed, needed_changes, open, today)
  prove rest.has_what_is_needed_for(open, weeks, changed, today)
  rest
}

// Returns a timeline that has the open minutes of a week on either side of today.
fn open_around(weeks: Weeks, changed: [Exception], today: Int) -> Timeline {
  proved require meaning.is_in_calendar(today)
  claim is_right_around(result, weeks, changed, today)

  // This starts a day before that week, since closing that date cancels a night that would run into
  // the week.
  near = changed.filter(change => {
    day = day_of(change.date)
    day <= today + days_per_week
      and (today - days_per_week - 1) * minutes_per_day <= end_of(change.spans, day)
  })

  prove every minute in (today - days_per_week) * minutes_per_day
      ..(today + 1 + days_per_week) * minutes_per_day {
    changes.is_open(weeks, near, minute) == changes.is_open(weeks, changed, minute)
  }

  // It's enough to ask for today, since this adds `margin` days on each side, and that's a week.
  // With a smaller margin, the claim above would be false.
  changes.open_minutes(weeks, near, [Run { start: today, end: today + 1 }])
}

// Returns the minute that a day's spans end at, or the day's start if there are none.
fn end_of(spans: [Span], day: Int) -> Int {
  claim every span in spans { day * minutes_per_day + span.end <= result }
  claim if spans.is_empty() {
    result == day * minutes_per_day
  } else {
    any span in spans { day * minutes_per_day + span.end == result }
  }

  day * minutes_per_day + (spans.map(span => span.end).max() else 0)
}

fn find_day(changed: [Exception], day: Int) -> Size? {
  claim if result is some(at) {
    at < changed.size and day_of_date(changed[at].date) == day
  } else {
    not is_replaced(changed, day)
  }

  changed.find_where(change => day_of(change.date) == day)
}
