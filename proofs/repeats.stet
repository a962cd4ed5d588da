// Why no date is mentioned just to repeat hours that are already told.
part of changes

proof fn every_date_is_needed(
  filled: [Exception],
  week: Week,
  found: [Exception],
  exceptions: [Exception],
) {
  require tells_every_change(found, week, exceptions), only_adds_usual_hours(filled, week, found)
  claim are_all_needed(filled, week, exceptions)

  prove every change in found {
    gives_other_hours(change, filled, week)
      or not keeps_usual_hours(week, day_of_date(change.date), at => is_open(week, exceptions, at))
  } by {
    change_is_needed(change, filled, week, found, at => is_open(week, exceptions, at))
  }
}

proof fn change_is_needed(
  change: Exception,
  filled: [Exception],
  week: Week,
  found: [Exception],
  open: fn(Int) -> Bool,
) {
  spec day = day_of_date(change.date)

  require is_telling(found, week, open, _ => true), only_adds_usual_hours(filled, week, found)
  require found.has(change)

  claim gives_other_hours(change, filled, week) or not keeps_usual_hours(week, day, open)

  if not keeps_usual_hours(week, day, open) { return }
  time.epoch_day_round_trip(change.date)
  prove is_replaced(found, day)
  day_gains_a_minute(week, day, open)
  prove every minute: Int {
    if is_gained(week, day, minute, open) {
      spans_have(change.spans, day, minute) and not is_in_earlier_long(filled, day, minute)
    }
  } by {
    prove is_told_on(week, day, minute, open) by { gained_is_told(week, day, minute, open) }
    prove every other in found {
      if day_of_date(other.date) < day {
        not spans_have(other.spans, day_of_date(other.date), minute)
      }
    } by {
      gained_is_not_told_earlier(week, day_of_date(other.date), day, minute, open)
    }
  }
}

// The day has this minute to tell, and it isn't one of its usual ones.
spec fn is_gained(week: Week, day: Int, minute: Int, open: fn(Int) -> Bool) -> Bool {
  (is_untold(week, day, minute, open) or is_in_long_from(week, day, minute, open))
    and not week.belongs_to(day, minute)
}

proof fn day_gains_a_minute(week: Week, day: Int, open: fn(Int) -> Bool) {
  require -reach < day < reach, needs_mention(week, day, open), keeps_usual_hours(week, day, open)
  claim any minute: Int { is_gained(week, day, minute, open) }

  prove every start: Int {
    every end: Int {
      if day_of_minute(start) == day and is_long(week, start, end, open) {
        any minute in start..end { is_gained(week, day, minute, open) }
      }
    }
  } by {
    // No more than 24 hours in a row belong to one day.
    prove any minute in start..start + minutes_per_day + 1 { not week.belongs_to(day, minute) } by {
      cases week.belongs_to(day, start + minutes_per_day)
    }
  }
}

proof fn gained_is_told(week: Week, day: Int, minute: Int, open: fn(Int) -> Bool) {
  require -reach < day < reach, is_gained(week, day, minute, open)
  claim is_told_on(week, day, minute, open)

  prove every start: Int {
    every end: Int {
      if day_of_minute(start) == day and is_long(week, start, end, open) {
        is_untold(week, day, start, open)
      }
    }
  }
}

proof fn gained_is_not_told_earlier(
  week: Week,
  earlier: Int,
  day: Int,
  minute: Int,
  open: fn(Int) -> Bool,
) {
  require earlier < day, is_gained(week, day, minute, open)
  claim not is_told_on(week, earlier, minute, open)

  prove not meaning.belongs_to(earlier, minute, open)
  prove not is_in_long_from(week, earlier, minute, open)
}
