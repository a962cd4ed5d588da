// Why no date is mentioned just to repeat hours that are already told.
part of changes

proof fn every_date_is_needed(
  filled: [Exception],
  weeks: Weeks,
  found: [Exception],
  exceptions: [Exception],
) {
  require tells_every_change(found, weeks, exceptions), only_adds_usual_hours(filled, weeks, found)
  claim are_all_needed(filled, weeks, exceptions)

  prove every change in found {
    gives_other_hours(change, filled, weeks, at => is_open(weeks, exceptions, at))
      or not keeps_usual_hours(
        weeks,
        day_of_date(change.date),
        at => is_open(weeks, exceptions, at),
      )
  } by {
    change_is_needed(change, filled, weeks, found, at => is_open(weeks, exceptions, at))
  }
}

proof fn change_is_needed(
  change: Exception,
  filled: [Exception],
  weeks: Weeks,
  found: [Exception],
  open: fn(Int) -> Bool,
) {
  spec day = day_of_date(change.date)

  require is_telling(found, weeks, open, _ => true), only_adds_usual_hours(filled, weeks, found)
  require found.has(change)

  claim gives_other_hours(change, filled, weeks, open) or not keeps_usual_hours(weeks, day, open)

  if not keeps_usual_hours(weeks, day, open) { return }
  time.epoch_day_round_trip(change.date)
  prove is_replaced(found, day)
  day_gains_a_minute(weeks, day, open)
  prove every minute: Int {
    if is_gained(weeks, day, minute, open) {
      spans_have(change.spans, day, minute) and not is_in_earlier_long(filled, day, minute)
    }
  } by {
    prove is_told_on(weeks, day, minute, open) by { gained_is_told(weeks, day, minute, open) }
    prove every other in found {
      if day_of_date(other.date) < day {
        not spans_have(other.spans, day_of_date(other.date), minute)
      }
    } by {
      gained_is_not_told_earlier(weeks, day_of_date(other.date), day, minute, open)
    }
  }
}

// The day has this minute to tell, and its week's clauses aren't enough for it.
spec fn is_gained(weeks: Weeks, day: Int, minute: Int, open: fn(Int) -> Bool) -> Bool {
  (is_untold(weeks, day, minute, open) or is_in_long_from(weeks, day, minute, open))
    and not goes_without_saying(weeks, day, minute, open)
}

proof fn day_gains_a_minute(weeks: Weeks, day: Int, open: fn(Int) -> Bool) {
  require -reach < day < reach, needs_mention(weeks, day, open), keeps_usual_hours(weeks, day, open)
  claim any minute: Int { is_gained(weeks, day, minute, open) }

  prove every start: Int {
    every end: Int {
      if day_of_minute(start) == day and is_long_opening(weeks, start, end, open) {
        any minute in start..end { is_gained(weeks, day, minute, open) }
      }
    }
  } by {
    // No more than 24 hours in a row belong to one day.
    prove any minute in start..start + minutes_per_day + 1 {
      not weeks.belongs_to(day, minute)
    } by {
      cases weeks.belongs_to(day, start + minutes_per_day)
    }
  }
}

proof fn gained_is_told(weeks: Weeks, day: Int, minute: Int, open: fn(Int) -> Bool) {
  require -reach < day < reach, is_gained(weeks, day, minute, open)
  claim is_told_on(weeks, day, minute, open)

  prove every start: Int {
    every end: Int {
      if day_of_minute(start) == day and is_long_opening(weeks, start, end, open) {
        is_untold(weeks, day, start, open)
      }
    }
  }
}

proof fn gained_is_not_told_earlier(
  weeks: Weeks,
  earlier: Int,
  day: Int,
  minute: Int,
  open: fn(Int) -> Bool,
) {
  require earlier < day, is_gained(weeks, day, minute, open)
  claim not is_told_on(weeks, earlier, minute, open)

  prove not meaning.belongs_to(earlier, minute, open)
  prove not is_in_long_from(weeks, earlier, minute, open)
}
