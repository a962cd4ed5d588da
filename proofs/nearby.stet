// Why it's enough to look at the days near the exceptions and the edges.
part of changes

// These days go by one week, and are open just when it is.
spec fn is_as_usual(weeks: Weeks, from_day: Int, to_day: Int, open: fn(Int) -> Bool) -> Bool {
  (every day in from_day..to_day { weeks.week_of(day) == weeks.week_of(from_day) })
    and every at in from_day * minutes_per_day..to_day * minutes_per_day {
      open(at) == weeks.has(from_day, at)
    }
}

// The two have the same minutes within a week of this day, and the same long openings on it.
spec fn agree_on(weeks: Weeks, day: Int, a: fn(Int) -> Bool, b: fn(Int) -> Bool) -> Bool {
  (every at in (day - margin) * minutes_per_day..(day + 1 + margin) * minutes_per_day {
    a(at) == b(at)
  })
    and every start: Int {
      every end: Int {
        if start < (day + 1) * minutes_per_day and day * minutes_per_day < end {
          is_long_opening(weeks, start, end, a) == is_long_opening(weeks, start, end, b)
        }
      }
    }
}

spec fn are_told_alike(weeks: Weeks, day: Int, a: fn(Int) -> Bool, b: fn(Int) -> Bool) -> Bool {
  needs_mention(weeks, day, a) == needs_mention(weeks, day, b)
    and leaves_calendar(weeks, day, a) == leaves_calendar(weeks, day, b)
    and every minute: Int {
      is_told_on(weeks, day, minute, a) == is_told_on(weeks, day, minute, b)
    }
}

proof fn telling_is_local(weeks: Weeks, day: Int, a: fn(Int) -> Bool, b: fn(Int) -> Bool) {
  require agree_on(weeks, day, a, b)
  claim are_told_alike(weeks, day, a, b)

  prove every minute in day * minutes_per_day..(day + 2) * minutes_per_day {
    meaning.belongs_to(day, minute, a) == meaning.belongs_to(day, minute, b)
      and is_untold(weeks, day, minute, a) == is_untold(weeks, day, minute, b)
  } by {
    meaning.belonging_is_local(day, minute, a, b)
  }

  prove every minute in day * minutes_per_day..(day + 2) * minutes_per_day {
    if meaning.belongs_to(day, minute, a) {
      is_leftover(weeks, minute, a) == is_leftover(weeks, minute, b)
    }
  } by {
    meaning.leftover_is_local(day, minute, a, b, (on, at) => weeks.has(on, at))
  }

  prove every minute: Int {
    is_in_long_from(weeks, day, minute, a) == is_in_long_from(weeks, day, minute, b)
  }

  prove starts_unusual_long(weeks, day, a) == starts_unusual_long(weeks, day, b)
}

// Either the week has a gap, which stops the opening, or it never closes, and that goes by days.
proof fn usual_week_stops_it(weeks: Weeks, day: Int, start: Int, end: Int, open: fn(Int) -> Bool) {
  require is_as_usual(weeks, day, day + margin, open)
  claim if is_long_opening(weeks, start, end, open) {
    day * minutes_per_day < start or end < (day + margin) * minutes_per_day
  }

  if is_long_opening(weeks, start, end, open)
      and start <= day * minutes_per_day
      and (day + margin) * minutes_per_day <= end {
    prove every at in 0..minutes_per_week { weeks.has(day, at) } by {
      one_open_week_is_all(weeks.week_of(day), day * minutes_per_day, at)
    }
  }
}

proof fn quiet_around(weeks: Weeks, exceptions: [Exception], nearby: [Run], day: Int) {
  require are_near(nearby, weeks, exceptions), not runs.covers(nearby, day)
  claim is_as_usual(weeks, day - margin, day + 1 + margin, at => is_open(weeks, exceptions, at))
}

// If `a` and `b` agree on some days and on a usual week either side, no opening gets past those.
proof fn agree_between(
  weeks: Weeks,
  from_day: Int,
  to_day: Int,
  day: Int,
  a: fn(Int) -> Bool,
  b: fn(Int) -> Bool,
) {
  require from_day <= day < to_day
  require is_as_usual(weeks, from_day - margin, from_day, a),
    is_as_usual(weeks, to_day, to_day + margin, a)
  require every at in (from_day - margin) * minutes_per_day..(to_day + margin) * minutes_per_day {
    a(at) == b(at)
  }

  claim agree_on(weeks, day, a, b)

  prove every start: Int {
    every end: Int {
      if start < (day + 1) * minutes_per_day and day * minutes_per_day < end {
        is_long_opening(weeks, start, end, a) == is_long_opening(weeks, start, end, b)
      }
    }
  } by {
    usual_week_stops_it(weeks, from_day - margin, start, end, a)
    usual_week_stops_it(weeks, from_day - margin, start, end, b)
    usual_week_stops_it(weeks, to_day, start, end, a)
    usual_week_stops_it(weeks, to_day, start, end, b)
  }
}

proof fn far_days_are_as_usual(weeks: Weeks, exceptions: [Exception], nearby: [Run], day: Int) {
  require are_near(nearby, weeks, exceptions), not runs.covers(nearby, day)
  claim not needs_mention(weeks, day, at => is_open(weeks, exceptions, at))

  agree_between(
    weeks,
    day,
    day + 1,
    day,
    at => is_open(weeks, exceptions, at),
    at => weeks.has(day, at),
  )
  telling_is_local(weeks, day, at => is_open(weeks, exceptions, at), at => weeks.has(day, at))
  week_needs_no_mention(weeks, day)
}

// Each of the day's long spans is under a week, so it lies on days that have the same week.
proof fn week_needs_no_mention(weeks: Weeks, day: Int) {
  require every other in day - margin..day + 1 + margin {
    weeks.week_of(other) == weeks.week_of(day)
  }

  claim not needs_mention(weeks, day, at => weeks.has(day, at))

  midnight = day * minutes_per_day
  prove every start: Int {
    every end: Int {
      if day_of_minute(start) == day and meaning.is_stretch(start, end, at => weeks.has(day, at)) {
        is_usual(weeks, start, end)
      }
    }
  } by {
    prove not weeks.has(day, start - 1 + minutes_per_week)
  }

  prove every minute in midnight..midnight + 2 * minutes_per_day {
    if weeks.belongs_to(day, minute) {
      goes_without_saying(weeks, day, minute, at => weeks.has(day, at))
    }
  } by {
    cases day_of_minute(minute) == day
  }
}

proof fn right_on_day(
  open: Timeline,
  weeks: Weeks,
  exceptions: [Exception],
  nearby: [Run],
  day: Int,
) {
  require runs.is_joined(nearby),
    are_near(nearby, weeks, exceptions),
    is_right_near(open, weeks, exceptions, nearby)
  require runs.covers(nearby, day)
  claim are_told_alike(weeks, day, at => is_open(weeks, exceptions, at), at => open.has(at))

  if nearby.first_where(days => days.start <= day < days.end) is some(days) {
    // The days just outside this run aren't near anything, so a week on each side is as usual.
    prove is_as_usual(weeks, days.start - margin, days.start, at => is_open(weeks, exceptions, at))
        and is_as_usual(
          weeks,
          days.end,
          days.end + margin,
          at => is_open(weeks, exceptions, at),
        ) by {
      quiet_around(weeks, exceptions, nearby, days.start - 1)
      quiet_around(weeks, exceptions, nearby, days.end)
    }

    agree_between(
      weeks,
      days.start,
      days.end,
      day,
      at => is_open(weeks, exceptions, at),
      at => open.has(at),
    )
    telling_is_local(weeks, day, at => is_open(weeks, exceptions, at), at => open.has(at))
  }
}

// Looking only at the nearby days finds each date to mention in the whole calendar.
proof fn finds_every_change(
  found: [Exception],
  weeks: Weeks,
  exceptions: [Exception],
  nearby: [Run],
  open: Timeline,
) {
  require runs.is_joined(nearby),
    are_near(nearby, weeks, exceptions),
    is_right_near(open, weeks, exceptions, nearby)
  require is_telling(found, weeks, at => open.has(at), day => runs.covers(nearby, day))
  claim tells_every_change(found, weeks, exceptions)

  prove every day: Int {
    is_replaced(found, day) == needs_mention(weeks, day, at => is_open(weeks, exceptions, at))
  } by {
    if runs.covers(nearby, day) {
      right_on_day(open, weeks, exceptions, nearby, day)
    } else {
      far_days_are_as_usual(weeks, exceptions, nearby, day)
    }
  }

  prove every change in found {
    are_spans_to_tell(
      change.spans,
      weeks,
      day_of_date(change.date),
      at => is_open(weeks, exceptions, at),
    )
  } by {
    right_on_day(open, weeks, exceptions, nearby, day_of_date(change.date))
  }
}

proof fn finds_every_refusal(weeks: Weeks, exceptions: [Exception], nearby: [Run], open: Timeline) {
  require runs.is_joined(nearby),
    are_near(nearby, weeks, exceptions),
    is_right_near(open, weeks, exceptions, nearby)
  claim every day: Int {
    is_refused(weeks, day, at => is_open(weeks, exceptions, at))
      == (runs.covers(nearby, day) and is_refused(weeks, day, at => open.has(at)))
  } by {
    if runs.covers(nearby, day) {
      right_on_day(open, weeks, exceptions, nearby, day)
    } else {
      far_days_are_as_usual(weeks, exceptions, nearby, day)
    }
  }
}

proof fn stays_in_calendar(weeks: Weeks, exceptions: [Exception], nearby: [Run], open: Timeline) {
  require runs.is_joined(nearby),
    are_near(nearby, weeks, exceptions),
    is_right_near(open, weeks, exceptions, nearby)
  claim every days in nearby {
    every day in days.start..days.end {
      if has_dates(days) { not leaves_calendar(weeks, day, at => open.has(at)) }
    }
  } by {
    // The week after these days is as usual, which stops any opening.
    quiet_around(weeks, exceptions, nearby, days.end)
    prove every start: Int {
      every end: Int {
        if day_of_minute(start) == day and is_long_opening(weeks, start, end, at => open.has(at)) {
          end < (days.end + margin) * minutes_per_day
        }
      }
    } by {
      usual_week_stops_it(weeks, days.end, start, end, at => open.has(at))
    }
  }
}
