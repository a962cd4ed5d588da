// Why it's enough to look at the days near the exceptions.
part of changes

spec fn is_as_usual(week: Week, from_day: Int, to_day: Int, open: fn(Int) -> Bool) -> Bool {
  every at in from_day * minutes_per_day..to_day * minutes_per_day { open(at) == week.has(at) }
}

// The two have the same minutes around this day, and the same long openings on it.
spec fn agree_on(week: Week, day: Int, a: fn(Int) -> Bool, b: fn(Int) -> Bool) -> Bool {
  (every at in (day - 1) * minutes_per_day..(day + 2) * minutes_per_day { a(at) == b(at) })
    and every start: Int {
      every end: Int {
        if start < (day + 1) * minutes_per_day and day * minutes_per_day < end {
          is_long(week, start, end, a) == is_long(week, start, end, b)
        }
      }
    }
}

spec fn are_told_alike(week: Week, day: Int, a: fn(Int) -> Bool, b: fn(Int) -> Bool) -> Bool {
  needs_mention(week, day, a) == needs_mention(week, day, b)
    and leaves_calendar(week, day, a) == leaves_calendar(week, day, b)
    and every minute: Int {
      is_told_on(week, day, minute, a) == is_told_on(week, day, minute, b)
    }
}

proof fn telling_is_local(week: Week, day: Int, a: fn(Int) -> Bool, b: fn(Int) -> Bool) {
  require agree_on(week, day, a, b)
  claim are_told_alike(week, day, a, b)

  prove every minute in day * minutes_per_day..(day + 2) * minutes_per_day {
    meaning.belongs_to(day, minute, a) == meaning.belongs_to(day, minute, b)
      and is_untold(week, day, minute, a) == is_untold(week, day, minute, b)
  } by {
    meaning.belonging_is_local(day, minute, a, b)
  }

  prove every minute: Int {
    is_in_long_from(week, day, minute, a) == is_in_long_from(week, day, minute, b)
  }

  prove starts_unusual_long(week, day, a) == starts_unusual_long(week, day, b)
}

// Either the usual week has a gap, which stops the opening, or every long opening goes by days.
proof fn usual_week_stops_it(week: Week, day: Int, start: Int, end: Int, open: fn(Int) -> Bool) {
  require is_as_usual(week, day, day + margin, open)
  claim if is_long(week, start, end, open) {
    day * minutes_per_day < start or end < (day + margin) * minutes_per_day
  }

  if is_long(week, start, end, open)
      and start <= day * minutes_per_day
      and (day + margin) * minutes_per_day <= end {
    prove every at in start - minutes_per_day..end + minutes_per_day { week.has(at) } by {
      one_open_week_is_all(week, day * minutes_per_day, at)
    }
  }
}

proof fn quiet_around(week: Week, exceptions: [Exception], nearby: [Run], day: Int) {
  require are_near(nearby, exceptions), not runs.covers(nearby, day)
  claim is_as_usual(week, day - margin, day + 1 + margin, at => is_open(week, exceptions, at))
}

// If `a` and `b` agree on some days and on a usual week either side, no opening gets past those.
proof fn agree_between(
  week: Week,
  from_day: Int,
  to_day: Int,
  day: Int,
  a: fn(Int) -> Bool,
  b: fn(Int) -> Bool,
) {
  require from_day <= day < to_day
  require is_as_usual(week, from_day - margin, from_day, a),
    is_as_usual(week, to_day, to_day + margin, a)
  require every at in (from_day - margin) * minutes_per_day..(to_day + margin) * minutes_per_day {
    a(at) == b(at)
  }

  claim agree_on(week, day, a, b)

  prove every start: Int {
    every end: Int {
      if start < (day + 1) * minutes_per_day and day * minutes_per_day < end {
        is_long(week, start, end, a) == is_long(week, start, end, b)
      }
    }
  } by {
    usual_week_stops_it(week, from_day - margin, start, end, a)
    usual_week_stops_it(week, from_day - margin, start, end, b)
    usual_week_stops_it(week, to_day, start, end, a)
    usual_week_stops_it(week, to_day, start, end, b)
  }
}

proof fn far_days_are_as_usual(week: Week, exceptions: [Exception], nearby: [Run], day: Int) {
  require are_near(nearby, exceptions), not runs.covers(nearby, day)
  claim not needs_mention(week, day, at => is_open(week, exceptions, at))

  agree_between(week, day, day + 1, day, at => is_open(week, exceptions, at), at => week.has(at))
  telling_is_local(week, day, at => is_open(week, exceptions, at), at => week.has(at))
}

proof fn right_on_day(
  open: Timeline,
  week: Week,
  exceptions: [Exception],
  nearby: [Run],
  day: Int,
) {
  require runs.is_joined(nearby),
    are_near(nearby, exceptions),
    is_right_near(open, week, exceptions, nearby)
  require runs.covers(nearby, day)
  claim are_told_alike(week, day, at => is_open(week, exceptions, at), at => open.has(at))

  if nearby.first_where(days => days.start <= day < days.end) is some(days) {
    agree_between(
      week,
      days.start,
      days.end,
      day,
      at => is_open(week, exceptions, at),
      at => open.has(at),
    )
    telling_is_local(week, day, at => is_open(week, exceptions, at), at => open.has(at))
  }
}

// Looking only near the exceptions finds each date to mention in the whole calendar.
proof fn finds_every_change(
  found: [Exception],
  week: Week,
  exceptions: [Exception],
  nearby: [Run],
  open: Timeline,
) {
  require runs.is_joined(nearby),
    are_near(nearby, exceptions),
    is_right_near(open, week, exceptions, nearby)
  require is_telling(found, week, at => open.has(at), day => runs.covers(nearby, day))
  claim tells_every_change(found, week, exceptions)

  prove every day: Int {
    is_replaced(found, day) == needs_mention(week, day, at => is_open(week, exceptions, at))
  } by {
    if runs.covers(nearby, day) {
      right_on_day(open, week, exceptions, nearby, day)
    } else {
      far_days_are_as_usual(week, exceptions, nearby, day)
    }
  }

  prove every change in found {
    are_spans_to_tell(
      change.spans,
      week,
      day_of_date(change.date),
      at => is_open(week, exceptions, at),
    )
  } by {
    right_on_day(open, week, exceptions, nearby, day_of_date(change.date))
  }
}

proof fn finds_every_refusal(week: Week, exceptions: [Exception], nearby: [Run], open: Timeline) {
  require runs.is_joined(nearby),
    are_near(nearby, exceptions),
    is_right_near(open, week, exceptions, nearby)
  claim every day: Int {
    is_refused(week, day, at => is_open(week, exceptions, at))
      == (runs.covers(nearby, day) and is_refused(week, day, at => open.has(at)))
  } by {
    if runs.covers(nearby, day) {
      right_on_day(open, week, exceptions, nearby, day)
    } else {
      far_days_are_as_usual(week, exceptions, nearby, day)
    }
  }
}

proof fn stays_in_calendar(week: Week, exceptions: [Exception], nearby: [Run], open: Timeline) {
  require runs.is_joined(nearby),
    are_near(nearby, exceptions),
    is_right_near(open, week, exceptions, nearby)
  claim every days in nearby {
    every day in days.start..days.end {
      if has_dates(days) { not leaves_calendar(week, day, at => open.has(at)) }
    }
  } by {
    // The week after these days is as usual, which stops any opening.
    quiet_around(week, exceptions, nearby, days.end)
    prove every start: Int {
      every end: Int {
        if day_of_minute(start) == day and is_long(week, start, end, at => open.has(at)) {
          end < (days.end + margin) * minutes_per_day
        }
      }
    } by {
      usual_week_stops_it(week, days.end, start, end, at => open.has(at))
    }
  }
}
