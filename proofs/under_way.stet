// Why the days that stay are enough to tell what began before today.
part of past

// `changed` tells the schedule, and this has all of it from today on.
pub spec fn Rest.stands_for(
  self,
  weeks: Weeks,
  exceptions: [Exception],
  changed: [Exception],
  today: Int,
) -> Bool {
  are_in_order(changed)
    and changes.are_faithful(changed, weeks, exceptions)
    and changes.give_leftovers(changed, weeks, exceptions)
    and changes.tell_each_day(changed, weeks, at => changes.is_open(weeks, exceptions, at))
    and @is_left_of(weeks, changed, today)
}

pub spec fn Rest.tells_up_to(self, day: Int, end: Int) -> Bool {
  opaque
  any from: Int {
    day_of_minute(from) == day and changes.tells_span(@changed, @weeks, from, end)
  }
}

// The minute is in an opening that's under way, and whose first date has gone.
pub spec fn Rest.leaves_to_weeks(
  self,
  weeks: Weeks,
  exceptions: [Exception],
  today: Int,
  minute: Int,
) -> Bool {
  opaque
  any start: Int {
    any end: Int {
      is_under_way(weeks, exceptions, start, end, today)
        and minute < end
        and not is_replaced(@changed, day_of_minute(start))
    }
  }
}

pub spec fn is_under_way(
  weeks: Weeks,
  exceptions: [Exception],
  start: Int,
  end: Int,
  today: Int,
) -> Bool {
  meaning.is_under_way(
    start,
    end,
    today,
    at => changes.is_open(weeks, exceptions, at),
    (on, at) => weeks.has(on, at),
  )
}

pub proof fn rest_keeps_minutes(
  rest: Rest,
  weeks: Weeks,
  exceptions: [Exception],
  changed: [Exception],
  today: Int,
) {
  require rest.stands_for(weeks, exceptions, changed, today)
  claim rest.keeps_minutes(weeks, changed, today)

  if rest.is_all_of(weeks, changed, today) { return }
  prove every minute: Int {
    if today <= day_of_minute(minute) {
      changes.is_open(rest.weeks, rest.changed, minute) == changes.is_open(weeks, changed, minute)
    }
  } by {
    adds_no_minute(rest, weeks, changed, today, minute)
    if changes.is_open(weeks, changed, minute) {
      loses_no_minute(rest, weeks, exceptions, changed, today, minute)
    }
  }
}

// A span that would mislead is in its first day's own week, or that day is mentioned, and the date
// with its start stays.
proof fn cut_stays(
  rest: Rest,
  weeks: Weeks,
  changed: [Exception],
  today: Int,
  start: Int,
  end: Int,
) {
  spec day = day_of_minute(start)

  require meaning.is_in_calendar(today), rest.has_what_is_needed(weeks, changed, today)
  require runs_into(rest.weeks.week_of(day), start, end, today)
  require meaning.has_closed_minute(start, end, today, at => changes.is_open(weeks, changed, at))

  claim is_replaced(changed, day) or rest.weeks.week_of(day) == weeks.week_of(day)
  claim if is_replaced(changed, day) or meaning.is_given(changed, start) {
    any change in rest.changed { covers_start(change, changed, start) }
  }

  prove every open: Timeline {
    if is_right_around(open, weeks, changed, today) {
      misleads(rest.weeks.week_of(day), start, end, open, today)
    }
  }
}

proof fn weekly_opening_stays(
  rest: Rest,
  weeks: Weeks,
  changed: [Exception],
  today: Int,
  start: Int,
  end: Int,
) {
  spec day = day_of_minute(start)

  require meaning.is_in_calendar(today), rest.has_what_is_needed(weeks, changed, today)
  require runs_into(weeks.week_of(day), start, end, today), not is_replaced(changed, day)
  require meaning.is_stretch(start, end, at => changes.is_open(weeks, changed, at))

  claim has_span_like(rest.weeks.week_of(day), start, end, today)

  prove every open: Timeline {
    if is_right_around(open, weeks, changed, today) {
      meaning.is_stretch(start, end, at => open.has(at))
    }
  }
}

proof fn closing_stays(
  rest: Rest,
  weeks: Weeks,
  changed: [Exception],
  today: Int,
  change: Exception,
) {
  require rest.has_what_is_needed(weeks, changed, today),
    changed.has(change),
    is_still_open(change, today)
  claim rest.changed.has(change) or any start: Int {
    any end: Int {
      stands_in(rest.weeks, changed, start, end, today) and matches(change, start, end)
    }
  }
}

proof fn adds_no_minute(rest: Rest, weeks: Weeks, changed: [Exception], today: Int, minute: Int) {
  spec day = day_of_minute(minute)

  require meaning.is_in_calendar(today), today <= day, minute <= Int.max_value()
  require are_in_order(changed),
    rest.is_part_of(weeks, changed, today),
    agree_from(weeks, rest.weeks, today)
  require rest.has_what_is_needed(weeks, changed, today)

  claim if changes.is_open(rest.weeks, rest.changed, minute) {
    changes.is_open(weeks, changed, minute)
  }

  same_day_same_hours(rest, weeks, changed, day, minute)
  if today < day {
    same_day_same_hours(rest, weeks, changed, day - 1, minute)
  } else if not is_replaced(rest.changed, today - 1)
      and not changes.is_open(weeks, changed, minute) {
    prove every start in (today - 1) * minutes_per_day..today * minutes_per_day {
      every end in minute + 1..start + minutes_per_day + 1 {
        not meaning.is_stretch(start, end, at => rest.weeks.has(today - 1, at))
      }
    } by {
      cut_stays(rest, weeks, changed, today, start, end)
      prove weeks.belongs_to(today - 1, minute)
    }

    prove not rest.weeks.belongs_to(today - 1, minute)
  }
}

proof fn dated_minute_stays(
  rest: Rest,
  weeks: Weeks,
  changed: [Exception],
  today: Int,
  minute: Int,
) {
  require meaning.is_in_calendar(today), today <= day_of_minute(minute), minute <= Int.max_value()
  require are_in_order(changed),
    rest.is_part_of(weeks, changed, today),
    agree_from(weeks, rest.weeks, today)
  require rest.has_what_is_needed(weeks, changed, today), meaning.is_given(changed, minute)
  claim changes.is_open(rest.weeks, rest.changed, minute)

  if changed.first_where(each => spans_have(each.spans, day_of_date(each.date), minute))
        is some(change)
      and not rest.changed.has(change) {
    closing_stays(rest, weeks, changed, today, change)
    prove not is_replaced(rest.changed, day_of_date(change.date))
    prove every start: Int {
      every end: Int {
        if stands_in(rest.weeks, changed, start, end, today) and matches(change, start, end) {
          changes.is_open(rest.weeks, rest.changed, minute)
        }
      }
    } by {
      if end - start > minutes_per_day {
        prove is_in_hours_of(rest.weeks, changed, day_of_minute(minute), minute)
      } else {
        prove rest.weeks.belongs_to(today - 1, minute)
      }
    }
  }
}

proof fn night_has_minute(weeks_left: Weeks, today: Int, start: Int, end: Int, minute: Int) {
  require day_of_minute(start) == today - 1,
    today * minutes_per_day <= minute < end <= start + minutes_per_day
  require has_span_like(weeks_left.week_of(today - 1), start, end, today)
  claim weeks_left.belongs_to(today - 1, minute)

  prove day_of_minute(minute) == today
}

proof fn loses_no_minute(
  rest: Rest,
  weeks: Weeks,
  exceptions: [Exception],
  changed: [Exception],
  today: Int,
  minute: Int,
) {
  spec day = day_of_minute(minute)

  require rest.stands_for(weeks, exceptions, changed, today), meaning.is_in_calendar(today)
  require today <= day, minute <= Int.max_value(), changes.is_open(weeks, changed, minute)

  claim changes.is_open(rest.weeks, rest.changed, minute)

  same_day_same_hours(rest, weeks, changed, day, minute)
  if meaning.is_given(changed, minute) {
    dated_minute_stays(rest, weeks, changed, today, minute)
  } else if today < day {
    same_day_same_hours(rest, weeks, changed, day - 1, minute)
  } else if not is_in_hours_of(weeks, changed, day, minute) {
    prove changes.tell_minute(changed, weeks, minute, at => changes.is_open(weeks, exceptions, at))
    prove not meaning.is_told_earlier(
      day,
      minute,
      at => changes.is_open(weeks, exceptions, at),
      (on, at) => weeks.has(on, at),
    )
    prove meaning.is_in_last_night(minute, at => changes.is_open(weeks, exceptions, at))
    prove every start in (today - 1) * minutes_per_day..today * minutes_per_day {
      every end in minute + 1..start + minutes_per_day + 1 {
        if meaning.is_stretch(start, end, at => changes.is_open(weeks, exceptions, at)) {
          changes.is_open(rest.weeks, rest.changed, minute)
        }
      }
    } by {
      prove changes.has_night(weeks, exceptions, start, end)
      prove changes.tells_night(changed, weeks, start, end)
      prove day_of_minute(start) == today - 1 and not is_replaced(changed, today - 1)
      prove runs_into(weeks.week_of(today - 1), start, end, today)
      prove meaning.is_stretch(start, end, at => changes.is_open(weeks, changed, at))
      weekly_opening_stays(rest, weeks, changed, today, start, end)
      night_has_minute(rest.weeks, today, start, end, minute)
    }
  }
}

pub proof fn keeps_opening_under_way(
  rest: Rest,
  weeks: Weeks,
  exceptions: [Exception],
  changed: [Exception],
  today: Int,
  start: Int,
  end: Int,
) {
  spec day = day_of_minute(start)

  require rest.stands_for(weeks, exceptions, changed, today)
  require Int.min_value() <= start,
    end <= Int.max_value(),
    is_under_way(weeks, exceptions, start, end, today)

  claim rest.tells_up_to(day, end)

  prove changes.tells_span(changed, weeks, start, end) by {
    prove changes.tells_night(changed, weeks, start, end)
      or changes.tells_long(changed, weeks, start, end)
  }

  if changed.first_where(each => day_of_date(each.date) == day) is some(change) {
    prove meaning.has_span(change.spans, day, start, end)
    closing_stays(rest, weeks, changed, today, change)
    if not rest.changed.has(change) {
      prove not is_replaced(rest.changed, day)
      prove not changes.is_open(weeks, changed, end)
      prove not spans_have(change.spans, day, end)

      // The date has gone, so a weekly span stands in for it, and ends when the opening does.
      prove every from: Int {
        every to: Int {
          if stands_in(rest.weeks, changed, from, to, today) and matches(change, from, to) {
            to == end and changes.tells_span(rest.changed, rest.weeks, from, end)
          }
        }
      }
    }
  } else {
    week.stretch_is_under_a_week(weeks.week_of(day), start, end)
    weekly_opening_stays(rest, weeks, changed, today, start, end)
    prove not is_replaced(rest.changed, day)
  }
}

pub proof fn keeps_leftover(
  rest: Rest,
  weeks: Weeks,
  exceptions: [Exception],
  changed: [Exception],
  today: Int,
  minute: Int,
) {
  spec day = day_of_minute(minute)

  require rest.stands_for(weeks, exceptions, changed, today)
  require today <= day, minute <= Int.max_value(), changes.is_open(weeks, exceptions, minute)
  require changes.is_leftover(weeks, minute, at => changes.is_open(weeks, exceptions, at))

  claim meaning.is_given(rest.changed, minute)
    or rest.leaves_to_weeks(weeks, exceptions, today, minute)

  if meaning.is_given(rest.changed, minute) { return }
  if changed.first_where(each => spans_have(each.spans, day_of_date(each.date), minute))
      is some(change) {
    time.epoch_day_round_trip(change.date)
    prove every at in today * minutes_per_day - 1..minute + 1 {
      changes.is_open(weeks, exceptions, at)
    } by {
      // That date has gone, so it's past, and its span has all these minutes.
      prove meaning.is_given(changed, at)
    }

    prove changes.tell_minute(changed, weeks, minute, at => changes.is_open(weeks, exceptions, at))
    prove every start: Int {
      every end: Int {
        if start <= minute < end
            and (changes.has_night(weeks, exceptions, start, end)
              or changes.has_long(weeks, exceptions, start, end)) {
          rest.leaves_to_weeks(weeks, exceptions, today, minute)
        }
      }
    } by {
      prove changes.tells_night(changed, weeks, start, end)
        or changes.tells_long(changed, weeks, start, end)
      prove not is_replaced(rest.changed, day_of_minute(start))
    }

    prove meaning.is_in_last_night(minute, at => changes.is_open(weeks, exceptions, at))
      or meaning.is_told_earlier(
        day,
        minute,
        at => changes.is_open(weeks, exceptions, at),
        (on, at) => weeks.has(on, at),
      )
    is_in_an_opening(weeks, exceptions, minute)
  }
}

proof fn is_in_an_opening(weeks: Weeks, exceptions: [Exception], minute: Int) {
  require Int.min_value() + minutes_per_week < minute < Int.max_value() - minutes_per_week
  require meaning.is_in_last_night(minute, at => changes.is_open(weeks, exceptions, at))
    or meaning.is_told_earlier(
      day_of_minute(minute),
      minute,
      at => changes.is_open(weeks, exceptions, at),
      (on, at) => weeks.has(on, at),
    )
  claim any start: Int {
    any end: Int {
      start <= minute < end
        and (changes.has_night(weeks, exceptions, start, end)
          or changes.has_long(weeks, exceptions, start, end))
    }
  }
}

pub proof fn keeps_cut(
  rest: Rest,
  weeks: Weeks,
  exceptions: [Exception],
  changed: [Exception],
  today: Int,
  start: Int,
  end: Int,
) {
  spec day = day_of_minute(start)

  require rest.stands_for(weeks, exceptions, changed, today)
  require Int.min_value() <= start, end <= Int.max_value()
  require meaning.is_long_span(start, end, at => rest.weeks.has(day, at))
  require meaning.has_closed_minute(start, end, today, at => changes.is_open(weeks, exceptions, at))

  claim is_replaced(rest.changed, day) or meaning.is_given(rest.changed, start)

  if is_replaced(rest.changed, day) { return }
  if day < today {
    week.stretch_is_under_a_week(rest.weeks.week_of(day), start, end)
    cut_stays(rest, weeks, changed, today, start, end)
  }

  prove not is_replaced(changed, day) and rest.weeks.week_of(day) == weeks.week_of(day)
  changes.cut_is_told(changed, weeks, exceptions, start, end, start)
  if rest.is_all_of(weeks, changed, today) { return }
  if today <= day {
    // A date's span has the end of that day too. No weekly span that could stand in for it does.
    last = (day + 1) * minutes_per_day - 1
    changes.cut_is_told(changed, weeks, exceptions, start, end, last)
    if changed.first_where(each => spans_have(each.spans, day_of_date(each.date), last))
        is some(change) {
      prove spans_have(change.spans, day_of_date(change.date), start)
      if day_of_date(change.date) < today {
        closing_stays(rest, weeks, changed, today, change)
        prove every from: Int {
          every to: Int {
            not (stands_in(rest.weeks, changed, from, to, today) and matches(change, from, to))
          }
        } by {
          prove meaning.is_stretch(from, to, at => rest.weeks.has(day, at))
        }
      }
    }
  }
}
