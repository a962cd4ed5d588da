// Lemmas about leaving out what's past.
part of past

pub spec fn agree_from(weeks: Weeks, later: Weeks, today: Int) -> Bool {
  every day: Int {
    if today <= day { later.week_of(day) == weeks.week_of(day) }
  }
}

spec fn starts_range(changed: [Exception], first: Int, day: Int) -> Bool {
  first <= day
    and not runs_on(changed, first - 1)
    and every on in first..day { runs_on(changed, on) }
}

spec fn ends_range_and_runs_into(changed: [Exception], day: Int, today: Int) -> Bool {
  day < today and not runs_on(changed, day) and any change in changed {
    day_of_date(change.date) == day and spans_have(change.spans, day, today * minutes_per_day)
  }
}

// From today on, this day has every minute up to its end, and no past day has a later one.
spec fn closes_last(last: Closing, weeks: Weeks, changed: [Exception], today: Int) -> Bool {
  (every minute in today * minutes_per_day..last.end { gives(weeks, changed, last.day, minute) })
    and every minute: Int {
      if today <= day_of_minute(minute) and is_carried_over(weeks, changed, today, minute) {
        minute < last.end
      }
    }
}

// A day before today has this minute.
spec fn is_carried_over(weeks: Weeks, changed: [Exception], today: Int, minute: Int) -> Bool {
  gives(weeks, changed, today - 1, minute) or any change in changed {
    day_of_date(change.date) < today and spans_have(change.spans, day_of_date(change.date), minute)
  }
}

// With just these past days, this minute isn't lost, and last night's usual hours don't add it.
spec fn suffice(
  needed: [Int],
  weeks: Weeks,
  later: Weeks,
  changed: [Exception],
  today: Int,
  minute: Int,
) -> Bool {
  is_carried = is_carried_over(weeks, changed, today, minute)
  is_own =
    gives(weeks, changed, today, minute) or gives(weeks, changed, day_of_minute(minute), minute)
  is_usual = later.belongs_to(today - 1, minute)
  (not is_carried
      or is_own
      or (is_usual and gives(weeks, changed, today - 1, minute))
      or any day in needed { gives(weeks, changed, day, minute) })
    and (not is_usual or is_carried or is_own or needed.has(today - 1))
}

proof fn ranges_stay_whole(
  rest: Rest,
  changed: [Exception],
  needed: [Int],
  ranges: [Run],
  first: Int,
  today: Int,
) {
  require are_in_order(changed), every change in rest.changed { changed.has(change) }
  require meaning.is_in_calendar(today), starts_range(changed, first, today)
  require every day in needed {
    day == today - 1 or ends_range_and_runs_into(changed, day, today)
  }

  require ranges.size == needed.size,
    every i, days in ranges {
      days.end == needed[i] + 1 and starts_range(changed, days.start, needed[i])
    }

  require every day: Int {
    is_replaced(rest.changed, day)
      == (is_replaced(changed, day) and (first <= day or runs.covers(ranges, day)))
  }

  claim rest.has_whole_ranges(changed)
  claim every change in rest.changed {
    day = day_of_date(change.date)
    today - 1 <= day
      or runs_on(rest.changed, day)
      or spans_have(change.spans, day, today * minutes_per_day)
  } by {
    on = day_of_date(change.date)
    prove is_replaced(rest.changed, on)
    if runs_on(changed, on) { prove is_replaced(rest.changed, on + 1) }
  }
}

// Today's minutes and later ones are carried over from the past, or else come from today on.
proof fn is_carried_or_given(weeks: Weeks, changed: [Exception], today: Int, minute: Int) {
  require today <= day_of_minute(minute)
  claim changes.is_open(weeks, changed, minute)
    == (is_carried_over(weeks, changed, today, minute)
      or is_given_from(weeks, changed, today, minute))
}

spec fn is_given_from(weeks: Weeks, changed: [Exception], today: Int, minute: Int) -> Bool {
  day = day_of_minute(minute)
  gives(weeks, changed, day, minute)
    or (today < day and gives(weeks, changed, day - 1, minute))
    or any change in changed {
      today <= day_of_date(change.date)
        and spans_have(change.spans, day_of_date(change.date), minute)
    }
}

proof fn same_day_same_hours(
  rest: Rest,
  weeks: Weeks,
  changed: [Exception],
  day: Int,
  minute: Int,
) {
  require are_in_order(changed), every change in rest.changed { changed.has(change) }
  require is_replaced(rest.changed, day) == is_replaced(changed, day)
  require is_replaced(changed, day) or rest.weeks.week_of(day) == weeks.week_of(day)
  claim gives(rest.weeks, rest.changed, day, minute) == gives(weeks, changed, day, minute) by {
    if not is_replaced(changed, day) { same_week_same_hours(rest.weeks, weeks, day, minute) }
  }
}

proof fn same_week_same_hours(a: Weeks, b: Weeks, day: Int, minute: Int) {
  require a.week_of(day) == b.week_of(day)
  claim a.belongs_to(day, minute) == b.belongs_to(day, minute)

  meaning.usual_is_local(day, minute, (on, at) => a.has(on, at), (on, at) => b.has(on, at))
}

// Each needed day has its hours, and otherwise yesterday goes by the weeks that are left.
spec fn Rest.has_needed_days(
  self,
  weeks: Weeks,
  later: Weeks,
  changed: [Exception],
  needed: [Int],
  today: Int,
) -> Bool {
  needs_season = needed.has(today - 1) and not is_replaced(changed, today - 1)
  @weeks.week_of(today - 1) == (if needs_season { weeks } else { later }).week_of(today - 1)
    and every day in needed {
      (day == today - 1 or (day < today and is_replaced(changed, day)))
        and is_replaced(@changed, day) == is_replaced(changed, day)
    }
}

proof fn needed_days_keep_minute(
  rest: Rest,
  weeks: Weeks,
  later: Weeks,
  changed: [Exception],
  needed: [Int],
  today: Int,
  minute: Int,
) {
  spec day = day_of_minute(minute)

  require meaning.is_in_calendar(today), today <= day, minute <= Int.max_value()
  require are_in_order(changed),
    rest.is_part_of(weeks, changed, today),
    agree_from(weeks, rest.weeks, today)
  require rest.has_needed_days(weeks, later, changed, needed, today)
  require suffice(needed, weeks, later, changed, today, minute)

  claim changes.is_open(rest.weeks, rest.changed, minute) == changes.is_open(weeks, changed, minute)

  is_carried_or_given(weeks, changed, today, minute)
  is_carried_or_given(rest.weeks, rest.changed, today, minute)
  same_day_same_hours(rest, weeks, changed, day, minute)
  if today < day { same_day_same_hours(rest, weeks, changed, day - 1, minute) }
  prove is_given_from(rest.weeks, rest.changed, today, minute)
    == is_given_from(weeks, changed, today, minute)
  prove if gives(weeks, changed, today, minute) { is_given_from(weeks, changed, today, minute) }

  prove every on in needed {
    if gives(weeks, changed, on, minute) {
      is_carried_over(rest.weeks, rest.changed, today, minute)
    }
  } by {
    same_day_same_hours(rest, weeks, changed, on, minute)
  }

  if needed.has(today - 1) or is_replaced(rest.changed, today - 1) {
    same_day_same_hours(rest, weeks, changed, today - 1, minute)
  } else {
    same_week_same_hours(rest.weeks, later, today - 1, minute)
  }
}

pub proof fn keeps_later_opening(
  rest: Rest,
  weeks: Weeks,
  changed: [Exception],
  today: Int,
  start: Int,
  end: Int,
) {
  spec day = day_of_minute(start)

  require today <= day, Int.min_value() <= start <= Int.max_value(), end <= Int.max_value()
  require rest.is_part_of(weeks, changed, today), agree_from(weeks, rest.weeks, today)

  claim if changes.tells_night(changed, weeks, start, end) {
    changes.tells_night(rest.changed, rest.weeks, start, end)
  }

  claim if changes.tells_long(changed, weeks, start, end) {
    changes.tells_long(rest.changed, rest.weeks, start, end)
  }
}

pub proof fn rest_is_needed(
  rest: Rest,
  weeks: Weeks,
  exceptions: [Exception],
  changed: [Exception],
) {
  require are_in_order(changed), every change in rest.changed { changed.has(change) }
  require rest.has_whole_ranges(changed), changes.are_all_needed(changed, weeks, exceptions)
  claim changes.are_all_needed(rest.changed, weeks, exceptions)

  prove every each in rest.changed {
    day = day_of_date(each.date)
    changes.gives(rest.changed, day - 1, each.spans) == changes.gives(changed, day - 1, each.spans)
      and changes.gives(rest.changed, day + 1, each.spans)
        == changes.gives(changed, day + 1, each.spans)
  } by {
    neighbors_stay(rest, changed, day_of_date(each.date), each.spans)
  }

  prove every each in rest.changed {
    if changes.gives_other_hours(
      each,
      changed,
      weeks,
      at => changes.is_open(weeks, exceptions, at),
    ) {
      changes.gives_other_hours(
        each,
        rest.changed,
        weeks,
        at => changes.is_open(weeks, exceptions, at),
      )
    }
  }
}

// A clause's range is one of the exceptions' ranges, from end to end.
pub proof fn is_whole_range(
  all: [DatedClause],
  changed: [Exception],
  one: DatedClause,
  range: DateRange,
) {
  require are_in_order(changed), dated.restate(all, changed), dated.are_apart(one.dates)
  require all.has(one), one.dates.has(range)
  claim has_range(changed, range, one.spans)

  first = day_of_date(range.first)
  last = day_of_date(range.last)
  prove not dated.has_day(one.dates, first - 1) and not dated.has_day(one.dates, last + 1)
  prove meaning.is_in_calendar(first) and meaning.is_in_calendar(last)

  prove not changes.gives(changed, first - 1, one.spans)
  prove every day in first..last + 1 { changes.gives(changed, day, one.spans) } by {
    prove dated.has_day(one.dates, day)
  }
}

pub spec fn has_range(changed: [Exception], range: DateRange, spans: [Span]) -> Bool {
  first = day_of_date(range.first)
  last = day_of_date(range.last)
  first <= last
    and changes.gives(changed, first, spans)
    and changes.gives(changed, last, spans)
    and not changes.gives(changed, first - 1, spans)
    and not changes.gives(changed, last + 1, spans)
    and every day in first..last + 1 { changes.gives(changed, day, spans) }
}

proof fn neighbors_stay(rest: Rest, changed: [Exception], day: Int, spans: [Span]) {
  require are_in_order(changed), every change in rest.changed { changed.has(change) }
  require rest.has_whole_ranges(changed), changes.gives(rest.changed, day, spans)
  claim changes.gives(rest.changed, day - 1, spans) == changes.gives(changed, day - 1, spans)
  claim changes.gives(rest.changed, day + 1, spans) == changes.gives(changed, day + 1, spans)

  prove meaning.is_in_calendar(day) and is_replaced(rest.changed, day)
}

// Each range that's left is one of the whole description's, and so is each that hasn't ended.
pub proof fn dated_are_only_left_out(
  told: [DatedClause],
  whole: [DatedClause],
  rest: Rest,
  weeks: Weeks,
  changed: [Exception],
  today: Int,
) {
  require are_in_order(changed), are_in_order(rest.changed)
  require rest.is_part_of(weeks, changed, today), rest.has_whole_ranges(changed)
  require dated.restate(told, rest.changed), dated.are_grouped(told)
  require dated.restate(whole, changed), dated.are_grouped(whole)
  claim every one in told {
    every range in one.dates { dated.tell_range(whole, range, one.spans) }
  } by {
    is_whole_range(told, rest.changed, one, range)
    neighbors_stay(rest, changed, day_of_date(range.first), one.spans)
    neighbors_stay(rest, changed, day_of_date(range.last), one.spans)
  }

  claim every one in whole {
    every range in one.dates {
      if today <= day_of_date(range.last) { dated.tell_range(told, range, one.spans) }
    }
  } by {
    is_whole_range(whole, changed, one, range)
    range_stays(rest, changed, day_of_date(range.first), day_of_date(range.last), one.spans)
    range_is_told(told, rest.changed, range, one.spans)
  }
}

proof fn range_stays(rest: Rest, changed: [Exception], first: Int, last: Int, spans: [Span]) {
  require are_in_order(changed), every change in rest.changed { changed.has(change) }
  require rest.has_whole_ranges(changed), changes.gives(rest.changed, last, spans)
  require every day in first..last + 1 { changes.gives(changed, day, spans) }
  claim every day in first..last + 1 { changes.gives(rest.changed, day, spans) }
  decreases last - first

  if first < last {
    neighbors_stay(rest, changed, last, spans)
    range_stays(rest, changed, first, last - 1, spans)
  }
}

proof fn range_is_told(all: [DatedClause], changed: [Exception], range: DateRange, spans: [Span]) {
  require are_in_order(changed), dated.restate(all, changed), dated.are_grouped(all)
  require has_range(changed, range, spans)
  claim dated.tell_range(all, range, spans)

  first = day_of_date(range.first)
  if all.first_where(one => one.spans == spans) is some(one) {
    prove dated.has_day(one.dates, first)
    if one.dates.first_where(other => day_of_date(other.first) <= first <= day_of_date(other.last))
        is some(other) {
      is_whole_range(all, changed, one, other)
      time.epoch_day_round_trip(range.first)
    }
  }
}
