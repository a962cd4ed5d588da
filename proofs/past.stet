// Lemmas about leaving out what's past.
part of past

pub spec fn agree_from(weeks: Weeks, later: Weeks, today: Int) -> Bool {
  every day: Int {
    if today <= day { later.week_of(day) == weeks.week_of(day) }
  }
}

spec fn starts_range(changed: [Exception], first: Int, day: Int) -> Bool {
  first <= day
    and not runs_on(changed, first - 1)
    and every on in first..day { runs_on(changed, on) }
}

spec fn is_range_around(changed: [Exception], days: Run, day: Int) -> Bool {
  starts_range(changed, days.start, day)
    and day < days.end
    and not runs_on(changed, days.end - 1)
    and (every on in day..days.end - 1 { runs_on(changed, on) })
    and every change in changed {
      if day_of_date(change.date) == day { changes.gives(changed, days.end - 1, change.spans) }
    }
}

// If this date ends a range before today, it has the hours of a needed one that's no later.
spec fn leads_to_need(
  change: Exception,
  kept: [Exception],
  needed_changes: [Exception],
  today: Int,
) -> Bool {
  day = day_of_date(change.date)
  today <= day
    or runs_on(kept, day)
    or any one in needed_changes { day_of_date(one.date) <= day and one.spans == change.spans }
}

proof fn ranges_stay_whole(
  kept: [Exception],
  changed: [Exception],
  needed_changes: [Exception],
  ranges: [Run],
  first: Int,
  today: Int,
) {
  require are_in_order(changed), every change in kept { changed.has(change) }
  require starts_range(changed, first, today),
    every change in needed_changes { changed.has(change) }
  require ranges.size == needed_changes.size,
    every i, days in ranges {
      is_range_around(changed, days, day_of_date(needed_changes[i].date))
    }

  require every day: Int {
    is_replaced(kept, day)
      == (is_replaced(changed, day) and (first <= day or runs.covers(ranges, day)))
  }

  claim every day: Int {
    if runs_on(changed, day) { is_replaced(kept, day) == is_replaced(kept, day + 1) }
  }

  claim every i, change in needed_changes { kept.has(change) } by {
    prove ranges[i].start <= day_of_date(change.date) < ranges[i].end
    prove is_replaced(kept, day_of_date(change.date))
  }

  claim every change in kept { leads_to_need(change, kept, needed_changes, today) } by {
    on = day_of_date(change.date)
    prove is_replaced(kept, on)
    if runs_on(changed, on) { prove is_replaced(kept, on + 1) }
  }
}

proof fn same_day_same_hours(
  rest: Rest,
  weeks: Weeks,
  changed: [Exception],
  day: Int,
  minute: Int,
) {
  require are_in_order(changed), every change in rest.changed { changed.has(change) }
  require is_replaced(rest.changed, day) == is_replaced(changed, day)
  require is_replaced(changed, day) or rest.weeks.week_of(day) == weeks.week_of(day)
  claim is_in_hours_of(rest.weeks, rest.changed, day, minute)
      == is_in_hours_of(weeks, changed, day, minute) by {
    if not is_replaced(changed, day) { same_week_same_hours(rest.weeks, weeks, day, minute) }
  }
}

proof fn same_week_same_hours(a: Weeks, b: Weeks, day: Int, minute: Int) {
  require a.week_of(day) == b.week_of(day)
  claim a.belongs_to(day, minute) == b.belongs_to(day, minute)

  meaning.usual_is_local(day, minute, (on, at) => a.has(on, at), (on, at) => b.has(on, at))
}

pub proof fn keeps_later_opening(
  rest: Rest,
  weeks: Weeks,
  changed: [Exception],
  today: Int,
  start: Int,
  end: Int,
) {
  spec day = day_of_minute(start)

  require today <= day, Int.min_value() <= start <= Int.max_value(), end <= Int.max_value()
  require rest.is_part_of(weeks, changed, today), agree_from(weeks, rest.weeks, today)

  claim if changes.tells_night(changed, weeks, start, end) {
    changes.tells_night(rest.changed, rest.weeks, start, end)
  }

  claim if changes.tells_long(changed, weeks, start, end) {
    changes.tells_long(rest.changed, rest.weeks, start, end)
  }
}

pub proof fn rest_is_needed(
  rest: Rest,
  weeks: Weeks,
  exceptions: [Exception],
  changed: [Exception],
) {
  require are_in_order(changed), every change in rest.changed { changed.has(change) }
  require rest.has_whole_ranges(changed), changes.are_all_needed(changed, weeks, exceptions)
  claim changes.are_all_needed(rest.changed, weeks, exceptions)

  prove every each in rest.changed {
    day = day_of_date(each.date)
    changes.gives(rest.changed, day - 1, each.spans) == changes.gives(changed, day - 1, each.spans)
      and changes.gives(rest.changed, day + 1, each.spans)
        == changes.gives(changed, day + 1, each.spans)
  } by {
    neighbors_stay(rest, changed, day_of_date(each.date), each.spans)
  }

  prove every each in rest.changed {
    if changes.gives_other_hours(
      each,
      changed,
      weeks,
      at => changes.is_open(weeks, exceptions, at),
    ) {
      changes.gives_other_hours(
        each,
        rest.changed,
        weeks,
        at => changes.is_open(weeks, exceptions, at),
      )
    }
  }
}

// A clause's range is one of the exceptions' ranges, from end to end.
pub proof fn is_whole_range(
  all: [DatedClause],
  changed: [Exception],
  one: DatedClause,
  range: DateRange,
) {
  require are_in_order(changed), dated.restate(all, changed), dated.are_apart(one.dates)
  require all.has(one), one.dates.has(range)
  claim has_range(changed, range, one.spans)

  first = day_of_date(range.first)
  last = day_of_date(range.last)
  prove not dated.has_day(one.dates, first - 1) and not dated.has_day(one.dates, last + 1)
  prove meaning.is_in_calendar(first) and meaning.is_in_calendar(last)

  prove every day in first..last + 1 { changes.gives(changed, day, one.spans) }
}

pub spec fn has_range(changed: [Exception], range: DateRange, spans: [Span]) -> Bool {
  first = day_of_date(range.first)
  last = day_of_date(range.last)
  first <= last
    and changes.gives(changed, first, spans)
    and changes.gives(changed, last, spans)
    and not changes.gives(changed, first - 1, spans)
    and not changes.gives(changed, last + 1, spans)
    and every day in first..last + 1 { changes.gives(changed, day, spans) }
}

proof fn neighbors_stay(rest: Rest, changed: [Exception], day: Int, spans: [Span]) {
  require are_in_order(changed), every change in rest.changed { changed.has(change) }
  require rest.has_whole_ranges(changed), changes.gives(rest.changed, day, spans)
  claim changes.gives(rest.changed, day - 1, spans) == changes.gives(changed, day - 1, spans)
  claim changes.gives(rest.changed, day + 1, spans) == changes.gives(changed, day + 1, spans)

  prove meaning.is_in_calendar(day) and is_replaced(rest.changed, day)
}

// Each range that's left is one of the whole description's, and so is each that hasn't ended.
pub proof fn dated_are_only_left_out(
  left: [DatedClause],
  whole: [DatedClause],
  rest: Rest,
  weeks: Weeks,
  changed: [Exception],
  today: Int,
) {
  require are_in_order(changed), are_in_order(rest.changed)
  require rest.is_part_of(weeks, changed, today), rest.has_whole_ranges(changed)
  require dated.restate(left, rest.changed), dated.are_grouped(left)
  require dated.restate(whole, changed), dated.are_grouped(whole)
  claim every one in left {
    every range in one.dates { dated.tell_range(whole, range, one.spans) }
  } by {
    is_whole_range(left, rest.changed, one, range)
    neighbors_stay(rest, changed, day_of_date(range.first), one.spans)
    neighbors_stay(rest, changed, day_of_date(range.last), one.spans)
  }

  claim every one in whole {
    every range in one.dates {
      if today <= day_of_date(range.last) { dated.tell_range(left, range, one.spans) }
    }
  } by {
    is_whole_range(whole, changed, one, range)
    range_stays(rest, changed, day_of_date(range.first), day_of_date(range.last), one.spans)
    range_is_told(left, rest.changed, range, one.spans)
  }
}

proof fn range_stays(rest: Rest, changed: [Exception], first: Int, last: Int, spans: [Span]) {
  require are_in_order(changed), every change in rest.changed { changed.has(change) }
  require rest.has_whole_ranges(changed), changes.gives(rest.changed, last, spans)
  require every day in first..last + 1 { changes.gives(changed, day, spans) }
  claim every day in first..last + 1 { changes.gives(rest.changed, day, spans) }
  decreases last - first

  if first < last {
    neighbors_stay(rest, changed, last, spans)
    range_stays(rest, changed, first, last - 1, spans)
  }
}

proof fn range_is_told(all: [DatedClause], changed: [Exception], range: DateRange, spans: [Span]) {
  require are_in_order(changed), dated.restate(all, changed), dated.are_grouped(all)
  require has_range(changed, range, spans)
  claim dated.tell_range(all, range, spans)

  first = day_of_date(range.first)
  if all.first_where(one => one.spans == spans) is some(one) {
    prove dated.has_day(one.dates, first)
    if one.dates.first_where(other => day_of_date(other.first) <= first <= day_of_date(other.last))
        is some(other) {
      is_whole_range(all, changed, one, other)
      time.epoch_day_round_trip(range.first)
    }
  }
}
