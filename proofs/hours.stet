// Lemmas that carry the claims about the weeks and their changed dates to the clauses.
part of hours

spec fn Description.tells_weeks(self, weeks: Weeks) -> Bool {
  weekly.tell(@weekly, weeks.usual) and seasonal.restate(@seasons, weeks.periods)
}

// The weeks and exceptions have these open minutes, and these usual ones.
spec fn stand_for(
  weeks: Weeks,
  exceptions: [Exception],
  open: fn(Int) -> Bool,
  usual: fn(Int, Int) -> Bool,
) -> Bool {
  meaning.weeks_agree((on, at) => weeks.has(on, at), usual)
    and meaning.agree(at => changes.is_open(weeks, exceptions, at), open)
}

proof fn weeks_stand_for_schedule(
  weeks: Weeks,
  all: [Exception],
  closed: [Exception],
  intervals: [Interval],
  seasons: [Season],
  exceptions: [Exception],
) {
  require weeks.stand_for(intervals, seasons),
    closures.stand_for(closed, seasons),
    all == closed + exceptions
  claim meaning.agree(
    at => changes.is_open(weeks, all, at),
    at => is_scheduled(intervals, seasons, exceptions, at),
  )
  claim changes.has_refused_day(weeks, all)
    == has_day_outside_calendar(intervals, seasons, exceptions)
  claim if meaning.are_well_inside_calendar(seasons, exceptions) {
    every each in all { meaning.is_well_inside_calendar(each) }
  }

  prove every each in closed { meaning.is_closed(seasons, meaning.day_of_date(each.date)) } by {
    closures.close_just_their_dates(closed, seasons, meaning.day_of_date(each.date))
  }

  meaning.same_minutes_need_same_dates(
    at => changes.is_open(weeks, all, at),
    (on, at) => weeks.has(on, at),
    at => is_scheduled(intervals, seasons, exceptions, at),
    (on, at) => week_has(intervals, seasons, on, at),
  )
}

internal proof fn weeks_keep_minute(
  weeks: Weeks,
  closed: [Exception],
  intervals: [Interval],
  seasons: [Season],
  exceptions: [Exception],
  minute: Int,
) {
  require weeks.stand_for(intervals, seasons), closures.stand_for(closed, seasons)
  require -meaning.far() <= minute < meaning.far()
  claim changes.is_open(weeks, closed + exceptions, minute)
    == is_scheduled(intervals, seasons, exceptions, minute)

  prove every day in meaning.day_of_minute(minute) - 1..meaning.day_of_minute(minute) + 1 {
    weeks.belongs_to(day, minute)
        == meaning.is_usual_on(day, minute, (on, at) => week_has(intervals, seasons, on, at))
      and meaning.is_replaced(closed + exceptions, day)
        == (meaning.is_replaced(exceptions, day) or meaning.is_closed(seasons, day))
  } by {
    closures.close_just_their_dates(closed, seasons, day)
    meaning.usual_is_local(
      day,
      minute,
      (on, at) => weeks.has(on, at),
      (on, at) => week_has(intervals, seasons, on, at),
    )
  }
}

proof fn clauses_keep_promises(
  description: Description,
  rest: past.Rest,
  weeks: Weeks,
  all: [Exception],
  changed: [Exception],
  intervals: [Interval],
  seasons: [Season],
  exceptions: [Exception],
  today: time.Date?,
) {
  spec since = meaning.first_day(today)

  require weeks.stand_for(intervals, seasons)
  require meaning.agree(
    at => changes.is_open(weeks, all, at),
    at => is_scheduled(intervals, seasons, exceptions, at),
  )
  require rest.stands_for(weeks, all, changed, since), changes.are_all_needed(changed, weeks, all)
  require today is none or rest.is_current(weeks, since)
  require description.tells_weeks(rest.weeks), dated.restate(description.dated, rest.changed)
  require dated.are_grouped(description.dated)

  claim description.tells_usual_week(intervals) by {
    spans_are_in_one_piece(description.weekly, weeks.usual, intervals)
  }

  claim description.tells_schedule(intervals, seasons, exceptions, today) by {
    clauses_tell_hours(
      description,
      rest,
      weeks,
      all,
      changed,
      since,
      at => is_scheduled(intervals, seasons, exceptions, at),
      (on, at) => week_has(intervals, seasons, on, at),
    )
  }

  claim every season in description.seasons {
    seasonal.differ(season.weekly, description.weekly)
  } by {
    seasonal.none_is_the_usual_week(description.seasons, description.weekly, rest.weeks)
  }

  claim if today is some(date) { description.leaves_out_the_past(intervals, seasons, date) } by {
    clauses_are_current(
      description,
      rest,
      weeks,
      intervals,
      since,
      (on, at) => week_has(intervals, seasons, on, at),
    )
  }
}

proof fn clauses_tell_hours(
  description: Description,
  rest: past.Rest,
  weeks: Weeks,
  exceptions: [Exception],
  changed: [Exception],
  today: Int,
  open: fn(Int) -> Bool,
  usual: fn(Int, Int) -> Bool,
) {
  require stand_for(weeks, exceptions, open, usual)
  require description.tells_weeks(rest.weeks), dated.restate(description.dated, rest.changed)
  require rest.stands_for(weeks, exceptions, changed, today)
  require changes.are_all_needed(changed, weeks, exceptions)
  claim description.tells_hours(today, open, usual)

  past.rest_keeps_minutes(rest, weeks, exceptions, changed, today)
  clauses_keep_schedule(description, rest, weeks, exceptions, changed, today, open, usual)
  clauses_tell_what_began(description, rest, weeks, exceptions, changed, today, open, usual)
}

proof fn clauses_keep_schedule(
  description: Description,
  rest: past.Rest,
  weeks: Weeks,
  exceptions: [Exception],
  changed: [Exception],
  today: Int,
  open: fn(Int) -> Bool,
  usual: fn(Int, Int) -> Bool,
) {
  require stand_for(weeks, exceptions, open, usual)
  require description.tells_weeks(rest.weeks), dated.restate(description.dated, rest.changed)
  require rest.stands_for(weeks, exceptions, changed, today)
  require changes.are_all_needed(changed, weeks, exceptions)
  require rest.keeps_minutes(weeks, changed, today)
  claim every day: Int {
    if today <= day {
      every minute in 0..minutes_per_week {
        weekly.say_open(description.week_on(day), minute) == usual(day, minute)
      }
    }
  } by {
    clauses_keep_week(description, rest.weeks, day)
  }

  claim every minute: Int {
    if today <= day_of_minute(minute) { description.says_open(minute) == open(minute) }
  } by {
    clauses_keep_minute(description, rest.weeks, rest.changed, minute)
  }

  claim every start: Int {
    every end: Int {
      if today <= day_of_minute(start) and meaning.is_night(start, end, open) {
        description.tells_whole(start, end)
      }
    }
  } by {
    prove changes.has_night(weeks, exceptions, start, end)
    past.keeps_later_opening(rest, weeks, changed, today, start, end)
    clauses_keep_opening(description, rest.weeks, rest.changed, start, end)
  }

  claim every start: Int {
    every end: Int {
      if today <= day_of_minute(start) and meaning.is_long_opening(start, end, open, usual) {
        description.tells_whole(start, end)
      }
    }
  } by {
    meaning.same_minutes_same_long(
      start,
      end,
      at => changes.is_open(weeks, exceptions, at),
      (on, at) => weeks.has(on, at),
      open,
      usual,
    )
    prove changes.has_long(weeks, exceptions, start, end)
    past.keeps_later_opening(rest, weeks, changed, today, start, end)
    clauses_keep_opening(description, rest.weeks, rest.changed, start, end)
  }

  claim dated.keep_their_starts(description.dated, open)

  claim dated.are_all_needed(description.dated, open, usual) by {
    past.rest_is_needed(rest, weeks, exceptions, changed)
    clauses_are_needed(description.dated, weeks, exceptions, rest.changed, open, usual)
  }
}

proof fn clauses_tell_what_began(
  description: Description,
  rest: past.Rest,
  weeks: Weeks,
  exceptions: [Exception],
  changed: [Exception],
  today: Int,
  open: fn(Int) -> Bool,
  usual: fn(Int, Int) -> Bool,
) {
  require stand_for(weeks, exceptions, open, usual)
  require description.tells_weeks(rest.weeks), dated.restate(description.dated, rest.changed)
  require rest.stands_for(weeks, exceptions, changed, today)
  claim description.tells_what_is_under_way(today, open, usual) by {
    prove every start: Int {
      every end: Int {
        if meaning.is_under_way(start, end, today, open, usual) {
          any from: Int {
            day_of_minute(from) == day_of_minute(start) and description.tells_whole(from, end)
          }
        }
      }
    } by {
      same_opening_is_under_way(weeks, exceptions, start, end, today, open, usual)
      past.keeps_opening_under_way(rest, weeks, exceptions, changed, today, start, end)
      prove every from: Int {
        if changes.tells_span(rest.changed, rest.weeks, from, end) {
          description.tells_whole(from, end)
        }
      } by {
        clauses_keep_opening(description, rest.weeks, rest.changed, from, end)
      }
    }
  }

  claim dated.give_leftovers_from(description.dated, today, open, usual) by {
    clauses_give_leftovers(description.dated, rest, weeks, exceptions, changed, today, open, usual)
  }

  claim description.tells_cuts(today, open) by {
    prove every start: Int {
      every end: Int {
        if promises_closed_minute(rest.weeks, start, end, today, open) {
          tell_start(rest.changed, start)
        }
      }
    } by {
      past.keeps_cut(rest, weeks, exceptions, changed, today, start, end)
    }

    clauses_keep_cuts(description, rest.weeks, rest.changed, today, open)
  }
}

proof fn same_opening_is_under_way(
  weeks: Weeks,
  exceptions: [Exception],
  start: Int,
  end: Int,
  today: Int,
  open: fn(Int) -> Bool,
  usual: fn(Int, Int) -> Bool,
) {
  require stand_for(weeks, exceptions, open, usual),
    Int.min_value() <= start,
    end <= Int.max_value()
  claim past.is_under_way(weeks, exceptions, start, end, today)
    == meaning.is_under_way(start, end, today, open, usual)

  meaning.same_minutes_same_long(
    start,
    end,
    at => changes.is_open(weeks, exceptions, at),
    (on, at) => weeks.has(on, at),
    open,
    usual,
  )
}

proof fn clauses_give_leftovers(
  all: [DatedClause],
  rest: past.Rest,
  weeks: Weeks,
  exceptions: [Exception],
  changed: [Exception],
  today: Int,
  open: fn(Int) -> Bool,
  usual: fn(Int, Int) -> Bool,
) {
  require stand_for(weeks, exceptions, open, usual), dated.restate(all, rest.changed)
  require rest.stands_for(weeks, exceptions, changed, today)
  claim dated.give_leftovers_from(all, today, open, usual)

  prove every minute: Int {
    if today <= day_of_minute(minute)
        and open(minute)
        and meaning.is_leftover(minute, open, usual) {
      dated.give(all, minute) or rest.leaves_to_weeks(weeks, exceptions, today, minute)
    }
  } by {
    meaning.same_minutes_same_leftovers(
      minute,
      at => changes.is_open(weeks, exceptions, at),
      (on, at) => weeks.has(on, at),
      open,
      usual,
    )
    past.keeps_leftover(rest, weeks, exceptions, changed, today, minute)
  }

  prove every start: Int {
    every end: Int {
      if past.is_under_way(weeks, exceptions, start, end, today) {
        meaning.is_under_way(start, end, today, open, usual)
      }
    }
  } by {
    same_opening_is_under_way(weeks, exceptions, start, end, today, open, usual)
  }

  prove every day: Int {
    dated.mention(all, day) == meaning.is_replaced(rest.changed, day)
  }
}

spec fn promises_closed_minute(
  weeks: Weeks,
  start: Int,
  end: Int,
  since: Int,
  open: fn(Int) -> Bool,
) -> Bool {
  meaning.is_long_span(start, end, at => weeks.has(day_of_minute(start), at))
    and meaning.has_closed_minute(start, end, since, open)
}

spec fn tell_start(changed: [Exception], start: Int) -> Bool {
  meaning.is_replaced(changed, day_of_minute(start)) or meaning.is_given(changed, start)
}

proof fn clauses_keep_cuts(
  description: Description,
  weeks: Weeks,
  changed: [Exception],
  since: Int,
  open: fn(Int) -> Bool,
) {
  require description.tells_weeks(weeks), dated.restate(description.dated, changed)
  require every start: Int {
    every end: Int {
      if promises_closed_minute(weeks, start, end, since, open) { tell_start(changed, start) }
    }
  }

  claim description.tells_cuts(since, open)

  prove every start: Int {
    every end: Int {
      if meaning.is_long_span(
        start,
        end,
        at => weekly.say_open(description.week_on(day_of_minute(start)), at),
      ) and meaning.has_closed_minute(start, end, since, open) {
        dated.mention(description.dated, day_of_minute(start))
          or dated.give(description.dated, start)
      }
    }
  } by {
    day = day_of_minute(start)
    clauses_keep_week(description, weeks, day)
    prove every at in start - 1..end + 1 {
      weekly.say_open(description.week_on(day), at) == weeks.has(day, at)
    } by {
      weekly.every_week_is_told(description.week_on(day), weeks.week_of(day), at)
    }

    prove promises_closed_minute(weeks, start, end, since, open)
    prove tell_start(changed, start)
  }
}

// These are the clauses of these weeks and dates, in some wording.
internal spec fn Description.tells(self, weeks: Weeks, changed: [Exception]) -> Bool {
  opaque
  @tells_weeks(weeks)
    and dated.restate(@dated, changed)
    and dated.are_grouped(@dated)
    and meaning.are_in_order(changed)
    and dated.are_decided_by(@dated, changed)
    and seasonal.are_decided_by(@seasons, weeks)
}

internal proof fn same_changes_same_clauses(
  one: Description,
  other: Description,
  weeks: Weeks,
  changed: [Exception],
) {
  require one.tells(weeks, changed), other.tells(weeks, changed)
  claim seasonal.are_the_same(one.seasons, other.seasons)
  claim one.dated.size == other.dated.size and every i, clause in one.dated {
    clause.dates == other.dated[i].dates and clause.spans == other.dated[i].spans
  }

  seasonal.same_weeks_same_clauses(one.seasons, other.seasons, weeks)
}

internal proof fn clauses_are_only_left_out(
  description: Description,
  whole: Description,
  rest: past.Rest,
  weeks: Weeks,
  changed: [Exception],
  today: Int,
) {
  require description.tells(rest.weeks, rest.changed), whole.tells(weeks, changed)
  require rest.is_part_of(weeks, changed, today), rest.has_whole_ranges(changed)
  claim description.is_left_of(whole, today)

  past.dated_are_only_left_out(description.dated, whole.dated, rest, weeks, changed, today)
  seasonal.same_periods_same_ranges(
    description.seasons,
    rest.weeks.periods,
    whole.seasons,
    weeks.periods,
    Int.min_value(),
  )
  seasonal.same_periods_same_ranges(
    whole.seasons, weeks.periods, description.seasons, rest.weeks.periods, today,
  )
}

proof fn clauses_are_current(
  description: Description,
  rest: past.Rest,
  weeks: Weeks,
  intervals: [Interval],
  today: Int,
  usual: fn(Int, Int) -> Bool,
) {
  require description.tells_weeks(rest.weeks), dated.restate(description.dated, rest.changed)
  require dated.are_grouped(description.dated),
    rest.is_current(weeks, today),
    meaning.are_in_order(rest.changed)
  require meaning.is_in_calendar(today), meaning.weeks_agree((on, at) => weeks.has(on, at), usual)
  require every at in 0..minutes_per_week {
    weeks.usual.is_open(at) == is_usually_open(intervals, at)
  }

  claim description.is_current(today, at => is_usually_open(intervals, at), usual)

  prove every one in description.seasons {
    every range in one.dates {
      meaning.could_bear_on(
        today,
        meaning.day_of_date(range.last),
        [],
        at => is_usually_open(intervals, at),
        usual,
      )
    }
  } by {
    bears_on_today(weeks, intervals, today, meaning.day_of_date(range.last), [], usual)
  }

  prove every one in description.dated {
    every range in one.dates {
      meaning.could_bear_on(
        today,
        meaning.day_of_date(range.last),
        one.spans,
        at => is_usually_open(intervals, at),
        usual,
      )
    }
  } by {
    past.is_whole_range(description.dated, rest.changed, one, range)

    // So its last date ends a range, and bears on today as a season's does.
    bears_on_today(weeks, intervals, today, meaning.day_of_date(range.last), one.spans, usual)
  }
}

proof fn bears_on_today(
  weeks: Weeks,
  intervals: [Interval],
  today: Int,
  last: Int,
  spans: [Span],
  usual: fn(Int, Int) -> Bool,
) {
  require meaning.is_in_calendar(today), meaning.weeks_agree((on, at) => weeks.has(on, at), usual)
  require every at in 0..minutes_per_week {
    weeks.usual.is_open(at) == is_usually_open(intervals, at)
  }

  require meaning.could_bear_on(
    today,
    last,
    spans,
    at => weeks.usual.has(at),
    (on, at) => weeks.has(on, at),
  )
  claim meaning.could_bear_on(today, last, spans, at => is_usually_open(intervals, at), usual)

  prove every at: Int { weeks.usual.has(at) == is_usually_open(intervals, at) } by {
    prove is_usually_open(intervals, at)
      == is_usually_open(intervals, at.floor_mod(minutes_per_week))
  }
}

proof fn spans_are_in_one_piece(all: [WeeklyClause], week: Week, intervals: [Interval]) {
  require every at in 0..minutes_per_week { week.is_open(at) == is_usually_open(intervals, at) }
  require weekly.are_in_one_piece(all, week)
  claim every one in all {
    every day in one.days {
      every span in one.spans { schedule.is_in_one_piece(intervals, day, span) }
    }
  }
}

proof fn clauses_keep_week(description: Description, weeks: Weeks, day: Int) {
  require description.tells_weeks(weeks)
  claim weekly.tell(description.week_on(day), weeks.week_of(day))

  seasonal.day_has_its_week(description.seasons, weeks, day)
}

proof fn clauses_keep_minute(
  description: Description,
  weeks: Weeks,
  filled: [Exception],
  minute: Int,
) {
  require description.tells_weeks(weeks), dated.restate(description.dated, filled)
  require Int.min_value() <= minute <= Int.max_value()
  claim description.says_open(minute) == changes.is_open(weeks, filled, minute)

  prove every day in meaning.day_of_minute(minute) - 1..meaning.day_of_minute(minute) + 1 {
    weeks.belongs_to(day, minute) == meaning.is_usual_on(
      day,
      minute,
      (on, at) => weekly.say_open(description.week_on(on), at),
    ) and dated.mention(description.dated, day) == meaning.is_replaced(filled, day)
  } by {
    clauses_keep_week(description, weeks, day)
    weekly.every_week_is_told(
      description.week_on(day),
      weeks.week_of(day),
      (day - 1) * minutes_per_day,
    )
    meaning.usual_is_local(
      day,
      minute,
      (on, at) => weeks.has(on, at),
      (on, at) => weekly.say_open(description.week_on(on), at),
    )
  }
}

proof fn clauses_keep_opening(
  description: Description,
  weeks: Weeks,
  filled: [Exception],
  start: Int,
  end: Int,
) {
  require Int.min_value() <= start <= Int.max_value()
  require description.tells_weeks(weeks), dated.restate(description.dated, filled)
  require changes.tells_span(filled, weeks, start, end)
  claim description.tells_whole(start, end)

  day = meaning.day_of_minute(start)
  if not meaning.is_replaced(filled, day) {
    clauses_keep_week(description, weeks, day)
    usual_opening_is_told(description.week_on(day), weeks.week_of(day), start, end)
  }
}

proof fn usual_opening_is_told(usual: [WeeklyClause], week: Week, start: Int, end: Int) {
  spec day = meaning.day_of_minute(start)

  require every at in 0..minutes_per_week { weekly.say_open(usual, at) == week.is_open(at) }
  require weekly.are_in_one_piece(usual, week), meaning.is_stretch(start, end, at => week.has(at))
  require start % minutes_per_day != 0 or end % minutes_per_day != 0

  claim any one in usual {
    one.days.has(Weekday.all[day.floor_mod(7)]) and has_span(one.spans, day, start, end)
  }

  // No whole day has this minute, since it's at an end that isn't a midnight.
  edge = if start % minutes_per_day != 0 { start } else { end - 1 }

  prove every one in usual {
    every weekday in one.days {
      every span in one.spans {
        if schedule.has_weekly(weekday, span, edge) {
          weekday == Weekday.all[day.floor_mod(7)] and has_span([span], day, start, end)
        }
      }
    }
  } by {
    span_is_the_opening(week, weekday, span, start, end, edge)
  }
}

proof fn span_is_the_opening(
  week: Week,
  weekday: Weekday,
  span: Span,
  start: Int,
  end: Int,
  edge: Int,
) {
  spec day = meaning.day_of_minute(start)

  require week.is_in_one_piece(weekday, span), meaning.is_stretch(start, end, at => week.has(at))
  require (edge == start and start % minutes_per_day != 0)
    or (edge == end - 1 and end % minutes_per_day != 0)
  require schedule.has_weekly(weekday, span, edge)
  require every at in edge - minutes_per_week..edge + minutes_per_week {
    if schedule.has_weekly(weekday, span, at) { week.has(at) }
  }

  claim weekday == Weekday.all[day.floor_mod(7)] and has_span([span], day, start, end)

  midnight = Int(weekday) * minutes_per_day
  offset = (edge - midnight - span.start).floor_div(minutes_per_week) * minutes_per_week
  from = offset + midnight + span.start
  to = offset + midnight + span.end
  prove start <= from and to <= end
  prove not week.has(from - 1)
}

proof fn clauses_are_needed(
  all: [DatedClause],
  weeks: Weeks,
  exceptions: [Exception],
  changed: [Exception],
  open: fn(Int) -> Bool,
  usual: fn(Int, Int) -> Bool,
) {
  require stand_for(weeks, exceptions, open, usual)
  require changes.are_all_needed(changed, weeks, exceptions), dated.restate(all, changed)
  claim every one in all {
    every day: Int {
      if dated.has_day(one.dates, day) { dated.is_needed(all, one, day, open, usual) }
    }
  } by {
    clause_is_needed(all, one, day, exceptions, weeks, changed)
    prove every minute in -meaning.far()..meaning.far() {
      weeks.belongs_to(day, minute) == meaning.is_usual_on(day, minute, usual)
        and meaning.goes_without_saying(
          day,
          minute,
          at => changes.is_open(weeks, exceptions, at),
          (on, at) => weeks.has(on, at),
        ) == meaning.goes_without_saying(day, minute, open, usual)
    } by {
      meaning.same_weeks_same_usual_hours(
        day,
        minute,
        at => changes.is_open(weeks, exceptions, at),
        (on, at) => weeks.has(on, at),
        open,
        usual,
      )
    }
  }
}

proof fn clause_is_needed(
  all: [DatedClause],
  one: DatedClause,
  day: Int,
  exceptions: [Exception],
  weeks: Weeks,
  changed: [Exception],
) {
  require changes.are_all_needed(changed, weeks, exceptions), dated.restate(all, changed)
  require all.has(one), dated.has_day(one.dates, day), Int.min_value() <= day <= Int.max_value()
  claim dated.is_needed(
    all,
    one,
    day,
    at => changes.is_open(weeks, exceptions, at),
    (on, at) => weeks.has(on, at),
  )

  prove every minute: Int {
    if dated.is_in_earlier_long(all, day, minute) {
      changes.is_in_earlier_long(changed, day, minute)
    }
  }

  if changed.first_where(each => meaning.day_of_date(each.date) == day and each.spans == one.spans)
      is some(change) {
    time.epoch_day_round_trip(change.date)
    prove changes.gives_other_hours(
      change,
      changed,
      weeks,
      at => changes.is_open(weeks, exceptions, at),
    )
      or not meaning.keeps_usual_hours(
        day,
        at => changes.is_open(weeks, exceptions, at),
        (on, at) => weeks.has(on, at),
      )
      or (meaning.are_spans_of(one.spans, day, at => weeks.has(day, at))
        and dated.has_day(one.dates, day - 1)
        and dated.has_day(one.dates, day + 1))
  }
}
