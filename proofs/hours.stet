// Lemmas that carry the claims about a Week and its changed dates to the clauses.
part of hours

proof fn clauses_keep_schedule(
  description: Description,
  intervals: [Interval],
  exceptions: [Exception],
  weeks: Weeks,
  changed: [Exception],
) {
  require every at in 0..minutes_per_week {
    weeks.usual.is_open(at) == is_usually_open(intervals, at)
  }

  require every at in 0..minutes_per_week {
    weekly.say_open(description.weekly, at) == weeks.usual.is_open(at)
  }

  require weekly.are_in_one_piece(description.weekly, weeks.usual)
  require changes.are_faithful(changed, weeks, exceptions),
    dated.restate(description.dated, changed)
  claim every minute: Int {
    description.says_open(minute) == is_scheduled(intervals, [], exceptions, minute)
  } by {
    clauses_keep_minute(description.weekly, description.dated, weeks, changed, minute)
  }

  claim every start: Int {
    every end: Int {
      if meaning.is_night(start, end, at => is_scheduled(intervals, [], exceptions, at)) {
        description.tells_whole(start, end)
      }
    }
  } by {
    clauses_keep_opening(description, weeks, changed, start, end)
  }

  claim every start: Int {
    every end: Int {
      if meaning.is_long(
        start,
        end,
        at => is_scheduled(intervals, [], exceptions, at),
        (_, at) => is_usually_open(intervals, at),
      ) {
        description.tells_whole(start, end)
      }
    }
  } by {
    prove every at in start - minutes_per_day..end + minutes_per_day {
      weeks.usual.has(at) == is_usually_open(intervals, at)
    }

    prove changes.has_long(weeks, exceptions, start, end)
    clauses_keep_opening(description, weeks, changed, start, end)
  }

  claim dated.keep_their_starts(
    description.dated,
    at => is_scheduled(intervals, [], exceptions, at),
  )

  prove dated.keep_their_starts(description.dated, at => changes.is_open(weeks, exceptions, at))
  prove every minute in Int.min_value() - 1..Int.max_value() + 1 {
    changes.is_open(weeks, exceptions, minute) == is_scheduled(intervals, [], exceptions, minute)
  } by {
    changes.week_stands_for_intervals(weeks, intervals, exceptions, minute)
  }
}

proof fn clauses_keep_minute(
  usual: [WeeklyClause],
  unusual: [DatedClause],
  weeks: Weeks,
  filled: [Exception],
  minute: Int,
) {
  require every at in 0..minutes_per_week { weekly.say_open(usual, at) == weeks.usual.is_open(at) }
  require dated.restate(unusual, filled)
  claim dated.say_open(unusual, minute, (_, at) => weekly.say_open(usual, at))
    == changes.is_open(weeks, filled, minute)

  meaning.owner_is_local(minute, at => weeks.usual.has(at), at => weekly.say_open(usual, at))
  day = meaning.owner(minute, at => weeks.usual.has(at))
  prove dated.mention(unusual, day) == meaning.is_replaced(filled, day)
}

proof fn clauses_keep_opening(
  description: Description,
  weeks: Weeks,
  filled: [Exception],
  start: Int,
  end: Int,
) {
  require Int.min_value() <= start <= Int.max_value()
  require every at in 0..minutes_per_week {
    weekly.say_open(description.weekly, at) == weeks.usual.is_open(at)
  }

  require weekly.are_in_one_piece(description.weekly, weeks.usual)
  require dated.restate(description.dated, filled), changes.tells_long(filled, weeks, start, end)
  require start % minutes_per_day != 0 or end % minutes_per_day != 0
  claim description.tells_whole(start, end)

  day = meaning.day_of_minute(start)
  if not meaning.is_replaced(filled, day) {
    usual_opening_is_told(description.weekly, weeks.usual, start, end)
  }
}

proof fn usual_opening_is_told(usual: [WeeklyClause], week: Week, start: Int, end: Int) {
  spec day = meaning.day_of_minute(start)

  require every at in 0..minutes_per_week { weekly.say_open(usual, at) == week.is_open(at) }
  require weekly.are_in_one_piece(usual, week), meaning.is_stretch(start, end, at => week.has(at))
  require start % minutes_per_day != 0 or end % minutes_per_day != 0

  claim any one in usual {
    one.days.has(Weekday.all[day.floor_mod(7)]) and has_span(one.spans, day, start, end)
  }

  // No whole day has this minute, since it's at an end that isn't a midnight.
  edge = if start % minutes_per_day != 0 { start } else { end - 1 }

  prove every one in usual {
    every weekday in one.days {
      every span in one.spans {
        if schedule.has_weekly(weekday, span, edge) {
          weekday == Weekday.all[day.floor_mod(7)] and has_span([span], day, start, end)
        }
      }
    }
  } by {
    span_is_the_opening(week, weekday, span, start, end, edge)
  }
}

proof fn span_is_the_opening(
  week: Week,
  weekday: Weekday,
  span: Span,
  start: Int,
  end: Int,
  edge: Int,
) {
  spec day = meaning.day_of_minute(start)

  require week.is_in_one_piece(weekday, span), meaning.is_stretch(start, end, at => week.has(at))
  require (edge == start and start % minutes_per_day != 0)
    or (edge == end - 1 and end % minutes_per_day != 0)
  require schedule.has_weekly(weekday, span, edge)
  require every at in edge - minutes_per_week..edge + minutes_per_week {
    if schedule.has_weekly(weekday, span, at) { week.has(at) }
  }

  claim weekday == Weekday.all[day.floor_mod(7)] and has_span([span], day, start, end)

  midnight = Int(weekday) * minutes_per_day
  offset = (edge - midnight - span.start).floor_div(minutes_per_week) * minutes_per_week
  from = offset + midnight + span.start
  to = offset + midnight + span.end
  prove start <= from and to <= end
  prove not week.has(from - 1)
}

proof fn clauses_are_needed(
  all: [DatedClause],
  intervals: [Interval],
  exceptions: [Exception],
  weeks: Weeks,
  changed: [Exception],
) {
  require every at in 0..minutes_per_week {
    weeks.usual.is_open(at) == is_usually_open(intervals, at)
  }

  require changes.are_all_needed(changed, weeks, exceptions), dated.restate(all, changed)
  claim every one in all {
    every day: Int {
      if dated.has_day(one.dates, day) {
        dated.is_needed(
          all,
          one,
          day,
          at => is_scheduled(intervals, [], exceptions, at),
          (_, at) => is_usually_open(intervals, at),
        )
      }
    }
  } by {
    clause_is_needed(all, one, day, exceptions, weeks, changed)
    prove every minute in day * minutes_per_day..(day + 2) * minutes_per_day {
      changes.is_open(weeks, exceptions, minute) == is_scheduled(intervals, [], exceptions, minute)
        and weeks.belongs_to(day, minute)
          == meaning.belongs_to(day, minute, at => is_usually_open(intervals, at))
    } by {
      meaning.belonging_is_local(
        day,
        minute,
        at => weeks.usual.has(at),
        at => is_usually_open(intervals, at),
      )
    }
  }
}

proof fn clause_is_needed(
  all: [DatedClause],
  one: DatedClause,
  day: Int,
  exceptions: [Exception],
  weeks: Weeks,
  changed: [Exception],
) {
  require changes.are_all_needed(changed, weeks, exceptions), dated.restate(all, changed)
  require all.has(one), dated.has_day(one.dates, day), Int.min_value() <= day <= Int.max_value()
  claim dated.is_needed(
    all,
    one,
    day,
    at => changes.is_open(weeks, exceptions, at),
    (_, at) => weeks.usual.has(at),
  )

  prove every minute: Int {
    if dated.is_in_earlier_long(all, day, minute) {
      changes.is_in_earlier_long(changed, day, minute)
    }
  }

  if changed.first_where(each => meaning.day_of_date(each.date) == day and each.spans == one.spans)
      is some(change) {
    time.epoch_day_round_trip(change.date)
  }
}
