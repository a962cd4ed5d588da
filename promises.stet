// What a description promises its reader, in the terms that the claims in hours.stet and
// proved.stet use. These look only at its clauses, and call none of the code that made them.
part of hours

// The weekly clauses have exactly the minutes of the weekly intervals. Each of their spans is in
// one piece, under the day that it starts on.
spec fn Description.tells_usual_week(self, intervals: [Interval]) -> Bool {
  (every minute in 0..minutes_per_week {
    weekly.say_open(@weekly, minute) == is_usually_open(intervals, minute)
  })
    and every clause in @weekly {
      every day in clause.days {
        every span in clause.spans { schedule.is_in_one_piece(intervals, day, span) }
      }
    }
}

// It tells the caller's schedule, from today on if there's a today.
spec fn Description.tells_schedule(
  self,
  intervals: [Interval],
  seasons: [Season],
  exceptions: [Exception],
  today: time.Date?,
) -> Bool {
  @tells_hours(
    meaning.first_day(today),
    at => is_scheduled(intervals, seasons, exceptions, at),
    (on, at) => week_has(intervals, seasons, on, at),
  )
}

// All that's promised of the days from `since` on, if they have these open and usual minutes.
spec fn Description.tells_hours(
  self,
  since: Int,
  open: fn(Int) -> Bool,
  usual: fn(Int, Int) -> Bool,
) -> Bool {
  @tells_each_week(since, usual)
    and @has_just_the_minutes(since, open)
    and @tells_nights(since, open)
    and @tells_long_openings(since, open, usual)
    and @tells_what_is_under_way(since, open, usual)
    and @tells_cuts(since, open)
    and dated.give_leftovers_from(@dated, since, open, usual)
    and dated.keep_their_starts(@dated, open)
    and dated.are_all_needed(@dated, open, usual)
}

// Each date is told its own week, which is its season's if it has one.
spec fn Description.tells_each_week(self, since: Int, usual: fn(Int, Int) -> Bool) -> Bool {
  every day: Int {
    if since <= day {
      every minute in 0..minutes_per_week {
        weekly.say_open(@week_on(day), minute) == usual(day, minute)
      }
    }
  }
}

// All the clauses together have exactly the open minutes.
spec fn Description.has_just_the_minutes(self, since: Int, open: fn(Int) -> Bool) -> Bool {
  every minute: Int {
    if since <= day_of_minute(minute) { @says_open(minute) == open(minute) }
  }
}

// Every night is told in one piece, under the day that it starts on.
spec fn Description.tells_nights(self, since: Int, open: fn(Int) -> Bool) -> Bool {
  every start: Int {
    every end: Int {
      if since <= day_of_minute(start) and meaning.is_night(start, end, open) {
        @tells_whole(start, end)
      }
    }
  }
}

// So is every longer opening, apart from those that are told a day at a time.
spec fn Description.tells_long_openings(
  self,
  since: Int,
  open: fn(Int) -> Bool,
  usual: fn(Int, Int) -> Bool,
) -> Bool {
  every start: Int {
    every end: Int {
      if since <= day_of_minute(start) and meaning.is_long_opening(start, end, open, usual) {
        @tells_whole(start, end)
      }
    }
  }
}

// Each opening that's under way is one span under the day that it started on, up to its end. That
// may be a weekly span that starts at another time, since those minutes are past.
spec fn Description.tells_what_is_under_way(
  self,
  today: Int,
  open: fn(Int) -> Bool,
  usual: fn(Int, Int) -> Bool,
) -> Bool {
  opaque
  every start: Int {
    every end: Int {
      if meaning.is_under_way(start, end, today, open, usual) {
        any from: Int {
          day_of_minute(from) == day_of_minute(start) and @tells_whole(from, end)
        }
      }
    }
  }
}

// If a long weekly span has a closed minute, from this day on, then a dated clause has its first
// date, or has its start in an earlier date's span.
spec fn Description.tells_cuts(self, since: Int, open: fn(Int) -> Bool) -> Bool {
  opaque
  every start: Int {
    every end: Int {
      day = day_of_minute(start)
      if meaning.is_long_span(start, end, at => weekly.say_open(@week_on(day), at))
          and meaning.has_closed_minute(start, end, since, open) {
        dated.mention(@dated, day) or dated.give(@dated, start)
      }
    }
  }
}

// Days with equal hours are told together, and so are seasons with the same minutes. No day is told
// twice, and no season is told that has the usual week.
spec fn Description.groups_equal_hours(self) -> Bool {
  weekly.are_grouped(@weekly)
    and dated.are_grouped(@dated)
    and seasonal.are_grouped(@seasons)
    and every season in @seasons { seasonal.differ(season.weekly, @weekly) }
}

spec fn Description.leaves_out_the_past(
  self,
  intervals: [Interval],
  seasons: [Season],
  today: time.Date,
) -> Bool {
  @is_current(
    meaning.day_of_date(today),
    at => is_usually_open(intervals, at),
    (on, at) => week_has(intervals, seasons, on, at),
  )
}

// Each range that has ended could bear on today.
spec fn Description.is_current(
  self,
  today: Int,
  usual_week: fn(Int) -> Bool,
  usual: fn(Int, Int) -> Bool,
) -> Bool {
  (every one in @seasons {
    every range in one.dates {
      meaning.could_bear_on(today, meaning.day_of_date(range.last), [], usual_week, usual)
    }
  })
    and every one in @dated {
      every range in one.dates {
        meaning.could_bear_on(today, meaning.day_of_date(range.last), one.spans, usual_week, usual)
      }
    }
}

// It has some of the whole description's ranges, each with the same ends and hours. Those include
// every range that didn't end before today.
internal spec fn Description.is_left_of(self, whole: Description, today: Int) -> Bool {
  opaque
  @has_ranges_of(whole, today) and whole.has_ranges_of(self, Int.min_value())
}

spec fn Description.has_ranges_of(self, other: Description, from: Int) -> Bool {
  (every one in other.seasons {
    every range in one.dates {
      if from <= meaning.day_of_date(range.last) {
        seasonal.tell_range(@seasons, range, one.weekly)
      }
    }
  })
    and every one in other.dated {
      every range in one.dates {
        if from <= meaning.day_of_date(range.last) { dated.tell_range(@dated, range, one.spans) }
      }
    }
}

// No description can keep these promises, since it would have to tell of a day that has no date.
spec fn has_day_outside_calendar(
  intervals: [Interval],
  seasons: [Season],
  exceptions: [Exception],
) -> Bool {
  meaning.lacks_a_date(
    at => is_scheduled(intervals, seasons, exceptions, at),
    (on, at) => week_has(intervals, seasons, on, at),
  )
}

// The weekly clauses that a reader goes by on this day.
internal spec fn Description.week_on(self, day: Int) -> [WeeklyClause] {
  season = @seasons.first_where(one => dated.has_day(one.dates, day)) else return @weekly
  season.weekly
}

// True if the clauses alone say that this minute is open.
internal spec fn Description.says_open(self, minute: Int) -> Bool {
  dated.say_open(@dated, minute, (on, at) => weekly.say_open(@week_on(on), at))
}

// True if one span runs from just `start` to just `end`, under the day that it starts on. That's in
// its date's clause if there is one, and otherwise in its weekday's, in that date's week.
spec fn Description.tells_whole(self, start: Int, end: Int) -> Bool {
  day = meaning.day_of_minute(start)
  if dated.mention(@dated, day) {
    any one in @dated {
      dated.has_day(one.dates, day) and has_span(one.spans, day, start, end)
    }
  } else {
    any one in @week_on(day) {
      one.days.has(Weekday.all[day.floor_mod(7)]) and has_span(one.spans, day, start, end)
    }
  }
}
