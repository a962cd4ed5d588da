// What a description promises its reader, in the terms that the claims in hours.stet and
// proved.stet use. These look only at its clauses, and call none of the code that made them.
part of hours

// The weekly clauses that a reader goes by on this day.
internal spec fn Description.week_on(self, day: Int) -> [WeeklyClause] {
  season = @seasons.first_where(one => dated.has_day(one.dates, day)) else return @weekly
  season.weekly
}

// True if the clauses alone say that this minute is open.
internal spec fn Description.says_open(self, minute: Int) -> Bool {
  dated.say_open(@dated, minute, (on, at) => weekly.say_open(@week_on(on), at))
}

// True if one span runs from just `start` to just `end`, under the day that it starts on. That's in
// its date's clause if there is one, and otherwise in its weekday's, in that date's week.
spec fn Description.tells_whole(self, start: Int, end: Int) -> Bool {
  day = meaning.day_of_minute(start)
  if dated.mention(@dated, day) {
    any one in @dated {
      dated.has_day(one.dates, day) and has_span(one.spans, day, start, end)
    }
  } else {
    any one in @week_on(day) {
      one.days.has(Weekday.all[day.floor_mod(7)]) and has_span(one.spans, day, start, end)
    }
  }
}

// A description speaks for every day, unless it's given today's date.
spec fn speaks_for(day: Int, today: time.Date?) -> Bool {
  if today is some(date) { meaning.day_of_date(date) <= day } else { true }
}

// Each opening that's under way is one span under the day that it started on, up to its end. That
// may be a weekly span that starts at another time, since those minutes are past.
spec fn Description.tells_what_is_under_way(
  self,
  today: Int,
  open: fn(Int) -> Bool,
  usual: fn(Int, Int) -> Bool,
) -> Bool {
  opaque
  every start: Int {
    every end: Int {
      if meaning.is_under_way(start, end, today, open, usual) {
        any from: Int {
          day_of_minute(from) == day_of_minute(start) and @tells_whole(from, end)
        }
      }
    }
  }
}

// If a long weekly span has a closed minute, from this day on, then a dated clause has its first
// date, or has its start in an earlier date's span.
spec fn Description.tells_cuts(self, since: Int, open: fn(Int) -> Bool) -> Bool {
  opaque
  every start: Int {
    every end: Int {
      day = day_of_minute(start)
      if meaning.is_long_span(start, end, at => weekly.say_open(@week_on(day), at))
          and meaning.has_closed_minute(start, end, since, open) {
        dated.mention(@dated, day) or dated.give(@dated, start)
      }
    }
  }
}

// It has some of the whole description's ranges, each with the same ends and hours. Those include
// every range that didn't end before today.
internal spec fn Description.is_left_of(self, whole: Description, today: Int) -> Bool {
  opaque
  @has_ranges_of(whole, today) and whole.has_ranges_of(self, Int.min_value())
}

spec fn Description.has_ranges_of(self, other: Description, from: Int) -> Bool {
  (every one in other.seasons {
    every range in one.dates {
      if from <= meaning.day_of_date(range.last) {
        seasonal.tell_range(@seasons, range, one.weekly)
      }
    }
  })
    and every one in other.dated {
      every range in one.dates {
        if from <= meaning.day_of_date(range.last) { dated.tell_range(@dated, range, one.spans) }
      }
    }
}

// Each range that has ended could bear on today.
spec fn Description.is_current(
  self,
  today: Int,
  usual_week: fn(Int) -> Bool,
  usual: fn(Int, Int) -> Bool,
) -> Bool {
  (every one in @seasons {
    every range in one.dates {
      meaning.could_bear_on(today, meaning.day_of_date(range.last), [], usual_week, usual)
    }
  })
    and every one in @dated {
      every range in one.dates {
        meaning.could_bear_on(today, meaning.day_of_date(range.last), one.spans, usual_week, usual)
      }
    }
}
