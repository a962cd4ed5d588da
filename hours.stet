// Describes weekly hours and dated exceptions in a short phrase, such as
// "every day except Wednesday 18:00–02:00; 24–26 December 2027 closed".

pub module

part proofs/hours

import ./changes
import ./dated
import ./meaning { has_span }
import ./schedule { is_usually_open, minutes_per_day, minutes_per_week }
import ./template
import ./week { Week }
import ./weekly
import ./wording

pub type Weekday = schedule.Weekday
pub type MinuteOfDay = schedule.MinuteOfDay
pub type EndMinute = schedule.EndMinute
pub type Span = schedule.Span
pub type BadSpan = schedule.BadSpan
pub type Interval = schedule.Interval
pub type Exception = schedule.Exception

pub type Wording = wording.Wording
pub type HourStyle = wording.HourStyle
pub type BadWording = wording.BadWording
pub type Flaw = template.Flaw

pub type WeeklyClause = weekly.WeeklyClause
pub type Phrasing = weekly.Phrasing
pub type DatedClause = dated.DatedClause
pub type DateRange = dated.DateRange
pub type OutsideCalendar = changes.OutsideCalendar

// The clauses read as the input does: a dated clause replaces the usual hours of its dates. `text`
// joins their texts, and is the wording's `closed` if there are none.
pub data Description { text: Text, weekly: List<WeeklyClause>, dated: List<DatedClause> }

// True if the caller's schedule has this minute, counted as meaning.stet says.
spec fn is_open(intervals: [Interval], exceptions: [Exception], minute: Int) -> Bool {
  meaning.is_open(exceptions, minute, at => is_usually_open(intervals, at))
}

// True if the clauses alone say that this minute is open.
spec fn Description.says_open(self, minute: Int) -> Bool {
  dated.say_open(@dated, minute, at => weekly.say_open(@weekly, at))
}

// True if one span runs from just `start` to just `end`, under the day that it starts on. That's in
// its date's clause if there is one, and otherwise in its weekday's.
spec fn Description.tells_whole(self, start: Int, end: Int) -> Bool {
  day = meaning.day_of_minute(start)
  if dated.mention(@dated, day) {
    any one in @dated {
      dated.has_day(one.dates, day) and has_span(one.spans, day, start, end)
    }
  } else {
    any one in @weekly {
      one.days.has(Weekday.all[day.floor_mod(7)]) and has_span(one.spans, day, start, end)
    }
  }
}

// Describes a schedule. Its intervals and exceptions can be in any order, and may touch, overlap or
// repeat.
pub fn describe(
  intervals: [Interval],
  exceptions: [Exception] = [],
  words: Wording = Wording {},
) -> Description fails BadWording | OutsideCalendar {
  // The weekly clauses have exactly the minutes of the weekly intervals.
  claim if succeeds {
    every minute in 0..minutes_per_week {
      weekly.say_open(result.weekly, minute) == is_usually_open(intervals, minute)
    }
  }

  // All the clauses together have exactly the minutes of the schedule, on every date.
  claim if succeeds {
    every minute: Int {
      result.says_open(minute) == is_open(intervals, exceptions, minute)
    }
  }

  // Every night, on every date, is told in one piece under the day that it starts on.
  claim if succeeds {
    every start: Int {
      every end: Int {
        if meaning.is_night(start, end, at => is_open(intervals, exceptions, at)) {
          result.tells_whole(start, end)
        }
      }
    }
  }

  // A dated span of over 24 hours starts when the place opens, or else after a whole open day.
  claim if succeeds {
    dated.keep_their_starts(result.dated, at => is_open(intervals, exceptions, at))
  }

  // Each weekly span is in one piece, under the day that it starts on.
  claim if succeeds {
    every clause in result.weekly {
      every day in clause.days {
        every span in clause.spans { schedule.is_in_one_piece(intervals, day, span) }
      }
    }
  }

  // Days with equal hours are told together, and no day is told twice.
  claim if succeeds {
    weekly.are_grouped(result.weekly) and dated.are_grouped(result.dated)
  }

  wording.check(words)
  week = Week.new(intervals)
  prove every minute in Int.min_value() - 1..Int.max_value() + 1 {
    changes.is_open(week, exceptions, minute) == is_open(intervals, exceptions, minute)
  } by {
    week_stands_for_intervals(week, intervals, exceptions, minute)
  }

  describe_week(week, exceptions, words)
}

// This is given a Week and not the intervals, so how those were written can't affect the words.
fn describe_week(week: Week, exceptions: [Exception], words: Wording) -> Description {
  claim if succeeds {
    every minute in 0..minutes_per_week {
      weekly.say_open(result.weekly, minute) == week.is_open(minute)
    }
  }

  claim if succeeds { weekly.are_in_one_piece(result.weekly, week) }
  claim if succeeds {
    weekly.are_grouped(result.weekly) and dated.are_grouped(result.dated)
  }

  claim if succeeds {
    every minute: Int {
      result.says_open(minute) == changes.is_open(week, exceptions, minute)
    }
  }

  claim if succeeds {
    every start: Int {
      every end: Int {
        if changes.has_night(week, exceptions, start, end) { result.tells_whole(start, end) }
      }
    }
  }

  claim if succeeds {
    dated.keep_their_starts(result.dated, at => changes.is_open(week, exceptions, at))
  }

  usual = weekly.clauses(week, words)
  found = changes.find(week, exceptions)
  filled = changes.fill_gaps(week, found)
  prove changes.keep_their_starts(filled, week, exceptions)
  unusual = dated.clauses(filled, words)
  prove every minute: Int {
    dated.say_open(unusual, minute, at => weekly.say_open(usual, at))
      == changes.is_open(week, found, minute)
  } by {
    changes.filling_keeps_minute(filled, week, found, minute)
    clauses_keep_minute(usual, unusual, week, filled, minute)
  }

  texts = usual.map(clause => clause.text) + unusual.map(clause => clause.text)
  text = if texts.is_empty() { words.closed } else { texts.join(words.clause_separator) }
  description = Description { text, weekly: usual, dated: unusual }
  prove every start: Int {
    every end: Int {
      if changes.has_night(week, exceptions, start, end) { description.tells_whole(start, end) }
    }
  } by {
    changes.filling_keeps_night(filled, week, found, start, end)
    clauses_keep_night(description, week, filled, start, end)
  }

  description
}
