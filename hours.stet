// Describes weekly hours and dated exceptions in a short phrase, such as
// "every day except Wednesday 18:00–02:00; 24–26 December 2027 closed".

pub module

import ./changes
import ./dated
import ./schedule
import ./template
import ./week { Week }
import ./weekly
import ./wording

pub type Weekday = schedule.Weekday
pub type MinuteOfDay = schedule.MinuteOfDay
pub type EndMinute = schedule.EndMinute
pub type Span = schedule.Span
pub type BadSpan = schedule.BadSpan
pub type Interval = schedule.Interval
pub type Exception = schedule.Exception

pub type Wording = wording.Wording
pub type HourStyle = wording.HourStyle
pub type BadWording = wording.BadWording
pub type Flaw = template.Flaw

pub type WeeklyClause = weekly.WeeklyClause
pub type Phrasing = weekly.Phrasing
pub type DatedClause = dated.DatedClause
pub type DateRange = dated.DateRange
pub type OutsideCalendar = changes.OutsideCalendar

// The clauses read as the input does: a dated clause replaces the usual hours of its dates. `text`
// joins their texts, and is the wording's `closed` if there are none.
pub data Description { text: Text, weekly: List<WeeklyClause>, dated: List<DatedClause> }

// Describes a schedule. Its intervals and exceptions can be in any order, and may touch, overlap or
// repeat.
pub fn describe(
  intervals: [Interval],
  exceptions: [Exception] = [],
  words: Wording = Wording {},
) -> Description fails BadWording | OutsideCalendar {
  // The weekly clauses have exactly the minutes of the weekly intervals.
  claim if succeeds {
    every minute in 0..schedule.minutes_per_week {
      weekly.say_open(result.weekly, minute) == schedule.is_usually_open(intervals, minute)
    }
  }

  // Each weekly span is in one piece, under the day that it starts on.
  claim if succeeds {
    every clause in result.weekly {
      every day in clause.days {
        every span in clause.spans { schedule.is_in_one_piece(intervals, day, span) }
      }
    }
  }

  // Days with equal hours are told together, and no day is told twice.
  claim if succeeds { weekly.are_grouped(result.weekly) }

  wording.check(words)
  describe_week(Week.new(intervals), exceptions, words)
}

// This is given a Week and not the intervals, so how those were written can't affect the words.
fn describe_week(week: Week, exceptions: [Exception], words: Wording) -> Description {
  claim if succeeds {
    every minute in 0..schedule.minutes_per_week {
      weekly.say_open(result.weekly, minute) == week.is_open(minute)
    }
  }

  claim if succeeds {
    every clause in result.weekly {
      every day in clause.days {
        every span in clause.spans { week.is_in_one_piece(day, span) }
      }
    }
  }

  claim if succeeds { weekly.are_grouped(result.weekly) }

  usual = weekly.clauses(week, words)
  unusual = dated.clauses(changes.fill_gaps(week, changes.find(week, exceptions)), words)
  texts = usual.map(clause => clause.text) + unusual.map(clause => clause.text)
  text = if texts.is_empty() { words.closed } else { texts.join(words.clause_separator) }
  Description { text, weekly: usual, dated: unusual }
}
