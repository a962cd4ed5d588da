// Describes weekly hours and dated exceptions in a short phrase, such as
// "every day except Wednesday 18:00–02:00; 24–26 December 2027 closed".

pub module

import ./schedule
import ./template
import ./week { Week }
import ./weekly
import ./wording

pub type Weekday = schedule.Weekday
pub type MinuteOfDay = schedule.MinuteOfDay
pub type EndMinute = schedule.EndMinute
pub type Span = schedule.Span
pub type BadSpan = schedule.BadSpan
pub type Interval = schedule.Interval
pub type Exception = schedule.Exception

pub type Wording = wording.Wording
pub type HourStyle = wording.HourStyle
pub type BadWording = wording.BadWording
pub type Flaw = template.Flaw

pub type WeeklyClause = weekly.WeeklyClause
pub type Phrasing = weekly.Phrasing

// `text` joins the texts of the clauses. If there are none, it's the wording's `closed`.
pub data Description { text: Text, weekly: List<WeeklyClause> }

// Describes a schedule. Its intervals can be in any order, and may touch, overlap or repeat.
pub fn describe(intervals: [Interval], words: Wording = Wording {}) -> Description
    fails wording.BadWording {
  wording.check(words)
  usual = weekly.clauses(Week.new(intervals), words)
  texts = usual.map(clause => clause.text)
  text = if texts.is_empty() { words.closed } else { texts.join(words.clause_separator) }
  Description { text, weekly: usual }
}
