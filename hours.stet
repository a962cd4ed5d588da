// Describes weekly hours and dated exceptions in a short phrase, such as
// "every day except Wednesday 18:00–02:00; 24–26 December 2027 closed".

pub module

import ./schedule

pub type EndMinute = schedule.EndMinute

pub type MinuteOfDay = schedule.MinuteOfDay

pub type Weekday = schedule.Weekday
pub type Span = schedule.Span
pub type BadSpan = schedule.BadSpan
pub type Interval = schedule.Interval
pub type Exception = schedule.Exception
