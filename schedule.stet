// What a caller passes in: spans of time, on days of the week or on dates.
import time

pub const minutes_per_day = 24 * 60
pub const minutes_per_week = 7 * minutes_per_day

// The years 0 to 9999, which are all that a time.Date can name.
const days_in_calendar = 3_652_425

pub type Weekday = monday | tuesday | wednesday | thursday | friday | saturday | sunday

pub type MinuteOfDay = Int where 0 <= it < minutes_per_day
pub type EndMinute = Int where 0 < it <= days_in_calendar * minutes_per_day

// The minutes from `start` up to, but not including, `end`. Both count from the midnight that
// begins the span's first day, so 22:00 to 02:00 is 1320 to 1560.
pub data Span { start: MinuteOfDay, end: EndMinute } where start < end

pub const whole_day = Span { start: 0, end: minutes_per_day }

// The spans are in order, with a gap between any two. So equal hours are equal lists.
pub spec fn are_joined(spans: [Span]) -> Bool {
  every j in 0..spans.size {
    every i in 0..j { spans[i].end < spans[j].start }
  }
}

// A span that comes round every week.
pub data Interval { day: Weekday, span: Span }

// True if a span that starts on this day each week has this minute, counted from Monday 00:00.
pub spec fn has_weekly(day: Weekday, span: Span, minute: Int) -> Bool {
  start = Int(day) * minutes_per_day + span.start
  (minute - start).floor_mod(minutes_per_week) < span.end - span.start
}

pub spec fn is_usually_open(intervals: [Interval], minute: Int) -> Bool {
  any interval in intervals { has_weekly(interval.day, interval.span, minute) }
}

// Nothing is open just before the span or just after it, so it isn't part of a night that was cut.
// Whole days are let off, and so can only touch each other.
pub spec fn is_in_one_piece(intervals: [Interval], day: Weekday, span: Span) -> Bool {
  midnight = Int(day) * minutes_per_day
  span == whole_day
    or not (is_usually_open(intervals, midnight + span.start - 1)
      or is_usually_open(intervals, midnight + span.end))
}

// A date whose usual hours are replaced by `spans`. With no spans, it's closed.
pub data Exception { date: time.Date, spans: List<Span> = [] }

// The dates from `first` to `last`, including both, have these intervals in place of the usual
// ones. With no intervals, each of those dates is closed, as if by an exception.
pub data Season { first: time.Date, last: time.Date, intervals: List<Interval> = [] }

pub data BadSpan { given: Text }

BadSpan is Shown {
  fn text(self) -> Text {
    "\"{@given}\" isn't a span such as 09:00-17:00, 22:00-02:00, 00:00-24:00 or 08:00-08:00+1"
  }
}

// Returns none unless the span starts within its first day and ends after it starts.
pub fn Span.of(start: Int, end: Int) -> Span? {
  if start >= end { return none }
  Span { start: try MinuteOfDay.of(start), end: try EndMinute.of(end) }
}

// Reads "09:00-17:00". An end that's earlier than the start is on the next day, and "18:00-06:00+3"
// ends three days later. "08:00-08:00" is refused, since it could mean no time or a whole day.
pub fn Span.parse(text: Str) -> Span fails BadSpan {
  read_span(text) else fail BadSpan { given: text }
}

fn read_span(text: Str) -> Span? {
  (times, later) = text.cut('+')
  (from, to) = times.cut('-')
  start = try read_time(from)
  end = try read_time(try to)
  days_later = if later is some(digits) { try read_days(digits) } else { Int(end < start) }
  Span.of(start, end + days_later * minutes_per_day)
}

// Reads a count from 0 to 999. Four digits or a leading zero, as in "+1000" or "+01", are more
// likely a time zone's offset.
fn read_days(digits: Str) -> u32? {
  if digits.size > 3 or (digits.size > 1 and digits.starts_with("0")) { return none }
  read_number(digits)
}

// Reads a time from 0:00 to 24:00, as minutes since midnight.
fn read_time(text: Str) -> Int? {
  (hour, rest) = text.cut(':')
  minute = try rest
  if hour.size > 2 or minute.size != 2 { return none }
  hours = try read_number(hour)
  minutes = try read_number(minute)
  total = hours * 60 + minutes
  if minutes < 60 and total <= minutes_per_day { total } else { none }
}

fn read_number(digits: Str) -> u32? { u32.of(try digits.to_u64()) }
