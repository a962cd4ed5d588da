// What a schedule with exceptions means, in the terms that the claims use. It's written from
// README.md and NOTES.md, and calls none of the code that it judges.
//
// The package has four words for minutes in a row:
// - A run is any numbers in a row, minutes or days. It doesn't say whether they're open.
// - A stretch is a run of open minutes with a closed one at each end, in any set of hours.
// - An opening is a stretch of the whole schedule, with its seasons and exceptions applied. The
//   place really opens at its start, and next closes at its end.
// - A span is what a caller gives or a clause tells under one day. A week's spans are its
//   stretches, apart from those that are told as whole days. An exception or a season's edge can
//   cut one or add to it, so a span needn't be an opening.
//
// A span or an opening is long if it's over 24 hours and is told in one piece.
//
// Days and minutes are counted from Monday, December 29, 1969. A parameter such as `open` says
// whether each minute is open. `usual(day, minute)` says that of the week that a day goes by, as if
// every day did.
part proofs/meaning

import time
import ./schedule {
  Exception, Interval, Season, Span, are_joined, is_usually_open, minutes_per_day, minutes_per_week,
}

pub spec fn day_of_date(date: time.Date) -> Int { time.epoch_day(date) + 3 }
pub spec fn day_of_minute(minute: Int) -> Int { minute.floor_div(minutes_per_day) }

// The first day that a description speaks for. Without today's date, that's before every minute, so
// nothing is past and no opening is under way.
pub spec fn first_day(today: time.Date?) -> Int {
  if today is some(date) { day_of_date(date) } else { Int.min_value() }
}

// True if one of these spans, which start on this day, has this minute.
pub spec fn spans_have(spans: [Span], day: Int, minute: Int) -> Bool {
  any span in spans { span.start <= minute - day * minutes_per_day < span.end }
}

// The same, for just the spans of over 24 hours.
pub spec fn long_spans_have(spans: [Span], day: Int, minute: Int) -> Bool {
  any span in spans {
    span.end - span.start > minutes_per_day
      and span.start <= minute - day * minutes_per_day < span.end
  }
}

// True if one of these spans, which start on this day, runs from just `start` to just `end`.
pub spec fn has_span(spans: [Span], day: Int, start: Int, end: Int) -> Bool {
  any span in spans {
    day * minutes_per_day + span.start == start and day * minutes_per_day + span.end == end
  }
}

// It opens at `start`, and next closes at `end`.
pub spec fn is_stretch(start: Int, end: Int, open: fn(Int) -> Bool) -> Bool {
  start < end and not open(start - 1) and not open(end) and every at in start..end { open(at) }
}

// A stretch of up to 24 hours that runs past midnight.
pub spec fn is_night(start: Int, end: Int, open: fn(Int) -> Bool) -> Bool {
  (day_of_minute(start) + 1) * minutes_per_day < end <= start + minutes_per_day
    and is_stretch(start, end, open)
}

// These minutes are told one day at a time. They're whole days, or they have a whole day and are
// all on dates that are usually open round the clock, or they have a whole day whose week never
// closes.
pub spec fn goes_by_days(start: Int, end: Int, usual: fn(Int, Int) -> Bool) -> Bool {
  first_midnight = day_of_minute(start) * minutes_per_day
  last_midnight = (day_of_minute(end - 1) + 1) * minutes_per_day
  has_whole_day = day_of_minute(start - 1) + 1 < day_of_minute(end)
  (start == first_midnight and end == last_midnight)
    or (has_whole_day
      and every at in first_midnight..last_midnight { usual(day_of_minute(at), at) })
    or any day in day_of_minute(start - 1) + 1..day_of_minute(end) {
      every at in 0..minutes_per_week { usual(day, at) }
    }
}

// A stretch of over 24 hours that has to be told in one piece.
pub spec fn is_long_opening(
  start: Int,
  end: Int,
  open: fn(Int) -> Bool,
  usual: fn(Int, Int) -> Bool,
) -> Bool {
  end - start > minutes_per_day
    and is_stretch(start, end, open)
    and not goes_by_days(start, end, usual)
}

// A night or a long opening that started before today, and isn't over when today starts.
pub spec fn is_under_way(
  start: Int,
  end: Int,
  today: Int,
  open: fn(Int) -> Bool,
  usual: fn(Int, Int) -> Bool,
) -> Bool {
  start < today * minutes_per_day < end
    and (is_night(start, end, open) or is_long_opening(start, end, open, usual))
}

// One of these minutes is closed, on the day `since` or a later one.
pub spec fn has_closed_minute(start: Int, end: Int, since: Int, open: fn(Int) -> Bool) -> Bool {
  any at in start..end { since * minutes_per_day <= at and not open(at) }
}

// The minute is in a stretch of up to 24 hours that began the day before.
pub spec fn is_in_last_night(minute: Int, open: fn(Int) -> Bool) -> Bool {
  midnight = day_of_minute(minute) * minutes_per_day
  any start in midnight - minutes_per_day..midnight {
    any end in minute + 1..start + minutes_per_day + 1 { is_stretch(start, end, open) }
  }
}

// The day that an open minute belongs to.
pub spec fn owner(minute: Int, open: fn(Int) -> Bool) -> Int {
  if is_in_last_night(minute, open) { day_of_minute(minute) - 1 } else { day_of_minute(minute) }
}

pub spec fn belongs_to(day: Int, minute: Int, open: fn(Int) -> Bool) -> Bool {
  open(minute) and owner(minute, open) == day
}

// The minute is in this day's usual hours. At an edge, it can be in those of two days.
pub spec fn is_usual_on(day: Int, minute: Int, usual: fn(Int, Int) -> Bool) -> Bool {
  belongs_to(day, minute, at => usual(day, at))
}

// The spans have just the minutes that belong to this day.
pub spec fn are_spans_of(spans: [Span], day: Int, open: fn(Int) -> Bool) -> Bool {
  are_joined(spans)
    and (every span in spans { span.end - span.start <= minutes_per_day })
    and every minute in day * minutes_per_day..(day + 2) * minutes_per_day {
      spans_have(spans, day, minute) == belongs_to(day, minute, open)
    }
}

pub spec fn is_replaced(exceptions: [Exception], day: Int) -> Bool {
  any exception in exceptions { day_of_date(exception.date) == day }
}

pub spec fn is_given(exceptions: [Exception], minute: Int) -> Bool {
  any exception in exceptions {
    spans_have(exception.spans, day_of_date(exception.date), minute)
  }
}

// The minute is in the usual hours of a day that isn't replaced.
pub spec fn is_kept(minute: Int, usual: fn(Int, Int) -> Bool, replaced: fn(Int) -> Bool) -> Bool {
  day = day_of_minute(minute)
  (is_usual_on(day, minute, usual) and not replaced(day))
    or (is_usual_on(day - 1, minute, usual) and not replaced(day - 1))
}

// A minute is open if an exception gives it, or if it usually belongs to a day that has none.
pub spec fn is_open(exceptions: [Exception], minute: Int, usual: fn(Int, Int) -> Bool) -> Bool {
  is_given(exceptions, minute) or is_kept(minute, usual, day => is_replaced(exceptions, day))
}

pub spec fn is_in_season(season: Season, day: Int) -> Bool {
  day_of_date(season.first) <= day <= day_of_date(season.last)
}

pub spec fn gives_week(season: Season, day: Int) -> Bool {
  is_in_season(season, day) and not season.intervals.is_empty()
}

pub spec fn is_closed(seasons: [Season], day: Int) -> Bool {
  any season in seasons { is_in_season(season, day) and season.intervals.is_empty() }
}

// True if this day's week is open in this minute. That's its season's week, or else the usual one.
pub spec fn week_has(intervals: [Interval], seasons: [Season], day: Int, minute: Int) -> Bool {
  if any season in seasons { gives_week(season, day) } {
    any season in seasons {
      gives_week(season, day) and is_usually_open(season.intervals, minute)
    }
  } else {
    is_usually_open(intervals, minute)
  }
}

pub spec fn is_reversed(season: Season) -> Bool {
  day_of_date(season.last) < day_of_date(season.first)
}

// Two seasons give this day different weeks.
pub spec fn has_two_weeks(seasons: [Season], day: Int) -> Bool {
  any one in seasons {
    any other in seasons {
      gives_week(one, day) and gives_week(other, day) and any at in 0..minutes_per_week {
        is_usually_open(one.intervals, at) != is_usually_open(other.intervals, at)
      }
    }
  }
}

pub spec fn are_bad(seasons: [Season]) -> Bool {
  (any season in seasons { is_reversed(season) }) or any day: Int { has_two_weeks(seasons, day) }
}

// True if the caller's schedule is open in this minute.
pub spec fn is_scheduled(
  intervals: [Interval],
  seasons: [Season],
  exceptions: [Exception],
  minute: Int,
) -> Bool {
  is_given(exceptions, minute)
    or is_kept(
      minute,
      (on, at) => week_has(intervals, seasons, on, at),
      day => is_replaced(exceptions, day) or is_closed(seasons, day),
    )
}

// The exceptions go by date, and have no date twice.
pub spec fn are_in_order(exceptions: [Exception]) -> Bool {
  every j in 0..exceptions.size {
    every i in 0..j {
      day_of_date(exceptions[i].date) < day_of_date(exceptions[j].date)
    }
  }
}

// A span of more than 24 hours begins when the place opens.
pub spec fn keeps_its_start(span: Span, day: Int, open: fn(Int) -> Bool) -> Bool {
  span.end - span.start <= minutes_per_day or not open(day * minutes_per_day + span.start - 1)
}

// The week of each of its days has this very stretch.
pub spec fn is_usual_stretch(start: Int, end: Int, usual: fn(Int, Int) -> Bool) -> Bool {
  start < end and every day in day_of_minute(start)..day_of_minute(end - 1) + 1 {
    is_stretch(start, end, at => usual(day, at))
  }
}

// The weekly clauses tell this as one span, and not as whole days.
pub spec fn is_span(start: Int, end: Int, week: fn(Int) -> Bool) -> Bool {
  is_stretch(start, end, week) and (start % minutes_per_day != 0 or end % minutes_per_day != 0)
}

pub spec fn is_long_span(start: Int, end: Int, week: fn(Int) -> Bool) -> Bool {
  end - start > minutes_per_day and is_span(start, end, week)
}

// A range that ends on the day `last`, with these spans, isn't over before this minute.
pub spec fn reaches(last: Int, spans: [Span], minute: Int) -> Bool {
  day_of_minute(minute) <= last or any span in spans { minute < last * minutes_per_day + span.end }
}

// The range reaches yesterday's date, today's first minute, or the start of a long span that runs
// into today. That span is the usual week's, which is `weekly`, or that of its first day's own
// week.
pub spec fn could_bear_on(
  today: Int,
  last: Int,
  spans: [Span],
  weekly: fn(Int) -> Bool,
  usual: fn(Int, Int) -> Bool,
) -> Bool {
  opaque
  midnight = today * minutes_per_day
  today - 1 <= last
    or reaches(last, spans, midnight)
    or any start in midnight - minutes_per_week..midnight {
      reaches(last, spans, start) and any end in midnight + 1..start + minutes_per_week {
        is_long_span(start, end, weekly)
          or is_long_span(start, end, at => usual(day_of_minute(start), at))
      }
    }
}

// An edge cuts this weekly span, or exceptions close part of it.
pub spec fn is_cut(
  start: Int,
  end: Int,
  open: fn(Int) -> Bool,
  usual: fn(Int, Int) -> Bool,
) -> Bool {
  not is_usual_stretch(start, end, usual) or any at in start..end { not open(at) }
}

// The minute is in a long span of its date's week, and that span is cut.
pub spec fn is_leftover(minute: Int, open: fn(Int) -> Bool, usual: fn(Int, Int) -> Bool) -> Bool {
  day = day_of_minute(minute)
  any start in minute - minutes_per_week..minute + 1 {
    any end in minute + 1..start + minutes_per_week {
      is_long_span(start, end, at => usual(day, at)) and is_cut(start, end, open, usual)
    }
  }
}

// A long opening that the week of one of its days doesn't have.
spec fn is_unusual_long(
  start: Int,
  end: Int,
  open: fn(Int) -> Bool,
  usual: fn(Int, Int) -> Bool,
) -> Bool {
  is_long_opening(start, end, open, usual) and not is_usual_stretch(start, end, usual)
}

pub spec fn starts_unusual_long(
  day: Int,
  open: fn(Int) -> Bool,
  usual: fn(Int, Int) -> Bool,
) -> Bool {
  any start: Int {
    any end: Int {
      day_of_minute(start) == day and is_unusual_long(start, end, open, usual)
    }
  }
}

// The minute is in a long opening that an earlier date's clause has.
pub spec fn is_told_earlier(
  day: Int,
  minute: Int,
  open: fn(Int) -> Bool,
  usual: fn(Int, Int) -> Bool,
) -> Bool {
  any start: Int {
    any end: Int {
      start < day * minutes_per_day <= minute < end and is_unusual_long(start, end, open, usual)
    }
  }
}

pub spec fn is_untold(
  day: Int,
  minute: Int,
  open: fn(Int) -> Bool,
  usual: fn(Int, Int) -> Bool,
) -> Bool {
  belongs_to(day, minute, open) and not is_told_earlier(day, minute, open, usual)
}

pub spec fn keeps_usual_hours(
  day: Int,
  open: fn(Int) -> Bool,
  usual: fn(Int, Int) -> Bool,
) -> Bool {
  every minute in day * minutes_per_day..(day + 2) * minutes_per_day {
    if is_usual_on(day, minute, usual) { open(minute) }
  }
}

// The clauses of this day's week are enough to tell this minute.
pub spec fn goes_without_saying(
  day: Int,
  minute: Int,
  open: fn(Int) -> Bool,
  usual: fn(Int, Int) -> Bool,
) -> Bool {
  is_usual_on(day, minute, usual) and not is_leftover(minute, open, usual)
}

// A description has to tell of a day that starts an unusual long opening, loses any of its usual
// hours, or has some that no earlier date tells and that are gained or left over from a cut.
pub spec fn needs_mention(day: Int, open: fn(Int) -> Bool, usual: fn(Int, Int) -> Bool) -> Bool {
  starts_unusual_long(day, open, usual)
    or not keeps_usual_hours(day, open, usual)
    or any minute in day * minutes_per_day..(day + 2) * minutes_per_day {
      is_untold(day, minute, open, usual) and not goes_without_saying(day, minute, open, usual)
    }
}

// The day has no date, or starts a long opening whose last day has none.
pub spec fn leaves_calendar(day: Int, open: fn(Int) -> Bool, usual: fn(Int, Int) -> Bool) -> Bool {
  not is_in_calendar(day) or any start: Int {
    any end: Int {
      day_of_minute(start) == day
        and is_long_opening(start, end, open, usual)
        and not is_in_calendar(day_of_minute(end - 1))
    }
  }
}

// A description would have to tell of a day that has no date.
pub spec fn lacks_a_date(open: fn(Int) -> Bool, usual: fn(Int, Int) -> Bool) -> Bool {
  any day: Int {
    needs_mention(day, open, usual) and leaves_calendar(day, open, usual)
  }
}

pub spec fn is_in_calendar(day: Int) -> Bool {
  first = day_of_date(time.Date { year: 0, month: 1, day: 1 })
  last = day_of_date(time.Date { year: 9999, month: 12, day: 31 })
  first <= day <= last
}

// The calendar has a week before this date, and 15 days after it.
pub spec fn has_room_around(date: time.Date) -> Bool {
  is_in_calendar(day_of_date(date) - 7) and is_in_calendar(day_of_date(date) + 15)
}

// It has that room around the exception's date, and 15 days after each span's end.
pub spec fn is_well_inside_calendar(exception: Exception) -> Bool {
  day = day_of_date(exception.date)
  has_room_around(exception.date)
    and every span in exception.spans { is_in_calendar(day + day_of_minute(span.end) + 15) }
}

pub spec fn are_well_inside_calendar(seasons: [Season], exceptions: [Exception]) -> Bool {
  (every season in seasons {
    has_room_around(season.first) and has_room_around(season.last)
  }) and every each in exceptions { is_well_inside_calendar(each) }
}
