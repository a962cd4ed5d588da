// What each stage of `find` gives the next, and why that's enough.
part of changes

// The days include all whose minutes the exception can change, and a margin on each side.
spec fn has_margins(days: Run, exception: Exception) -> Bool {
  day = day_of_date(exception.date)
  days.start + margin <= day and day + 2 + margin <= days.end and every span in exception.spans {
    day * minutes_per_day + span.end <= (days.end - margin) * minutes_per_day
  }
}

// The spans are within the day's usual hours.
spec fn are_usually_open(week: Week, day: Int, spans: [Span]) -> Bool {
  every span in spans {
    every minute in day * minutes_per_day + span.start..day * minutes_per_day + span.end {
      week.belongs_to(day, minute)
    }
  }
}

spec fn keeps_usual_hours(week: Week, day: Int, open: fn(Int) -> Bool) -> Bool {
  meaning.keeps_usual_hours(day, open, at => week.has(at))
}

spec fn are_near(nearby: [Run], exceptions: [Exception]) -> Bool {
  every exception in exceptions {
    any days in nearby { has_margins(days, exception) }
  }
}

// No span reaches further from the calendar than this, so the days' minutes fit in an Int.
const reach = 10_000_000

spec fn are_in_reach(nearby: [Run]) -> Bool {
  every days in nearby { -reach < days.start and days.end < reach }
}

spec fn has_dates(days: Run) -> Bool {
  meaning.is_in_calendar(days.start) and meaning.is_in_calendar(days.end - 1 + margin)
}

spec fn is_needed(nearby: [Run], day: Int) -> Bool {
  any days in nearby { days.start - margin - 1 <= day < days.end + margin }
}

// The runs have the exceptions' minutes, and the usual ones of each day that's done and has none.
spec fn is_laid_out(
  open: [Run],
  week: Week,
  exceptions: [Exception],
  is_done: fn(Int) -> Bool,
) -> Bool {
  every minute: Int {
    runs.covers(open, minute)
      == (is_given(exceptions, minute)
        or (is_open(week, exceptions, minute)
          and is_done(meaning.owner(minute, at => week.has(at)))))
  }
}

spec fn is_right_near(open: Timeline, week: Week, exceptions: [Exception], nearby: [Run]) -> Bool {
  every days in nearby {
    every minute in (days.start - margin) * minutes_per_day..(days.end + margin) * minutes_per_day {
      open.has(minute) == is_open(week, exceptions, minute)
    }
  }
}

spec fn is_long(week: Week, start: Int, end: Int, open: fn(Int) -> Bool) -> Bool {
  meaning.is_long(start, end, open, at => week.has(at))
}

spec fn is_usual(week: Week, start: Int, end: Int) -> Bool {
  meaning.is_stretch(start, end, at => week.has(at))
}

spec fn is_told_earlier(week: Week, day: Int, minute: Int, open: fn(Int) -> Bool) -> Bool {
  meaning.is_told_earlier(day, minute, open, at => week.has(at))
}

spec fn is_untold(week: Week, day: Int, minute: Int, open: fn(Int) -> Bool) -> Bool {
  meaning.is_untold(day, minute, open, at => week.has(at))
}

spec fn are_untold(spans: [Span], week: Week, day: Int, open: fn(Int) -> Bool) -> Bool {
  schedule.are_joined(spans)
    and (every span in spans { span.end - span.start <= minutes_per_day })
    and every minute in day * minutes_per_day..(day + 2) * minutes_per_day {
      spans_have(spans, day, minute) == is_untold(week, day, minute, open)
    }
}

// The minute is in a long opening that starts on this day.
spec fn is_in_long_from(week: Week, day: Int, minute: Int, open: fn(Int) -> Bool) -> Bool {
  any start: Int {
    any end: Int {
      day_of_minute(start) == day and start <= minute < end and is_long(week, start, end, open)
    }
  }
}

spec fn starts_unusual_long(week: Week, day: Int, open: fn(Int) -> Bool) -> Bool {
  meaning.starts_unusual_long(day, open, at => week.has(at))
}

spec fn needs_mention(week: Week, day: Int, open: fn(Int) -> Bool) -> Bool {
  meaning.needs_mention(day, open, at => week.has(at))
}

// True if the day's spans have this minute, supposing that the day is mentioned.
spec fn is_told_on(week: Week, day: Int, minute: Int, open: fn(Int) -> Bool) -> Bool {
  if any at in day * minutes_per_day..(day + 2) * minutes_per_day {
    is_untold(week, day, at, open)
  } {
    is_untold(week, day, minute, open) or is_in_long_from(week, day, minute, open)
  } else {
    meaning.belongs_to(day, minute, open)
  }
}

spec fn are_spans_to_tell(spans: [Span], week: Week, day: Int, open: fn(Int) -> Bool) -> Bool {
  schedule.are_joined(spans) and every minute: Int {
    spans_have(spans, day, minute) == is_told_on(week, day, minute, open)
  }
}

// Of the days that are done, `found` has each whose usual hours won't do, with its spans.
spec fn is_telling(
  found: [Exception],
  week: Week,
  open: fn(Int) -> Bool,
  is_done: fn(Int) -> Bool,
) -> Bool {
  are_in_order(found)
    and (every change in found {
      are_spans_to_tell(change.spans, week, day_of_date(change.date), open)
    })
    and every day: Int {
      is_replaced(found, day) == (is_done(day) and needs_mention(week, day, open))
    }
}

spec fn tells_every_change(found: [Exception], week: Week, exceptions: [Exception]) -> Bool {
  is_telling(found, week, at => is_open(week, exceptions, at), _ => true)
}

spec fn leaves_calendar(week: Week, day: Int, open: fn(Int) -> Bool) -> Bool {
  meaning.leaves_calendar(day, open, at => week.has(at))
}

spec fn is_refused(week: Week, day: Int, open: fn(Int) -> Bool) -> Bool {
  needs_mention(week, day, open) and leaves_calendar(week, day, open)
}

spec fn has_usual_hours(week: Week, exception: Exception) -> Bool {
  are_spans_of(exception.spans, day_of_date(exception.date), at => week.has(at))
}

spec fn gives(all: [Exception], day: Int, spans: [Span]) -> Bool {
  any each in all { day_of_date(each.date) == day and each.spans == spans }
}

spec fn is_like_its_neighbors(each: Exception, all: [Exception]) -> Bool {
  day = day_of_date(each.date)
  gives(all, day - 1, each.spans) and gives(all, day + 1, each.spans)
}

spec fn only_adds_usual_hours(filled: [Exception], week: Week, changes: [Exception]) -> Bool {
  (every change in changes { filled.has(change) }) and every each in filled {
    changes.has(each) or (has_usual_hours(week, each) and is_like_its_neighbors(each, filled))
  }
}

proof fn untold_spans_are_minutes(untold: [Span], week: Week, day: Int, open: fn(Int) -> Bool) {
  require are_untold(untold, week, day, open)
  claim are_usually_open(week, day, untold)
    == every minute in day * minutes_per_day..(day + 2) * minutes_per_day {
      if is_untold(week, day, minute, open) { week.belongs_to(day, minute) }
    }

  claim if untold.first() is some(span) {
    is_untold(week, day, day * minutes_per_day + span.start, open)
  }
}

// The long span takes the place of its own first evening, which is the last of the day's spans.
proof fn long_span_comes_last(
  spans: [Span],
  untold: [Span],
  whole: Span,
  week: Week,
  day: Int,
  open: fn(Int) -> Bool,
) {
  spec start = day * minutes_per_day + whole.start
  spec end = day * minutes_per_day + whole.end

  require meaning.is_in_calendar(day),
    are_untold(untold, week, day, open),
    is_long(week, start, end, open)
  require spans == untold.filter(span => span.end < whole.start) + [whole]

  claim are_spans_to_tell(spans, week, day, open)

  prove is_untold(week, day, start, open)
  prove every minute: Int {
    is_in_long_from(week, day, minute, open) == (start <= minute < end)
  }

  prove not spans_have(untold, day, start - 1)
    and not spans_have(untold, day, (day + 1) * minutes_per_day)

  prove every minute: Int {
    spans_have(spans, day, minute) == (spans_have(untold, day, minute) or start <= minute < end)
  }
}

proof fn adds_no_minute(found: [Exception], week: Week, minute: Int, open: fn(Int) -> Bool) {
  require Int.min_value() <= minute <= Int.max_value()
  require is_telling(found, week, open, _ => true)
  claim if is_open(week, found, minute) { open(minute) }
}

proof fn loses_no_minute(found: [Exception], week: Week, minute: Int, open: fn(Int) -> Bool) {
  require Int.min_value() <= minute <= Int.max_value()
  require is_telling(found, week, open, _ => true)
  claim if open(minute) { is_open(week, found, minute) }

  if not open(minute) { return }
  day = meaning.owner(minute, open)
  if is_told_earlier(week, day, minute, open) {
    prove every start: Int {
      every end: Int {
        if start <= minute < end
            and is_long(week, start, end, open)
            and not is_usual(week, start, end) {
          is_given(found, minute)
        }
      }
    } by {
      long_is_told(found, week, start, end, open)
    }
  } else if not is_replaced(found, day) {
    prove not needs_mention(week, day, open)
  }
}

proof fn telling_is_faithful(found: [Exception], week: Week, exceptions: [Exception]) {
  require tells_every_change(found, week, exceptions)
  claim are_faithful(found, week, exceptions)

  prove every minute: Int {
    is_open(week, found, minute) == is_open(week, exceptions, minute)
  } by {
    adds_no_minute(found, week, minute, at => is_open(week, exceptions, at))
    loses_no_minute(found, week, minute, at => is_open(week, exceptions, at))
  }

  prove every start: Int {
    every end: Int {
      if has_night(week, exceptions, start, end) { tells_night(found, week, start, end) }
    }
  } by {
    night_is_told(found, week, start, end, at => is_open(week, exceptions, at))
  }

  prove every start: Int {
    every end: Int {
      if has_long(week, exceptions, start, end) { tells_long(found, week, start, end) }
    }
  } by {
    long_is_told(found, week, start, end, at => is_open(week, exceptions, at))
  }

  prove every change in found {
    every span in change.spans {
      meaning.keeps_its_start(span, day_of_date(change.date), at => is_open(week, exceptions, at))
    }
  } by {
    span_keeps_its_start(change, span, week, at => is_open(week, exceptions, at))
  }
}

proof fn gap_is_filled(
  filled: [Exception],
  since: Exception,
  alike: [Exception],
  change: Exception,
) {
  spec first = day_of_date(since.date)
  spec last = day_of_date(change.date)

  require filled.has(since), since.spans == change.spans
  require every each in alike {
    first < day_of_date(each.date) < last and each.spans == change.spans
  }

  require alike.is_empty() or every day in first + 1..last { gives(alike, day, change.spans) }

  claim every each in alike { is_like_its_neighbors(each, filled + alike + [change]) }

  prove alike.is_empty()
    or every day in first..last + 1 { gives(filled + alike + [change], day, change.spans) }
}

proof fn filling_is_faithful(
  filled: [Exception],
  week: Week,
  found: [Exception],
  exceptions: [Exception],
) {
  require are_in_order(filled), only_adds_usual_hours(filled, week, found)
  require are_faithful(found, week, exceptions)
  claim are_faithful(filled, week, exceptions)

  prove every minute: Int {
    is_open(week, filled, minute) == is_open(week, found, minute)
  }

  prove every start: Int {
    every end: Int {
      if tells_night(found, week, start, end) { tells_night(filled, week, start, end) }
    }
  } by {
    filling_keeps_night(filled, week, found, start, end)
  }

  prove every start: Int {
    every end: Int {
      if has_long(week, exceptions, start, end) { tells_long(filled, week, start, end) }
    }
  } by {
    filling_keeps_long(filled, week, found, exceptions, start, end)
  }
}

pub proof fn week_stands_for_intervals(
  week: Week,
  intervals: [Interval],
  exceptions: [Exception],
  minute: Int,
) {
  require every at in 0..minutes_per_week { week.is_open(at) == is_usually_open(intervals, at) }
  claim is_open(week, exceptions, minute) == meaning.is_scheduled(intervals, exceptions, minute)

  meaning.owner_is_local(minute, at => week.has(at), at => is_usually_open(intervals, at))
}

pub proof fn week_needs_same_dates(week: Week, intervals: [Interval], exceptions: [Exception]) {
  require every at in 0..minutes_per_week { week.is_open(at) == is_usually_open(intervals, at) }
  claim has_refused_day(week, exceptions) == meaning.lacks_a_date(
    at => meaning.is_scheduled(intervals, exceptions, at),
    at => is_usually_open(intervals, at),
  )

  prove every minute in -meaning.far()..meaning.far() {
    is_open(week, exceptions, minute) == meaning.is_scheduled(intervals, exceptions, minute)
  } by {
    week_stands_for_intervals(week, intervals, exceptions, minute)
  }

  meaning.same_minutes_need_same_dates(
    at => is_open(week, exceptions, at),
    at => week.has(at),
    at => meaning.is_scheduled(intervals, exceptions, at),
    at => is_usually_open(intervals, at),
  )
}
