// What each stage of `find` gives the next, and why that's enough.
part of changes

// The days include all whose minutes the exception can change, and a margin on each side.
spec fn has_margins(days: Run, exception: Exception) -> Bool {
  day = day_of_date(exception.date)
  days.start + margin <= day and day + 2 + margin <= days.end and every span in exception.spans {
    day * minutes_per_day + span.end <= (days.end - margin) * minutes_per_day
  }
}

pub spec fn is_leftover(weeks: Weeks, minute: Int, open: fn(Int) -> Bool) -> Bool {
  meaning.is_leftover(minute, open, (on, at) => weeks.has(on, at))
}

spec fn goes_without_saying(weeks: Weeks, day: Int, minute: Int, open: fn(Int) -> Bool) -> Bool {
  meaning.goes_without_saying(day, minute, open, (on, at) => weeks.has(on, at))
}

spec fn go_without_saying(weeks: Weeks, day: Int, spans: [Span], open: fn(Int) -> Bool) -> Bool {
  every span in spans {
    every minute in day * minutes_per_day + span.start..day * minutes_per_day + span.end {
      goes_without_saying(weeks, day, minute, open)
    }
  }
}

spec fn keeps_usual_hours(weeks: Weeks, day: Int, open: fn(Int) -> Bool) -> Bool {
  meaning.keeps_usual_hours(day, open, (on, at) => weeks.has(on, at))
}

spec fn are_near(nearby: [Run], weeks: Weeks, exceptions: [Exception]) -> Bool {
  (every exception in exceptions { is_near(nearby, exception) }) and every period in weeks.periods {
    is_near(nearby, Exception { date: period.first })
      and is_near(nearby, Exception { date: period.last })
  }
}

spec fn is_near(nearby: [Run], exception: Exception) -> Bool {
  any days in nearby { has_margins(days, exception) }
}

// No span reaches further from the calendar than this, so the days' minutes fit in an Int.
const reach = 10_000_000

spec fn are_in_reach(nearby: [Run]) -> Bool {
  every days in nearby { -reach < days.start and days.end < reach }
}

spec fn has_dates(days: Run) -> Bool {
  meaning.is_in_calendar(days.start) and meaning.is_in_calendar(days.end - 1 + margin)
}

spec fn is_within_margins(nearby: [Run], day: Int) -> Bool {
  any days in nearby { days.start - margin - 1 <= day < days.end + margin }
}

// The runs have the exceptions' minutes, and the usual ones of each day that's done and has none.
spec fn is_laid_out(
  open: [Run],
  weeks: Weeks,
  exceptions: [Exception],
  is_done: fn(Int) -> Bool,
) -> Bool {
  every minute: Int {
    runs.covers(open, minute)
      == (is_given(exceptions, minute)
        or meaning.is_kept(
          minute,
          (on, at) => weeks.has(on, at),
          day => is_replaced(exceptions, day) or not is_done(day),
        ))
  }
}

spec fn is_right_near(
  open: Timeline,
  weeks: Weeks,
  exceptions: [Exception],
  nearby: [Run],
) -> Bool {
  every days in nearby {
    every minute in (days.start - margin) * minutes_per_day..(days.end + margin) * minutes_per_day {
      open.has(minute) == is_open(weeks, exceptions, minute)
    }
  }
}

spec fn is_long_opening(weeks: Weeks, start: Int, end: Int, open: fn(Int) -> Bool) -> Bool {
  meaning.is_long_opening(start, end, open, (on, at) => weeks.has(on, at))
}

// The timeline has just the openings of over 24 hours that are told in one piece.
spec fn are_the_long(long: Timeline, weeks: Weeks, open: fn(Int) -> Bool) -> Bool {
  (every run in long.runs { is_long_opening(weeks, run.start, run.end, open) })
    and every start: Int {
      every end: Int {
        if is_long_opening(weeks, start, end, open) {
          any run in long.runs { run.start == start and run.end == end }
        }
      }
    }
}

spec fn is_usual(weeks: Weeks, start: Int, end: Int) -> Bool {
  meaning.is_usual_stretch(start, end, (on, at) => weeks.has(on, at))
}

spec fn is_told_earlier(weeks: Weeks, day: Int, minute: Int, open: fn(Int) -> Bool) -> Bool {
  meaning.is_told_earlier(day, minute, open, (on, at) => weeks.has(on, at))
}

spec fn is_untold(weeks: Weeks, day: Int, minute: Int, open: fn(Int) -> Bool) -> Bool {
  meaning.is_untold(day, minute, open, (on, at) => weeks.has(on, at))
}

spec fn are_untold(spans: [Span], weeks: Weeks, day: Int, open: fn(Int) -> Bool) -> Bool {
  schedule.are_joined(spans)
    and (every span in spans { span.end - span.start <= minutes_per_day })
    and every minute in day * minutes_per_day..(day + 2) * minutes_per_day {
      spans_have(spans, day, minute) == is_untold(weeks, day, minute, open)
    }
}

// The minute is in a long opening that starts on this day.
spec fn is_in_long_from(weeks: Weeks, day: Int, minute: Int, open: fn(Int) -> Bool) -> Bool {
  any start: Int {
    any end: Int {
      day_of_minute(start) == day
        and start <= minute < end
        and is_long_opening(weeks, start, end, open)
    }
  }
}

spec fn starts_unusual_long(weeks: Weeks, day: Int, open: fn(Int) -> Bool) -> Bool {
  meaning.starts_unusual_long(day, open, (on, at) => weeks.has(on, at))
}

spec fn needs_mention(weeks: Weeks, day: Int, open: fn(Int) -> Bool) -> Bool {
  meaning.needs_mention(day, open, (on, at) => weeks.has(on, at))
}

// True if the day's spans have this minute, supposing that the day is mentioned.
spec fn is_told_on(weeks: Weeks, day: Int, minute: Int, open: fn(Int) -> Bool) -> Bool {
  if any at in day * minutes_per_day..(day + 2) * minutes_per_day {
    is_untold(weeks, day, at, open)
  } {
    is_untold(weeks, day, minute, open) or is_in_long_from(weeks, day, minute, open)
  } else {
    meaning.belongs_to(day, minute, open)
  }
}

spec fn are_spans_to_tell(spans: [Span], weeks: Weeks, day: Int, open: fn(Int) -> Bool) -> Bool {
  schedule.are_joined(spans) and every minute: Int {
    spans_have(spans, day, minute) == is_told_on(weeks, day, minute, open)
  }
}

// Of the days that are done, `found` has each whose usual hours won't do, with its spans.
spec fn is_telling(
  found: [Exception],
  weeks: Weeks,
  open: fn(Int) -> Bool,
  is_done: fn(Int) -> Bool,
) -> Bool {
  are_in_order(found)
    and (every change in found {
      are_spans_to_tell(change.spans, weeks, day_of_date(change.date), open)
    })
    and every day: Int {
      is_replaced(found, day) == (is_done(day) and needs_mention(weeks, day, open))
    }
}

spec fn tells_every_change(found: [Exception], weeks: Weeks, exceptions: [Exception]) -> Bool {
  is_telling(found, weeks, at => is_open(weeks, exceptions, at), _ => true)
}

spec fn leaves_calendar(weeks: Weeks, day: Int, open: fn(Int) -> Bool) -> Bool {
  meaning.leaves_calendar(day, open, (on, at) => weeks.has(on, at))
}

spec fn is_refused(weeks: Weeks, day: Int, open: fn(Int) -> Bool) -> Bool {
  needs_mention(weeks, day, open) and leaves_calendar(weeks, day, open)
}

spec fn has_usual_hours(weeks: Weeks, exception: Exception) -> Bool {
  day = day_of_date(exception.date)
  are_spans_of(exception.spans, day, at => weeks.has(day, at))
}

pub spec fn gives(all: [Exception], day: Int, spans: [Span]) -> Bool {
  any each in all { day_of_date(each.date) == day and each.spans == spans }
}

spec fn is_like_its_neighbors(each: Exception, all: [Exception]) -> Bool {
  day = day_of_date(each.date)
  gives(all, day - 1, each.spans) and gives(all, day + 1, each.spans)
}

spec fn only_adds_usual_hours(filled: [Exception], weeks: Weeks, changes: [Exception]) -> Bool {
  (every change in changes { filled.has(change) }) and every each in filled {
    changes.has(each) or (has_usual_hours(weeks, each) and is_like_its_neighbors(each, filled))
  }
}

proof fn untold_spans_are_minutes(untold: [Span], weeks: Weeks, day: Int, open: fn(Int) -> Bool) {
  require are_untold(untold, weeks, day, open)
  claim go_without_saying(weeks, day, untold, open)
    == every minute in day * minutes_per_day..(day + 2) * minutes_per_day {
      if is_untold(weeks, day, minute, open) { goes_without_saying(weeks, day, minute, open) }
    }

  claim if untold.first() is some(span) {
    is_untold(weeks, day, day * minutes_per_day + span.start, open)
  }
}

// An earlier date's long span has the day's span from midnight, and no other.
proof fn long_span_comes_first(
  spans: [Span],
  run: Run,
  weeks: Weeks,
  day: Int,
  open: fn(Int) -> Bool,
) {
  spec midnight = day * minutes_per_day

  require are_spans_of(spans, day, open), run.start < midnight < run.end
  require is_long_opening(weeks, run.start, run.end, open), not is_usual(weeks, run.start, run.end)

  claim are_untold(spans.filter(span => span.start > 0), weeks, day, open)

  prove every minute in midnight..midnight + 2 * minutes_per_day {
    is_told_earlier(weeks, day, minute, open) == (minute < run.end)
  }

  end = min(run.end, midnight + minutes_per_day)
  meaning.stretch_is_one_span(spans, day, midnight, end)
}

// The long span takes the place of its own first evening, which is the last of the day's spans.
proof fn long_span_comes_last(
  spans: [Span],
  untold: [Span],
  whole: Span,
  weeks: Weeks,
  day: Int,
  open: fn(Int) -> Bool,
) {
  spec start = day * minutes_per_day + whole.start
  spec end = day * minutes_per_day + whole.end

  require meaning.is_in_calendar(day),
    are_untold(untold, weeks, day, open),
    is_long_opening(weeks, start, end, open)
  require spans == untold.filter(span => span.end < whole.start) + [whole]

  claim are_spans_to_tell(spans, weeks, day, open)

  prove is_untold(weeks, day, start, open)
  prove every minute: Int {
    is_in_long_from(weeks, day, minute, open) == (start <= minute < end)
  }

  prove not spans_have(untold, day, start - 1)
    and not spans_have(untold, day, (day + 1) * minutes_per_day)

  prove every minute: Int {
    spans_have(spans, day, minute) == (spans_have(untold, day, minute) or start <= minute < end)
  }
}

proof fn adds_no_minute(found: [Exception], weeks: Weeks, minute: Int, open: fn(Int) -> Bool) {
  require Int.min_value() <= minute <= Int.max_value()
  require is_telling(found, weeks, open, _ => true)
  claim if is_open(weeks, found, minute) { open(minute) }
}

proof fn loses_no_minute(found: [Exception], weeks: Weeks, minute: Int, open: fn(Int) -> Bool) {
  require Int.min_value() <= minute <= Int.max_value()
  require is_telling(found, weeks, open, _ => true)
  claim if open(minute) { is_open(weeks, found, minute) }
  claim if open(minute) and is_leftover(weeks, minute, open) { is_given(found, minute) }

  if not open(minute) { return }
  day = meaning.owner(minute, open)
  if is_told_earlier(weeks, day, minute, open) {
    prove every start: Int {
      every end: Int {
        if start <= minute < end
            and is_long_opening(weeks, start, end, open)
            and not is_usual(weeks, start, end) {
          is_given(found, minute)
        }
      }
    } by {
      long_is_told(found, weeks, start, end, open)
    }
  }
}

proof fn telling_is_faithful(found: [Exception], weeks: Weeks, exceptions: [Exception]) {
  require tells_every_change(found, weeks, exceptions)
  claim are_faithful(found, weeks, exceptions)

  prove every minute: Int {
    is_open(weeks, found, minute) == is_open(weeks, exceptions, minute)
  } by {
    // These are the two halves of rule 1.
    adds_no_minute(found, weeks, minute, at => is_open(weeks, exceptions, at))
    loses_no_minute(found, weeks, minute, at => is_open(weeks, exceptions, at))
  }

  prove every start: Int {
    every end: Int {
      if has_night(weeks, exceptions, start, end) { tells_night(found, weeks, start, end) }
    }
  } by {
    night_is_told(found, weeks, start, end, at => is_open(weeks, exceptions, at))
  }

  prove every start: Int {
    every end: Int {
      if has_long(weeks, exceptions, start, end) { tells_long(found, weeks, start, end) }
    }
  } by {
    long_is_told(found, weeks, start, end, at => is_open(weeks, exceptions, at))
  }

  prove every change in found {
    every span in change.spans {
      meaning.keeps_its_start(span, day_of_date(change.date), at => is_open(weeks, exceptions, at))
    }
  } by {
    span_keeps_its_start(change, span, weeks, at => is_open(weeks, exceptions, at))
  }
}

proof fn gap_is_filled(
  filled: [Exception],
  since: Exception,
  alike: [Exception],
  change: Exception,
) {
  spec first = day_of_date(since.date)
  spec last = day_of_date(change.date)

  require filled.has(since), since.spans == change.spans
  require every each in alike {
    first < day_of_date(each.date) < last and each.spans == change.spans
  }

  require alike.is_empty() or every day in first + 1..last { gives(alike, day, change.spans) }

  claim every each in alike { is_like_its_neighbors(each, filled + alike + [change]) }

  prove alike.is_empty()
    or every day in first..last + 1 { gives(filled + alike + [change], day, change.spans) }
}

proof fn filling_is_faithful(
  filled: [Exception],
  weeks: Weeks,
  found: [Exception],
  exceptions: [Exception],
) {
  require are_in_order(filled), only_adds_usual_hours(filled, weeks, found)
  require are_faithful(found, weeks, exceptions)
  claim are_faithful(filled, weeks, exceptions)

  prove every minute: Int {
    is_open(weeks, filled, minute) == is_open(weeks, found, minute)
  } by {
    filling_keeps_minute(filled, weeks, found, minute)
  }

  prove every start: Int {
    every end: Int {
      if tells_night(found, weeks, start, end) { tells_night(filled, weeks, start, end) }
    }
  } by {
    filling_keeps_night(filled, weeks, found, start, end)
  }

  prove every start: Int {
    every end: Int {
      if has_long(weeks, exceptions, start, end) { tells_long(filled, weeks, start, end) }
    }
  } by {
    filling_keeps_long(filled, weeks, found, exceptions, start, end)
  }
}

proof fn filling_keeps_minute(filled: [Exception], weeks: Weeks, found: [Exception], minute: Int) {
  require are_in_order(filled), only_adds_usual_hours(filled, weeks, found)
  claim is_open(weeks, filled, minute) == is_open(weeks, found, minute)

  prove every each in filled {
    day = day_of_date(each.date)
    found.has(each)
      or (not is_replaced(found, day)
        and spans_have(each.spans, day, minute) == weeks.belongs_to(day, minute))
  }
}

proof fn every_leftover_is_given(
  filled: [Exception],
  weeks: Weeks,
  found: [Exception],
  exceptions: [Exception],
) {
  require tells_every_change(found, weeks, exceptions), every change in found { filled.has(change) }
  claim give_leftovers(filled, weeks, exceptions)

  prove every minute: Int {
    if is_open(weeks, exceptions, minute)
        and is_leftover(weeks, minute, at => is_open(weeks, exceptions, at)) {
      is_given(found, minute)
    }
  } by {
    loses_no_minute(found, weeks, minute, at => is_open(weeks, exceptions, at))
  }
}

proof fn each_day_is_told(
  filled: [Exception],
  weeks: Weeks,
  found: [Exception],
  open: fn(Int) -> Bool,
) {
  require is_telling(found, weeks, open, _ => true), only_adds_usual_hours(filled, weeks, found)
  claim tell_each_day(filled, weeks, open)

  prove every minute: Int {
    if open(minute) { tell_minute(filled, weeks, minute, open) }
  } by {
    prove tell_minute(found, weeks, minute, open)
  }
}

// If a long span that's closed in part starts on a date that isn't mentioned, then an earlier date
// has the span's minutes on that day.
pub proof fn cut_is_told(
  changed: [Exception],
  weeks: Weeks,
  exceptions: [Exception],
  start: Int,
  end: Int,
  minute: Int,
) {
  spec day = day_of_minute(start)

  require have_same_minutes(weeks, changed, exceptions), give_leftovers(changed, weeks, exceptions)
  require Int.min_value() <= start <= minute, day_of_minute(minute) == day, end <= Int.max_value()
  require meaning.is_long_span(start, end, at => weeks.has(day, at))
  require any at in start..end { not is_open(weeks, exceptions, at) }

  claim is_replaced(changed, day) or is_given(changed, minute)

  week.stretch_is_under_a_week(weeks.week_of(day), start, end)
  prove weeks.belongs_to(day, minute)
  meaning.cut_span_is_left_over(
    start,
    end,
    minute,
    at => is_open(weeks, exceptions, at),
    (on, at) => weeks.has(on, at),
  )
}
