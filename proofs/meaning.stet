// Lemmas about which day a minute belongs to.
part of meaning

// What belongs to a day depends only on that day and the one on either side.
pub proof fn belonging_is_local(day: Int, minute: Int, a: fn(Int) -> Bool, b: fn(Int) -> Bool) {
  require every at in (day - 1) * minutes_per_day..(day + 2) * minutes_per_day { a(at) == b(at) }
  claim belongs_to(day, minute, a) == belongs_to(day, minute, b)

  // Any night that has one of this day's minutes, or the next day's, lies within those three.
  if day <= day_of_minute(minute) <= day + 1 {
    midnight = day_of_minute(minute) * minutes_per_day
    prove every start in midnight - minutes_per_day..midnight {
      every end in minute + 1..start + minutes_per_day + 1 {
        is_stretch(start, end, a) == is_stretch(start, end, b)
      }
    } by {
      stretch_is_local(start, end, a, b)
    }

    prove is_in_last_night(minute, a) == is_in_last_night(minute, b)
    prove a(minute) == b(minute)
  }
}

proof fn stretch_is_local(start: Int, end: Int, a: fn(Int) -> Bool, b: fn(Int) -> Bool) {
  require every at in start - 1..end + 1 { a(at) == b(at) }
  claim is_stretch(start, end, a) == is_stretch(start, end, b)
}

// The same, where `b` has the hours of `a` some days later.
pub proof fn belonging_shifts(
  day: Int,
  minute: Int,
  days: Int,
  a: fn(Int) -> Bool,
  b: fn(Int) -> Bool,
) {
  spec offset = days * minutes_per_day

  require every at in (day - 1) * minutes_per_day..(day + 2) * minutes_per_day {
    a(at) == b(at + offset)
  }

  claim belongs_to(day, minute, a) == belongs_to(day + days, minute + offset, b)
}

// Only a night can give a day minutes on both sides of midnight.
pub proof fn only_a_night_crosses(start: Int, end: Int, open: fn(Int) -> Bool) {
  spec day = day_of_minute(start)

  require (day + 1) * minutes_per_day < end <= start + minutes_per_day
  require every minute in start..end { belongs_to(day, minute, open) }
  require not belongs_to(day, start - 1, open), not belongs_to(day, end, open)

  claim is_night(start, end, open)
}

pub proof fn stretch_is_one_span(spans: [Span], day: Int, start: Int, end: Int) {
  require are_joined(spans), is_stretch(start, end, at => spans_have(spans, day, at))
  claim has_span(spans, day, start, end)

  midnight = day * minutes_per_day
  if spans.first_where(span => span.start <= start - midnight < span.end) is some(span) {
    prove not spans_have(spans, day, midnight + span.end)
  }
}

pub proof fn joined_spans_are_unique(a: [Span], b: [Span], date: time.Date) {
  spec day = day_of_date(date)

  require are_joined(a), are_joined(b)
  require every minute: Int { spans_have(a, day, minute) == spans_have(b, day, minute) }

  claim a == b

  prove every span in a { b.has(span) } by { has_same_span(a, b, day, span) }
  prove every span in b { a.has(span) } by { has_same_span(b, a, day, span) }
}

proof fn has_same_span(a: [Span], b: [Span], day: Int, span: Span) {
  spec start = day * minutes_per_day + span.start
  spec end = day * minutes_per_day + span.end

  require are_joined(a), are_joined(b), a.has(span)
  require every minute in start - 1..end + 1 {
    spans_have(a, day, minute) == spans_have(b, day, minute)
  }

  claim b.has(span)

  stretch_is_one_span(b, day, start, end)
}

pub proof fn nothing_is_before_calendar(exceptions: [Exception], minute: Int) {
  spec day = day_of_minute(minute)

  claim if minute < Int.min_value() {
    not is_given(exceptions, minute)
      and not is_replaced(exceptions, day)
      and not is_replaced(exceptions, day - 1)
  }

  prove every each in exceptions { is_in_calendar(day_of_date(each.date)) } by {
    time.epoch_day_round_trip(each.date)
  }
}

// A day's usual hours depend only on its own week, around that day.
pub proof fn usual_is_local(
  day: Int,
  minute: Int,
  a: fn(Int, Int) -> Bool,
  b: fn(Int, Int) -> Bool,
) {
  require every at in (day - 1) * minutes_per_day..(day + 2) * minutes_per_day {
    a(day, at) == b(day, at)
  }

  claim is_usual_on(day, minute, a) == is_usual_on(day, minute, b)

  belonging_is_local(day, minute, at => a(day, at), at => b(day, at))
}

pub proof fn season_gives_its_hours(
  intervals: [Interval],
  seasons: [Season],
  season: Season,
  day: Int,
  minute: Int,
) {
  require seasons.has(season), gives_week(season, day), not has_two_weeks(seasons, day)
  claim is_usual_on(day, minute, (on, at) => week_has(intervals, seasons, on, at))
    == belongs_to(day, minute, at => is_usually_open(season.intervals, at))

  prove every at in (day - 1) * minutes_per_day..(day + 2) * minutes_per_day {
    week_has(intervals, seasons, day, at) == is_usually_open(season.intervals, at)
  } by {
    prove every other in seasons {
      is_usually_open(other.intervals, at)
        == is_usually_open(other.intervals, at.floor_mod(minutes_per_week))
    }
  }

  belonging_is_local(
    day,
    minute,
    at => week_has(intervals, seasons, day, at),
    at => is_usually_open(season.intervals, at),
  )
}

// Further than the minutes of any day that an Int can count.
pub spec fn far() -> Int { (Int.max_value() + 9) * minutes_per_day }

pub spec fn agree(a: fn(Int) -> Bool, b: fn(Int) -> Bool) -> Bool {
  every at in -far()..far() { a(at) == b(at) }
}

// This goes further, since whether a minute is open depends on the days around it.
pub spec fn weeks_agree(a: fn(Int, Int) -> Bool, b: fn(Int, Int) -> Bool) -> Bool {
  every day in -far()..far() {
    every at in -2 * far()..2 * far() { a(day, at) == b(day, at) }
  }
}

pub proof fn same_weeks_same_usual_hours(
  day: Int,
  minute: Int,
  a: fn(Int) -> Bool,
  usual_a: fn(Int, Int) -> Bool,
  b: fn(Int) -> Bool,
  usual_b: fn(Int, Int) -> Bool,
) {
  require Int.min_value() <= day <= Int.max_value(), agree(a, b), weeks_agree(usual_a, usual_b)
  claim is_usual_on(day, minute, usual_a) == is_usual_on(day, minute, usual_b)
  claim goes_without_saying(day, minute, a, usual_a) == goes_without_saying(day, minute, b, usual_b)

  usual_is_local(day, minute, usual_a, usual_b)
  if is_usual_on(day, minute, usual_a) {
    same_minutes_same_leftovers(minute, a, usual_a, b, usual_b)
  }
}

pub proof fn same_minutes_same_leftovers(
  minute: Int,
  a: fn(Int) -> Bool,
  usual_a: fn(Int, Int) -> Bool,
  b: fn(Int) -> Bool,
  usual_b: fn(Int, Int) -> Bool,
) {
  require -far() + minutes_per_week <= minute < far() - minutes_per_week
  require agree(a, b), weeks_agree(usual_a, usual_b)
  claim is_leftover(minute, a, usual_a) == is_leftover(minute, b, usual_b)

  day = day_of_minute(minute)
  prove every start in minute - minutes_per_week..minute + 1 {
    every end in minute + 1..start + minutes_per_week {
      is_stretch(start, end, at => usual_a(day, at))
          == is_stretch(start, end, at => usual_b(day, at))
        and is_cut(start, end, a, usual_a) == is_cut(start, end, b, usual_b)
    }
  }
}

// A long span is under a week. One that has a minute of the day's night may reach further, but is
// cut at an end of that night.
pub proof fn leftover_is_local(
  day: Int,
  minute: Int,
  a: fn(Int) -> Bool,
  b: fn(Int) -> Bool,
  usual: fn(Int, Int) -> Bool,
) {
  require every at in (day - 7) * minutes_per_day..(day + 8) * minutes_per_day { a(at) == b(at) }
  require belongs_to(day, minute, a)
  claim is_leftover(minute, a, usual) == is_leftover(minute, b, usual)

  prove every start in minute - minutes_per_week..minute + 1 {
    every end in minute + 1..start + minutes_per_week {
      if end - start > minutes_per_day {
        (every at in start..end { a(at) }) == every at in start..end { b(at) }
      }
    }
  } by {
    cases is_in_last_night(minute, a)
  }
}

pub proof fn same_minutes_need_same_dates(
  a: fn(Int) -> Bool,
  usual_a: fn(Int, Int) -> Bool,
  b: fn(Int) -> Bool,
  usual_b: fn(Int, Int) -> Bool,
) {
  require agree(a, b), weeks_agree(usual_a, usual_b)
  claim lacks_a_date(a, usual_a) == lacks_a_date(b, usual_b)

  prove every day: Int {
    needs_mention(day, a, usual_a) == needs_mention(day, b, usual_b)
      and leaves_calendar(day, a, usual_a) == leaves_calendar(day, b, usual_b)
  } by {
    same_minutes_need_same_day(day, a, usual_a, b, usual_b)
  }
}

proof fn same_minutes_need_same_day(
  day: Int,
  a: fn(Int) -> Bool,
  usual_a: fn(Int, Int) -> Bool,
  b: fn(Int) -> Bool,
  usual_b: fn(Int, Int) -> Bool,
) {
  require Int.min_value() <= day <= Int.max_value(), agree(a, b), weeks_agree(usual_a, usual_b)
  claim needs_mention(day, a, usual_a) == needs_mention(day, b, usual_b)
  claim leaves_calendar(day, a, usual_a) == leaves_calendar(day, b, usual_b)

  prove every start: Int {
    every end: Int {
      is_long_opening(start, end, a, usual_a) == is_long_opening(start, end, b, usual_b)
        and is_usual_stretch(start, end, usual_a) == is_usual_stretch(start, end, usual_b)
    }
  } by {
    same_minutes_same_long(start, end, a, usual_a, b, usual_b)
  }

  prove every minute in day * minutes_per_day..(day + 2) * minutes_per_day {
    is_usual_on(day, minute, usual_a) == is_usual_on(day, minute, usual_b)
      and goes_without_saying(day, minute, a, usual_a)
        == goes_without_saying(day, minute, b, usual_b)
      and is_untold(day, minute, a, usual_a) == is_untold(day, minute, b, usual_b)
  } by {
    belonging_is_local(day, minute, a, b)
    same_weeks_same_usual_hours(day, minute, a, usual_a, b, usual_b)
  }
}

pub proof fn same_minutes_same_long(
  start: Int,
  end: Int,
  a: fn(Int) -> Bool,
  usual_a: fn(Int, Int) -> Bool,
  b: fn(Int) -> Bool,
  usual_b: fn(Int, Int) -> Bool,
) {
  require Int.min_value() <= start,
    end <= Int.max_value(),
    agree(a, b),
    weeks_agree(usual_a, usual_b)
  claim is_long_opening(start, end, a, usual_a) == is_long_opening(start, end, b, usual_b)
  claim is_usual_stretch(start, end, usual_a) == is_usual_stretch(start, end, usual_b)

  // A long opening has these two parts.
  if start < end {
    stretch_is_local(start, end, a, b)
    prove goes_by_days(start, end, usual_a) == goes_by_days(start, end, usual_b)
  }
}

pub proof fn cut_span_is_left_over(
  start: Int,
  end: Int,
  minute: Int,
  open: fn(Int) -> Bool,
  usual: fn(Int, Int) -> Bool,
) {
  require start <= minute < end < start + minutes_per_week, is_cut(start, end, open, usual)
  require is_long_span(start, end, at => usual(day_of_minute(minute), at))
  claim is_leftover(minute, open, usual)
}
