// Leaves out what's past, before it's put into words.
//
// A night or a longer span is told under the day that it starts on, so a day that's past can still
// say when the place closes today. Its range stays if the weekly hours wouldn't say the same.
import ./runs { Run }
import ./schedule { Exception, Span, minutes_per_day }
import ./timeline { day_of, days_of }
import ./weeks { Weeks }

// What's still told of a schedule.
pub data Rest { weeks: Weeks, changed: List<Exception> }

// The hours of this day, or the last of them, end at this minute.
data Closing { day: Int, end: Int }

pub fn leave_out(weeks: Weeks, changed: [Exception], today: Int) -> Rest {
  needed = days_needed(weeks, changed, today)
  ranges = needed.map(day => Run { start: start_of_range(changed, day), end: day + 1 })
  first = start_of_range(changed, today)
  kept = changed.filter(change => {
    day = day_of(change.date)
    first <= day or ranges.any(days => days.start <= day < days.end)
  })

  // A date that's mentioned doesn't go by its season.
  yesterday = today - 1
  needs_season = needed.has(yesterday) and find_day(changed, yesterday) is none
  Rest { weeks: weeks.since(if needs_season { yesterday } else { today }), changed: kept }
}

// Returns the days before today that the weekly hours can't stand in for.
fn days_needed(weeks: Weeks, changed: [Exception], today: Int) -> List<Int> {
  later = weeks.since(today)
  last = last_to_close(weeks, changed, today)
  own_end = open_until(weeks, changed, today)
  var needed = List<Int>()

  // It tells the opening that's under way, unless today's own hours go on for longer.
  is_under_way = today * minutes_per_day < last.end and own_end <= last.end
  if is_under_way and not closes_as_usual(later, changed, last, today) { needed.push(last.day) }

  // Without yesterday, a night that it canceled or cut short would come back.
  yesterday = today - 1
  if max(last.end, own_end) < end_of(later.belonging_to(yesterday), yesterday) {
    needed.push(yesterday)
  }

  needed
}

// Of the days before today, returns the one whose hours end last. A dated one wins a tie.
fn last_to_close(weeks: Weeks, changed: [Exception], today: Int) -> Closing {
  night = Closing { day: today - 1, end: end_of(hours_on(weeks, changed, today - 1), today - 1) }
  past = changed[..changed.partition_point(change => day_of(change.date) < today)]
  change = past.max_by(each => end_of(each.spans, day_of(each.date))) else return night
  day = day_of(change.date)
  end = end_of(change.spans, day)
  if end < night.end { night } else { Closing { day, end } }
}

// True if the weeks tell a night or a longer span under that same day, with that same end.
fn closes_as_usual(weeks: Weeks, changed: [Exception], closing: Closing, today: Int) -> Bool {
  Closing { day, end } = closing
  if end_of(weeks.belonging_to(day), day) == end { return true }

  span = weeks.on(day).long_span_at(end - 1) else return false
  days = days_of(span)

  // A later date that's mentioned may not repeat its part of it.
  days.start == day
    and span.end == end
    and weeks.has_stretch(span)
    and every on in today..days.end {
      min(end, (on + 1) * minutes_per_day) <= open_until(weeks, changed, on)
    }
}

// Returns the first minute from this day's start that its own hours don't have.
fn open_until(weeks: Weeks, changed: [Exception], day: Int) -> Int {
  end_of(hours_on(weeks, changed, day).filter(span => span.start == 0), day)
}

// Returns the minute that a day's spans end at, or the day's start if there are none.
fn end_of(spans: [Span], day: Int) -> Int {
  day * minutes_per_day + (spans.map(span => span.end).max() else 0)
}

fn hours_on(weeks: Weeks, changed: [Exception], day: Int) -> List<Span> {
  if find_day(changed, day) is some(at) { changed[at].spans } else { weeks.belonging_to(day) }
}

// Returns the first day of the range of dates that has this one, or else the day itself.
fn start_of_range(changed: [Exception], day: Int) -> Int {
  var at = find_day(changed, day) else return day
  while at > 0 and are_in_one_range(changed[at - 1], changed[at]) { at -= 1 }
  day_of(changed[at].date)
}

fn are_in_one_range(one: Exception, next: Exception) -> Bool {
  day_of(one.date) + 1 == day_of(next.date) and one.spans == next.spans
}

fn find_day(changed: [Exception], day: Int) -> Size? {
  changed.find_where(change => day_of(change.date) == day)
}
