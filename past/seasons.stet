// Which seasons stay.
part of past

// Returns the weeks without the seasons that have ended, apart from those that today depends on.
fn seasons_left(weeks: Weeks, changed: [Exception], open: Timeline, today: Int) -> Weeks {
  proved require meaning.is_in_calendar(today)
  claim result.usual == weeks.usual and agree_from(weeks, result, today)
  claim every period in weeks.periods {
    if today <= day_of_date(period.last) { result.periods.has(period) }
  }

  claim every period in result.periods {
    weeks.periods.has(period) and could_bear_on(weeks, today, day_of_date(period.last), [])
  }

  claim has_needed_seasons(result, weeks, changed, open, today)

  var needed_days = List<Int>()
  for day in today - days_per_week..today {
    invariant every on in needed_days { could_bear_on(weeks, today, on, []) }
    invariant every on in today - days_per_week..day {
      needed_days.has(on) or is_replaced(changed, on) or usual_week_will_do(weeks, open, on, today)
    }

    // A date that's mentioned doesn't go by its season.
    if needs_season(weeks, open, day, today) and find_day(changed, day) is none {
      needed_days.push(day)
    }
  }

  weeks.since(today, needed_days)
}

// True if the usual week would promise a closed minute from this day, or wouldn't tell an opening
// that's under way as the day's own week does.
fn needs_season(weeks: Weeks, open: Timeline, day: Int, today: Int) -> Bool {
  proved require day < today
  claim if result { could_bear_on(weeks, today, day, []) }
  claim result or usual_week_will_do(weeks, open, day, today)

  proof spans_bear_on_today(weeks, day, today)
  if misleading_span(weeks.usual, open, day, today) is not none { return true }

  opening = span_into(weeks.on(day), day, today) else return false
  if not open.has_run(opening) { return false }

  // The days from today on still have their parts of a long opening, but have no part of a night.
  not can_stand_in(weeks.usual, day, opening.end, today, _ => is_over_a_day(opening))
}
