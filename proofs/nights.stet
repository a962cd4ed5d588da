// Why the dates that are found keep a span under the date that it starts on.
part of changes

proof fn night_is_told(
  found: [Exception],
  week: Week,
  exceptions: [Exception],
  open: Timeline,
  to_tell: Timeline,
  days: [Int],
  start: Int,
  end: Int,
) {
  require Int.min_value() <= start, end <= Int.max_value()
  require are_enough(days, open, week, exceptions), is_part(to_tell, open, days)
  require is_telling(found, week, open, to_tell, days)
  require has_night(week, exceptions, start, end)
  claim tells_night(found, week, start, end)

  day = day_of_minute(start)
  meaning.night_belongs_to_first_day(start, end, at => is_open(week, exceptions, at))
  if days.has(day) {
    night_is_a_run(week, exceptions, open, to_tell, days, start, end)
  } else {
    prove not is_changed(week, exceptions, day)
  }

  if found.first_where(change => day_of_date(change.date) == day) is some(change) {
    prove to_tell.is_told_on(day, start)
    prove every minute: Int {
      spans_have(change.spans, day, minute) == to_tell.is_told_on(day, minute)
    }

    time.epoch_day_round_trip(change.date)
    meaning.stretch_is_one_span(change.spans, day, start, end)
  } else {
    prove keeps_usual_hours(week, day, at => is_open(week, exceptions, at))
    prove every minute in start..end { week.belongs_to(day, minute) }
    meaning.only_a_night_crosses(start, end, at => week.has(at))
  }
}

proof fn night_is_a_run(
  week: Week,
  exceptions: [Exception],
  open: Timeline,
  to_tell: Timeline,
  days: [Int],
  start: Int,
  end: Int,
) {
  spec day = day_of_minute(start)

  require Int.min_value() <= start, end <= Int.max_value()
  require are_enough(days, open, week, exceptions), is_part(to_tell, open, days)
  require has_night(week, exceptions, start, end), days.has(day)

  claim meaning.is_stretch(start, end, at => to_tell.is_told_on(day, at))

  meaning.night_belongs_to_first_day(start, end, at => is_open(week, exceptions, at))
  prove every minute in start..end { open.belongs_to(day, minute) and to_tell.has(minute) }
  only_open_minutes_are_told(week, exceptions, open, to_tell, days, start - 1)
  only_open_minutes_are_told(week, exceptions, open, to_tell, days, end)
  runs.one_run_covers(to_tell.runs, Run { start, end })
  prove to_tell.runs.has(Run { start, end })
}

proof fn only_open_minutes_are_told(
  week: Week,
  exceptions: [Exception],
  open: Timeline,
  to_tell: Timeline,
  days: [Int],
  minute: Int,
) {
  require are_enough(days, open, week, exceptions), is_part(to_tell, open, days)
  claim if to_tell.has(minute) { is_open(week, exceptions, minute) } by {
    prove is_right_on(open, week, exceptions, meaning.owner(minute, at => open.has(at)))
  }
}

pub proof fn filling_keeps_night(
  filled: [Exception],
  week: Week,
  found: [Exception],
  start: Int,
  end: Int,
) {
  require only_adds_usual_hours(filled, week, found), tells_night(found, week, start, end)
  claim tells_night(filled, week, start, end)

  day = day_of_minute(start)
  if is_replaced(found, day) { return }
  if filled.first_where(each => day_of_date(each.date) == day) is some(added) {
    prove has_usual_hours(week, added)
    meaning.night_belongs_to_first_day(start, end, at => week.has(at))
    meaning.stretch_is_one_span(added.spans, day, start, end)
  }
}
