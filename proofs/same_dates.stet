// Why the dates that are found depend only on which minutes are open.
part of changes

pub proof fn same_minutes_same_dates(week: Week, a: [Exception], b: [Exception]) {
  require have_same_minutes(week, a, b)
  claim if find(week, a) returns one and find(week, b) returns other { one == other }
  claim (find(week, a) fails) == (find(week, b) fails)

  prove every day in -reach..reach {
    is_refused(week, day, at => is_open(week, a, at))
      == is_refused(week, day, at => is_open(week, b, at))
  } by {
    same_day(week, a, b, day)
  }

  if find(week, a) returns found_a and find(week, b) returns found_b {
    same_telling(found_a, found_b, week, a, b)
  }
}

proof fn same_day(week: Week, a: [Exception], b: [Exception], day: Int) {
  require have_same_minutes(week, a, b), -reach <= day < reach
  claim are_told_alike(week, day, at => is_open(week, a, at), at => is_open(week, b, at))

  prove every minute in Int.min_value() - 1..Int.max_value() + 1 {
    is_open(week, a, minute) == is_open(week, b, minute)
  }

  telling_is_local(week, day, at => is_open(week, a, at), at => is_open(week, b, at))
}

proof fn same_telling(
  found_a: [Exception],
  found_b: [Exception],
  week: Week,
  a: [Exception],
  b: [Exception],
) {
  require have_same_minutes(week, a, b)
  require tells_every_change(found_a, week, a), tells_every_change(found_b, week, b)
  claim found_a == found_b

  prove every change in found_a { found_b.has(change) } by {
    has_same_change(change, found_a, found_b, week, a, b)
  }

  prove every change in found_b { found_a.has(change) } by {
    has_same_change(change, found_b, found_a, week, b, a)
  }

  same_members_sorted(found_a, found_b, (x, y) => day_of_date(x.date) < day_of_date(y.date))
}

proof fn has_same_change(
  change: Exception,
  found_a: [Exception],
  found_b: [Exception],
  week: Week,
  a: [Exception],
  b: [Exception],
) {
  require have_same_minutes(week, a, b), found_a.has(change)
  require tells_every_change(found_a, week, a), tells_every_change(found_b, week, b)
  claim found_b.has(change)

  day = day_of_date(change.date)
  same_day(week, a, b, day)
  if found_b.first_where(other => day_of_date(other.date) == day) is some(other) {
    meaning.joined_spans_are_unique(change.spans, other.spans, change.date)
  }
}
