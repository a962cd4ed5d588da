// Why the dates that are found depend only on which minutes are open.
part of changes

pub proof fn same_minutes_same_dates(weeks: Weeks, a: [Exception], b: [Exception]) {
  require have_same_minutes(weeks, a, b)
  claim if find(weeks, a) returns one and find(weeks, b) returns other { one == other }
  claim (find(weeks, a) fails) == (find(weeks, b) fails)

  prove every day in -reach..reach {
    is_refused(weeks, day, at => is_open(weeks, a, at))
      == is_refused(weeks, day, at => is_open(weeks, b, at))
  } by {
    same_day(weeks, a, b, day)
  }

  if find(weeks, a) returns found_a and find(weeks, b) returns found_b {
    same_telling(found_a, found_b, weeks, a, b)
  }
}

proof fn same_day(weeks: Weeks, a: [Exception], b: [Exception], day: Int) {
  require have_same_minutes(weeks, a, b), -reach <= day < reach
  claim are_told_alike(weeks, day, at => is_open(weeks, a, at), at => is_open(weeks, b, at))

  // A stretch looks at the minute before its start, which `have_same_minutes` may not cover.
  prove every minute in Int.min_value() - 1..Int.max_value() + 1 {
    is_open(weeks, a, minute) == is_open(weeks, b, minute)
  } by {
    meaning.nothing_is_before_calendar(a, minute)
    meaning.nothing_is_before_calendar(b, minute)  // So both have just the usual hours there.
  }

  telling_is_local(weeks, day, at => is_open(weeks, a, at), at => is_open(weeks, b, at))
}

proof fn same_telling(
  found_a: [Exception],
  found_b: [Exception],
  weeks: Weeks,
  a: [Exception],
  b: [Exception],
) {
  require have_same_minutes(weeks, a, b)
  require tells_every_change(found_a, weeks, a), tells_every_change(found_b, weeks, b)
  claim found_a == found_b

  prove every change in found_a { found_b.has(change) } by {
    has_same_change(change, found_a, found_b, weeks, a, b)
  }

  prove every change in found_b { found_a.has(change) } by {
    has_same_change(change, found_b, found_a, weeks, b, a)
  }

  same_members_sorted(found_a, found_b, (x, y) => day_of_date(x.date) < day_of_date(y.date))
}

proof fn has_same_change(
  change: Exception,
  found_a: [Exception],
  found_b: [Exception],
  weeks: Weeks,
  a: [Exception],
  b: [Exception],
) {
  require have_same_minutes(weeks, a, b), found_a.has(change)
  require tells_every_change(found_a, weeks, a), tells_every_change(found_b, weeks, b)
  claim found_b.has(change)

  day = day_of_date(change.date)
  same_day(weeks, a, b, day)
  if found_b.first_where(other => day_of_date(other.date) == day) is some(other) {
    meaning.joined_spans_are_unique(change.spans, other.spans, change.date)
  }
}
