// Why the dates that are found depend only on which minutes are open.
part of changes

// This follows two calls of `find` through its stages, and shows that they agree after each.
pub proof fn same_minutes_same_dates(week: Week, a: [Exception], b: [Exception]) {
  require have_same_minutes(week, a, b)
  claim if find(week, a) returns one and find(week, b) returns other { one == other }

  if days_near(a) returns near_a
      and days_near(b) returns near_b
      and open_minutes(week, a, near_a) returns open_a
      and open_minutes(week, b, near_b) returns open_b
      and changed_days(week, open_a, near_a) returns changed
      and changed_days(week, open_b, near_b) returns changed_b {
    finds_every_change(week, a, near_a, open_a, changed)
    finds_every_change(week, b, near_b, open_b, changed_b)
    prove every day: Int { is_changed(week, a, day) == is_changed(week, b, day) }

    same_days(changed, changed_b)
    prove every day in changed {
      agree_on(open_a, open_b, day) and agree_on(open_a, open_b, day - 1)
    } by {
      same_day(week, a, b, day)
      same_day(week, a, b, day - 1)
    }

    if minutes_of(open_a, changed) returns part
        and minutes_of(open_b, changed_b) returns part_b
        and evenings_that_lead_in(open_a, part) returns evenings
        and evenings_that_lead_in(open_b, part_b) returns evenings_b {
      same_part(part, part_b, open_a, open_b, changed)
      evenings_come_before_changes(evenings, open_a, part, changed)
      same_evenings(evenings, evenings_b, open_a, open_b, part, changed)
      if merge(changed, evenings) returns days
          and merge(changed_b, evenings_b) returns days_b
          and minutes_of(open_a, days) returns to_tell
          and minutes_of(open_b, days_b) returns to_tell_b
          and tell(week, open_a, to_tell, days) returns found_a
          and tell(week, open_b, to_tell_b, days_b) returns found_b {
        same_days(days, days_b)
        same_part(to_tell, to_tell_b, open_a, open_b, days)
        same_telling(found_a, found_b, week, open_a, open_b, to_tell, days)
      }
    }
  }
}

spec fn agree_on(a: Timeline, b: Timeline, day: Int) -> Bool {
  every minute in day * minutes_per_day..(day + 2) * minutes_per_day {
    a.has(minute) == b.has(minute) and a.belongs_to(day, minute) == b.belongs_to(day, minute)
  }
}

proof fn same_day(week: Week, a: [Exception], b: [Exception], day: Int) {
  require have_same_minutes(week, a, b)
  claim every minute in day * minutes_per_day..(day + 2) * minutes_per_day {
    is_open(week, a, minute) == is_open(week, b, minute)
      and meaning.belongs_to(day, minute, at => is_open(week, a, at))
        == meaning.belongs_to(day, minute, at => is_open(week, b, at))
  } by {
    meaning.belonging_is_local(day, minute, at => is_open(week, a, at), at => is_open(week, b, at))
  }

  prove every minute in (day - 1) * minutes_per_day..(day + 2) * minutes_per_day {
    is_open(week, a, minute) == is_open(week, b, minute)
  }
}

proof fn same_days(a: [Int], b: [Int]) {
  require is_rising(a), is_rising(b)
  require every day in a { b.has(day) }, every day in b { a.has(day) }
  claim identical(a, b)
}

proof fn same_part(a: Timeline, b: Timeline, open_a: Timeline, open_b: Timeline, days: [Int]) {
  require is_part(a, open_a, days), is_part(b, open_b, days)
  require every day in days { agree_on(open_a, open_b, day) }
  claim identical(a, b)

  runs.joined_is_unique(a.runs, b.runs)
}

proof fn same_evenings(
  a: [Int],
  b: [Int],
  open_a: Timeline,
  open_b: Timeline,
  part: Timeline,
  changed: [Int],
) {
  require is_part(part, open_a, changed)
  require are_evenings(a, open_a, part.runs), are_evenings(b, open_b, part.runs)
  require every day in changed {
    agree_on(open_a, open_b, day) and agree_on(open_a, open_b, day - 1)
  }

  claim every day: Int { a.has(day) == b.has(day) }

  prove every run in part.runs { agree_around(open_a, open_b, run) } by {
    prove agree_on(open_a, open_b, day_of_minute(run.start) - 1)
    prove agree_on(open_a, open_b, meaning.owner(run.end - 1, at => open_a.has(at)))
  }

  prove every i, run in part.runs { same_evening_before(a, b, run) } by {
    same_evenings_from(a, b, open_a, open_b, part, i)
  }
}

spec fn agree_around(a: Timeline, b: Timeline, run: Run) -> Bool {
  day_before = day_of_minute(run.start) - 1
  has_evening(a, day_before) == has_evening(b, day_before) and a.has(run.end) == b.has(run.end)
}

spec fn same_evening_before(a: [Int], b: [Int], run: Run) -> Bool {
  day_before = day_of_minute(run.start) - 1
  run.start % minutes_per_day != 0 or a.has(day_before) == b.has(day_before)
}

// Whether a run needs its evening depends on the later runs, so the induction goes backward.
proof fn same_evenings_from(
  a: [Int],
  b: [Int],
  open_a: Timeline,
  open_b: Timeline,
  part: Timeline,
  i: Int,
) {
  require 0 <= i <= part.runs.size
  require are_evenings(a, open_a, part.runs), are_evenings(b, open_b, part.runs)
  require every run in part.runs { agree_around(open_a, open_b, run) }
  decreases part.runs.size - i
  claim every j in i..part.runs.size { same_evening_before(a, b, part.runs[j]) }

  if i < part.runs.size {
    same_evenings_from(a, b, open_a, open_b, part, i + 1)
    run = part.runs[i]
    prove a.has(day_of_minute(run.end)) == b.has(day_of_minute(run.end))
  }
}

proof fn same_telling(
  a: [Exception],
  b: [Exception],
  week: Week,
  open_a: Timeline,
  open_b: Timeline,
  to_tell: Timeline,
  days: [Int],
) {
  require is_telling(a, week, open_a, to_tell, days), is_telling(b, week, open_b, to_tell, days)
  require every day in days { agree_on(open_a, open_b, day) }
  claim a == b

  prove every one in a {
    every other in b {
      if day_of_date(one.date) == day_of_date(other.date) { one == other }
    }
  } by {
    prove agree_on(open_a, open_b, day_of_date(one.date))
    meaning.joined_spans_are_unique(one.spans, other.spans, one.date)
  }

  same_members_sorted(a, b, (x, y) => day_of_date(x.date) < day_of_date(y.date))
}
