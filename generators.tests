// Random schedules, whose spans are made of the slow model's cells.
import random
import time
import ./model {
  Schedule, cell_of, cells_per_day, cells_per_week, date_of, day_of, landmarks, span_of_cells,
}
import ./schedule { Exception, Interval, Season, Span, Weekday }

pub fn random_schedules(seed: u64, count: Size = 40) -> List<Schedule> {
  var rng = random.new(seed)
  List.filled_by(count, _ => random_schedule(edit rng))
}

// The seasons are short and lie among the exceptions. They often touch, and often have the same
// week as another, or some of its spans.
pub fn seasonal_schedules(seed: u64, count: Size = 20) -> List<Schedule> {
  var rng = random.new(seed)
  List.filled_by(count, _ => {
    var schedule = random_schedule(edit rng)
    var weeks: List<List<Interval>> = [schedule.intervals]
    var day =
      (schedule.exceptions.first().map(each => day_of(each.date)) else 740_000) - rng.below(12)
    for _ in 0..rng.between(1, 5) {
      known = copy weeks[rng.below(weeks.size)]
      intervals = match rng.below(4) {
        0 => known
        1 => known + random_intervals(edit rng).first_items(1)
        else => random_intervals(edit rng)
      }

      last = day + rng.below(if rng.chance(0.1) { 40 } else { 8 })
      schedule.seasons.push(Season { first: date_of(day), last: date_of(last), intervals })
      weeks.push(intervals)

      // The next season overlaps one with no intervals.
      gaps = [0, 0, 0, 1, rng.below(30), rng.between(350, 365)]
      if not intervals.is_empty() { day = last + 1 + gaps[rng.below(gaps.size)] }
    }

    schedule
  })
}

// Returns this many schedules without seasons, and half as many with them.
pub fn mixed_schedules(seed: u64, count: Size = 40) -> List<Schedule> {
  random_schedules(seed, count) + seasonal_schedules(seed, count / 2)
}

// The weeks are made from the same few spans, of up to a week, which often share a start or an end.
// The seasons and exceptions all lie within a few days, so they cut those spans in several places.
pub fn long_span_schedules(seed: u64, count: Size = 20) -> List<Schedule> {
  var rng = random.new(seed)
  List.filled_by(count, _ => {
    center = 740_000 + rng.below(7)
    start = cell_of(center, 0) + rng.below(cells_per_day)
    end = start + rng.between(3, if rng.chance(0.2) { cells_per_week } else { 4 * cells_per_day })
    cells = [(start, end), (start, end), (start + 1, end), (start, end - 1), (start - 8, end - 2)]
    spans = cells.map(((from, to)) => {
      Interval { day: Weekday.all[from / cells_per_day % 7], span: span_of_cells(from, to - from) }
    })

    var schedule = Schedule { intervals: week_with_one_of(spans, edit rng), exceptions: [] }
    var day = center + rng.between(-3, 2)
    for _ in 0..rng.below(4) {
      last = day + rng.below(4)
      intervals = week_with_one_of(spans, edit rng)
      schedule.seasons.push(Season { first: date_of(day), last: date_of(last), intervals })
      day = last + 1 + Int(rng.chance(0.2))
    }

    schedule.exceptions = List.filled_by(rng.below(4), _ => Exception {
      date: date_of(center + rng.between(-2, 4)),
      spans: List.filled_by(rng.below(2), _ => random_span(edit rng)),
    })

    schedule
  })
}

fn week_with_one_of(spans: [Interval], edit rng: random.Rng) -> List<Interval> {
  rng.sample(spans, Int(rng.chance(0.8))) + random_intervals(edit rng).first_items(1)
}

// Returns the schedules with a few days each to take as today. Most are just after an exception or
// a season's edge.
pub fn with_todays(schedules: [Schedule], seed: u64) -> List<(Schedule, Int)> {
  var rng = random.new(seed), found = List<(Schedule, Int)>()
  for schedule in schedules {
    for mark in rng.sample(landmarks(schedule), min(3, landmarks(schedule).size)) {
      offsets = [0, 1, 1, 1, 2, 3, rng.between(-5, 10), -rng.between(355, 370)]
      found.push((schedule, day_of(mark.date) + offsets[rng.below(offsets.size)]))
    }
  }

  found
}

// Returns the days around the exceptions and edges, those around a week from them, and a few for a
// schedule that has neither.
pub fn days_to_try(schedule: Schedule) -> List<Int> {
  marks = landmarks(schedule)
  further = marks.flat_map(each => [day_of(each.date) - 7, day_of(each.date) + 7]) + [740_000]
  model.days_around(marks + further.map(day => Exception { date: date_of(day) }))
}

// The exceptions reach from a first date to within a few days of its first or second anniversary,
// as single dates, as one range or as one span.
pub fn year_long_schedules(seed: u64, count: Size = 20) -> List<Schedule> {
  var rng = random.new(seed)
  List.filled_by(count, _ => {
    first = random_centers(edit rng)[0] + rng.between(-2, 1)
    days = (if rng.chance(0.9) { 365 } else { 730 }) + rng.between(-3, 2)
    spans = List.filled_by(rng.below(3), _ => random_span(edit rng))
    other = random_span(edit rng)
    given: List<(Int, List<Span>)> = match rng.below(5) {
      0 => [(0, spans), (days, spans)]
      1 => [(0, spans), (days, [other])]
      2 => [(0, spans), (rng.below(days), [other]), (days, [other])]
      3 => List.filled_by(days + 1, day => (day, spans))
      else => [(0, [Span { ..other, end: other.end + (days - 1) * 1440 }]), (30, spans)]
    }

    Schedule {
      intervals: random_schedule(edit rng).intervals,
      exceptions: given.map(((day, hours)) => Exception {
        date: date_of(first + day),
        spans: hours,
      }),
    }
  })
}

// Each random span is given to several days, since that's what makes groups and ranges.
fn random_intervals(edit rng: random.Rng) -> List<Interval> {
  var intervals = List<Interval>()
  for _ in 0..rng.below(4) {
    span = random_span(edit rng)
    for day in rng.sample(Weekday.all, rng.between(1, 7)) { intervals.push(Interval { day, span }) }
  }

  intervals
}

fn random_schedule(edit rng: random.Rng) -> Schedule {
  intervals = random_intervals(edit rng)
  var exceptions = List<Exception>()

  // The exceptions crowd into ten days around each of a few dates, so that they often meet.
  centers = random_centers(edit rng)
  for _ in 0..rng.below(5) {
    spans = List.filled_by(rng.below(3), _ => random_span(edit rng))
    for i, center in centers {
      for _ in 0..rng.between(Int(i == 0), 3) {
        exceptions.push(Exception { date: date_of(center + rng.between(-5, 4)), spans })
      }
    }
  }

  Schedule { intervals, exceptions }
}

// The first day is often at a new year or the end of February. Any other is some weeks from it, or
// has the same date in another year.
fn random_centers(edit rng: random.Rng) -> List<Int> {
  // 1900 has no leap day and 2000 has one, and the package counts its days from the end of 1969.
  years = [8, 1900, 1970, 2000, 2027, 2028, 9992, rng.between(8, 9992)]
  year = years[rng.below(years.size)]
  date = match rng.below(3) {
    0 => time.Date { year, month: 1, day: 1 }
    1 => time.Date { year, month: 3, day: 1 }
    else => time.Date { year, month: rng.between(1, 12), day: rng.between(1, 28) }
  }

  var centers: List<Int> = [day_of(date)]
  if rng.chance(0.3) { centers.push(day_of(date) + rng.between(10, 70)) }
  if rng.chance(0.3) {
    centers.push(day_of(time.Date { ..date, year: year + rng.between(1, 4) }))
  }

  centers
}

fn random_span(edit rng: random.Rng) -> Span {
  longest = match rng.below(20) {
    0 => cells_per_week + 3
    1..=4 => 3 * cells_per_day
    else => cells_per_day + 1
  }

  if rng.chance(0.15) { return span_of_cells(0, cells_per_day) }
  span_of_cells(rng.below(cells_per_day), rng.between(1, longest))
}

test "the random exceptions reach the awkward parts of the calendar" {
  drawn = random_schedules(1, 400).map(given => given.exceptions.map(each => each.date).sorted())
  expect drawn.any(dates => dates.any(date => date.month == 2 and date.day == 29))
  expect has_neighbors(drawn, (a, b) => a.year == 1969 and b.year == 1970)
  expect has_neighbors(drawn, (a, b) => a.year < b.year and time.days_between(a, b) == 1)
  expect has_neighbors(drawn, (a, b) => a.year == b.year and time.days_between(a, b) > 21)
  expect has_neighbors(drawn, (a, b) => a.year < b.year and a.month == b.month)
}

fn has_neighbors(drawn: [List<time.Date>], matches: fn(time.Date, time.Date) -> Bool) -> Bool {
  drawn.any(dates => any i in 1..dates.size { matches(dates[i - 1], dates[i]) })
}
