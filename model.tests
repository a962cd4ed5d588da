// A slow model of which minutes a schedule has open, and random schedules to try it on. It's
// written from README.md, and shares only types with the package.
//
// Every random span starts and ends at one of a few times of day, so spans often touch. Those times
// cut each day into cells, and the model says whether each cell is open.
import random
import time
import ./schedule { Exception, Interval, Span, Weekday }

const cell_starts = [0, 1, 120, 540, 1080, 1439]
pub const cells_per_day = 6
pub const cells_per_week = 42

// Day 0 is a Monday, and exceptions fall around the new year, well inside the days that are
// compared.
pub const days_compared = 35
const monday = time.Date { year: 2027, month: 12, day: 13 }

pub data Schedule { intervals: List<Interval>, exceptions: List<Exception> }

pub fn date_of(day: Int) -> time.Date { monday.plus_days(day) else panic("it's near 2027") }
pub fn day_of(date: time.Date) -> Int { time.days_between(monday, date) }

pub fn minute_of(cell: Int) -> Int {
  cell / cells_per_day * 1440 + cell_starts[cell % cells_per_day]
}

// Panics on any other minute, so that an answer can't be wrong by less than a cell.
pub fn cell_of(day: Int, minute: Int) -> Int {
  within_day = cell_starts.find(minute % 1440) else panic("no span was given that time")
  (day + minute / 1440) * cells_per_day + within_day
}

pub fn span_of_cells(first: Int, count: Int) -> Span {
  within_day = first % cells_per_day
  Span { start: minute_of(within_day), end: minute_of(within_day + count) }
}

pub fn usual_cells(intervals: [Interval]) -> List<Bool> {
  var open = List.filled(cells_per_week, false)
  for Interval { day, span } in intervals {
    for cell in cell_of(Int(day), span.start)..cell_of(Int(day), span.end) {
      open[cell % cells_per_week] = true
    }
  }

  open
}

// The day that an open cell belongs to: the day that its span starts on, unless that's over 24
// hours. `open` is taken to repeat.
pub fn owner(open: [Bool], cell: Int) -> Int {
  var first = cell, end = cell + 1
  while end - first <= cells_per_day and open[(first - 1).floor_mod(open.size)] { first -= 1 }
  while end - first <= cells_per_day and open[end % open.size] { end += 1 }
  (if end - first > cells_per_day { cell } else { first }).floor_div(cells_per_day)
}

pub fn open_cells(schedule: Schedule) -> List<Bool> {
  usual = usual_cells(schedule.intervals)
  replaced = schedule.exceptions.map(exception => day_of(exception.date))
  var open = List.filled_by(days_compared * cells_per_day, cell => {
    usual[cell % cells_per_week] and not replaced.has(owner(usual, cell))
  })

  for Exception { date, spans } in schedule.exceptions {
    for span in spans {
      for cell in cell_of(day_of(date), span.start)..cell_of(day_of(date), span.end) {
        open[cell] = true
      }
    }
  }

  open
}

// Each random span is given to several days, since that's what makes groups and ranges.
pub fn random_schedule(edit rng: random.Rng) -> Schedule {
  var intervals = List<Interval>(), exceptions = List<Exception>()
  for _ in 0..rng.below(4) {
    span = random_span(edit rng)
    for day in rng.sample(Weekday.all, rng.between(1, 7)) { intervals.push(Interval { day, span }) }
  }

  for _ in 0..rng.below(5) {
    spans = List.filled_by(rng.below(3), _ => random_span(edit rng))
    for _ in 0..rng.between(1, 3) {
      exceptions.push(Exception { date: date_of(rng.between(13, 22)), spans })
    }
  }

  Schedule { intervals, exceptions }
}

fn random_span(edit rng: random.Rng) -> Span {
  longest = match rng.below(20) {
    0 => cells_per_week + 3
    1..=4 => 3 * cells_per_day
    else => cells_per_day + 1
  }

  if rng.chance(0.15) { return span_of_cells(0, cells_per_day) }
  span_of_cells(rng.below(cells_per_day), rng.between(1, longest))
}
