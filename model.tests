// A slow model of which minutes a schedule has open, and which of its long spans are cut. It's
// written from README.md and NOTES.md, and shares only types with the package.
//
// Every random span starts and ends at one of a few times of day, so spans often touch. Those times
// cut each day into cells, and the model says whether each cell is open.
import time
import ./schedule { Exception, Interval, Season, Span, Weekday }

const cell_starts = [0, 1, 120, 540, 1080, 1439]
pub const cells_per_day = 6
pub const cells_per_week = 42

// Day 0 is the calendar's first Monday.
const monday = time.Date { year: 0, month: 1, day: 3 }

pub data Schedule {
  intervals: List<Interval>,
  exceptions: List<Exception>,
  seasons: List<Season> = [],
}

pub fn date_of(day: Int) -> time.Date { monday.plus_days(day) else panic("it's in the calendar") }
pub fn day_of(date: time.Date) -> Int { time.days_between(monday, date) }

pub fn minute_of(cell: Int) -> Int {
  cell / cells_per_day * 1440 + cell_starts[cell % cells_per_day]
}

// Panics on any other minute, so that an answer can't be wrong by less than a cell.
pub fn cell_of(day: Int, minute: Int) -> Int {
  within_day = cell_starts.find(minute % 1440) else panic("no span was given that time")
  (day + minute / 1440) * cells_per_day + within_day
}

pub fn span_of_cells(first: Int, count: Int) -> Span {
  within_day = first % cells_per_day
  Span { start: minute_of(within_day), end: minute_of(within_day + count) }
}

pub fn interval_of_cell(cell: Int) -> Interval {
  Interval { day: Weekday.all[cell / cells_per_day % 7], span: span_of_cells(cell, 1) }
}

pub fn usual_cells(intervals: [Interval]) -> List<Bool> {
  var open = List.filled(cells_per_week, false)
  for Interval { day, span } in intervals {
    for cell in cell_of(Int(day), span.start)..cell_of(Int(day), span.end) {
      open[cell % cells_per_week] = true
    }
  }

  open
}

// The day that an open cell belongs to: the day that its span starts on, unless that's over 24
// hours.
fn owner(cell: Int, is_open: fn(Int) -> Bool) -> Int {
  var first = cell, end = cell + 1
  while end - first <= cells_per_day and is_open(first - 1) { first -= 1 }
  while end - first <= cells_per_day and is_open(end) { end += 1 }
  (if end - first > cells_per_day { cell } else { first }).floor_div(cells_per_day)
}

// A schedule's open cells, over the whole calendar. `weeks` has the first day, the last day and the
// cells of each season with hours.
pub type OpenCells {
  usual: List<Bool>,
  weeks: List<(Int, Int, List<Bool>)>,
  replaced_days: Set<Int>,
  given: Set<Int>,
}

pub fn open_cells(schedule: Schedule) -> OpenCells {
  var weeks = List<(Int, Int, List<Bool>)>(), replaced = schedule.exceptions.map(each => each.date)
  for Season { first, last, intervals } in schedule.seasons {
    if intervals.is_empty() {
      replaced.append(first.through(last))
    } else {
      weeks.push((day_of(first), day_of(last), usual_cells(intervals)))
    }
  }

  OpenCells {
    usual: usual_cells(schedule.intervals),
    weeks,
    replaced_days: Set.of(replaced.map(date => day_of(date))),
    given: Set.of(schedule.exceptions.flat_map(each => cells_of(day_of(each.date), each.spans))),
  }
}

pub fn OpenCells.week_on(self, day: Int) -> [Bool] {
  if @weeks.first_where(week => week.0 <= day <= week.1) is some(week) { week.2 } else { @usual }
}

pub fn cells_of(day: Int, spans: [Span]) -> List<Int> {
  var cells = List<Int>()
  for span in spans {
    for cell in cell_of(day, span.start)..cell_of(day, span.end) { cells.push(cell) }
  }

  cells
}

pub fn OpenCells.has(self, cell: Int) -> Bool {
  @given.has(cell) or any day in cell / cells_per_day - 1..=cell / cells_per_day {
    @is_usual_on(day, cell) and not @replaced_days.has(day)
  }
}

// The day that a cell belongs to, or none if it's closed.
pub fn OpenCells.owner(self, cell: Int) -> Int? {
  if @has(cell) { owner(cell, other => @has(other)) } else { none }
}

// True if the cell belongs to this day in the day's own week.
pub fn OpenCells.is_usual_on(self, day: Int, cell: Int) -> Bool {
  week = @week_on(day)
  week[cell % cells_per_week] and owner(cell, other => week[other % cells_per_week]) == day
}

// The schedule's exceptions, and one for the first and last date of each season.
pub fn landmarks(schedule: Schedule) -> List<Exception> {
  ends = schedule.seasons.flat_map(season => [season.first, season.last])
  schedule.exceptions + ends.map(date => Exception { date })
}

// The days that the exceptions are on or reach, and three on either side, in order.
pub fn days_around(exceptions: [Exception]) -> List<Int> {
  var days = Set<Int>()
  for Exception { date, spans } in exceptions {
    reach = (spans.map(span => span.end).max() else 0) / 1440
    for day in day_of(date) - 3..=day_of(date) + reach + 3 { days.add(day) }
  }

  days.keys().sorted()
}

// Any day that isn't among these is far from the exceptions and seasons, so it goes by the usual
// week alone.
pub fn unusual_days(schedule: Schedule) -> Set<Int> {
  var days = Set.of(days_around(landmarks(schedule)))
  for season in schedule.seasons {
    for day in day_of(season.first)..=day_of(season.last) { days.add(day) }
  }

  days
}

// The days before `from` aren't compared.
pub fn have_same_minutes(a: Schedule, b: Schedule, from: Int = Int.min_value()) -> Bool {
  in_a = open_cells(a)
  in_b = open_cells(b)
  days = unusual_days(a).union(unusual_days(b))
  in_a.usual == in_b.usual and days.all(day => {
    day < from
      or every cell in cell_of(day, 0)..cell_of(day + 1, 0) { in_a.has(cell) == in_b.has(cell) }
  })
}

// The spans that would belong to a day if there were no exceptions.
pub fn usual_spans(given: Schedule, day: Int) -> List<Span> {
  open = open_cells(given)
  var spans = List<Span>(), count = 0
  for cell in cell_of(day, 0)..cell_of(day + 2, 0) {
    if open.is_usual_on(day, cell) {
      count += 1
    } else if count > 0 {
      spans.push(span_of_cells(cell - count, count))
      count = 0
    }
  }

  spans
}

pub fn has_hours(intervals: [Interval], day: Weekday) -> Bool {
  not usual_spans(Schedule { intervals, exceptions: [] }, 7 + Int(day)).is_empty()
}

// True if these cells end with a whole day whose week never closes.
pub fn ends_endless_day(open: OpenCells, start: Int, end: Int) -> Bool {
  end % cells_per_day == 0
    and end - start >= cells_per_day
    and open.week_on(end / cells_per_day - 1).all(is_open => is_open)
}

// Hours that join across an edge are one opening, even if the two weeks have all its minutes. So
// it's told as a night, or if it goes by days, as a whole day that takes in the night before.
pub fn joins_across_edge(given: Schedule, day: Int, span: Span) -> Bool {
  if usual_spans(given, day).has(span) { return false }
  open = open_cells(given)
  if span.end > 1440 { return open.week_on(day) != open.week_on(day + 1) }
  span == Span { start: 0, end: 1440 }
    and open.week_on(day - 1) != open.week_on(day)
    and open.is_usual_on(day - 1, cell_of(day, 0))
}

// The cells of a span that the week tells as over 24 hours, and that runs into this day.
pub fn long_span_across(week: [Bool], day: Int) -> (Int, Int)? {
  if week.all(is_open => is_open) { return none }
  midnight = cell_of(day, 0)
  var start = midnight, end = midnight
  while week[(start - 1) % cells_per_week] { start -= 1 }
  while week[end % cells_per_week] { end += 1 }

  is_whole_days = start % cells_per_day == 0 and end % cells_per_day == 0
  if is_whole_days or end - start <= cells_per_day { return none }
  if start < midnight < end { (start, end) } else { none }
}

// The cells of a long span that runs into this day, if the week of each of its days has it.
pub fn uncut_span_across(open: OpenCells, day: Int) -> (Int, Int)? {
  (start, end) = try long_span_across(open.week_on(day), day)
  for on in start / cells_per_day..end.ceil_div(cells_per_day) {
    if long_span_across(open.week_on(on), day) != (start, end) { return none }
  }

  (start, end)
}

// The cells of each long weekly span that's cut, whether they're open or closed.
pub fn leftover_cells(given: Schedule) -> Set<Int> {
  cut_by_edges(given).union(closed_in_part(given))
}

// Goes through the edges, and finds the long spans that one side has and the other doesn't.
fn cut_by_edges(given: Schedule) -> Set<Int> {
  open = open_cells(given)
  var cells = Set<Int>()
  for edge in given.seasons.flat_map(season => [day_of(season.first), day_of(season.last) + 1]) {
    before = long_span_across(open.week_on(edge - 1), edge)
    after = long_span_across(open.week_on(edge), edge)
    if before == after { continue }
    for span in [before, after] {
      (start, end) = span else continue
      for cell in start..end {
        if long_span_across(open.week_on(cell / cells_per_day), edge) == span { cells.add(cell) }
      }
    }
  }

  cells
}

// Finds the long spans that no edge cuts, but that have a closed cell.
fn closed_in_part(given: Schedule) -> Set<Int> {
  open = open_cells(given)
  var cells = Set<Int>()
  for day in unusual_days(given) {
    (start, end) = uncut_span_across(open, day) else continue
    if every cell in start..end { open.has(cell) } { continue }
    for cell in start..end { cells.add(cell) }
  }

  cells
}
