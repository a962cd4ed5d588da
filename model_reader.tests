// The part of the slow model that says what a reader takes a description's clauses to mean.
//
// `given` is the schedule that was passed in, and `told` is the one that's read back from its
// clauses. If `told` was described with today's date, `whole` is the same without it.
import ./hours { Description, Exception, Interval, Season, Span, WeeklyClause }
import ./model {
  Schedule, cell_of, cells_per_day, date_of, day_of, long_span_across, uncut_span_across,
  usual_spans,
}

// Reads the clauses back into the schedule that they tell.
pub fn schedule_of(description: Description) -> Schedule {
  var seasons = List<Season>(), exceptions = List<Exception>()
  for clause in description.seasons {
    for range in clause.dates {
      seasons.push(Season {
        first: range.first,
        last: range.last,
        intervals: intervals_of(clause.weekly),
      })
    }
  }

  for clause in description.dated {
    dates = clause.dates.flat_map(range => range.first.through(range.last))
    exceptions.append(dates.map(date => Exception { date, spans: clause.spans }))
  }

  Schedule { intervals: intervals_of(description.weekly), exceptions, seasons }
}

pub fn intervals_of(clauses: [WeeklyClause]) -> List<Interval> {
  clauses.flat_map(clause => {
    clause.days.flat_map(day => clause.spans.map(span => Interval { day, span }))
  })
}

// True if a dated span has this cell.
pub fn is_dated(told: Schedule, cell: Int) -> Bool {
  model.open_cells(Schedule { intervals: [], exceptions: told.exceptions }).has(cell)
}

// The first cells of the long weekly spans in `told` that have a closed cell from today on, and
// start on a date that has no dated clause.
pub fn misleading_starts(told: Schedule, given: Schedule, today: Int) -> List<Int> {
  open = model.open_cells(given)
  weeks = model.open_cells(told)
  var starts = List<Int>()
  for day in today - 10..today + 10 {
    (start, end) = long_span_across(weeks.week_on(day), day + 1) else continue
    if start / cells_per_day != day or dated_spans(told, day) is not none { continue }
    if any cell in max(start, cell_of(today, 0))..end { not open.has(cell) } { starts.push(start) }
  }

  starts
}

// If `whole` has a span for an opening that runs into today, `told` has one under the same day,
// with the same end.
pub fn keeps_opening_under_way(told: Schedule, whole: Schedule, today: Int) -> Bool {
  keeps_dated_span_or_night(told, whole, today) and keeps_long_weekly_span(told, whole, today)
}

// Checks an opening that `whole` tells under a date, or as a weekly night.
fn keeps_dated_span_or_night(told: Schedule, whole: Schedule, today: Int) -> Bool {
  open = model.open_cells(whole)
  firsts = whole.exceptions.map(each => day_of(each.date)) + [today - 1]
  firsts.filter(day => day < today).all(day => {
    (dated_spans(whole, day) else usual_spans(whole, day)).all(span => {
      end = cell_of(day, span.end)
      is_under_way =
        cell_of(today, 0) < end and not open.has(cell_of(day, span.start) - 1) and not open.has(end)

      not is_under_way
        or (dated_spans(told, day) else weekly_spans(told, day)).any(other => other.end == span.end)
    })
  })
}

// Checks an opening that `whole` tells as a long weekly span.
fn keeps_long_weekly_span(told: Schedule, whole: Schedule, today: Int) -> Bool {
  open = model.open_cells(whole)
  (start, end) = uncut_span_across(open, today) else return true
  day = start / cells_per_day
  is_the_opening = every cell in start - 1..=end { open.has(cell) == (start <= cell < end) }
  if not is_the_opening or dated_spans(whole, day) is not none { return true }

  (from, to) = long_span_across(model.open_cells(told).week_on(day), today)
    else return usual_spans(told, day).any(night => cell_of(day, night.end) == end)

  from / cells_per_day == day and to == end
}

fn dated_spans(told: Schedule, day: Int) -> List<Span>? {
  told.exceptions.first_where(each => each.date == date_of(day))?.spans
}

// The day's usual hours, and a long span that starts on it, if no edge cuts that.
fn weekly_spans(told: Schedule, day: Int) -> List<Span> {
  usual = usual_spans(told, day)
  (start, end) = uncut_span_across(model.open_cells(told), day + 1) else return usual
  if start / cells_per_day != day { return usual }
  usual + [model.span_of_cells(start, end - start)]
}
