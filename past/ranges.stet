// Keeps each range of dates whole, or leaves all of it out.
part of past

// This day and the next are in one range of dates.
pub spec fn runs_on(changed: [Exception], day: Int) -> Bool {
  any one in changed {
    any next in changed {
      day_of_date(one.date) == day and day_of_date(next.date) == day + 1 and one.spans == next.spans
    }
  }
}

// Returns the ranges that haven't ended, and those that have one of the `needed_changes`.
fn ranges_left(changed: [Exception], needed_changes: [Exception], today: Int) -> List<Exception> {
  proved require are_in_order(changed)
  proved require every change in needed_changes { changed.has(change) }
  claim are_in_order(result) and every change in result { changed.has(change) }
  claim every change in changed {
    if today <= day_of_date(change.date) or needed_changes.has(change) { result.has(change) }
  }

  claim every day: Int {
    if runs_on(changed, day) { is_replaced(result, day) == is_replaced(result, day + 1) }
  }

  claim every change in result { leads_to_need(change, result, needed_changes, today) }

  first = range_around(changed, today).start
  ranges = needed_changes.map(change => range_around(changed, day_of(change.date)))
  kept = changed.filter(change => {
    day = day_of(change.date)
    first <= day or ranges.any(days => days.start <= day < days.end)
  })

  proof ranges_stay_whole(kept, changed, needed_changes, ranges, first, today)
  kept
}

// Returns the range of dates that has this day, or else just the day.
fn range_around(changed: [Exception], day: Int) -> Run {
  proved require are_in_order(changed)
  claim is_range_around(changed, result, day)

  at = find_day(changed, day) else return Run { start: day, end: day + 1 }
  var first = at, last = at
  while first > 0 and are_in_one_range(changed[first - 1], changed[first]) {
    // The dates from here to the day are all in its range.
    invariant every on in day_of_date(changed[first].date)..day { runs_on(changed, on) }

    first -= 1
  }

  while last + 1 < changed.size and are_in_one_range(changed[last], changed[last + 1]) {
    invariant day <= day_of_date(changed[last].date) and changed[last].spans == changed[at].spans
    invariant every on in day..day_of_date(changed[last].date) { runs_on(changed, on) }

    last += 1
  }

  Run { start: day_of(changed[first].date), end: day_of(changed[last].date) + 1 }
}

fn are_in_one_range(one: Exception, next: Exception) -> Bool {
  day_of(one.date) + 1 == day_of(next.date) and one.spans == next.spans
}
