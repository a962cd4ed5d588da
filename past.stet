// Leaves out what's past, before it's put into words.
import ./schedule { Exception }
import ./timeline { day_of }
import ./weeks { Weeks }

// What's still told of a schedule.
pub data Rest { weeks: Weeks, changed: List<Exception> }

pub fn leave_out(weeks: Weeks, changed: [Exception], today: Int) -> Rest {
  first = start_of_range(changed, today)
  Rest {
    weeks: weeks.since(today),
    changed: changed.filter(change => first <= day_of(change.date)),
  }
}

// Returns the first day of the range of dates that has this one, or else the day itself.
fn start_of_range(changed: [Exception], day: Int) -> Int {
  var at = changed.find_where(change => day_of(change.date) == day) else return day
  while at > 0 and are_in_one_range(changed[at - 1], changed[at]) { at -= 1 }
  day_of(changed[at].date)
}

fn are_in_one_range(one: Exception, next: Exception) -> Bool {
  day_of(one.date) + 1 == day_of(next.date) and one.spans == next.spans
}
