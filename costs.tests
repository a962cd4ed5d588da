// How much memory a call asks for. Unlike its time, that's the same on every run.
import sim
import time
import ./helpers { date, described, exceptions, office, season }
import ./model { Schedule }

fn bytes_to_describe(given: Schedule, today: time.Date?) -> Int {
  sim.bytes_allocated(() => { _ = described(given, today: today) })
}

// The limits are measured, and rounded up. One more copy of the dates would add 48 bytes for each.
test "a long closure keeps to its bytes for each date" {
  closure = season("2027-03-01 2046-12-31")
  dates = closure.first.through(closure.last).size
  closed = Schedule { intervals: office(), seasons: [closure], exceptions: [] }
  expect bytes_to_describe(closed, none) <= 450 * dates
  expect bytes_to_describe(closed, date("2027-06-01")) <= 500 * dates

  open_once = Schedule { ..closed, exceptions: exceptions(["2027-06-05 10:00-14:00"]) }
  expect bytes_to_describe(open_once, none) <= 460 * dates
  expect bytes_to_describe(open_once, date("2027-06-01")) <= 520 * dates
}
