// How much memory a call asks for. Unlike its time, that's the same on every run.
import random
import sim
import time
import ./generators { mixed_schedules, with_todays }
import ./helpers { date, described, exceptions, office, season }
import ./hours { Exception, Season }
import ./model { Schedule, date_of }

fn bytes_to_describe(given: Schedule, today: time.Date?) -> Int {
  sim.bytes_allocated(() => { _ = described(given, today: today) })
}

// The limits are measured, and rounded up. One more copy of the dates would add 48 bytes for each.
test "a long closure keeps to its bytes for each date" {
  closure = season("2027-03-01 2046-12-31")
  dates = closure.first.through(closure.last).size
  closed = Schedule { intervals: office(), seasons: [closure], exceptions: [] }
  expect bytes_to_describe(closed, none) <= 450 * dates
  expect bytes_to_describe(closed, date("2027-06-01")) <= 500 * dates

  open_once = Schedule { ..closed, exceptions: exceptions(["2027-06-05 10:00-14:00"]) }
  expect bytes_to_describe(open_once, none) <= 460 * dates
  expect bytes_to_describe(open_once, date("2027-06-01")) <= 520 * dates
}

// The next test measures a closure against exceptions, so it can't see a copy that both would make.
test "exceptions keep to their bytes for each date" {
  closed = date("2027-03-01").through(date("2046-12-31")).map(date => Exception { date })
  given = Schedule { intervals: office(), exceptions: closed }
  expect bytes_to_describe(given, none) <= 390 * closed.size
  expect bytes_to_describe(given, date("2027-06-01")) <= 450 * closed.size
  expect bytes_to_describe(given, date("2050-01-01")) <= 340 * closed.size
}

// A season's own record takes a few hundred bytes. A copy of 100 dates would take 4,800.
const bytes_for_a_season = 1000

test "a closure costs no more than listing its dates once, and giving them as exceptions" (
  seed: u64,
) {
  var rng = random.new(seed)
  for (drawn, day) in with_todays(mixed_schedules(seed, 2), seed) {
    first = day + rng.between(-400, 100)
    last = first + rng.between(100, 400)
    closure = Season { first: date_of(first), last: date_of(last) }
    with_hours = drawn.seasons.filter(each => not each.intervals.is_empty())
    others = drawn.exceptions.first_items(rng.below(4))
    given = Schedule { ..drawn, seasons: with_hours + [closure], exceptions: others }

    var spelled_out = Schedule { ..drawn, seasons: with_hours, exceptions: [] }
    bytes_to_list = sim.bytes_allocated(() => {
      for closed in first..=last {
        spelled_out.exceptions.push(Exception { date: date_of(closed) })
      }

      spelled_out.exceptions.extend(others)
    })

    today: time.Date? = if rng.chance(0.5) { date_of(day) } else { none }
    expect bytes_to_describe(given, today)
      <= bytes_to_list + bytes_to_describe(spelled_out, today) + bytes_for_a_season
  }
}
