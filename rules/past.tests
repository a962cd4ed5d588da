// Passing today's date leaves out what's past, apart from what today depends on.
import ../generators { long_span_schedules, mixed_schedules, with_todays }
import ../helpers { described }
import ../hours { DateRange, Description, Span, WeeklyClause }
import ../model { Schedule, cells_per_day, date_of, day_of }
import ../model_reader { is_dated, keeps_opening_under_way, misleading_starts, schedule_of }

fn schedules_and_todays(seed: u64) -> List<(Schedule, Int)> {
  with_todays(mixed_schedules(seed, 20) + long_span_schedules(seed), seed)
}

// A range of dates, with a dated clause's spans or a season's weekly clauses.
data ToldRange { dates: DateRange, spans: List<Span> = [], weekly: List<WeeklyClause> = [] }

fn ranges_of(description: Description) -> List<ToldRange> {
  Description { seasons, dated, .. } = description
  seasons.flat_map(one => one.dates.map(dates => ToldRange { dates, weekly: one.weekly }))
    + dated.flat_map(one => one.dates.map(dates => ToldRange { dates, spans: one.spans }))
}

test "from today on, the clauses cover exactly the minutes that were given" (seed: u64) {
  for (given, today) in schedules_and_todays(seed) {
    told = schedule_of(described(given, today: date_of(today)))
    expect model.have_same_minutes(told, given, today)
  }
}

test "today's date only leaves out ranges that have ended, and the rest come in order" (seed: u64) {
  for (given, today) in schedules_and_todays(seed) {
    whole = described(given)
    description = described(given, today: date_of(today))
    expect description.weekly == whole.weekly
    expect ranges_of(description).all(range => ranges_of(whole).has(range))
    expect ranges_of(whole)
      .all(range => day_of(range.dates.last) < today or ranges_of(description).has(range))

    for clauses in [
      description.seasons.map(one => one.dates),
      description.dated.map(one => one.dates),
    ] {
      firsts = clauses.map(dates => dates.map(range => range.first))
      expect firsts.is_sorted() and firsts.all(each => each.is_sorted() and not each.is_empty())
    }
  }
}

test "an opening that's under way today is still told under its first day, up to its end" (
  seed: u64,
) {
  for (given, today) in schedules_and_todays(seed) {
    told = schedule_of(described(given, today: date_of(today)))
    expect keeps_opening_under_way(told, schedule_of(described(given)), today)
  }
}

test "a long weekly span that's read whole promises no closed minute from today on" (seed: u64) {
  for (given, today) in schedules_and_todays(seed) {
    told = schedule_of(described(given, today: date_of(today)))
    expect misleading_starts(told, given, today).all(start => is_dated(told, start))
  }
}

test "a past range goes unless a reader needs it for the hours from today on" (seed: u64) {
  for (given, today) in schedules_and_todays(seed) {
    whole = schedule_of(described(given))
    description = described(given, today: date_of(today))
    for range in ranges_of(description).filter(range => day_of(range.dates.last) < today) {
      var without = schedule_of(description)
      if range.weekly.is_empty() {
        without.exceptions.retain(each => not (range.dates.first <= each.date <= range.dates.last))
      } else {
        without.seasons.retain(each => each.first != range.dates.first)
      }

      // Without it, a minute changes, or an opening loses its first day, or a long span misleads.
      expect not model.have_same_minutes(without, given, today)
        or not keeps_opening_under_way(without, whole, today)
        or misleading_starts(without, given, today).any(start => {
          range.dates.first <= date_of(start / cells_per_day) <= range.dates.last
            or not is_dated(without, start)
        })
    }
  }
}
