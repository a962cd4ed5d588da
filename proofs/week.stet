// Lemmas about the usual week.
part of week

pub proof fn same_minutes_same_week(a: Week, b: Week) {
  require every minute in 0..minutes_per_week { a.is_open(minute) == b.is_open(minute) }
  claim identical(a, b)

  prove every minute in -minutes_per_week..0 { a.is_open(minute) == b.is_open(minute) } by {
    prove a.is_open(minute + minutes_per_week) == b.is_open(minute + minutes_per_week)
  }

  prove every minute in minutes_per_week..2 * minutes_per_week {
    a.is_open(minute) == b.is_open(minute)
  } by {
    prove a.is_open(minute - minutes_per_week) == b.is_open(minute - minutes_per_week)
  }

  runs.joined_is_unique(a.three_weeks.runs, b.three_weeks.runs)
}

pub proof fn open_minutes_are_told(week: Week, minute: Int) {
  require 0 <= minute < minutes_per_week
  claim week.is_open(minute) == any day in Weekday.all { week.is_told_on(day, minute) }

  all = week.three_weeks.runs
  prove week.is_open(minute) == week.is_open(minute + minutes_per_week)
  if all.first_where(run => run.start <= minute < run.end) is some(run) {
    if run.start % minutes_per_day == 0 and run.end % minutes_per_day == 0 {
      prove week.is_told_on(Weekday.all[minute / minutes_per_day], minute)
    } else if run.start >= 0 {
      prove week.is_told_on(Weekday.all[run.start / minutes_per_day], minute)
    } else {
      comes_again(week, run)
      again = all.first_where(
        other => other.start == run.start + minutes_per_week
          and other.end == run.end + minutes_per_week
      )
      if again is some(other) {
        prove timeline.run_is_told_on(
          other,
          other.start / minutes_per_day,
          minute + minutes_per_week,
        )
        prove week.is_told_on(Weekday.all[other.start / minutes_per_day], minute)
      }
    }
  }
}

// A run that crosses the start of the week crosses its end too, unless the week has no gap.
proof fn comes_again(week: Week, run: Run) {
  require week.three_weeks.runs.has(run), run.start < 0 < run.end
  require run.start > -minutes_per_week or run.end < 2 * minutes_per_week
  claim any other in week.three_weeks.runs {
    other.start == run.start + minutes_per_week and other.end == run.end + minutes_per_week
  }

  all = week.three_weeks.runs
  runs.has_gaps_around(all, run)
  prove if run.end >= minutes_per_week and run.end < 2 * minutes_per_week {
    week.is_open(run.end - minutes_per_week)
  }

  prove if run.start > -minutes_per_week { not week.is_open(run.start - 1 + minutes_per_week) }
  prove run.end < minutes_per_week
  prove not week.is_open(run.end + minutes_per_week)
  prove if run.start == -minutes_per_week { week.is_open(run.end - minutes_per_week) }
  prove run.start > -minutes_per_week
  prove week.is_open(run.start) and week.is_open(run.start + minutes_per_week)
  if all.first_where(other => other.start <= run.start + minutes_per_week < other.end)
      is some(other) {
    runs.has_gaps_around(all, other)
    prove other.start == run.start + minutes_per_week
    prove if other.end < run.end + minutes_per_week { week.is_open(other.end - minutes_per_week) }
    prove other.end == run.end + minutes_per_week
  }
}
