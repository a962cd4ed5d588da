import ./helpers { all_week, on, spans }
import ./schedule { Interval }

fn texts(intervals: [Interval], words: Wording = Wording {}) -> List<Text> {
  clauses(Week.new(intervals), words).map(clause => clause.text)
}

test "days with the same hours are told together, even if they aren't neighbors" {
  given = on("sat", "10:00-14:00") + on("fri mon", "09:00-17:00") + on("tue", "10:00-14:00")
  expect texts(given) == ["Monday and Friday 09:00–17:00", "Tuesday and Saturday 10:00–14:00"]
}

fn days_named(days: Str) -> Text {
  texts(on(days, "09:00-17:00"))[0].trim_suffix(" 09:00–17:00")
}

test days_named {
  "wed"                     => "Wednesday"
  "sat sun"                 => "Saturday and Sunday"
  "mon tue wed"             => "Monday to Wednesday"
  "mon fri sat sun"         => "Monday and Friday to Sunday"
  "mon tue wed thu fri sat" => "Monday to Saturday"
  "mon tue thu fri sat sun" => "every day except Wednesday"
  "mon tue thu sat sun"     => "every day except Wednesday and Friday"
  all_week                  => "every day"
}

test "which phrasing is shorter depends on the wording" {
  given = on("mon tue wed thu fri sat", "09:00-17:00")
  expect texts(given, Wording { weekday_range: none }) == ["every day except Sunday 09:00–17:00"]

  short = Wording {
    weekdays: ["Mo", "Tu", "We", "Th", "Fr", "Sa", "Su"],
    weekday_range: `{first}-{last}`,
  }

  expect texts(on(all_week, "09:00-17:00"), short) == ["Mo-Su 09:00–17:00"]
}

test "a tie goes to the listing, and length is in characters as people see them" {
  given = on("mon tue wed thu fri sat", "09:00-17:00")
  link = each("through", "thröügh", "thro\u{308}ugh")
  words = Wording { weekday_range: `{first} ` + link + ` {last}` }
  expect texts(given, words) == ["Monday {link} Saturday 09:00–17:00"]

  longer = Wording { weekday_range: `{first} ` + link + `. {last}` }
  expect texts(given, longer) == ["every day except Sunday 09:00–17:00"]
}

test "a clause has the days that it's about, and not those that it leaves out" {
  given = on("mon tue thu fri sat sun", "09:00-17:00") + on("wed", "09:00-12:00")
  [most, wednesday] = clauses(Week.new(given), Wording {}) else panic("there are two clauses")
  expect most.days == [:monday, :tuesday, :thursday, :friday, :saturday, :sunday]
  expect most.phrasing == :every_day_except and most.spans == spans("09:00-17:00")
  expect wednesday.days == [:wednesday] and wednesday.phrasing == :listed
  expect clauses(Week.new(on(all_week, "9:00-9:01")), Wording {})[0].phrasing == :every_day
}

test "the week can start on another day" {
  given = on("sun mon tue wed thu", "09:00-17:00") + on("sat", "10:00-12:00")
  expect texts(given, Wording { first_weekday: :saturday })
    == ["Saturday 10:00–12:00", "Sunday to Thursday 09:00–17:00"]
}

test "a long span says when it ends" {
  expect texts(on("fri", "18:00-06:00+3")) == ["Friday 18:00–Monday 06:00"]
  expect texts(on("mon thu", "08:00-08:00+1")) == ["Monday and Thursday 08:00–08:00 the next day"]
}
