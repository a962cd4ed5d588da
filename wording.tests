fn complaint(wording: Wording) -> Text {
  check(wording) catch e { return "{e}" }
  "nothing"
}

test complaint {
  Wording {}                                 => "nothing"
  Wording { weekday_range: none }            => "nothing"
  Wording { span: `from {start}` }           => `the wording's span needs the placeholder {end}`
  Wording { clause: `{day} {hours}` }        => `the wording's clause can't have the placeholder {day}`
  Wording { weekday_range: `{first}-{last` } => `the wording's weekday_range has a { that isn't closed`
  Wording { hour_style: :twelve_hour }       => `the wording's time needs the placeholder {period}`
}

test "every template is checked" {
  (field, wording) = each(
    ("time", Wording { time: "" }),
    ("time_on_the_hour", Wording { time_on_the_hour: "" }),
    ("weekday_range", Wording { weekday_range: "" }),
    ("every_day_except", Wording { every_day_except: "" }),
    ("date", Wording { date: "" }),
    ("with_year", Wording { with_year: "" }),
    ("with_needed_year", Wording { with_needed_year: "" }),
    ("date_range", Wording { date_range: "" }),
    ("range_in_month", Wording { range_in_month: "" }),
    ("span", Wording { span: "" }),
    ("end_on_day", Wording { end_on_day: "" }),
    ("end_next_day", Wording { end_next_day: "" }),
    ("end_days_later", Wording { end_days_later: "" }),
    ("clause", Wording { clause: "" }),
    ("season", Wording { season: `{hours}` }),
  )

  expect complaint(wording).starts_with("the wording's {field} needs")
}
