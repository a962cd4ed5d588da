import ./helpers { spans }

fn for_several_days(text: Str) -> Text { hours(spans(text), Wording {}, _ => none) }

test for_several_days {
  ""                               => "closed"
  "00:00-24:00"                    => "24 hours"
  "00:00-23:59"                    => "00:00–23:59"
  "18:00-24:00"                    => "18:00–24:00"
  "9:05-12:00 13:00-17:30"         => "09:05–12:00 and 13:00–17:30"
  "1:00-2:00 3:00-4:00 22:00-0:30" => "01:00–02:00, 03:00–04:00 and 22:00–00:30"
  "08:00-07:59"                    => "08:00–07:59"
  "08:00-08:00+1"                  => "08:00–08:00 the next day"
  "08:00-24:00+1"                  => "08:00–24:00 the next day"
  "08:00-00:01+2"                  => "08:00–00:01 2 days later"
}

test "a long span's last day is named if it can be" {
  text = hours(spans("09:00-12:00 18:00-06:00+3"), Wording {}, later => "day {later}")
  expect text == "09:00–12:00 and 18:00–day 3 06:00"
}

test "a twelve-hour clock has 12 at midnight and at noon" {
  words = Wording {
    hour_style: :twelve_hour,
    time: `{hour}:{minute}{period}`,
    time_on_the_hour: `{hour}{period}`,
    end_of_day: "midnight",
  }

  text = hours(spans("00:00-00:30 11:59-12:00 13:00-24:00"), words, _ => none)
  expect text == "12am–12:30am, 11:59am–12pm and 1pm–midnight"
}

test "an hour can be written without its zero" {
  words = Wording { hour_style: :plain, time: `{hour}h{minute}`, span: `de {start} à {end}` }
  expect hours(spans("09:05-21:00"), words, _ => none) == "de 9h05 à 21h00"
}
