// Passing today's date, as a caller sees it.
import ./helpers { all_week, bar, date, exceptions, office, on, season, summer, window, workdays }
import ./hours {
  BadSeason, Description, Exception, Interval, OutsideCalendar, Season, describe,
  describe_with_seasons,
}

const usually = "Monday to Friday 09:00–17:00"
const in_summer = "1 July to 31 August 2027 (Monday to Friday 08:00–14:00)"

fn holidays(today: Str) -> Text {
  closed = exceptions(["2026-12-25", "2027-01-01", "2027-03-26", "2027-12-27"])
  describe(office(), closed, today: date(today)).text
}

test holidays {
  "2027-01-07" => "{usually}; 26 March and 27 December 2027 closed"
  "2027-03-26" => "{usually}; 26 March and 27 December 2027 closed"
  "2027-03-27" => "{usually}; 27 December 2027 closed"
  "2027-12-28" => usually
}

test "once every date is past, only the weekly clauses are left" {
  closed = exceptions(["2026-12-25", "2027-01-01", "2027-03-26", "2027-12-27"])
  expect describe(office(), closed, today: date("2027-12-28")) == describe(office())
}

test "the clauses are ordered by the dates that they still have" {
  given = exceptions(["2027-03-26", "2027-12-27", "2027-12-24 09:00-12:00"])
  expect describe(office(), given, today: date("2027-03-01")).text
    == "{usually}; 26 March and 27 December 2027 closed; 24 December 2027 09:00–12:00"
  expect describe(office(), given, today: date("2027-04-01")).text
    == "{usually}; 24 December 2027 09:00–12:00; 27 December 2027 closed"
}

fn shifts(today: Str) -> Description {
  given = exceptions(["2027-01-12 08:00-08:00+1", "2027-02-09 08:00-08:00+1"])
  describe([], given, today: date(today))
}

test "the clauses are worded from the dates that they still have" {
  expect shifts("2027-01-07").text == "12 January and 9 February 2027 08:00–08:00 the next day"
  expect shifts("2027-02-01").text == "9 February 2027 08:00–10 February 2027 08:00"
  expect shifts("2027-03-01") == Description { text: "closed", weekly: [], dated: [] }
}

test "a range stays whole, even if today is a day that it only runs on through" {
  given = exceptions(["2027-08-05 09:00-12:00", "2027-08-06", "2027-08-09"])
  today = date(each("2027-08-06", "2027-08-07", "2027-08-09"))
  expect describe(office(), given, today: today).text == "{usually}; 6–9 August 2027 closed"
}

test "a day before the calendar is still refused" {
  given = exceptions(["0000-01-01 00:00-04:00"])
  expect describe(
    on("fri", "18:00-24:00"),
    given,
    today: date("2027-01-07"),
  ) fails OutsideCalendar {}
}

test "a season and a closure go by their clauses' ranges, however they were given" {
  july = Season { ..summer(), last: date("2027-07-31") }
  august = Season { ..summer(), first: date("2027-08-01") }
  var seasons: List<Season> = each([summer()], [july, august]), closed = List<Exception>()
  if each(true, false) {
    seasons.push(season("2027-08-02 2027-08-13"))
  } else {
    days = date("2027-08-02").through(date("2027-08-13")).filter(day => day.day is not 7 | 8)
    closed = days.map(date => Exception { date })
  }

  (today, text) = each(
    ("2027-08-09", "{usually}; {in_summer}; 2–13 August 2027 closed"),
    ("2027-08-13", "{usually}; {in_summer}; 2–13 August 2027 closed"),
    ("2027-08-14", "{usually}; {in_summer}"),
    ("2027-08-31", "{usually}; {in_summer}"),
    ("2027-09-01", "{usually}"),
  )

  expect describe_with_seasons(office(), seasons, closed, today: date(today)).text == text
}

test "the seasons' clauses are ordered by the dates that they still have" {
  quiet = on(workdays, "10:00-16:00")
  given = [summer(), season("2027-04-01 2027-04-30", quiet), season("2027-10-01 2027-10-31", quiet)]
  expect describe_with_seasons(office(), given, today: date("2027-05-01")).text
    == "{usually}; {in_summer}; 1–31 October 2027 (Monday to Friday 10:00–16:00)"
}

test "an overlap that's past is still refused" {
  given = [summer(), season("2027-08-30 2027-09-30", on("sat", "10:00-12:00"))]
  _ = describe_with_seasons(office(), given, today: date("2027-12-01")) catch BadSeason(flaw) {
    expect flaw == :overlap(date("2027-08-30"))
    return
  }

  panic("it was described")
}

test "a date stays while its span runs into today" {
  expect shifts("2027-01-13") == shifts("2027-01-07")
  expect shifts("2027-01-14") == shifts("2027-02-01")
}

// Returns what follows the weekly clauses.
fn still_told(usual: [Interval], seasons: [Season], given: [Str], today: Str) -> Text {
  description = describe_with_seasons(usual, seasons, exceptions(given), today: date(today))
  texts = description.seasons.map(one => one.text) + description.dated.map(one => one.text)
  texts.join("; ")
}

fn bar_on_the_13th(given: [Str]) -> Text { still_told(bar(), [], given, "2027-01-13") }

// Yesterday stays just if its night ends at another time than the usual one would.
test bar_on_the_13th {
  ["2027-01-12"]                             => "12 January 2027 closed"
  ["2027-01-08", "2027-01-11", "2027-01-12"] => "11–12 January 2027 closed"
  ["2027-01-12 18:00-01:00"]                 => "12 January 2027 18:00–01:00"
  ["2027-01-12 18:00-04:00"]                 => "12 January 2027 18:00–04:00"
  ["2027-01-12 20:00-02:00"]                 => ""
  ["2027-01-11 18:00-04:00"]                 => ""
  ["2027-01-12", "2027-01-13 00:00-03:00"]   => "13 January 2027 00:00–03:00"
}

fn window_as_of(given: [Str], today: Str) -> Text { still_told(window(), [], given, today) }

// A long span stays until it's over, unless the weekly one tells the rest of it.
test window_as_of {
  ["2027-12-24 18:00-09:00+3"], "2027-12-27" => "24 December 2027 18:00–27 December 2027 09:00"
  ["2027-12-24 18:00-09:00+3"], "2027-12-28" => ""
  ["2027-12-24 20:00-06:00+3"], "2027-12-25" => ""
  ["2027-12-24"], "2027-12-26"               => "25 December 2027 00:00–27 December 2027 06:00"
  ["2027-12-20 18:00-24:00+1"], "2027-12-22" => ""
}

test "a long span stays if its later dates would tell it in pieces, or lose part of it" {
  given = each(
    ["2027-12-26 00:00-06:00", "2027-12-27"],
    ["2027-12-24 20:00-06:00+3", "2027-12-27 09:00-12:00"],
  )

  expect window_as_of(given, each("2027-12-25", "2027-12-26")) == window_as_of(given, "2027-12-01")
}

fn bar_after_july(hours: Str, given: [Str]) -> Text {
  still_told(bar(), [season("2027-07-01 2027-07-31", on(all_week, hours))], given, "2027-08-01")
}

// So does a season, unless its last date has hours of its own.
test bar_after_july {
  "20:00-04:00", []                         => "1–31 July 2027 (every day 20:00–04:00)"
  "12:00-22:00", []                         => "1–31 July 2027 (every day 12:00–22:00)"
  "20:00-02:00", []                         => ""
  "20:00-04:00", ["2027-07-31"]             => "31 July 2027 closed"
  "20:00-04:00", ["2027-07-31 18:00-02:00"] => ""
}

test "today can be the first or the last date of the calendar" {
  given = ["0000-01-01", "9999-12-30"]
  expect still_told(bar(), [], given, "0000-01-01") == "1 January 0000 and 30 December 9999 closed"
  expect still_told(bar(), [], given, "9999-12-31") == "30 December 9999 closed"
}

test "a long span stays if the weekly ones would be cut at an edge" {
  longer = [season("2027-12-25 2028-01-20", on("fri", "18:00-09:00+3"))]
  expect still_told(window(), longer, [], "2027-12-26")
    .contains("; 24 December 2027 18:00–27 December 2027 09:00")
}

test "an edge doesn't cut a long span that both weeks have, so the season that ended goes" {
  seasons = [season("2027-12-01 2027-12-24", window() + on("wed", "10:00-12:00"))]
  expect describe_with_seasons(window(), seasons).dated.is_empty()
  expect describe_with_seasons(window(), seasons, today: date("2027-12-25")) == describe(window())
}

test "what's left of a long span is still told once its closed first day has gone" {
  description =
    describe(on("fri", "18:00-22:00+1"), exceptions(["2027-12-24"]), today: date("2027-12-25"))
  expect description.text == "Friday 18:00–Saturday 22:00; 25 December 2027 00:00–22:00"
}

test "the first day of a long span stays while the span would run into a closed date" {
  expect still_told(on("fri", "18:00-22:00+1"), [], ["2027-12-25"], "2027-12-25")
    == "24 December 2027 18:00–24:00; 25 December 2027 closed"
}

test "a season that's still told keeps the date that cuts its long span" {
  july = [season("2027-07-01 2027-07-31", window())]
  expect still_told(bar(), july, [], each("2027-07-31", "2027-08-01"))
    == "1–31 July 2027 (Friday 18:00–Monday 06:00; Tuesday to Thursday closed); "
      + "30 July 2027 18:00–31 July 2027 24:00"
  expect still_told(bar(), july, [], "2027-08-02") == ""
}

const in_winter =
  "25 December 2027 to 31 January 2028 (Saturday and Sunday 09:00–17:00; Monday and Friday closed)"

fn window_in_winter(given: [Str], today: Str) -> Text {
  still_told(
    window(),
    [season("2027-12-25 2028-01-31", on("sat sun", "09:00-17:00"))],
    given,
    today,
  )
}

// The clause that has a cut span's start stays until the whole span would be over.
test window_in_winter {
  [], "2027-12-25"                           => "{in_winter}; 24 December 2027 18:00–24:00"
  [], "2027-12-26"                           => "{in_winter}; 24 December 2027 18:00–24:00"
  [], "2027-12-27"                           => "{in_winter}; 24 December 2027 18:00–24:00"
  [], "2027-12-28"                           => in_winter
  ["2027-12-23 10:00-24:00+1"], "2027-12-27" => "{in_winter}; 23 December 2027 10:00–24 December 2027 24:00"
  ["2027-12-23 10:00-24:00+1"], "2027-12-28" => in_winter
}

test "a season stays for an opening that's under way, even if today's week has the same span" {
  seasons = [
    season("2027-12-03 2027-12-24", window()),
    season("2027-12-25 2028-01-31", window() + on("wed", "10:00-12:00")),
  ]

  usual = on("fri", "22:00-02:00")
  second = "25 December 2027 to 31 January 2028 (Wednesday 10:00–12:00; Friday 18:00–Monday 06:00)"
  expect still_told(usual, seasons, [], each("2027-12-25", "2027-12-26", "2027-12-27"))
    == "3–24 December 2027 (Friday 18:00–Monday 06:00); {second}"
  expect still_told(usual, seasons, [], "2027-12-28") == second
}

test "of two seasons that have ended, just the one with a cut span's first day stays" {
  seasons = [
    season("2027-12-01 2027-12-24", office()),
    season("2027-12-25 2027-12-26", on("sat", "10:00-12:00")),
  ]

  expect still_told(window(), seasons, ["2027-12-27"], "2027-12-27")
    == "1–24 December 2027 ({usually}; Saturday and Sunday closed); 27 December 2027 closed"

  // If that day has hours of its own, they stay in its season's place.
  expect still_told(window(), seasons, ["2027-12-24 09:00-12:00", "2027-12-27"], "2027-12-27")
    == "24 December 2027 09:00–12:00; 27 December 2027 closed"
}

test "the night before a cut span goes if the span's own date stays" {
  given = ["2027-12-23 22:00-09:00", "2027-12-24", "2027-12-26"]
  expect still_told(on("fri", "06:00-06:00+2"), [], given, "2027-12-26")
    == "24 December and 26 December 2027 closed"
}

test "a range stays whole if a cut span would start in the middle of it" {
  given = [
    "2027-12-23 10:00-12:00",
    "2027-12-24 10:00-12:00",
    "2027-12-25 10:00-12:00",
    "2027-12-27",
  ]
  expect window_as_of(given, "2027-12-27")
    == "23–25 December 2027 10:00–12:00; 27 December 2027 closed"
}

test "a long span that's cut twice loses each piece once nothing depends on it" {
  usual = on("mon", "08:00-08:00+5")
  closed = exceptions(["2027-12-21", "2027-12-23"])
  week = "Monday 08:00–Saturday 08:00"
  start = "20 December 2027 08:00–24:00"
  end = "24 December 2027 00:00–25 December 2027 08:00"
  expect describe(usual, closed).text
    == "{week}; {start}; 21 December and 23 December 2027 closed; 22 December 2027 24 hours; {end}"
  expect describe(usual, closed, today: date("2027-12-23")).text
    == "{week}; {start}; 23 December 2027 closed; {end}"
  expect describe(usual, closed, today: date("2027-12-24")).text == "{week}; {end}"
}
