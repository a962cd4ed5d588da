// Seasons, as a caller sees them.
import ./helpers { all_week, date, exceptions, office, on, season, spans, summer, window, workdays }
import ./hours {
  BadWording, DateRange, Exception, Interval, OutsideCalendar, Season, WeeklyClause, Wording,
  describe, describe_with_seasons,
}

const with_summer =
  "Monday to Friday 09:00–17:00; 1 July to 31 August 2027 (Monday to Friday 08:00–14:00)"

test "a season follows the usual week, however it's given" {
  description = describe_with_seasons(office(), [summer()])
  expect description.text == with_summer

  august = season("2027-08-01 2027-08-31", on(workdays, "08:00-11:00 11:00-14:00"))
  july = season("2027-07-01 2027-07-31", summer().intervals)
  september = season("2027-09-01 2027-09-30", office())
  expect describe_with_seasons(office(), [august, july]) == description
  expect describe_with_seasons(office(), [summer(), september]) == description
}

test "an exception beats a season, and so does a season with no intervals" {
  given = exceptions(["2027-07-05 09:00-17:00", "2027-07-06 08:00-14:00", "2027-12-27"])
  expect describe_with_seasons(office(), [summer(), season("2027-08-02 2027-08-13")], given).text
    == with_summer + "; 5 July 2027 09:00–17:00; 2–13 August and 27 December 2027 closed"
}

test "an exception opens a date in a season with no intervals" {
  given = exceptions(["2027-08-04 10:00-14:00"])
  expect describe_with_seasons(office(), [season("2027-08-02 2027-08-13")], given).text
    == "Monday to Friday 09:00–17:00; 2–3 August and 5–13 August 2027 closed; "
      + "4 August 2027 10:00–14:00"
}

test "seasons with no intervals give the description that closing their dates would" {
  closures = [season("2027-08-09 2027-08-15"), season("2027-07-31 2027-08-10")]
  closed = date("2027-07-31").through(date("2027-08-15")).map(date => Exception { date })
  given = exceptions(["2027-08-04 10:00-12:00"])
  usual = each(office(), window())
  expect describe_with_seasons(usual, closures, given) == describe(usual, closed + given)
}

test "seasons with the same week share a clause, which says which days it closes" {
  quiet = on("tue wed thu fri", "10:00-16:00") + on("sun", "10:00-13:00")
  given = [summer(), season("2027-10-01 2027-10-31", quiet), season("2027-04-01 2027-04-30", quiet)]
  description = describe_with_seasons(office() + on("sat", "09:00-17:00"), given)
  expect description.text
    == "Monday to Saturday 09:00–17:00; 1–30 April and 1–31 October 2027 (Tuesday to Friday "
      + "10:00–16:00; Sunday 10:00–13:00; Monday and Saturday closed); 1 July to 31 August 2027 "
      + "(Monday to Friday 08:00–14:00; Saturday closed)"

  [shared, alone] = description.seasons else panic("there are two clauses")
  expect shared.dates == [
    DateRange { first: date("2027-04-01"), last: date("2027-04-30") },
    DateRange { first: date("2027-10-01"), last: date("2027-10-31") },
  ]

  closed = WeeklyClause { days: [:saturday], spans: [], phrasing: :listed, text: "Saturday closed" }
  expect alone.weekly == describe(summer().intervals).weekly + [closed]
  expect alone.text == "1 July to 31 August 2027 (Monday to Friday 08:00–14:00; Saturday closed)"
}

fn with_season(usual: [Interval], dates: Str, intervals: [Interval]) -> Text {
  describe_with_seasons(usual, [season(dates, intervals)]).text
}

test "a schedule can have a season alone" {
  expect with_season([], "2027-05-01 2027-09-30", on("mon tue thu fri sat sun", "10:00-18:00"))
    == "1 May to 30 September 2027 (every day except Wednesday 10:00–18:00)"
}

test "a season of one date has its whole week, and the shorter phrasing for closed days" {
  expect with_season(on(all_week, "09:00-17:00"), "2027-05-03 2027-05-03", on("wed", "10:00-12:00"))
    == "every day 09:00–17:00; 3 May 2027 (Wednesday 10:00–12:00; every day except Wednesday closed)"
}

test "a weekday is closed if a night runs into it, but not if a longer span does" {
  expect with_season(office(), "2027-05-04 2027-05-20", on("sun", "22:00-06:00"))
    .ends_with("(Sunday 22:00–06:00; Monday to Friday closed)")
  expect with_season(office(), "2027-05-04 2027-05-20", window())
    .ends_with("(Friday 18:00–Monday 06:00; Tuesday to Thursday closed)")
  expect with_season(window(), "2027-05-04 2027-05-20", office())
    .ends_with("(Monday to Friday 09:00–17:00; Saturday and Sunday closed)")
}

test "a season calls a weekday closed even if a night of 24 hours ends on it" {
  friday = on("fri", "20:00-20:00+1")
  expect with_season(on(all_week, "09:00-17:00"), "2027-07-01 2027-07-31", friday)
    == "every day 09:00–17:00; 1–31 July 2027 (Friday 20:00–Saturday 20:00; "
      + "every day except Friday closed)"
}

fn daily(usual: Str, dates: Str, hours: Str) -> Text {
  with_season(on(all_week, usual), dates, on(all_week, hours))
}

test "a night at an edge runs to its end, and joins any hours that it meets" {
  expect daily("18:00-02:00", "2027-07-01 2027-07-31", "20:00-04:00")
    == "every day 18:00–02:00; 1–31 July 2027 (every day 20:00–04:00)"
  expect daily("18:00-02:00", "2027-07-01 2027-07-31", "02:00-10:00")
    == "every day 18:00–02:00; 1–31 July 2027 (every day 02:00–10:00); 30 June 2027 18:00–10:00"

  // One more minute joins each night only if that closes at just this time.
  july = season("2027-07-01 2027-07-31", on(all_week, "20:00-04:00"))
  given = exceptions(["2027-07-01 02:00-02:01 20:00-04:00", "2027-08-01 04:00-04:01 18:00-02:00"])
  expect describe_with_seasons(on(all_week, "18:00-02:00"), [july], given).text
    .ends_with("); 30 June 2027 18:00–02:01; 31 July 2027 20:00–04:01")
}

test "an opening that runs into or out of a week that never closes needs no date" {
  expect daily("08:00-24:00", "2027-05-01 2027-05-31", "00:00-24:00")
    == "every day 08:00–24:00; 1–31 May 2027 (every day 24 hours)"
  expect daily("00:00-24:00", "2027-05-01 2027-05-31", "08:00-24:00")
    == "every day 24 hours; 1–31 May 2027 (every day 08:00–24:00)"
}

test "what an edge leaves of a long span is told under its dates" {
  description = describe_with_seasons([], [season("2027-12-06 2027-12-24", window())])
  expect description.text
    == "6–24 December 2027 (Friday 18:00–Monday 06:00); 6 December 2027 00:00–06:00; "
      + "24 December 2027 18:00–24:00"

  halves = [season("2027-12-06 2027-12-11", window()), season("2027-12-12 2027-12-24", window())]
  expect describe_with_seasons([], halves) == description
  expect with_season([], "2027-12-10 2027-12-25", window())
    == "10–25 December 2027 (Friday 18:00–Monday 06:00); "
      + "24 December 2027 18:00–25 December 2027 24:00"
}

fn seasons_on_a_sign(seasons: [Season], closed: [Str]) -> Text {
  words = Wording { with_year: `{dates}` }
  describe_with_seasons(office(), seasons, exceptions(closed), words).text
}

test "a season's dates count toward needed years" {
  expect seasons_on_a_sign([summer()], ["2028-06-30"])
    == "Monday to Friday 09:00–17:00; 1 July to 31 August (Monday to Friday 08:00–14:00); "
      + "30 June closed"
  expect seasons_on_a_sign([summer()], ["2028-07-03"]) == with_summer + "; 3 July 2028 closed"
  expect seasons_on_a_sign([Season { ..summer(), last: date("2028-07-01") }], [])
    .contains("; 1 July 2027 to 1 July 2028 (")
}

test "a season has a template of its own, and the same separator" {
  words = Wording { season: `[{hours}] on {dates}`, clause_separator: " / " }
  expect describe_with_seasons(on("sat", "09:00-17:00"), [summer()], [], words).text
    == "Saturday 09:00–17:00 / [Monday to Friday 08:00–14:00 / Saturday closed] on "
      + "1 July to 31 August 2027"
}

test "a bad wording is refused first, then reversed dates, and then an overlap" {
  autumn = season("2027-08-30 2027-09-30", on("sat", "10:00-12:00"))
  overlapping: List<Season> = each([summer(), autumn], [autumn, summer()])
  expect refusal(office(), overlapping) == :overlap(date("2027-08-30"))

  reversed = overlapping + [season("2027-12-09 2027-12-01")]
  expect refusal(office(), reversed) == :reversed_dates(date("2027-12-09"))

  words = Wording { season: `{dates}` }
  expect describe_with_seasons(office(), each(overlapping, reversed), [], words) fails BadWording {
    field: "season",
    flaw: :missing("hours"),
  }

  expect describe([], [], words) fails BadWording { field: "season", flaw: :missing("hours") }
}

test "a bad season is refused before a day outside the calendar" {
  last_year = season("9999-01-01 9999-12-31", office())
  expect describe_with_seasons(window(), [last_year]) fails OutsideCalendar {}
  expect refusal(window(), [last_year, season("2027-12-09 2027-12-01")]) is not none
}

test "a season with no end is refused for its edge, unless it ends in 9998" {
  expect with_season(window(), "2027-07-01 9998-12-31", office())
    == "Friday 18:00–Monday 06:00; 1 July 2027 to 31 December 9998 (Monday to Friday 09:00–17:00; "
      + "Saturday and Sunday closed)"

  message = with_season(window(), "2027-07-01 9999-12-31", office()) catch OutsideCalendar(e) {
    "{e}"
  }

  expect message
    == "an exception or a season's edge changes the hours of a day outside the years 0 to 9999"
}

fn refusal(usual: [Interval], seasons: [Season]) -> hours.BadSeason? {
  _ = describe_with_seasons(usual, seasons) catch hours.BadSeason(flaw) { return flaw }
  none
}
