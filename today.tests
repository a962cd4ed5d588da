// Passing today's date, as a caller sees it.
import ./helpers { date, exceptions, on, workdays }
import ./hours { Description, Interval, OutsideCalendar, describe }

const usually = "Monday to Friday 09:00–17:00"

fn office() -> List<Interval> { on(workdays, "09:00-17:00") }

fn holidays(today: Str) -> Text {
  closed = exceptions(["2026-12-25", "2027-01-01", "2027-03-26", "2027-12-27"])
  describe(office(), closed, today: date(today)).text
}

test holidays {
  "2027-01-07" => "{usually}; 26 March and 27 December 2027 closed"
  "2027-03-26" => "{usually}; 26 March and 27 December 2027 closed"
  "2027-03-27" => "{usually}; 27 December 2027 closed"
  "2027-12-28" => usually
}

test "once every date is past, only the weekly clauses are left" {
  closed = exceptions(["2026-12-25", "2027-01-01", "2027-03-26", "2027-12-27"])
  expect describe(office(), closed, today: date("2027-12-28")) == describe(office())
}

test "the clauses are ordered by the dates that they still have" {
  given = exceptions(["2027-03-26", "2027-12-27", "2027-12-24 09:00-12:00"])
  expect describe(office(), given, today: date("2027-03-01")).text
    == "{usually}; 26 March and 27 December 2027 closed; 24 December 2027 09:00–12:00"
  expect describe(office(), given, today: date("2027-04-01")).text
    == "{usually}; 24 December 2027 09:00–12:00; 27 December 2027 closed"
}

fn shifts(today: Str) -> Description {
  given = exceptions(["2027-01-12 08:00-08:00+1", "2027-02-09 08:00-08:00+1"])
  describe([], given, today: date(today))
}

test "the clauses are worded from the dates that they still have" {
  expect shifts("2027-01-07").text == "12 January and 9 February 2027 08:00–08:00 the next day"
  expect shifts("2027-02-01").text == "9 February 2027 08:00–10 February 2027 08:00"
  expect shifts("2027-03-01") == Description { text: "closed", weekly: [], dated: [] }
}

test "a range stays whole, even if today is a day that it only runs on through" {
  given = exceptions(["2027-08-05 09:00-12:00", "2027-08-06", "2027-08-09"])
  today = date(each("2027-08-06", "2027-08-07", "2027-08-09"))
  expect describe(office(), given, today: today).text == "{usually}; 6–9 August 2027 closed"
}

test "a day before the calendar is still refused" {
  given = exceptions(["0000-01-01 00:00-04:00"])
  expect describe(
    on("fri", "18:00-24:00"),
    given,
    today: date("2027-01-07"),
  ) fails OutsideCalendar {}
}
