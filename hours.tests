import time
import ./helpers { all_week, bar, date, exceptions, office, on, season, window, workdays }

test "the clauses are joined into one text" {
  given = on("mon tue wed thu fri", "13:00-17:00 09:00-12:00") + on("sat", "22:00-02:00")
  expect describe(given).text
    == "Monday to Friday 09:00–12:00 and 13:00–17:00; Saturday 22:00–02:00"
}

test "a schedule with no hours is closed" {
  expect describe([]) == Description { text: "closed", weekly: [], dated: [] }
}

test "a flawed wording is refused, even if this schedule wouldn't need that template" {
  expect describe([], words: Wording { span: "" }) fails BadWording { .. }
}

test "dates follow the usual week" {
  given = exceptions(["2027-12-31 09:00-12:00", "2027-12-27", "2027-12-24 09:00-12:00"])
  expect describe(office(), given).text
    == "Monday to Friday 09:00–17:00; 24 December and 31 December 2027 09:00–12:00; "
      + "27 December 2027 closed"
}

test "a schedule can have dates alone" {
  expect describe([], exceptions(["2027-03-06 22:00-02:00"])).text == "6 March 2027 22:00–02:00"
}

fn dates_alone(given: [Str]) -> Text { describe([], exceptions(given)).text }

test dates_alone {
  ["2027-12-31 18:00-06:00+2"]                             => "31 December 2027 18:00–2 January 2028 06:00"
  ["2027-12-24 18:00-24:00+1"]                             => "24 December 2027 18:00–25 December 2027 24:00"
  ["2027-03-06 20:00-04:00+2", "2027-04-03 20:00-04:00+2"] => "6 March and 3 April 2027 20:00–04:00 2 days later"
  ["9999-12-31 08:00-08:00+1"]                             => "31 December 9999 08:00–08:00 the next day"
}

test "a long span is told whole under its first date, even if usual hours have part of it" {
  (day, usual, given, expected) = each(
    ("fri", "18:00-06:00+3", "20:00-06:00+3", "20:00–27 December 2027 06:00"),
    ("fri", "18:00-06:00+3", "18:00-09:00+3", "18:00–27 December 2027 09:00"),
    (
      "fri",
      "18:00-06:00+3",
      "9:00-9:30 18:00-06:00+3",
      "09:00–09:30 and 18:00–27 December 2027 06:00",
    ),
    ("fri", "18:00-02:00", "18:00-20:00+1", "18:00–25 December 2027 20:00"),
    ("sat", "00:00-24:00", "18:00-06:00+2", "18:00–26 December 2027 06:00"),
  )

  description = describe(on(day, usual), exceptions(["2027-12-24 {given}"]))
  expect description.dated.map(clause => clause.text) == ["24 December 2027 {expected}"]
}

fn dates_told(days: Str, usual: Str, given: [Str]) -> Text {
  description = describe(on(days, usual), exceptions(given))
  description.dated.map(clause => clause.text).join("; ")
}

fn window_dates(given: [Str]) -> Text { dates_told("fri", "18:00-06:00+3", given) }

test "an exception on a long opening's first date leaves its later dates open" {
  expect window_dates(["2027-12-24"])
    == "24 December 2027 closed; 25 December 2027 00:00–27 December 2027 06:00"
  expect window_dates(["2027-12-24 18:00-06:00+2"]) == ""
  expect dates_told("mon", "08:00-08:00+5", ["2027-12-20"])
    == "20 December 2027 closed; 21 December 2027 00:00–25 December 2027 08:00"
}

test "a weekend window can be canceled once, or ended on Sunday, as README.md shows" {
  expect window_dates(["2027-12-24", "2027-12-25", "2027-12-26", "2027-12-27"])
    == "24–27 December 2027 closed"
  expect window_dates(["2027-12-26 00:00-06:00", "2027-12-27"])
    == "24 December 2027 18:00–26 December 2027 06:00; 26 December 2027 00:00–06:00; "
      + "27 December 2027 closed"
}

fn from_friday(usual: Str, given: [Str]) -> Text { dates_told("fri", usual, given) }

// All that's left of a long span is told, before the cut and after it.
test from_friday {
  "18:00-22:00+1", ["2027-12-24"] => "24 December 2027 closed; 25 December 2027 00:00–22:00"
  "18:00-22:00+1", ["2027-12-25"] => "24 December 2027 18:00–24:00; 25 December 2027 closed"
  "18:00-24:00+2", ["2027-12-24"] => "24 December 2027 closed; 25–26 December 2027 24 hours"
}

test "the end of a long span is told, whether exceptions or a season close the rest" {
  (seasons, given): (List<Season>, List<Exception>) = each(
    ([], exceptions(["2027-12-24", "2027-12-25", "2027-12-26"])),
    ([season("2027-12-24 2027-12-26")], []),
  )

  expect describe_with_seasons(window(), seasons, given).text
    == "Friday 18:00–Monday 06:00; 24–26 December 2027 closed; 27 December 2027 00:00–06:00"
}

test "a week's whole days aren't a long span, and nor is one of just 24 hours" {
  expect dates_told(workdays, "00:00-24:00", ["2027-12-22"]) == "22 December 2027 closed"
  expect from_friday("20:00-20:00+1", ["2027-12-24"]) == "24 December 2027 closed"
}

test "a date can be closed while the night before runs into it" {
  expect dates_told("fri", "21:00-23:00", ["2027-12-23 20:00-20:00+1", "2027-12-24"])
    == "23 December 2027 20:00–24 December 2027 20:00; 24 December 2027 closed"
}

test "an exception on a long span's last date cancels that morning, unless it's given again" {
  support = on(workdays, "17:00-09:00") + on("sat sun", "09:00-09:00+1")
  usually = "Monday to Thursday 17:00–09:00; Friday 17:00–Monday 09:00"
  expect describe(support, exceptions(["2027-12-27 09:00-09:00+1"])).text
    == "{usually}; 24 December 2027 17:00–26 December 2027 24:00; "
      + "27 December 2027 09:00–28 December 2027 09:00"
  expect describe(support, exceptions(["2027-12-27 00:00-09:00+1"])).text
    == "{usually}; 24 December 2027 17:00–28 December 2027 09:00"
}

test "an exception that's cut at midnight cancels the next evening, and a whole one doesn't" {
  expect describe(bar(), exceptions(["2027-12-31 20:00-24:00", "2028-01-01 00:00-05:00"])).text
    == "every day 18:00–02:00; 31 December 2027 20:00–05:00; 1 January 2028 closed"
  expect describe(bar(), exceptions(["2027-12-31 20:00-05:00"])).text
    == "every day 18:00–02:00; 31 December 2027 20:00–05:00"
}

fn dates_at_an_office(given: [Exception]) -> List<Text> {
  describe(office(), given).dated.map(clause => clause.text)
}

test "a closure runs on through days that are closed anyway" {
  fortnight = date("2027-07-31").through(date("2027-08-15")).map(date => Exception { date })
  expect dates_at_an_office(fortnight) == ["2–13 August 2027 closed"]
}

test "a range of dates doesn't take in a day with other hours" {
  expect dates_at_an_office(exceptions(["2027-08-06", "2027-08-10"]))
    == ["6 August and 10 August 2027 closed"]

  expect dates_at_an_office(exceptions(["2027-08-06 09:00-12:00", "2027-08-09 09:00-12:00"]))
    == ["6 August and 9 August 2027 09:00–12:00"]

  expect dates_at_an_office(exceptions(["2027-08-06", "2027-08-07 09:00-12:00", "2027-08-09"]))
    == ["6 August and 9 August 2027 closed", "7 August 2027 09:00–12:00"]
}

test "a century of exceptions is one range" {
  century = date("2001-01-01").through(date("2100-12-31")).map(date => Exception { date })
  expect dates_at_an_office(century) == ["1 January 2001 to 31 December 2100 closed"]
}

test "a huge span fills the week, but can't run off the calendar from a date" {
  longest = Span.of(1, 3_652_425 * 1440) else panic("it's the length of the calendar")
  expect describe([Interval { day: :sunday, span: longest }]).text == "every day 24 hours"

  long = Span { start: 1, end: 400 * 1440 }
  expect describe(
    [],
    [Exception { date: date("9999-01-01"), spans: [long] }],
  ) fails OutsideCalendar {}
}

test "an opening that's longer than any span can be is refused" {
  set_time_limit(120s)
  span = Span { start: 540, end: 3_652_424 * 1440 + 1020 }
  given = ["2027-01-01", "2028-01-01"].map(day => Exception { date: date(day), spans: [span] })
  expect describe([], given) fails OutsideCalendar {}
}

test "an opening of any length is told if it ends within the calendar, and otherwise refused" {
  set_time_limit(120s)
  first = date(each("0000-01-01", "9999-12-20"))
  to_the_end = (time.days_between(first, date("9999-12-31")) + 1) * 1440
  span = Span { start: 540, end: each(to_the_end, 3_652_425 * 1440) }

  // Usual hours or another exception can carry it further than any one span goes.
  (usual_hours, other, is_carried_on) = each(
    ("09:00-17:00", "9999-12-31 20:00-24:00", false),
    ("09:00-17:00", "9999-12-31 20:00-04:00", true),
    ("18:00-02:00", "9999-12-30", true),
  )

  usual = on(all_week, usual_hours)
  given = exceptions([other]) + [Exception { date: first, spans: [span] }]
  if span.end == to_the_end and not is_carried_on {
    expect describe(usual, given).dated.map(clause => clause.spans) == [[span]]
  } else {
    expect describe(usual, given) fails OutsideCalendar {}
  }
}

test "a date near the calendar's ends is refused only if its opening leaves the calendar" {
  expect dates_at_an_office(exceptions(["0000-01-04", "9999-12-28"]))
    == ["4 January 0000 and 28 December 9999 closed"]
  expect describe(on("mon", "08:00-08:00+5"), exceptions(["9999-12-28"])) fails OutsideCalendar {}
}

type Few = Int where 0 <= it < 5
type Length = Int where 0 < it <= 4 * 1440
data EdgeException { is_late: Bool, day: Few, spans: List<(MinuteOfDay, Length)> }

test "exceptions at the ends of the calendar never cause a panic" (
  intervals: List<Interval>,
  drawn: List<EdgeException>,
) {
  given = drawn.map(each => {
    edge = date(if each.is_late { "9999-12-27" } else { "0000-01-01" })
    Exception {
      date: edge.plus_days(each.day) else panic("it's in the calendar"),
      spans: each.spans.map(((start, length)) => Span { start, end: start + length }),
    }
  })

  description = describe(intervals, given) catch OutsideCalendar(_) { return }
  expect description.weekly == describe(intervals).weekly
}

test "seasons at the ends of the calendar never cause a panic" (
  intervals: List<Interval>,
  drawn: List<EdgeException>,
) {
  seasons = drawn.map(each => {
    edge = date(if each.is_late { "9999-12-27" } else { "0000-01-01" })
    day = edge.plus_days(each.day) else panic("it's in the calendar")
    spans = each.spans.map(((start, length)) => Span { start, end: start + length })
    Season { first: day, last: day, intervals: spans.map(span => Interval { day: :friday, span }) }
  })

  description = describe_with_seasons(intervals, seasons) catch e {
    expect e is not BadWording(_)
    return
  }

  expect description.weekly == describe(intervals).weekly
}
