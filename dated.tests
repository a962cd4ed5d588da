import ./helpers { date, exceptions, spans }

fn dates_named(dates: [Str], words: Wording = Wording {}) -> Text {
  clauses(exceptions(dates), words)[0].text.trim_suffix(" closed")
}

test dates_named {
  ["2027-12-25"]                             => "25 December 2027"
  ["2027-12-24", "2027-12-25", "2027-12-26"] => "24–26 December 2027"
  ["2028-02-28", "2028-02-29", "2028-03-01"] => "28 February to 1 March 2028"
  ["2028-02-28", "2028-03-01"]               => "28 February and 1 March 2028"
  ["2027-01-01", "2027-05-01", "2027-12-25", "2027-12-26"] => "1 January, 1 May and 25–26 December 2027"
  ["2027-12-31", "2028-01-01"]               => "31 December 2027 to 1 January 2028"
  ["2027-12-25", "2027-12-26", "2028-12-25"] => "25–26 December 2027 and 25 December 2028"
}

test "dates with the same hours share a clause, and clauses go by their first dates" {
  given = ["2027-05-01 9:00-12:00", "2027-05-02", "2027-05-03 9:00-12:00", "2027-05-04 9:00-12:00"]
  [open, shut] = clauses(exceptions(given), Wording {}) else panic("there are two clauses")
  expect open.spans == spans("09:00-12:00") and shut.spans.is_empty()
  expect open.dates == [
    DateRange { first: date("2027-05-01"), last: date("2027-05-01") },
    DateRange { first: date("2027-05-03"), last: date("2027-05-04") },
  ]
}

test "dates can be written in figures" {
  words = Wording {
    months: ["01", "02", "03", "04", "05", "06", "07", "08", "09", "10", "11", "12"],
    days_of_month: [
      "01", "02", "03", "04", "05", "06", "07", "08", "09", "10", "11", "12", "13", "14", "15",
      "16", "17", "18", "19", "20", "21", "22", "23", "24", "25", "26", "27", "28", "29", "30",
      "31",
    ],
    date: `{year}-{month}-{day}`,
    with_year: `{dates}`,
    range_in_month: none,
  }

  expect dates_named(["2027-03-04", "2027-03-05", "2027-12-31"], words)
    == "2027-03-04 to 2027-03-05 and 2027-12-31"
}

test "the month can come first, and the year can be left out" {
  words = Wording {
    date: `{month} {day}`,
    range_in_month: `{month} {first}–{last}`,
    with_year: `{dates}`,
  }

  expect dates_named(["2027-07-04", "2027-12-24", "2027-12-25"], words)
    == "July 4 and December 24–25"
}

test "a range within a month doesn't lose a year that's only written in `date`" {
  dates = ["2027-12-25", "2027-12-26", "2028-12-25"]
  words = Wording { date: `{day} {month} {year}`, with_year: `{dates}` }
  expect dates_named(dates, words) == "25 December 2027 to 26 December 2027 and 25 December 2028"
  expect dates_named(dates, Wording { ..words, range_in_month: `{first}–{last} {month} {year}` })
    == "25–26 December 2027 and 25 December 2028"
}
