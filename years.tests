// A wording with no year gets one when its dates need it.
import time
import ./generators { mixed_schedules, year_long_schedules }
import ./helpers { bar, date, described, exceptions, office, on, season, summer, workdays }
import ./hours { BadWording, Exception, Wording, describe }
import ./model { Schedule }

const no_year = Wording { with_year: `{dates}` }

fn dates_on_a_sign(given: [Exception], words: Wording = no_year) -> Text {
  text = describe(office(), given, words).text
  text.strip_prefix("Monday to Friday 09:00–17:00; ") else panic("{text} lacks the usual hours")
}

fn closure(first: Str, last: Str) -> Text {
  dates_on_a_sign(date(first).through(date(last)).map(date => Exception { date }))
}

test "the same day of two years is told with its years" {
  expect dates_on_a_sign(exceptions(["2027-12-27", "2028-12-27 10:00-12:00"]))
    == "27 December 2027 closed; 27 December 2028 10:00–12:00"
}

test closure {
  "2027-12-30", "2029-01-02" => "30 December 2027 to 2 January 2029 closed"
  "2027-12-24", "2028-01-03" => "24 December to 3 January closed"
}

fn closed_on_a_sign(dates: [Str]) -> Text { dates_on_a_sign(exceptions(dates)) }

// December 25, 2027 is a Saturday, so it isn't named.
test closed_on_a_sign {
  ["2027-03-01", "2028-02-29"] => "1 March and 29 February closed"
  ["2027-03-01", "2028-03-01"] => "1 March 2027 and 1 March 2028 closed"
  ["2028-02-29", "2029-02-28"] => "29 February and 28 February closed"
  ["2028-02-29", "2029-03-01"] => "29 February 2028 and 1 March 2029 closed"
  ["2027-12-25", "2028-12-25"] => "25 December closed"
  ["9999-01-01", "9999-12-31"] => "1 January and 31 December closed"
  ["0000-01-04", "9999-12-28"] => "4 January 0000 and 28 December 9999 closed"
}

fn dates_alone_on_a_sign(given: [Str]) -> Text { describe([], exceptions(given), no_year).text }

// A span's last day counts only where it's named.
test dates_alone_on_a_sign {
  ["2027-06-01 09:00-17:00+366"]                           => "1 June 2027 09:00–1 June 2028 17:00"
  ["2027-06-01 09:00-24:00+365"]                           => "1 June 09:00–31 May 24:00"
  ["2027-06-01 09:00-17:00", "2028-05-31 08:00-08:00+1"]   => "1 June 2027 09:00–17:00; 31 May 2028 08:00–1 June 2028 08:00"
  ["2027-06-01 09:00-17:00", "2028-05-31 08:00-07:59"]     => "1 June 09:00–17:00; 31 May 08:00–07:59"
  ["2027-06-01 20:00-04:00+2", "2028-05-31 20:00-04:00+2"] => "1 June and 31 May 20:00–04:00 2 days later"
  ["9999-01-01 09:00-17:00", "9999-12-31 08:00-08:00+1"]   => "1 January 09:00–17:00; 31 December 08:00–08:00 the next day"
}

test "the needed year has a template of its own" {
  given = exceptions(["2027-03-26", "2027-05-03", "2028-04-14 09:00-12:00"])
  expect dates_on_a_sign(given, Wording { ..no_year, with_needed_year: `{dates} ({year})` })
    == "26 March and 3 May (2027) closed; 14 April (2028) 09:00–12:00"
}

test "`with_needed_year` has to have the year, whatever the schedule" {
  words = Wording { ..each(no_year, Wording {}), with_needed_year: `{dates}` }
  expect describe([], [], words) fails BadWording {
    field: "with_needed_year",
    flaw: :missing("year"),
  }
}

fn closed_as_of(dates: [Str], today: Str) -> Text {
  describe(office(), exceptions(dates), no_year, date(today)).text
}

// Today counts as a date that's named, and those that are left out don't.
test closed_as_of {
  ["2026-01-01", "2027-03-26"], "2027-01-07" => "Monday to Friday 09:00–17:00; 26 March closed"
  ["2028-01-07"], "2027-01-07"               => "Monday to Friday 09:00–17:00; 7 January 2028 closed"
  ["2028-01-07"], "2027-01-08"               => "Monday to Friday 09:00–17:00; 7 January closed"
}

test "a range that has today in it still counts from its own first date" {
  expect closed_as_of(["2027-01-06", "2027-01-07", "2028-01-06"], "2027-01-07")
    .ends_with("; 6–7 January 2027 and 6 January 2028 closed")
}

fn bar_sign_on_the_13th(given: [Str]) -> Text {
  describe(bar(), exceptions(given), no_year, date("2027-01-13")).text
}

// Last night's date looks like next year's, unless both are named.
test bar_sign_on_the_13th {
  ["2027-01-12 18:00-04:00"]                           => "every day 18:00–02:00; 12 January 18:00–04:00"
  ["2028-01-12 18:00-04:00"]                           => "every day 18:00–02:00; 12 January 18:00–04:00"
  ["2027-01-12 18:00-04:00", "2028-01-12 18:00-04:00"] => "every day 18:00–02:00; 12 January 2027 and 12 January 2028 18:00–04:00"
}

fn two_summers_as_of(today: Str) -> Text {
  summers = [summer(), season("2028-07-01 2028-08-31", summer().intervals)]
  hours.describe_with_seasons(office(), summers, [], no_year, date(today)).text
}

test "two summers have their years until the first is past" {
  expect two_summers_as_of("2027-08-31")
    == "Monday to Friday 09:00–17:00; 1 July to 31 August 2027 and 1 July to 31 August 2028 "
      + "(Monday to Friday 08:00–14:00)"
  expect two_summers_as_of("2027-09-01")
    == "Monday to Friday 09:00–17:00; 1 July to 31 August (Monday to Friday 08:00–14:00)"
}

// Reads the dates that are named off the text, in a wording that marks each one.
fn names_an_anniversary(given: Schedule) -> Bool {
  marked = Wording {
    ..no_year,
    months: ["1", "2", "3", "4", "5", "6", "7", "8", "9", "10", "11", "12"],
    date: `<{year} {month} {day}>`,
    range_in_month: none,
  }

  text = described(given, marked).text
  named = text.split('<').list()[1..].map(rest => {
    [year, month, day] = rest.cut('>').0.words().filter_map(word => word.to_int())
      else panic("{rest} doesn't begin with a date")
    time.Date { year, month, day }
  })

  first = named.min() else return false
  anniversary = time.Date.of(first.year + 1, first.month, first.day)
    else time.Date { year: first.year + 1, month: 3, day: 1 }
  named.any(other => other >= anniversary)
}

test "the years are given just when the text reaches an anniversary, as `with_year` would" (
  seed: u64,
) {
  words = Wording { with_year: `[{dates}]`, with_needed_year: `{dates} ({year})` }
  for given in year_long_schedules(seed) + mixed_schedules(seed, 20) {
    description = described(given, words)
    if names_an_anniversary(given) {
      expect description == described(given, Wording { with_year: `{dates} ({year})` })
    } else {
      // Every other part of this text is a year.
      with_years = described(given, Wording { with_year: `[{dates}]|{year}|` }).text
      expect description.text
        == with_years.split('|').list().chunks(2).map(parts => parts[0]).join("")
    }
  }
}

test "a wording that has a year never uses the needed one" (seed: u64, is_in_date: Bool) {
  words = if is_in_date { Wording { ..no_year, date: `{day} {month} {year}` } } else { Wording {} }
  other = Wording { ..words, with_needed_year: `{dates} ({year})` }
  for given in year_long_schedules(seed) {
    expect described(given, other) == described(given, words)
  }
}

test "a year in `range_in_month` alone doesn't keep the other dates from getting theirs" {
  words = Wording { ..no_year, range_in_month: `{first}–{last} {month} {year}` }
  given = exceptions(["2027-12-27", "2028-12-27", "2028-12-28"])
  expect dates_on_a_sign(given, words)
    == dates_on_a_sign(given, Wording { ..words, with_year: words.with_needed_year })
}
