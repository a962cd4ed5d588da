// A wording with no year gets one when its dates need it.
import ./helpers { date, exceptions, on, workdays }
import ./hours { Exception, Wording, describe }

const no_year = Wording { with_year: `{dates}` }

fn on_a_sign(given: [Exception], words: Wording = no_year) -> Text {
  text = describe(on(workdays, "09:00-17:00"), given, words).text
  text.strip_prefix("Monday to Friday 09:00–17:00; ") else panic("{text} lacks the usual hours")
}

fn closure(first: Str, last: Str) -> Text {
  on_a_sign(date(first).through(date(last)).map(date => Exception { date }))
}

test "the same day of two years is told with its years" {
  expect on_a_sign(exceptions(["2027-12-27", "2028-12-27 10:00-12:00"]))
    == "27 December 2027 closed; 27 December 2028 10:00–12:00"
}

test closure {
  "2027-12-30", "2029-01-02" => "30 December 2027 to 2 January 2029 closed"
  "2027-12-24", "2028-01-03" => "24 December to 3 January closed"
}
