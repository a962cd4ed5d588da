// December 24 and 31, 2027 are Fridays.
import ./helpers { all_week, bar, exceptions, office, on, season, window, workdays }
import ./schedule { Interval, Season }

fn found(usual: [Interval], given: [Str], seasons: [Season] = []) -> List<Exception> {
  find(Weeks.new(usual, seasons), exceptions(given))
}

test "a date's spans are joined, however many entries they came in" {
  given = ["2027-12-31", "2027-12-24 10:00-12:00", "2027-12-24", "2027-12-24 09:00-10:00"]
  expect found(office(), given) == exceptions(["2027-12-24 09:00-12:00", "2027-12-31"])
}

test "an exception that changes nothing isn't mentioned" {
  expect found(office(), ["2027-12-24 12:00-17:00 09:00-12:00", "2027-12-25"]).is_empty()
  expect found(bar(), ["2027-12-24 18:00-24:00", "2027-12-25 00:00-02:00 18:00-02:00"]).is_empty()
}

test "closing a date cancels its own night, and not the night before" {
  expect found(bar(), ["2027-12-25"]) == exceptions(["2027-12-25"])
  expect found(on("fri", "18:00-02:00"), ["2027-12-25"]).is_empty()
  expect found(on("fri", "08:00-08:00+1"), ["2027-12-25"]).is_empty()
}

test "closing a day in a longer span closes it from midnight to midnight" {
  expect found(on(all_week, "00:00-24:00"), ["2027-12-25"]) == exceptions(["2027-12-25"])
  expect found(on("fri", "08:00-08:01+1"), ["2027-12-25"])
    == exceptions(["2027-12-24 08:00-24:00", "2027-12-25"])
  expect found(window(), ["2027-12-25"])
    == exceptions(["2027-12-24 18:00-24:00", "2027-12-25", "2027-12-26 00:00-06:00+1"])
}

test "early hours that continue the night before are told under that night" {
  expect found(bar(), ["2028-01-01 02:00-06:00 18:00-02:00"])
    == exceptions(["2027-12-31 18:00-06:00"])
}

test "a night that runs into the next day's usual hours is joined to them" {
  expect found(office(), ["2027-12-23 22:00-09:00"]) == exceptions(["2027-12-23 22:00-17:00"])
}

test "a night that's followed by a whole day is one span with it" {
  expect found(bar(), ["2027-12-25 00:00-24:00"])
    == exceptions(["2027-12-24 18:00-24:00+1", "2027-12-25 00:00-24:00"])
}

test "a span of several dates is told under the first" {
  given = ["2027-12-24 18:00-24:00", "2027-12-25 00:00-24:00", "2027-12-26 00:00-06:00"]
  expect found(office(), given) == exceptions(["2027-12-24 18:00-06:00+2"])
  expect found(bar(), ["2027-12-24 18:00-06:00+2"]) == exceptions(["2027-12-24 18:00-06:00+2"])
}

test "a long span that ends on the day that another starts keeps its own first evening" {
  usual = on("wed fri", "18:00-24:00") + on("fri", "00:00-06:00")
  expect found(usual, ["2027-12-23 00:00-24:00", "2027-12-25 00:00-06:00+1"])
    == exceptions(["2027-12-22 18:00-06:00+2", "2027-12-24 18:00-06:00+2"])
}

test "usual hours can carry an opening on for most of a week, each way" {
  expect found(on("wed", "12:01-12:00+7"), ["2027-12-22 00:00-24:00"])
    == exceptions(["2027-12-15 00:00-12:00 12:01-12:00+14"])
}

test "a date that ends a usual long span repeats its part of it" {
  given = ["2027-12-27 00:00-06:00 09:00-12:00"]
  expect found(window(), given) == exceptions(given)
}

test "whole dates are told one by one" {
  expect found(office(), ["2027-12-25 00:00-24:00+1"])
    == exceptions(["2027-12-25 00:00-24:00", "2027-12-26 00:00-24:00"])
}

test "a date that a long span reaches is never called closed" {
  expect found(office(), ["2027-12-25 18:00-06:00+2", "2027-12-27"])
    == exceptions(["2027-12-25 18:00-06:00+2", "2027-12-27 00:00-06:00"])

  expect found(bar(), ["2027-12-24 18:00-01:00+2", "2027-12-25"])
    == exceptions(["2027-12-24 18:00-01:00+2", "2027-12-25 00:00-24:00"])
}

test "a long span keeps its first date, even if the later ones repeat the rest of it" {
  expect found(on("mon tue wed", "18:00-09:00"), ["2027-12-28 09:00-02:00", "2027-12-29"])
    == exceptions(["2027-12-27 18:00-02:00+2", "2027-12-28 00:00-24:00", "2027-12-29 00:00-02:00"])
}

test "a span that runs on into usual hours round the clock stops where they take over" {
  given = ["2027-12-24 00:00-14:00", "2027-12-26 09:00-24:00"]
  expect found(on(all_week, "00:00-24:00"), given) == exceptions(given)
  expect found(on(workdays, "00:00-24:00"), given[..1]) == exceptions(given[..1])
}

test "what's left in the middle of a long span is told a day at a time" {
  given = ["2027-12-24", "2027-12-26 00:00-14:00", "2027-12-27"]
  expect found(window(), given)
    == exceptions(["2027-12-24", "2027-12-25 00:00-24:00", "2027-12-26 00:00-14:00", "2027-12-27"])
}

test "the first and last dates of the calendar can be exceptions" {
  given = ["0000-01-01", "9999-12-31 20:00-04:00"]
  expect found(bar(), given) == exceptions(given)
}

test "hours that would need a date outside the calendar are refused" {
  expect found(bar(), ["0000-01-01 02:00-06:00"]) fails OutsideCalendar {}
  expect found(bar(), ["9999-12-31 20:00-04:00+2"]) fails OutsideCalendar {}
  expect found(window(), ["0000-01-03 00:00-09:00"]) fails OutsideCalendar {}
  expect found(window(), ["9999-12-31 20:00-24:00"]) fails OutsideCalendar {}
  expect found(on("fri", "18:00-22:00+1"), ["9999-12-31"]) fails OutsideCalendar {}
  expect "{OutsideCalendar {}}".ends_with("outside the years 0 to 9999")
}

test "a date's usual hours are its season's" {
  winter = season("2027-12-01 2027-12-31", on(workdays, "10:00-15:00"))
  expect found(office(), ["2027-12-23 10:00-15:00", "2027-12-24 09:00-17:00"], [winter])
    == exceptions(["2027-12-24 09:00-17:00"])
}

test "hours that join across an edge are told under the date that they start on" {
  expect found(bar(), [], [season("2027-12-01 2027-12-31", on(all_week, "01:00-03:00"))])
    == exceptions(["2027-11-30 18:00-03:00"])
  expect found(office(), [], [season("2027-12-01 2027-12-30", on(all_week, "22:00-09:00"))])
    == exceptions(["2027-12-30 22:00-17:00"])
}

test "what an edge leaves of either week's long span is told, even if it's whole days" {
  expect found(window(), [], [season("2027-12-25 2027-12-26", office())])
    == exceptions(["2027-12-24 18:00-24:00", "2027-12-27 00:00-06:00"])
  expect found(office(), [], [season("2027-12-25 2027-12-26", window())])
    == exceptions(["2027-12-25 00:00-24:00", "2027-12-26 00:00-24:00"])
}

test "a cut span is told a day at a time if it runs into a week that never closes" {
  expect found(window(), [], [season("2027-12-26 2027-12-29", on(all_week, "00:00-24:00"))])
    == exceptions(["2027-12-24 18:00-24:00", "2027-12-25 00:00-24:00"])
}

test "the end of a cut span is told with the night before, if that has all of it" {
  expect found(on("sun", "22:00-08:00"), [], [season("2027-12-27 2027-12-29", window())])
    == exceptions(["2027-12-26 22:00-08:00"])
}

test "an exception that gives back the rest of a cut span is told" {
  given = ["2027-12-24 18:00-06:00+3"]
  expect found([], given, [season("2027-12-21 2027-12-24", window())]) == exceptions(given)
}

test "a long span that both weeks have isn't told again at the edge" {
  expect found(window(), [], [season("2027-12-26 2028-01-01", window() + office())]).is_empty()
}

test "a season can fill the calendar, unless that leaves something to tell outside it" {
  ever = season("0000-01-01 9999-12-31", on(all_week, "20:00-04:00"))
  expect found(bar(), [], [ever]).is_empty()
  expect found(window(), [], [ever]) fails OutsideCalendar {}
}
