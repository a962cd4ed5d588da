import ./helpers { date, on, season, workdays }

fn office() -> List<Interval> { on(workdays, "09:00-17:00") }
fn mornings() -> List<Interval> { on(workdays, "08:00-14:00") }
fn summer() -> Season { season("2027-07-01 2027-08-31", mornings()) }

test "a season has its first and last dates, and no others" {
  weeks = Weeks.new(office(), [summer()])
  expect weeks.on(day_of(date(each("2027-07-01", "2027-08-31")))) == Week.new(mornings())
  expect weeks.on(day_of(date(each("2027-06-30", "2027-09-01")))) == Week.new(office())
}

test "seasons with the same minutes are joined if they touch or overlap" {
  august = season("2027-08-01 2027-08-31", on(workdays, "11:00-14:00 08:00-11:00"))
  within = season("2027-07-02 2027-07-02", mornings())
  july = season(each("2027-07-01 2027-07-31", "2027-07-01 2027-08-09"), mornings())
  expect Weeks.new(office(), [august, within, july, july]) == Weeks.new(office(), [summer()])

  short = season("2027-07-01 2027-07-30", mornings())
  expect Weeks.new(office(), [august, short]).periods.size == 2
}

test "a season with the usual week, or with no hours, changes no date's week" {
  given = [season("2027-09-01 2027-09-30", office()), season("2027-08-02 2027-09-13")]
  expect Weeks.new(office(), given).periods.is_empty()
}

test "the earliest date with two weeks is refused, even if one is the usual week" {
  late = season("2027-08-31 2027-09-30", each(office(), on("sat", "10:00-12:00")))
  within = season("2027-07-02 2027-07-03", mornings())
  early = season("2027-07-10 2027-07-10", office())
  expect complaint([late, within, summer()])
    == "two seasons with different hours both have 2027-08-31"
  expect complaint([late, summer(), early]).ends_with("2027-07-10")
}

test "reversed dates are refused before any overlap, with the earliest first date" {
  overlapping = season("2027-07-10 2027-07-10", office())
  given = [summer(), overlapping, season("2027-12-10 2027-01-01"), season("2027-12-09 2027-12-08")]
  expect complaint(given) == "the season that starts on 2027-12-09 ends before that date"
}

fn complaint(seasons: [Season]) -> Text {
  _ = Weeks.new(office(), seasons) catch e { return "{e}" }
  "nothing"
}
