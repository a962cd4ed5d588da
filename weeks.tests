import ./helpers { date, office, on, season, spans, summer, window, workdays }

fn mornings() -> List<Interval> { summer().intervals }

test "a season has its first and last dates, and no others" {
  weeks = Weeks.new(office(), [summer()])
  expect weeks.on(day_of(date(each("2027-07-01", "2027-08-31")))) == Week.new(mornings())
  expect weeks.on(day_of(date(each("2027-06-30", "2027-09-01")))) == Week.new(office())
}

test "seasons with the same minutes are joined if they touch or overlap" {
  august = season("2027-08-01 2027-08-31", on(workdays, "11:00-14:00 08:00-11:00"))
  within = season("2027-07-02 2027-07-02", mornings())
  july = season(each("2027-07-01 2027-07-31", "2027-07-01 2027-08-09"), mornings())
  expect Weeks.new(office(), [august, within, july, july]) == Weeks.new(office(), [summer()])

  short = season("2027-07-01 2027-07-30", mornings())
  expect Weeks.new(office(), [august, short]).periods.size == 2
}

test "a season with the usual week, or with no hours, changes no date's week" {
  given = [season("2027-09-01 2027-09-30", office()), season("2027-08-02 2027-09-13")]
  expect Weeks.new(office(), given).periods.is_empty()
}

test "the earliest date with two weeks is refused, even if one is the usual week" {
  late = season("2027-08-31 2027-09-30", each(office(), on("sat", "10:00-12:00")))
  within = season("2027-07-02 2027-07-03", mornings())
  early = season("2027-07-10 2027-07-10", office())
  expect complaint_about_seasons([late, within, summer()])
    == "two seasons with different hours both have 2027-08-31"
  expect complaint_about_seasons([late, summer(), early]).ends_with("2027-07-10")
}

test "reversed dates are refused before any overlap, with the earliest first date" {
  overlapping = season("2027-07-10 2027-07-10", office())
  given = [summer(), overlapping, season("2027-12-10 2027-01-01"), season("2027-12-09 2027-12-08")]
  expect complaint_about_seasons(given)
    == "the season that starts on 2027-12-09 ends before that date"
}

fn complaint_about_seasons(seasons: [Season]) -> Text {
  _ = Weeks.new(office(), seasons) catch e { return "{e}" }
  "nothing"
}

// The season starts on a Sunday, in the middle of the usual weekend window.
fn weekends(day: Str, hours: Str) -> Weeks {
  Weeks.new(window(), [season("2027-12-12 2028-01-12", on(day, hours))])
}

fn minutes(day: Str, span: Str) -> Run { timeline.place(spans(span)[0], day_of(date(day))) }

test "an edge leaves part of a long span of either week" {
  weeks = weekends("sat", "10:00-06:00+2")
  expect weeks.has_leftover(minutes("2027-12-10", "18:00-18:01"), all_december())
  expect weeks.has_leftover(minutes("2027-12-09", "22:00-18:01"), all_december())
  expect weeks.has_leftover(minutes("2027-12-13", "05:59-09:00"), all_december())
  expect not weeks.has_leftover(minutes("2027-12-09", "22:00-18:00"), all_december())
  expect not weeks.has_leftover(
    minutes(each("2027-12-05", "2027-12-19"), "00:00-24:00"),
    all_december(),
  )
  expect not weeks.has_stretch(minutes("2027-12-10", "18:00-06:00+3"))
}

test "an edge doesn't cut a span that both weeks have, or days that are told one by one" {
  weekend = minutes("2027-12-10", "18:00-06:00+3")
  both = weekends("fri", "09:00-12:00 18:00-06:00+3")
  expect both.has_stretch(weekend) and not both.has_leftover(weekend, all_december())
  expect not weekends("sat", "00:00-24:00+1")
    .has_leftover(minutes("2027-12-12", "00:00-24:00"), all_december())
}

test "all of a long span is left over if one of its minutes is closed" {
  weeks = Weeks.new(window(), [])
  saturday = minutes("2027-12-11", "09:00-10:00")
  open = minutes("2027-12-10", each("18:01-06:00+3", "18:00-05:59+3"))
  expect weeks.has_leftover(saturday, Timeline.new([open]))
  expect not weeks.has_leftover(saturday, Timeline.new([minutes("2027-12-10", "18:00-06:00+3")]))
}

fn all_december() -> Timeline { Timeline.new([minutes("2027-12-01", "00:00-24:00+30")]) }
