import ./helpers { all_week, on, spans }

fn told_intervals(intervals: [Interval]) -> List<Interval> {
  week = Week.new(intervals)
  Weekday.all.flat_map(day => week.told_on(day).map(span => Interval { day, span }))
}

test "spans that touch or overlap are joined, and put in order" {
  given = on("tue", "14:00-17:00 09:00-11:00 11:00-12:00 15:00-16:00")
  expect told_intervals(given) == on("tue", "09:00-12:00 14:00-17:00")
}

test "a night is told under the day that it starts on" {
  expect told_intervals(on("sat", "00:00-02:00") + on("fri", "22:00-24:00"))
    == on("fri", "22:00-02:00")
}

test "Sunday night joins Monday morning" {
  expect told_intervals(on("mon", "00:00-02:00") + on("sun", "22:00-24:00"))
    == on("sun", "22:00-02:00")
  expect told_intervals(on("mon", "01:00-05:00") + on("sun", "22:00-02:00"))
    == on("sun", "22:00-05:00")
}

test "a span that starts at midnight stays on its day if the evening before is closed" {
  given = on("mon", "00:00-02:00") + on("sun", "22:00-23:59")
  expect told_intervals(given) == given
}

test "a span of several days is told in one piece" {
  given = on("fri", "18:00-24:00") + on("sat sun", "00:00-24:00") + on("mon", "00:00-06:00")
  expect told_intervals(given) == on("fri", "18:00-06:00+3")
  expect told_intervals(on("wed", "12:01-12:00+7")) == on("wed", "12:01-12:00+7")
}

test "whole days are told one by one" {
  expect told_intervals(on("sat", "00:00-00:00+3")) == on("mon sat sun", "00:00-24:00")
}

test "a week with no gap has no day that it starts on" {
  given = each(on(all_week, "08:00-08:00+1"), on("wed", "12:00-12:00+7"), on("sun", "9:00-8:00+99"))
  expect told_intervals(given) == on(all_week, "00:00-24:00")
}
