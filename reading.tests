// Tests the text alone: a reader turns it back into a schedule.
import time
import ./generators { random_schedules }
import ./hours { Exception, Interval, Span, Weekday, Wording, describe }
import ./model { Schedule }

// A wording that's easy to take apart, as in "!w3|09:00~17:00;2027/12/24>2027/12/26|closed".
fn code(first_weekday: Weekday) -> Wording {
  Wording {
    weekdays: ["w1", "w2", "w3", "w4", "w5", "w6", "w7"],
    first_weekday,
    weekday_range: `{first}>{last}`,
    every_day: "!",
    every_day_except: `!{days}`,
    months: ["1", "2", "3", "4", "5", "6", "7", "8", "9", "10", "11", "12"],
    date: `{year}/{month}/{day}`,
    with_year: `{dates}`,
    date_range: `{first}>{last}`,
    range_in_month: `{year}/{month}/{first}>{year}/{month}/{last}`,
    span: `{start}~{end}`,
    all_day: "00:00~24:00",
    end_on_day: `{time}@{day}`,
    end_next_day: `{time}+1`,
    end_days_later: `{time}+{count}`,
    separator: ",",
    last_separator: ",",
    clause: `{days}|{hours}`,
    clause_separator: ";",
  }
}

fn read_schedule(text: Str) -> Schedule {
  var schedule = Schedule { intervals: [], exceptions: [] }
  if text == "closed" { return schedule }
  for clause in text.split(';') {
    [days, hours] = clause.split('|').list() else panic("a clause has two parts")
    if days.has('/') {
      for date in read_dates(days) {
        spans = read_spans(hours, name => time.days_between(date, read_date(name)))
        schedule.exceptions.push(Exception { date, spans })
      }
    } else {
      for day in read_weekdays(days) {
        spans = read_spans(hours, name => (read_weekday(name) - day + 6) % 7 + 1)
        schedule.intervals.append(spans.map(span => Interval { day: Weekday.all[day], span }))
      }
    }
  }

  schedule
}

fn read_weekdays(text: Str) -> List<Int> {
  var days = List<Int>()
  for item in text.trim_prefix("!").split(',').filter(item => not item.is_empty()) {
    (first, last) = item.cut('>')
    days.push(read_weekday(first))
    while days.last() != read_weekday(last else first) { days.push((days[days.size - 1] + 1) % 7) }
  }

  if text.starts_with("!") { [0, 1, 2, 3, 4, 5, 6].filter(day => not days.has(day)) } else { days }
}

fn read_dates(text: Str) -> List<time.Date> {
  text.split(',').list().flat_map(item => {
    (first, last) = item.cut('>')
    read_date(first).through(read_date(last else first))
  })
}

// An end with no day is the first such time after the start, as a person would take it.
fn read_spans(text: Str, days_until: fn(Str) -> Int) -> List<Span> {
  if text == "closed" { return [] }
  text.split(',').map(item => {
    start = read_time(item[..5])
    end = read_time(item[6..11])
    days_later = match item.get(11) {
      none => Int(end <= start)
      some('+') => number(item[12..])
      else => days_until(item[12..])
    }

    Span { start, end: end + days_later * 1440 }
  })
}

fn read_weekday(text: Str) -> Int { number(text[1..]) - 1 }
fn read_time(text: Str) -> Int { number(text[..2]) * 60 + number(text[3..]) }
fn number(text: Str) -> Int { text.to_int() else panic("{text} isn't a number") }

fn read_date(text: Str) -> time.Date {
  [year, month, day] = text.split('/').map(part => number(part)) else panic("{text} isn't a date")
  time.Date { year, month, day }
}

test "the words alone give the minutes that were passed in" (seed: u64, first_weekday: Weekday) {
  for given in random_schedules(seed) {
    text = describe(given.intervals, given.exceptions, code(first_weekday)).text
    expect model.have_same_minutes(read_schedule(text), given)
  }
}
