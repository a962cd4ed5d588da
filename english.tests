// Reads the default wording back as a person would, on each kind of clock.
import time
import ./generators { mixed_schedules, with_todays, year_long_schedules }
import ./helpers { described }
import ./hours { Exception, HourStyle, Interval, Season, Span, Weekday, Wording, describe }
import ./model { Schedule }

// These are written out again, so that a slip in the default names shows.
const weekdays = "Monday Tuesday Wednesday Thursday Friday Saturday Sunday"

const months =
  "January February March April May June July August September October November December"

fn english(hour_style: HourStyle) -> Wording {
  if hour_style is not :twelve_hour { return Wording { hour_style } }
  Wording {
    hour_style,
    time: `{hour}:{minute}{period}`,
    time_on_the_hour: `{hour}{period}`,
    end_of_day: "midnight",
  }
}

fn read_schedule(text: Str, style: HourStyle) -> Schedule {
  var schedule = Schedule { intervals: [], exceptions: [] }
  if text == "closed" { return schedule }
  for clause in clauses(text) {
    (dates, rest) = clause.cut_text(" (")
    if rest is some(week) {
      intervals = read_schedule(week.trim_suffix(")"), style).intervals
      for date in read_dates(dates) {
        schedule.seasons.push(Season { first: date, last: date, intervals })
      }

      continue
    }

    (days, hours) = days_and_hours(clause)
    if days[0].is_digit() {
      for date in read_dates(days) {
        spans = read_spans(hours, style, name => time.days_between(date, read_date(name, none)))
        schedule.exceptions.push(Exception { date, spans })
      }
    } else {
      for day in read_weekdays(days) {
        spans = read_spans(hours, style, name => (position(name, weekdays) - day + 6) % 7 + 1)
        schedule.intervals.append(spans.map(span => Interval { day: Weekday.all[day], span }))
      }
    }
  }

  schedule
}

// Splits the text at each separator that's outside a season's parentheses.
fn clauses(text: Str) -> List<Text> {
  var found = List<Text>()
  for part in text.split_text("; ") {
    if found.last() is some(last) and last.has('(') and not last.has(')') {
      found[found.size - 1].add("; {part}")
    } else {
      found.push(part)
    }
  }

  found
}

fn days_and_hours(clause: Str) -> (Text, Text) {
  if clause.strip_suffix(" 24 hours") is some(days) { return (days, "24 hours") }
  words = clause.words().list()
  at = words.find_where(word => word == "closed" or word.has(':') or word.contains("m–"))
    else panic("{clause} has no hours")
  (words[..at].join(" "), words[at..].join(" "))
}

fn read_weekdays(text: Str) -> List<Int> {
  all: List<Int> = [0, 1, 2, 3, 4, 5, 6]
  if text == "every day" { return all }

  var days = List<Int>()
  for item in items(text.trim_prefix("every day except ")) {
    (first, last) = item.cut_text(" to ")
    for day in position(first, weekdays)..=position(last else first, weekdays) { days.push(day) }
  }

  if text.starts_with("every day except ") { all.filter(day => not days.has(day)) } else { days }
}

// This goes backward, since a date with no month or year has the next one that's written.
fn read_dates(text: Str) -> List<time.Date> {
  var dates = List<time.Date>()
  for item in reverse items(text) {
    range = item.replace("–", " to ")
    (from, to) = range.cut_text(" to ")
    last = read_date(to else from, dates.first())
    dates = read_date(from, last).through(last) + dates
  }

  dates
}

fn read_date(text: Str, next: time.Date?) -> time.Date {
  words = text.words().list()
  month = if words.size > 1 {
    position(words[1], months) + 1
  } else {
    next?.month else panic("{text} has no month")
  }

  year = if words.size > 2 { number(words[2]) } else { next?.year else panic("{text} has no year") }
  time.Date { year, month, day: number(words[0]) }
}

// An end with no day is the first such time after the start. If it's the same as the start, a
// person couldn't tell what was meant.
fn read_spans(text: Str, style: HourStyle, days_until: fn(Str) -> Int) -> List<Span> {
  if text == "closed" { return [] }
  if text == "24 hours" { return [Span { start: 0, end: 1440 }] }
  items(text).map(item => {
    (from, to) = item.cut_text("–")
    start = read_time(from, style)
    words = (to else panic("{item} has no end")).words().list()
    end = match words {
      [clock] => read_time(clock, style) + Int(read_time(clock, style) < start) * 1440
      [clock, "the", "next", "day"] => read_time(clock, style) + 1440
      [clock, count, "days", "later"] => read_time(clock, style) + number(count) * 1440
      else => {
        last = words.size - 1
        read_time(words[last], style) + days_until(words[..last].join(" ")) * 1440
      }
    }

    Span { start, end }
  })
}

// Panics on a time that isn't written as this clock would show it.
fn read_time(text: Str, style: HourStyle) -> Int {
  if text == "midnight" { return 1440 }
  figures = text.trim_suffix("am").trim_suffix("pm")
  (hour, minute) = figures.cut(':')
  is_well_written = match style {
    :padded => hour.size == 2 and text == figures and minute is not none
    :plain => hour == "{number(hour)}" and text == figures and minute is not none
    :twelve_hour => hour[0] != '0' and number(hour) <= 12 and text != figures and minute != "00"
  }

  minutes = minute else "00"
  if not is_well_written or minutes.size != 2 or number(minutes) > 59 { panic("{text} is no time") }
  if style is not :twelve_hour { return number(hour) * 60 + number(minutes) }
  number(hour) % 12 * 60 + number(minutes) + Int(text.ends_with("pm")) * 720
}

fn items(list: Str) -> List<Text> {
  with_commas = list.replace(" and ", ", ")
  with_commas.split_text(", ").map(item => copy item)
}

fn position(name: Str, names: Str) -> Int {
  names.words().list().find(name) else panic("{name} isn't one of {names}")
}

fn number(text: Str) -> Int { text.to_int() else panic("{text} isn't a number") }

fn reads_back(given: Schedule, style: HourStyle) -> Bool {
  text = described(given, english(style)).text
  model.have_same_minutes(read_schedule(text, style), given)
}

test "the English gives the minutes that were passed in" (seed: u64, style: HourStyle) {
  for given in mixed_schedules(seed) { expect reads_back(given, style) }
}

test "the English reads back if the year is in each date" (seed: u64) {
  words = Wording { date: `{day} {month} {year}`, with_year: `{dates}` }
  for given in mixed_schedules(seed) {
    text = described(given, words).text
    expect model.have_same_minutes(read_schedule(text, :padded), given)
  }
}

// Writes in the years that a reader assumes, if the text has none. Each date is then within twelve
// months of the earliest.
fn assume_years(text: Str, earliest: time.Date) -> Text {
  words = text.replace(",", " and").words().map(word => copy word)
  if words.any(word => word.size == 4 and word.to_int() is not none) { return text }

  var filled = List<Text>()
  for i, word in words {
    filled.push(word)
    if not months.words().has(word) { continue }
    day = number(words[i - 1].split_text("–").last() else panic("{word} has no day"))
    has_passed = (position(word, months) + 1, day) < (Int(earliest.month), Int(earliest.day))
    filled.push("{earliest.year + Int(has_passed)}")
  }

  filled.join(" ")
}

fn date_ranges(description: hours.Description) -> List<hours.DateRange> {
  description.seasons.flat_map(each => each.dates) + description.dated.flat_map(each => each.dates)
}

test "a wording with no year reads back, as the twelve months from its earliest date" (seed: u64) {
  for given in year_long_schedules(seed) + mixed_schedules(seed, 20) {
    description = described(given, Wording { with_year: `{dates}` })
    ranges = date_ranges(description)
    earliest = ranges.map(range => range.first).min() else continue
    text = assume_years(description.text, earliest)
    expect model.have_same_minutes(read_schedule(text, :padded), given)
  }
}

test "with today's date, the English reads back from today, and no year is misread" (seed: u64) {
  schedules = year_long_schedules(seed, 4) + mixed_schedules(seed, 10)
  for (given, day) in with_todays(schedules, seed) {
    today = model.date_of(day)
    description = described(given, Wording { with_year: `{dates}` }, today)
    ranges = date_ranges(description)
    earliest = ranges.map(range => range.first).filter(first => first < today).min() else today
    text = assume_years(description.text, earliest)
    expect model.have_same_minutes(read_schedule(text, :padded), given, from: day)
  }
}

test "every minute of the day reads back, as a start and as an end" {
  style = each(HourStyle.all)
  for start in 0..1440 {
    intervals: List<Interval> = [Interval { day: :monday, span: Span { start, end: start + 1 } }]
    text = describe(intervals, [], english(style)).text
    expect read_schedule(text, style).intervals == intervals
  }
}
