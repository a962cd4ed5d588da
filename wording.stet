// The caller's table of wording.
import ./schedule { Weekday }
import ./template

// How `{hour}` is written: as 09 and 21, as 9 and 21, or as 9 with a `{period}`.
pub type HourStyle = padded | plain | twelve_hour

// Every word of a description comes from here. The defaults are English, so give only the fields
// that differ. Write a template in backticks, which keep its braces from being interpolated.
pub data Wording {
  // The names start with Monday, whichever day the week is listed from.
  weekdays: [Text; 7] = [
    "Monday", "Tuesday", "Wednesday", "Thursday", "Friday", "Saturday", "Sunday",
  ],
  first_weekday: Weekday = :monday,

  // For three or more days in a row. If it's none, each day is named.
  weekday_range: Text? = `{first} to {last}`,
  every_day: Text = "every day",
  every_day_except: Text = `every day except {days}`,

  months: [Text; 12] = [
    "January", "February", "March", "April", "May", "June",
    "July", "August", "September", "October", "November", "December",
  ],

  // For days such as "1st" or "01". If it's none, they're plain numbers.
  days_of_month: [Text; 31]? = none,

  // `with_year` goes round all of a clause's dates if they're in one year, and otherwise round
  // each. To write 2027-12-24, put `{year}` in `date` instead. Leave it out of both for no year.
  // `with_needed_year` then stands in for `with_year` if the text names dates a year or more apart.
  // Today's date counts as one of them, if it's passed.
  date: Text = `{day} {month}`,
  with_year: Text = `{dates} {year}`,
  with_needed_year: Text = `{dates} {year}`,
  date_range: Text = `{first} to {last}`,

  // For a range within one month, which may have a `{year}`. If it's none, or would lose a year
  // that only `date` has, `date_range` is used.
  range_in_month: Text? = `{first}–{last} {month}`,

  hour_style: HourStyle = :padded,
  time: Text = `{hour}:{minute}`,

  // For a time with no minutes, as in `{hour}{period}`. If it's none, `time` is used.
  time_on_the_hour: Text? = none,
  before_noon: Text = "am",
  after_noon: Text = "pm",

  // The midnight that a span ends at.
  end_of_day: Text = "24:00",

  span: Text = `{start}–{end}`,
  all_day: Text = "24 hours",
  closed: Text = "closed",

  // A span of 24 hours or more says which day it ends on. That's by name if its clause is about one
  // day, and otherwise by a count.
  end_on_day: Text = `{day} {time}`,
  end_next_day: Text = `{time} the next day`,
  end_days_later: Text = `{time} {count} days later`,

  // For lists of days, dates and spans.
  separator: Text = ", ",
  last_separator: Text = " and ",

  clause: Text = `{days} {hours}`,
  clause_separator: Text = "; ",

  // A season's `{hours}` are its weekly clauses, joined by `clause_separator`.
  season: Text = `{dates} ({hours})`,
}

// One of a Wording's templates has a flaw.
pub data BadWording { field: Text, flaw: template.Flaw }

BadWording is Shown {
  fn text(self) -> Text {
    match @flaw {
      :missing(name) => "the wording's {@field} needs the placeholder \{{name}}"
      :unknown(name) => "the wording's {@field} can't have the placeholder \{{name}}"
      :unclosed => "the wording's {@field} has a \{ that isn't closed"
    }
  }
}

// Checks every template, so that a flaw shows at once, and not when some schedule first needs it.
pub fn check(wording: Wording) fails BadWording {
  hour: List<Str> = if wording.hour_style is :twelve_hour { ["hour", "period"] } else { ["hour"] }
  check_field("time", wording.time, hour + ["minute"], ["period"])
  check_field("time_on_the_hour", wording.time_on_the_hour, hour, ["minute", "period"])
  check_field("weekday_range", wording.weekday_range, ["first", "last"])
  check_field("every_day_except", wording.every_day_except, ["days"])
  check_field("date", wording.date, ["day", "month"], ["year"])
  check_field("with_year", wording.with_year, ["dates"], ["year"])
  check_field("with_needed_year", wording.with_needed_year, ["dates", "year"])
  check_field("date_range", wording.date_range, ["first", "last"])
  check_field("range_in_month", wording.range_in_month, ["first", "last", "month"], ["year"])
  check_field("span", wording.span, ["start", "end"])
  check_field("end_on_day", wording.end_on_day, ["day", "time"])
  check_field("end_next_day", wording.end_next_day, ["time"])
  check_field("end_days_later", wording.end_days_later, ["time", "count"])
  check_field("clause", wording.clause, ["days", "hours"])
  check_field("season", wording.season, ["dates", "hours"])
}

fn check_field(field: Str, text: Str?, required: [Str], optional: [Str] = []) fails BadWording {
  given = text else return
  if template.find_flaw(given, required, optional) is some(flaw) { fail BadWording { field, flaw } }
}
