// Puts times and lists into words. Every function here takes a wording that has been checked.
import ./schedule { MinuteOfDay, Span, minutes_per_day, whole_day }
import ./template { fill }
import ./wording { Wording }

pub fn clause(days: Str, hours: Str, words: Wording) -> Text {
  fill(words.clause, [("days", days), ("hours", hours)])
}

// Writes "a, b and c".
pub fn list(items: [Text], words: Wording) -> Text {
  if items.size < 2 { return items.join("") }
  items[..items.size - 1].join(words.separator) + words.last_separator + items[items.size - 1]
}

// Writes one day's spans. `name_day` names the day that's so many days after it, or returns none if
// the clause is about several days.
pub fn hours(spans: [Span], words: Wording, name_day: fn(Int) -> Text?) -> Text {
  if spans.is_empty() { return words.closed }
  if spans == [whole_day] { return words.all_day }

  texts = spans.map(span => {
    fill(words.span, [("start", time(span.start, words)), ("end", end_of(span, words, name_day))])
  })

  list(texts, words)
}

// Returns how many days after its first day the span ends, if the text has to say. A time alone
// would be read as the first such time after the start, so that's for a span of 24 hours or more.
pub fn days_to_end(span: Span) -> Int? {
  if span.end - span.start < minutes_per_day { none } else { (span.end - 1) / minutes_per_day }
}

fn end_of(span: Span, words: Wording, name_day: fn(Int) -> Text?) -> Text {
  minute = span.end % minutes_per_day
  end = if minute == 0 { words.end_of_day } else { time(minute, words) }
  days_later = days_to_end(span) else return end
  if name_day(days_later) is some(day) {
    fill(words.end_on_day, [("day", day), ("time", end)])
  } else if days_later == 1 {
    fill(words.end_next_day, [("time", end)])
  } else {
    fill(words.end_days_later, [("time", end), ("count", "{days_later}")])
  }
}

fn time(minute_of_day: MinuteOfDay, words: Wording) -> Text {
  hour = minute_of_day / 60
  minute = minute_of_day % 60
  hour_text = match words.hour_style {
    :padded => hour.zero_pad(2)
    :plain => "{hour}"
    :twelve_hour => "{(hour + 11) % 12 + 1}"
  }

  period = if hour < 12 { words.before_noon } else { words.after_noon }
  form = if minute == 0 { words.time_on_the_hour else words.time } else { words.time }
  fill(form, [("hour", hour_text), ("minute", minute.zero_pad(2)), ("period", period)])
}
