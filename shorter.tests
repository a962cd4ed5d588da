// Tries every set of days for the shorter phrasing, with each first weekday and several wordings.
import unicode
import ./hours { Interval, Phrasing, Span, Weekday, WeeklyClause, Wording, describe }

const nine_to_five = Span { start: 540, end: 1020 }

const german = Wording {
  weekdays: ["Mo", "Di", "Mi", "Do", "Fr", "Sa", "So"],
  weekday_range: `{first}–{last}`,
  every_day: "täglich",
  every_day_except: `außer {days}`,
  last_separator: " und ",
}

// Here bytes, code points and the characters that a person sees all give different lengths.
const hindi = Wording {
  weekdays: ["सोम", "मंगल", "बुध", "गुरु", "शुक्र", "शनि", "रवि"],
  weekday_range: `{first} से {last}`,
  every_day: "हर दिन",
  every_day_except: `{days} छोड़कर`,
  last_separator: " और ",
}

// The days of a bit mask, whose lowest bit is the wording's first weekday.
fn days_of(mask: Int, words: Wording) -> List<Weekday> {
  bits = [0, 1, 2, 3, 4, 5, 6].filter(bit => ((mask >> bit) & 1) == 1)
  bits.map(bit => Weekday.all[(Int(words.first_weekday) + bit) % 7])
}

// Lists the days of a bit mask. `has` is padded with two absent days at each end.
fn listed(mask: Int, words: Wording) -> Text {
  names = days_of(127, words).map(day => words.weekdays[Int(day)])
  has = List.filled_by(11, i => i >= 2 and ((mask >> (i - 2)) & 1) == 1)
  var items = List<Text>()
  for day in 0..7 {
    if not has[day + 2] { continue }
    if words.weekday_range is not none and has[day + 1] and has[day + 3] { continue }
    if words.weekday_range is some(range) and has[day] and has[day + 1] {
      first = items.pop() else panic("the range has begun")
      items.push(range.replace(`{first}`, first).replace(`{last}`, names[day]))
    } else {
      items.push(names[day])
    }
  }

  last = items.pop() else return ""
  if items.is_empty() { last } else { items.join(words.separator) + words.last_separator + last }
}

fn excluded(mask: Int, words: Wording) -> Text {
  if mask == 127 { return words.every_day }
  words.every_day_except.replace(`{days}`, listed(127 - mask, words))
}

fn expect_phrasing(mask: Int, words: Wording, is_listed: Bool) {
  days = days_of(mask, words)
  name = if is_listed { listed(mask, words) } else { excluded(mask, words) }
  phrasing: Phrasing = if is_listed {
    :listed
  } else if mask == 127 {
    :every_day
  } else {
    :every_day_except
  }

  description = describe(days.map(day => Interval { day, span: nine_to_five }), [], words)
  text = "{name} 09:00–17:00"
  expect description.text == text
  expect description.weekly == [WeeklyClause { days, spans: [nine_to_five], phrasing, text }]
}

// How many characters longer the listing is than the exclusion.
fn excess(mask: Int, words: Wording) -> Int {
  unicode.grapheme_count(listed(mask, words)) - unicode.grapheme_count(excluded(mask, words))
}

test "each set of days gets the shorter of its two phrasings" {
  wording = each(Wording {}, Wording { weekday_range: none }, german, hindi)
  words = Wording { ..wording, first_weekday: each(Weekday.all) }
  for mask in 1..=127 {
    expect_phrasing(mask, words, is_listed: excess(mask, words) <= 0)
  }
}

test "a tie goes to the listing, and one character fewer wins for the exclusion" {
  wording = each(Wording {}, hindi)
  bare = with_prefix(Wording { ..wording, first_weekday: each(Weekday.all) }, 0)
  for mask in 1..=127 {
    tie = excess(mask, bare)
    if tie >= 0 {
      expect_phrasing(mask, with_prefix(bare, tie), is_listed: true)
    }

    if tie >= 1 {
      expect_phrasing(mask, with_prefix(bare, tie - 1), is_listed: false)
    }
  }
}

// Writes "every day" and "every day except" in this many characters.
fn with_prefix(words: Wording, length: Int) -> Wording {
  prefix = "!".repeat(length)
  Wording { ..words, every_day: prefix, every_day_except: prefix + `{days}` }
}
