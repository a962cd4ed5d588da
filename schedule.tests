test Span.parse {
  "09:00-17:00"   => Span { start: 540, end: 1020 }
  "9:05-9:06"     => Span { start: 545, end: 546 }
  "00:00-24:00"   => Span { start: 0, end: 1440 }
  "18:00-00:00"   => Span { start: 1080, end: 1440 }
  "22:00-02:00"   => Span { start: 1320, end: 1560 }
  "22:00-02:00+1" => Span { start: 1320, end: 1560 }
  "08:00-08:00+1" => Span { start: 480, end: 1920 }
  "18:00-06:00+3" => Span { start: 1080, end: 4680 }
}

test "what isn't a span is refused" {
  text = each(
    "",
    "09:00",
    "09:00-",
    "9-17",
    "09:0-17:00",
    ":00-17:00",
    "009:00-17:00",
    "09:60-17:00",
    "09:00-24:01",
    "24:00-02:00",
    "08:00-08:00",
    "00:00-00:00",
    "22:00-02:00+0",
    "09:00-17:00+",
    "09:00-17:00+-1",
    "09:00-17:00+4000000",
    "09:00-17:00+99999999999999999999",
    " 09:00-17:00",
  )

  expect Span.parse(text) fails BadSpan { .. }
}

test "a time zone's offset isn't taken for days" {
  offset = each("+0100", "+1000", "+01", "+00")
  expect Span.parse("09:00-17:00{offset}") fails BadSpan { .. }
}

test "a count of days ends the span that many days later" {
  days = each(0, 1, 10, 999)
  expect Span.parse("09:00-17:00+{days}") == Span { start: 540, end: 1020 + days * 1440 }
}

test "of all counts of up to five digits, just the plain numbers from 0 to 999 are read" {
  var accepted = List<(Text, Int)>()
  for width in 1..=5 {
    for number in 0..10.pow(width) {
      count = number.zero_pad(width)
      span = Span.parse("09:00-17:00+{count}") catch BadSpan(_) { continue }
      accepted.push((count, span.end))
    }
  }

  expect accepted == List.filled_by(1000, days => ("{days}", 1020 + days * 1440))
}

test "a refusal shows what was given" {
  expect "{BadSpan { given: "9-5" }}".starts_with("\"9-5\" isn't a span")
}

test Span.of {
  0, 1               => Span { start: 0, end: 1 }
  1439, 1440         => Span { start: 1439, end: 1440 }
  -1, 60             => none
  60, 60             => none
  1440, 1500         => none
  0, Int.max_value() => none
}
