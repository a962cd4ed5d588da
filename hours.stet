// Describes weekly hours, seasons and dated exceptions in a short phrase, such as
// "every day except Wednesday 18:00–02:00; 24–26 December 2027 closed".

pub module

part promises, proofs/hours

import time
import ./changes
import ./closures
import ./dated
import ./meaning { day_of_minute, has_span, is_scheduled, week_has }
import ./past
import ./schedule { is_usually_open, minutes_per_day, minutes_per_week }
import ./seasonal
import ./template
import ./week { Week }
import ./weekly
import ./weeks { Weeks, is_first_flaw }
import ./wording

pub type Weekday = schedule.Weekday
pub type MinuteOfDay = schedule.MinuteOfDay
pub type EndMinute = schedule.EndMinute
pub type Span = schedule.Span
pub type BadSpan = schedule.BadSpan
pub type Interval = schedule.Interval
pub type Exception = schedule.Exception
pub type Season = schedule.Season
pub type BadSeason = weeks.BadSeason

pub type Wording = wording.Wording
pub type HourStyle = wording.HourStyle
pub type BadWording = wording.BadWording
pub type Flaw = template.Flaw

pub type WeeklyClause = weekly.WeeklyClause
pub type Phrasing = weekly.Phrasing
pub type SeasonClause = seasonal.SeasonClause
pub type DatedClause = dated.DatedClause
pub type DateRange = dated.DateRange
pub type OutsideCalendar = changes.OutsideCalendar

// The clauses read as the input does: a season's replaces the usual week on its dates, and a dated
// one replaces the hours of its own. `text` joins their texts, and is the wording's `closed` if
// there are none.
pub data Description {
  text: Text,
  weekly: List<WeeklyClause>,
  seasons: List<SeasonClause> = [],
  dated: List<DatedClause>,
}

// Describes a schedule. Its intervals and exceptions can be in any order, and may touch, overlap or
// repeat. If today's date is given, the dates that are past are left out.
pub fn describe(
  intervals: [Interval],
  exceptions: [Exception] = [],
  words: Wording = Wording {},
  today: time.Date? = none,
) -> Description fails BadWording | OutsideCalendar {
  // By these, all that's claimed of `describe_with_seasons` holds here too.
  claim if succeeds {
    result == describe_with_seasons(intervals, [], exceptions, words, today)
  }

  claim fails == (describe_with_seasons(intervals, [], exceptions, words, today) fails)
  claim (fails BadWording) == (wording.check(words) fails)

  describe_with_seasons(intervals, [], exceptions, words, today) catch BadSeason(_) {
    panic("there are no seasons")
  }
}

// The same, with other weekly hours between some dates. It's a function of its own so that callers
// with no seasons don't have to handle `BadSeason`.
pub fn describe_with_seasons(
  intervals: [Interval],
  seasons: [Season],
  exceptions: [Exception] = [],
  words: Wording = Wording {},
  today: time.Date? = none,
) -> Description fails BadWording | BadSeason | OutsideCalendar {
  // promises.stet says what each of these means.
  claim if succeeds { result.tells_usual_week(intervals) }
  claim if succeeds { result.tells_schedule(intervals, seasons, exceptions, today) }
  claim if succeeds { result.groups_equal_hours() }
  claim if succeeds and today is some(date) { result.leaves_out_the_past(intervals, seasons, date) }

  // Only a flawed wording is refused, or else a bad season, or else a schedule that has to tell of
  // a day with no date.
  claim (fails BadWording) == (wording.check(words) fails)
  claim if not (fails BadWording) { (fails BadSeason) == meaning.are_bad(seasons) }
  claim if fails BadSeason(flaw) { is_first_flaw(flaw, seasons) }
  claim if not (fails BadWording) and not (fails BadSeason) {
    (fails OutsideCalendar) == has_day_outside_calendar(intervals, seasons, exceptions)
  }

  // This doesn't use the rule for which days are told of, so it would show a mistake in it.
  claim if fails OutsideCalendar(_) { not meaning.are_well_inside_calendar(seasons, exceptions) }

  wording.check(words)
  weeks = Weeks.new(intervals, seasons)
  closed = closures.as_exceptions(seasons)
  spec all = if closed.is_empty() { exceptions } else { closed + exceptions }
  proof weeks_stand_for_schedule(weeks, all, closed, intervals, seasons, exceptions)

  changed = dates_to_mention(weeks, closed, exceptions)
  spec all_weeks = weeks
  spec all_changed = changed
  rest = past.leave_out(weeks, changed, today)
  description = put_into_words(rest.weeks, rest.changed, words, today)
  proof clauses_keep_promises(
    description, rest, all_weeks, all, all_changed, intervals, seasons, exceptions, today,
  )
  description
}

// There may be millions of exceptions, so they're only copied if there's something to add. There
// may be as many closed dates, so that list is taken. If it were borrowed, `+` would copy it.
internal fn dates_to_mention(
  weeks: Weeks,
  take closed: List<Exception>,
  exceptions: [Exception],
) -> List<Exception> fails OutsideCalendar {
  if closed.is_empty() { return changes.to_mention(weeks, exceptions) }
  changes.to_mention(weeks, closed + exceptions)
}

// This isn't given the caller's own lists, so how those were written can't affect the words.
fn put_into_words(
  weeks: Weeks,
  changed: [Exception],
  words: Wording,
  today: time.Date?,
) -> Description {
  proved require meaning.are_in_order(changed)
  proved require every change in changed { schedule.are_joined(change.spans) }
  claim result.tells_weeks(weeks)
  claim dated.restate(result.dated, changed)
  claim weekly.are_grouped(result.weekly) and dated.are_grouped(result.dated)
  claim seasonal.are_grouped(result.seasons) and seasonal.are_decided_by(result.seasons, weeks)
  claim weekly.are_decided_by(result.weekly, weeks.usual, weeks.usual)
  claim dated.are_decided_by(result.dated, changed)
  claim result.tells(weeks, changed) and result.weekly == weekly.clauses(weeks.usual, words)

  usual = weekly.clauses(weeks.usual, words)
  var seasons = seasonal.clauses(weeks, words), unusual = dated.clauses(changed, words)
  if dated.lack_years(unusual, seasons.flat_map(clause => clause.dates), today, words) {
    with_years = Wording { ..words, with_year: words.with_needed_year }
    seasons = seasonal.clauses(weeks, with_years)
    unusual = dated.clauses(changed, with_years)
  }

  texts = usual.map(clause => clause.text)
    + seasons.map(clause => clause.text)
    + unusual.map(clause => clause.text)
  text = if texts.is_empty() { words.closed } else { texts.join(words.clause_separator) }
  Description { text, weekly: usual, seasons, dated: unusual }
}
