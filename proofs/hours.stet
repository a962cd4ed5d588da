// Lemmas that carry the claims about a Week to the caller's intervals, and to the clauses.
part of hours

proof fn week_has_intervals(week: Week, intervals: [Interval], from: Int, to: Int) {
  require every at in 0..minutes_per_week { week.is_open(at) == is_usually_open(intervals, at) }
  claim every at in from..to { week.has(at) == is_usually_open(intervals, at) } by {
    prove is_usually_open(intervals, at)
      == is_usually_open(intervals, at.floor_mod(minutes_per_week))
  }
}

proof fn week_stands_for_intervals(
  week: Week,
  intervals: [Interval],
  exceptions: [Exception],
  minute: Int,
) {
  require every at in 0..minutes_per_week { week.is_open(at) == is_usually_open(intervals, at) }
  claim changes.is_open(week, exceptions, minute) == is_open(intervals, exceptions, minute)

  week_has_intervals(week, intervals, minute - minutes_per_week, minute + minutes_per_week)
  meaning.owner_is_local(minute, at => week.has(at), at => is_usually_open(intervals, at))
}

proof fn clauses_keep_minute(
  usual: [WeeklyClause],
  unusual: [DatedClause],
  week: Week,
  filled: [Exception],
  minute: Int,
) {
  require every at in 0..minutes_per_week { weekly.say_open(usual, at) == week.is_open(at) }
  require dated.restate(unusual, filled)
  claim dated.say_open(unusual, minute, at => weekly.say_open(usual, at))
    == changes.is_open(week, filled, minute)

  prove every at in minute - minutes_per_week..minute + minutes_per_week {
    weekly.say_open(usual, at) == week.has(at)
  } by {
    prove weekly.say_open(usual, at) == weekly.say_open(usual, at.floor_mod(minutes_per_week))
  }

  meaning.owner_is_local(minute, at => week.has(at), at => weekly.say_open(usual, at))
  day = meaning.owner(minute, at => week.has(at))
  prove dated.mention(unusual, day) == meaning.is_replaced(filled, day)
}
