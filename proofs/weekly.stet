// Lemmas about the weekly clauses.
part of weekly

pub proof fn same_week_same_clauses(a: [WeeklyClause], b: [WeeklyClause], week: Week, usual: Week) {
  require are_decided_by(a, week, usual), are_decided_by(b, week, usual)
  claim every one in a { has_same_clause(b, one) } by { prove one.days.has(one.days[0]) }
}

pub proof fn every_week_is_told(all: [WeeklyClause], week: Week, from: Int) {
  require tell(all, week)
  claim every at in from..from + minutes_per_week { say_open(all, at) == week.has(at) }
}
