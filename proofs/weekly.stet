// Lemmas about the weekly clauses.
part of weekly

pub proof fn same_week_same_clauses(a: [WeeklyClause], b: [WeeklyClause], week: Week) {
  require are_decided_by(a, week), are_decided_by(b, week)
  claim every one in a { has_same_clause(b, one) } by { prove one.days.has(one.days[0]) }
}
