// Lemmas about the dated clauses.
part of dated

proof fn group_has_its_dates(one: DatedClause, group: [Exception], changed: [Exception]) {
  require group == changed.filter(change => change.spans == one.spans)
  require every day: Int { has_day(one.dates, day) == meaning.is_replaced(group, day) }
  claim has_its_dates(one, changed)
}
