import ./helpers { on }

test "the clauses are joined into one text" {
  given = on("mon tue wed thu fri", "13:00-17:00 09:00-12:00") + on("sat", "22:00-02:00")
  expect describe(given).text
    == "Monday to Friday 09:00–12:00 and 13:00–17:00; Saturday 22:00–02:00"
}

test "a schedule with no hours is closed" {
  expect describe([]) == Description { text: "closed", weekly: [] }
}

test "a flawed wording is refused, even if this schedule wouldn't need that template" {
  expect describe([], words: Wording { span: "" }) fails BadWording { .. }
}
