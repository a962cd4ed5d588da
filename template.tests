test "placeholders are filled in any order, and as often as they appear" {
  expect fill(`{b}, {a}–{b}!`, [("a", "1"), ("b", "2")]) == "2, 1–2!"
  expect fill("plain", [("a", "1")]) == "plain"
}

test "a value isn't taken for a template" {
  expect fill(`{a} {b}`, [("a", `{b}`), ("b", `{a}`)]) == `{b} {a}`
}

test "a template's flaws are found" {
  expect find_flaw(`{a} {b}`, ["a"], ["b"]) is none
  expect find_flaw(`{a}`, ["a"], ["b"]) is none
  expect find_flaw(`{b}`, ["a"], ["b"]) == :missing("a")
  expect find_flaw("", ["a"], []) == :missing("a")
  expect find_flaw(`{a} {c}`, ["a"], ["b"]) == :unknown("c")
  expect find_flaw(`{a} {b`, ["a"], ["b"]) == :unclosed
}

test "a template with no flaw can be filled" (picks: List<u8>) {
  pieces = [`{`, `}`, `{a}`, "a", "é"]
  template = picks.map(pick => pieces[Int(pick) % pieces.size]).join("")
  if find_flaw(template, ["a"], []) is none { expect fill(template, [("a", "#")]).contains("#") }
}
