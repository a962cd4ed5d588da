fn run(start: Int, end: Int) -> Run { Run { start, end } }

test "runs that touch or overlap become one, and a gap of one keeps them apart" {
  expect join([]).is_empty()
  expect join([run(5, 9), run(1, 5)]) == [run(1, 9)]
  expect join([run(1, 9), run(2, 3), run(1, 9)]) == [run(1, 9)]
  expect join([run(6, 9), run(-3, 5)]) == [run(-3, 5), run(6, 9)]
}
