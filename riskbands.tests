const nan = F64.nan()
const infinity = F64.infinity()

fn recoded(values: [F64], cuts: [F64]) -> List<F64> {
  var column = copy values
  recode(edit column, cuts)
  column
}

test "a band includes its cut point, and missing values become 0" {
  expect recoded([5.0, 10.0, 10.5, nan, 30.0, 31.0], [10.0, 30.0]) == [1.0, 1.0, 2.0, 0.0, 2.0, 3.0]
}

test "infinities are ordinary values, and the two zeros are equal" {
  expect recoded([-infinity, -0.0, 0.0, infinity], [each(0.0, -0.0)]) == [1.0, 1.0, 1.0, 2.0]
}

test "with no cut points there's one ordinary band" {
  expect recoded([7.0, nan], []) == [1.0, 0.0]
  expect recoded([], []).is_empty()
}

test "bad cut points are refused before the column is touched" {
  bad: List<List<F64>> = [[2.0, 1.0], [1.0, 1.0], [-0.0, 0.0], [nan], [1.0, nan, 2.0]]
  var column = [5.0, 6.0]
  expect recode(edit column, bad[each(0..5)]) fails :invalid_cuts
  expect column == [5.0, 6.0]
}
