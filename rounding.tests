const infinity = F64.infinity()

test "a value goes up to the next multiple, unless it's one already" {
  expect rounded_values([21.679, 30.0, F64.nan(), 30.001, -12.5, -15.0, -15.5], 15)
    == [30.0, 30.0, 45.0, 0.0, -15.0, -15.0]
}

test "zero is never -0" {
  expect round_up(each(-0.0, 0.0, -5e-324, -0.5, -4.9), 5).bits() == 0
}

test "the floats on each side of a multiple are told apart, at any size" {
  step: Step = each(1, 3, 7, 15, 999_999_937, 1_000_000_000)
  most = farthest_cut / step - 1
  multiple = step * each(-most, -most / 3, -1, 0, 1, most / 3, most)
  cut = F64(multiple)
  expect round_up(cut.nextafter(-infinity), step) == cut and round_up(cut, step) == cut
  expect round_up(cut.nextafter(infinity), step) == F64(multiple + step)
}

test "it's the multiple that has to be within 10^15 of zero, and not the value" {
  expect round_up(1e15, 10) == 1e15 and round_up(1e15 + 0.125, 10) == infinity
  expect round_up(1e15 - 6.0, 7) == 1e15 - 6.0 and round_up(1e15 - 5.0, 7) == infinity
  expect round_up(-1e15 - 9.875, 10) == -1e15 and round_up(-1e15 - 10.0, 10) == -infinity
  expect round_up(-1e15 - 0.5, 7) == -1e15 + 6.0 and round_up(-1e15 - 1.0, 7) == -infinity
}

test "values too far below zero join the lowest of the others" {
  far = each(2e15, 1e19, F64.max_value(), infinity)
  expect rounded_values([70.0, -far, 2.5, far], 10) == [70.0, 10.0, 10.0, infinity]
  expect rounded_values([-far, far], 10) == [infinity, infinity]
  expect rounded_values([], 10).is_empty()
}
