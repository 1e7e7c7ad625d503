// Shows that `round_up` misses no cut point.

part of rounding

proof fn multiples_are_the_round_cuts(multiples: [F64], column: [F64], step: Step) {
  spec present = column.filter(value => not value.is_nan())

  require multiples.size == present.size
  require every row in 0..present.size { identical(multiples[row], round_up(present[row], step)) }

  claim every rounded in multiples {
    not rounded.is_nan() and (not rounded.is_finite() or is_round_cut(rounded, column, step))
  }

  claim every value in column { value.is_nan() or multiples.has(round_up(value, step)) }
  claim every value in present {
    round_up(value, step) == -F64.infinity() or value <= round_up(value, step)
  }

  claim every cut: F64 {
    every value in present {
      if rounds_up_to(value, step, cut) { cut == round_up(value, step) }
    }
  } by {
    one_cut_fits(value, step, cut)
  }
}

proof fn one_cut_fits(value: F64, step: Step, cut: F64) {
  require rounds_up_to(value, step, cut)

  claim cut == round_up(value, step)

  if cut.to_int(-farthest_cut, farthest_cut) is some(multiple) {
    if value.to_int(-2 * farthest_cut, 2 * farthest_cut) is some(whole) {
      ceiling = whole + Int(F64(whole) < value)
      prove F64(ceiling - 1) < value <= F64(ceiling)
      close_multiples_are_equal(ceiling.round_up(step), multiple, step)
    }
  }
}

proof fn close_multiples_are_equal(a: Int, b: Int, step: Int) {
  require step > 0, a % step == 0, b % step == 0, -step < a - b < step

  claim a == b
}
