// Shows that `round_up` misses no cut point.

part of rounding

proof fn one_cut_fits(value: F64, step: Step, cut: F64) {
  require rounds_up_to(value, step, cut)

  claim cut == round_up(value, step)

  if cut.to_int(-farthest_cut, farthest_cut) is some(multiple) {
    if value.to_int(-2 * farthest_cut, 2 * farthest_cut) is some(whole) {
      ceiling = whole + Int(F64(whole) < value)
      prove F64(ceiling - 1) < value <= F64(ceiling)
      close_multiples_are_equal(ceiling.round_up(step), multiple, step)
    }
  }
}

proof fn close_multiples_are_equal(a: Int, b: Int, step: Int) {
  require step > 0, a % step == 0, b % step == 0, -step < a - b < step

  claim a == b
}
