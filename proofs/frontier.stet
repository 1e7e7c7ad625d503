// Shows that a frontier can be searched by halves.

part of frontier

proof fn usable_plans_come_first(frontier: [Plan], band: Tally, limits: Limits) {
  require band.rows > 0, is_in_order(frontier, limits), limits.only_compares_rates()
  require are_of_one_round(frontier)

  claim every j in 0..frontier.size {
    every i in 0..j {
      if frontier[j].may_add(band, limits) { frontier[i].may_add(band, limits) }
    }
  } by {
    if not frontier[i].spans.is_empty() {
      room_is_enough(
        last_band(frontier[i].spans),
        last_band(frontier[j].spans),
        band,
        limits,
        frontier[i].trend,
      )
    }
  }
}
