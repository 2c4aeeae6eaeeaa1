// Made-up rounds, for the tests and the benchmarks.

// Returns a round of `count` stops that starts and ends at one depot. It draws stops until a van
// can call at them, since a round that has no route says little, and is answered early.
pub fn any_round<E>(
  count: Size,
  any_stop: fn() -> Int,
  has_route: fn([Int]) -> Bool fails E,
) -> List<Int> fails E {
  for _ in 0..100 {
    var stops: List<Int> = [any_stop()]
    for _ in 0..4 * count {
      longer = stops + [any_stop(), stops[0]]
      if not has_route(longer) { continue }
      if longer.size >= count { return longer }
      stops.push(longer[stops.size])
    }
  }

  panic("the map has a round")
}
