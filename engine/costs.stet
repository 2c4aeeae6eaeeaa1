// The weights of edges, arcs and paths.

must not panic

// The cost of what can't be traveled. It's small enough for any two costs to be added in an Int.
pub const impassable = (1 << 62) - 1

pub type Cost = Int where 0 <= it <= impassable

// Returns the cheaper of `best` and a path in two parts.
pub inline fn relaxed(best: Cost, first: Cost, second: Cost) -> Cost {
  claim result <= best and result <= first + second
  claim result == best or result == first + second

  min(best, first + second)
}

// Offers each of `best` a path that costs `first` and then the matching one of `seconds`.
pub inline fn relax_row(edit best: [Cost], first: Cost, seconds: [Cost]) {
  require seconds.size == best.size

  for i in 0..best.size { best[i] = relaxed(best[i], first, seconds[i]) }
}
