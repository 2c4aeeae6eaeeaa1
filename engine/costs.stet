// The weights of edges, arcs and paths, in two widths.
//
// In either, a sum stops at `closed`, which is small enough for any two costs to be added. Wide
// costs hold every distance that the limit on weights allows. Narrow ones are twice as fast, but a
// sum of two open ones could reach `closed`. So code that uses them watches for costs that
// are *risky*, and then works its answer out again in wide ones.

must not panic

// The wide cost of what can't be traveled.
pub const impassable = (1 << 62) - 1

const narrow_closed: u32 = (1 << 31) - 1

pub type Wide = Int where 0 <= it <= impassable
pub type Narrow = u32 where it <= narrow_closed

pub trait Cost: Plain + Ordered {
  const zero: Self
  const closed: Self

  // A sum that reaches this is taken to be closed.
  const ceiling: Wide

  // Returns the cheaper of itself and a path in two parts.
  relaxed(self, first: Self, second: Self) -> Self
  is_risky(self) -> Bool
  widened(self) -> Wide

  // Returns the same cost in this width, unless it would be risky.
  exactly(cost: Wide) -> Self?
}

pub Wide is Cost {
  zero = 0
  closed = impassable
  ceiling = impassable

  inline fn relaxed(self, first: Wide, second: Wide) -> Wide {
    claim result <= self and result <= first + second
    claim result == self or result == first + second

    min(self, first + second)
  }

  inline fn is_risky(self) -> Bool { false }
  inline fn widened(self) -> Wide { self }
  inline fn exactly(cost: Wide) -> Wide? { cost }
}

pub Narrow is Cost {
  zero = 0
  closed = narrow_closed
  ceiling = Int(narrow_closed)

  inline fn relaxed(self, first: Narrow, second: Narrow) -> Narrow {
    claim result <= self and result <= first + second
    claim result == self or result == first + second

    min(self, first + second)
  }

  inline fn is_risky(self) -> Bool { (self >= narrow_closed / 2) & (self != narrow_closed) }

  inline fn widened(self) -> Wide {
    if self == narrow_closed { impassable } else { Int(self) }
  }

  inline fn exactly(cost: Wide) -> Narrow? { narrowed(cost) }
}

// A width for the labels of a search, whose arcs have costs of the width C.
pub trait Holds<C: Cost>: Cost { holding(cost: C) -> Self }

pub Narrow is Holds<Narrow> {
  inline fn holding(cost: Narrow) -> Narrow { cost }
}

pub Wide is Holds {
  inline fn holding(cost: C) -> Wide { cost.widened() }
}

// An answer couldn't be worked out in narrow labels.
pub data Overflow {}

// While no cost is risky, narrow sums are the same as wide ones.
claim every a: Narrow, b: Narrow {
  a.is_risky()
    or b.is_risky()
    or Narrow.closed.relaxed(a, b).widened() == Wide.closed.relaxed(a.widened(), b.widened())
}

// Returns the same cost as a narrow one, unless that would be risky.
pub inline fn narrowed(cost: Wide) -> Narrow? {
  claim if result is some(narrow) { narrow.widened() == cost and not narrow.is_risky() }

  if cost < narrow_closed / 2 {
    u32(cost)
  } else if cost == impassable {
    narrow_closed
  } else {
    none
  }
}

pub spec fn are_safe<C: Cost>(costs: [C]) -> Bool {
  every cost in costs { not cost.is_risky() }
}

pub inline fn has_risky<C: Cost>(costs: [C]) -> Bool {
  claim result == not are_safe(costs)

  var found: u32 = 0
  for cost in costs { found |= u32(cost.is_risky()) }

  found != 0
}
