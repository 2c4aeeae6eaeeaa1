// Moves costs from the order in which the edges were given to the order of their places.
//
// Writing each straight to its place would miss the cache every time. So the places are divided
// into buckets, and a cost is first *staged* at the next free index of its bucket. Each bucket is
// then rearranged by itself, within the cache.

const bucket_size = 1 << 16

pub type Places {
  staged_at: List<u32>,
  // For each index of a staged cost, where in the bucket its place is.
  offsets: List<u16>,
}

// `edges` has the edge for each place.
pub fn Places.new(edges: [u32]) -> Places {
  var staged_at = List.filled(edges.size, u32(0)), offsets = List.filled(edges.size, u16(0))
  for place, edge in edges { staged_at[edge] = u32(place) }

  var next = List.filled_by(edges.size.ceil_div(bucket_size), bucket => u32(bucket * bucket_size))
  for edit at in staged_at {
    edit free = next[at / bucket_size]
    offsets[free] = u16(at % bucket_size)
    at = free
    free += 1
  }

  Places { staged_at, offsets }
}

pub fn Places.count(self) -> Size { @staged_at.size }

pub fn Places.of(self, edge: Int) -> u32 {
  at = @staged_at[edge]
  at - at % bucket_size + @offsets[at]
}

// Calls `value_of` once for each edge, in order, and returns each value in its edge's place.
pub inline fn Places.arrange<T: Plain, E>(self, blank: T, value_of: fn(Int) -> T fails E) -> List<T>
    fails E {
  var values = List.filled(@count(), blank)
  for edge, at in @staged_at {
    values.prefetch(Int(at) + 32)
    values[at] = value_of(edge)
  }

  @settle(edit values)
  values
}

fn Places.settle<T: Plain>(self, edit values: [T]) {
  values.parallel_chunks(bucket_size, (start, edit bucket) => {
    staged = bucket.list()
    for i, offset in @offsets[start..][..staged.size] { bucket[offset] = staged[i] }
  })
}
