// Moves costs from the order in which the edges were given to the order of their places.
//
// Writing each straight to its place would miss the cache every time. So the places are divided
// into buckets, and a cost is first *staged* at the next free index of its bucket. Each bucket is
// then rearranged by itself, within the cache.

const bucket_size = 1 << 16

pub type Places {
  staged_at: List<u32>,
  // For each index of a staged cost, where in the bucket its place is.
  offsets: List<u16>,
  // The edge in each place.
  pub readonly edges: ProofOnly<List<u32>>,
}
  claim leads_back(@staged_at, @offsets, @edges)
  claim uses_all(@staged_at, @offsets, @edges)

// The place of what's staged at an index.
spec fn destination(offsets: [u16], at: Int) -> Int {
  require 0 <= at < offsets.size

  at - at % bucket_size + offsets[at]
}

// Each edge's place holds that edge, and so no two edges share one.
spec fn leads_back(staged_at: [u32], offsets: [u16], edges: [u32]) -> Bool {
  offsets.size == staged_at.size and edges.size == staged_at.size and every edge in 0..edges.size {
    staged_at[edge] < edges.size
      and destination(offsets, staged_at[edge]) < edges.size
      and edges[destination(offsets, staged_at[edge])] == edge
  }
}

// Every place, and every index for staging, is some edge's.
spec fn uses_all(staged_at: [u32], offsets: [u16], edges: [u32]) -> Bool {
  require leads_back(staged_at, offsets, edges)

  (every place in 0..edges.size {
    edges[place] < edges.size and destination(offsets, staged_at[edges[place]]) == place
  })
    and every at in 0..edges.size {
      destination(offsets, at) < edges.size and staged_at[edges[destination(offsets, at)]] == at
    }
}

proof fn none_is_left_over(staged_at: [u32], offsets: [u16], edges: [u32]) {
  require leads_back(staged_at, offsets, edges)
  claim uses_all(staged_at, offsets, edges)

  pigeonhole_in_range(staged_at, at => Int(at), 0, edges.size)
  pigeonhole_in_range(
    staged_at,
    at => at - at % bucket_size + (offsets.get(at) else 0),
    0,
    edges.size,
  )
}

// `edges` has the edge for each place.
pub fn Places.new(edges: [u32]) -> Places {
  claim result.edges == edges

  var staged_at = List.filled(edges.size, u32(0)), offsets = List.filled(edges.size, u16(0))
  for place, edge in edges { staged_at[edge] = u32(place) }

  var next = List.filled_by(edges.size.ceil_div(bucket_size), bucket => u32(bucket * bucket_size))
  for edit at in staged_at {
    edit free = next[at / bucket_size]
    offsets[free] = u16(at % bucket_size)
    at = free
    free += 1
  }

  // Nothing proves that the streets have each edge once, so every claim on places rests on this.
  for edge, at in staged_at {
    if edges[place_from(offsets, at)] != edge { panic("each edge has a place of its own") }
  }

  proof none_is_left_over(staged_at, offsets, edges)
  Places { staged_at, offsets, edges: proof_only(edges) }
}

inline fn place_from(offsets: [u16], at: u32) -> u32 { at - at % bucket_size + offsets[at] }

pub fn Places.count(self) -> Size {
  claim result == @edges.size

  @staged_at.size
}

pub fn Places.of(self, edge: Int) -> u32 {
  claim 0 <= edge < @count() and result == @place(edge)

  place_from(@offsets, @staged_at[edge])
}

pub spec fn Places.place(self, edge: Int) -> Int {
  require 0 <= edge < @edges.size
  claim 0 <= result < @edges.size and @edges[result] == edge

  destination(@offsets, @staged_at[edge])
}

pub proof fn every_place_is_taken(places: Places) {
  claim every place in 0..places.edges.size {
    places.edges[place] < places.edges.size and places.place(places.edges[place]) == place
  }
}

// Where an edge's value waits to be settled.
pub spec fn Places.stage_index(self, edge: Int) -> Int {
  require 0 <= edge < @edges.size
  claim 0 <= result < @edges.size

  @staged_at[edge]
}

pub inline fn Places.stage<T: Plain>(self, edit values: [T], edge: Int, value: T) {
  proved require values.size == @count() and 0 <= edge < @count()
  claim identical(values[@stage_index(edge)], value)
  claim every other in 0..@count() {
    other == edge or identical(values[@stage_index(other)], (old values)[@stage_index(other)])
  }

  at = @staged_at[edge]
  values.prefetch(Int(at) + 32)
  values[at] = value
}

// Moves each edge's staged value to its place.
pub fn Places.settle<T: Plain>(self, edit values: [T]) {
  require values.size == @count()
  claim every edge in 0..values.size {
    identical(values[@place(edge)], (old values)[@stage_index(edge)])
  }

  spec before = values
  values.parallel_chunks(bucket_size, (start, edit bucket) => {
    invariant every at in start..values.size { identical(values[at], before[at]) }
    invariant every at in 0..min(start, values.size) {
      identical(values[destination(@offsets, at)], before[at])
    }

    staged = bucket.list()
    for i, offset in @offsets[start..][..staged.size] { bucket[offset] = staged[i] }
  })
}
