// A list of short lists, stored end to end so that a row needs no allocation of its own.

pub type Rows<T: Plain> { starts: List<Size>, items: List<T> }

pub fn Rows.new() -> Rows<T> { Rows { starts: [0], items: [] } }

// Puts each item in the row that it's paired with. A row's items stay in the order given.
pub fn Rows.grouped(count: Size, pairs: [(u32, T)]) -> Rows<T> {
  var starts = List<Size>.filled(count + 1, 0)
  for (row, _) in pairs { starts[Int(row) + 1] += 1 }
  for row in 0..count { starts[row + 1] += starts[row] }

  var next = copy starts, items = pairs.map(pair => pair.1)
  for (row, item) in pairs {
    items[next[row]] = item
    next[row] += 1
  }

  Rows { starts, items }
}

pub fn Rows.count(self) -> Size { @starts.size - 1 }

pub fn Rows.row(self, index: Int) -> [T] { @items[@starts[index]..@starts[index + 1]] }

pub inline fn Rows.prefetch(self, index: Int) { @items.prefetch(@starts[index]) }

// Adds an item to the row that `end_row` will finish.
pub fn Rows.push(edit self, item: T) { @items.push(item) }

pub fn Rows.end_row(edit self) { @starts.push(@items.size) }

// Returns each node's neighbors, without directions, loops or repeats, in the order of the edges.
pub fn neighbor_rows(node_count: Size, edges: [(u32, u32)]) -> Rows<u32> {
  // Each row is filled from its end, so that its start is left behind.
  var starts = List<Size>.filled(node_count + 1, 0)
  for (from, to) in edges {
    starts[from] += 1
    starts[to] += 1
  }

  for node in 0..node_count { starts[node + 1] += starts[node] }

  var items = List.filled(2 * edges.size, u32(0))
  for (from, to) in reverse edges {
    starts[from] -= 1
    items[starts[from]] = to
    starts[to] -= 1
    items[starts[to]] = from
  }

  var last_seen_by = List.filled(node_count, u32.max_value()), count = 0
  for node in 0..node_count {
    last_seen_by[node] = u32(node)
    for at in replace(edit starts[node], count)..starts[node + 1] {
      neighbor = items[at]
      items[count] = neighbor
      count += Int(replace(edit last_seen_by[neighbor], u32(node)) != node)
    }
  }

  starts[node_count] = count
  items.truncate(count)
  Rows { starts, items }
}
