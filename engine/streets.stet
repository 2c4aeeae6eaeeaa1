// Finds the chains of nodes in a graph, so that the hierarchy need only hold their ends.
//
// A *bend* is a node with two neighbors, and with either one way through it or one in each
// direction. Any other node is a *junction*. A *street* leads from a junction to a junction, by way
// of any number of bends.

import parallel

// A query adds up the edges of the street that it starts on, so longer ones are cut.
pub const usual_max_length: u8 = 64

// `from` and `to` are numbers of junctions. An edge between two junctions is a one-way street.
pub data Street { from: u32, to: u32, first_item: u32, length: u8, is_two_way: Bool }

pub type Streets {
  // The node that each junction is.
  pub readonly junctions: List<u32> = [],
  pub readonly list: List<Street> = [],
  // Each street's bends, then its edges, and then those of the way back.
  items: List<u32> = [],
}

pub fn Streets.bends(self, street: Street) -> [u32] {
  @items[street.first_item..][..street.length - 1]
}

// Returns a street's edges in the order of travel, followed by those of the way back if it has one.
pub fn Streets.edges(self, street: Street) -> [u32] {
  @items[Int(street.first_item) + street.length - 1..][..street.way_count() * street.length]
}

pub fn Streets.prefetch(self, street: Street) { @items.prefetch(street.first_item) }

pub fn Street.way_count(self) -> Int { 1 + Int(@is_two_way) }

// The nodes and the edges are shared among threads in chunks of this size.
const chunk_size = 1 << 16

// Every edge is in just one of the streets.
pub fn Streets.new(
  node_count: Size,
  ends: [(u32, u32)],
  max_length: u8 = usual_max_length,
) -> Streets {
  require max_length > 0

  joints = find_joints(node_count, ends)
  var is_bend = parallel.map(joints, joint => joint.is_bend())
  var walks = parallel.filled_by(node_count.ceil_div(chunk_size), chunk => {
    var walk = Walk { max_length }
    for node in chunk * chunk_size..min((chunk + 1) * chunk_size, node_count) {
      if is_bend[node] { walk.add_streets_from(u32(node), joints, is_bend) }
    }

    walk
  })

  walks.push(walk_rings(walks, joints, edit is_bend, max_length))
  walks.append(parallel.filled_by(ends.size.ceil_div(chunk_size), chunk => {
    var walk = Walk { max_length }
    for i, (from, to) in ends.chunk_up_to(chunk, chunk_size) {
      if is_bend[from] | is_bend[to] { continue }
      walk.streets.push(Street {
        from,
        to,
        first_item: u32(walk.items.size),
        length: 1,
        is_two_way: false,
      })

      walk.items.push(u32(chunk * chunk_size + i))
    }

    walk
  }))

  join(walks, is_bend)
}

// Numbers the junctions, and puts the walks' streets in one list.
fn join(take walks: List<Walk>, take is_bend: List<Bool>) -> Streets {
  for walk in walks {
    for node in walk.cuts { is_bend[node] = false }
  }

  var streets = Streets {}, numbers = List.filled(is_bend.size, u32(0))
  for node in 0..is_bend.size {
    numbers[node] = u32(streets.junctions.size)
    if not is_bend[node] { streets.junctions.push(u32(node)) }
  }

  walks.parallel_each((_, edit walk) => {
    for edit street in walk.streets {
      (street.from, street.to) = (numbers[street.from], numbers[street.to])
    }
  })

  streets.list.reserve_exact(walks.sum(walk => Int(walk.streets.size)))
  streets.items.reserve_exact(walks.sum(walk => Int(walk.items.size)))
  for walk in take walks {
    base = u32(streets.items.size)
    for street in walk.streets {
      streets.list.push(Street { ..street, first_item: base + street.first_item })
    }

    streets.items.extend(walk.items)
  }

  streets
}

const absent = u32.max_value()

// A node's edges to and from one neighbor.
data Arm { neighbor: u32 = absent, inward: u32 = absent, outward: u32 = absent }

// What's known of a node that may be a bend. It's crowded if it has edges that don't fit here.
data Joint { arms: [Arm; 2] = [Arm {}; 2], is_crowded: Bool = false }

// Each thread picks out the edges of its own range of nodes.
fn find_joints(node_count: Size, ends: [(u32, u32)]) -> List<Joint> {
  var joints = parallel.filled_by(node_count, _ => Joint {})
  joints.parallel_chunks(max(node_count.ceil_div(4), chunk_size), (first, edit own) => {
    var picked = [u32(0); 257]
    for start in 0..ends.size by 256 {
      for is_outward in [true, false] {
        var count = 0
        for edge in start..min(start + 256, ends.size) {
          node = (if is_outward { ends[edge].0 } else { ends[edge].1 }) - first
          picked[count] = u32(edge)
          count += Int((node >= 0) & (node < own.size))
        }

        for edge in picked[..count] {
          own.prefetch((if is_outward { ends[edge].0 } else { ends[edge].1 }) - first)
        }

        for edge in picked[..count] {
          (from, to) = ends[edge]
          (node, neighbor) = if is_outward { (from, to) } else { (to, from) }
          own[node - first].add(edge, neighbor, is_outward, is_loop: from == to)
        }
      }
    }
  })

  joints
}

inline fn Joint.add(edit self, edge: u32, neighbor: u32, is_outward: Bool, is_loop: Bool) {
  side = Int((@arms[0].neighbor != absent) & (@arms[0].neighbor != neighbor))
  edit arm = @arms[side]
  is_third = (arm.neighbor != absent) & (arm.neighbor != neighbor)
  arm.neighbor = neighbor
  is_parallel = replace(edit if is_outward { arm.outward } else { arm.inward }, edge) != absent
  @is_crowded = @is_crowded | is_third | is_parallel | is_loop
}

fn Joint.is_bend(self) -> Bool {
  [a, b] = @arms
  (not @is_crowded)
    & (b.neighbor != absent)
    & ((a.inward == absent) == (b.outward == absent))
    & ((b.inward == absent) == (a.outward == absent))
}

// Some streets, whose ends are still the graph's own nodes. `cuts` has the bends that became
// junctions because a street was too long.
data Walk {
  max_length: u8,
  streets: List<Street> = [],
  items: List<u32> = [],
  cuts: List<u32> = [],
  // The chain that's being followed. These are only kept to save allocating them again.
  nodes: List<u32> = [],
  there: List<u32> = [],
  back: List<u32> = [],
}

// Adds the streets whose first bend this is.
fn Walk.add_streets_from(edit self, bend: u32, joints: [Joint], is_bend: [Bool]) {
  for arm in joints[bend].arms {
    if arm.inward == absent or is_bend[arm.neighbor] { continue }
    @follow(arm, bend, joints, is_bend)

    // A two-way chain is found from both its ends, and only one of those counts.
    if @back[@back.size - 1] < @there[0] { continue }
    is_two_way = arm.outward != absent
    for start in 0..@there.size by @max_length {
      end = min(start + @max_length, @there.size)
      if start > 0 { @cuts.push(@nodes[start]) }
      @streets.push(Street {
        from: @nodes[start],
        to: @nodes[end],
        first_item: u32(@items.size),
        length: u8(end - start),
        is_two_way,
      })

      for node in @nodes[start + 1..end] { @items.push(node) }
      for edge in @there[start..end] { @items.push(edge) }
      if is_two_way {
        for edge in reverse @back[start..end] { @items.push(edge) }
      }
    }
  }
}

// Follows a chain from one of its first bend's arms to the junction at its other end.
fn Walk.follow(edit self, first: Arm, bend: u32, joints: [Joint], is_bend: [Bool]) {
  @nodes.clear()
  @there.clear()
  @back.clear()
  @nodes.push(first.neighbor)
  @there.push(first.inward)
  @back.push(first.outward)

  var last = first.neighbor, node = bend
  while is_bend[node] {
    arms = joints[node].arms
    onward = arms[Int(arms[0].neighbor == last)]
    @nodes.push(node)
    @there.push(onward.outward)
    @back.push(onward.inward)
    (last, node) = (node, onward.neighbor)
  }

  @nodes.push(node)
}

// A ring of bends has no junction that a walk could have started from, so it's given one.
fn walk_rings(walks: [Walk], joints: [Joint], edit is_bend: List<Bool>, max_length: u8) -> Walk {
  var rings = Walk { max_length }
  found = walks.sum(walk => walk.cuts.size + walk.streets.sum(street => Int(street.length) - 1))
  if found == is_bend.count(each => each) { return rings }

  var is_missed = copy is_bend
  for walk in walks {
    for node in walk.cuts { is_missed[node] = false }
    for street in walk.streets {
      for node in walk.items[street.first_item..][..street.length - 1] { is_missed[node] = false }
    }
  }

  for node in 0..is_missed.size {
    if not is_missed[node] { continue }
    is_bend[node] = false
    for arm in joints[node].arms { rings.add_streets_from(arm.neighbor, joints, is_bend) }
    for passed in rings.nodes { is_missed[passed] = false }
  }

  rings
}
