// Orders nodes by nested dissection: a separator is contracted after the pieces that it separates,
// so no shortcut ever joins two of those pieces.

import parallel
import ../engine/rows { Rows }
import ./bisect { bisect, max_attempts }
import ./flow { recut }
import ./greedy { greedy_order, max_greedy_nodes }
import ./mesh { Link, Mesh }
import ./peel { Peeling, peel }

// Returns every node once, in the order in which to contract them.
pub fn dissection_order(neighbors: Rows<u32>) -> List<u32> {
  Peeling { order, core, core_nodes } = peel(neighbors)
  whole = Cell { mesh: Mesh.of(core), nodes: List.filled_by(core.count(), node => u32(node)) }
  order + order_around(whole, separator: [], core: core).map(node => core_nodes[node])
}

// A part of the graph. `nodes` has the core's number for each node of the mesh.
data Cell { mesh: Mesh, nodes: List<u32> }

const max_flow_work = 120_000_000

// A smaller cell isn't worth handing to other threads.
const min_parallel_nodes = 2000

fn order_around(cell: Cell, separator: [u32], core: Rows<u32>) -> List<u32> {
  is_large = cell.nodes.size >= min_parallel_nodes
  last = separator.map(node => cell.nodes[node])
  pieces = cell.pieces(separator)

  // allow(may-not-terminate): a separator leaves no piece with over four fifths of its cell.
  orders = if is_large {
    parallel.map(pieces, piece => order_connected(piece, core))
  } else {
    pieces.map(piece => order_connected(piece, core))
  }

  orders.flatten() + last
}

fn order_connected(cell: Cell, core: Rows<u32>) -> List<u32> {
  if cell.nodes.size <= max_greedy_nodes { return greedy_order(cell.nodes, core) }
  order_around(cell, separator_of(cell.mesh, core.count()), core)
}

// Returns how many splits of a cell are worth a flow. Queries spend most of their time in the large
// separators that many of them pass, but a flow takes longer the more paths and nodes it has.
fn recut_count(separator_size: Size, cell_size: Size, core_size: Size) -> Size {
  if separator_size < 16
      or cell_size < core_size / 256
      or cell_size > max_flow_work / separator_size {
    return 0
  }

  if separator_size < 64
      or cell_size < core_size / 16
      or cell_size > max_flow_work / max_attempts / separator_size {
    return 1
  }

  max_attempts
}

fn separator_of(mesh: Mesh, core_size: Size) -> List<u32> {
  first = bisect(mesh)
  attempts = recut_count(first.separator.size, mesh.node_count(), core_size)
  if attempts == 0 { return first.separator }

  splits = parallel.filled_by(attempts, attempt => {
    recut(if attempt == 0 { first } else { bisect(mesh, attempt) }, mesh)
  })

  (splits.min_by(split => split.score()) else panic("there was an attempt")).separator
}

const unseen = u32.max_value()
const removed = unseen - 1

// Returns the connected pieces that are left without the separator. Each is numbered breadth first,
// which keeps neighbors close in memory.
fn Cell.pieces(self, separator: [u32]) -> List<Cell> {
  var numbers = List.filled(@nodes.size, unseen), pieces = List<Cell>()
  for node in separator { numbers[node] = removed }
  for start in 0..@nodes.size {
    if numbers[start] == unseen { pieces.push(@piece_at(u32(start), edit numbers)) }
  }

  pieces
}

fn Cell.piece_at(self, start: u32, edit numbers: [u32]) -> Cell {
  var found: List<u32> = [start], links = Rows<Link>.new()
  numbers[start] = 0
  while found.get(links.count()) is some(node) {
    for link in @mesh.links.row(node) {
      if numbers[link.node] == removed { continue }
      if numbers[link.node] == unseen {
        numbers[link.node] = u32(found.size)
        found.push(link.node)
      }

      links.push(Link { ..link, node: numbers[link.node] })
    }

    links.end_row()
  }

  Cell {
    mesh: Mesh { links, weights: List.filled(found.size, u32(1)) },
    nodes: found.map(node => @nodes[node]),
  }
}
