// Splits a mesh into two sides and a separator, so that no link joins the sides.

import ./mesh { Mesh }

pub type Side = left | right | separator

// Neither side ever has more than four fifths of the weight, so dissection is logarithmically deep.
pub type Split {
  pub readonly sides: List<Side>,
  pub readonly separator: List<u32>,
  // The weight on each Side.
  totals: [Int; 3],
}

// Grows the left side breadth first from `seed`, until it's as heavy as the right. The mesh has to
// be connected.
pub fn Split.grown(mesh: Mesh, seed: u32) -> Split {
  var split = Split {
    sides: List<Side>.filled(mesh.node_count(), :right),
    separator: [seed],
    totals: [0, mesh.total_weight(), 0],
  }

  split.move(seed, :separator, mesh)
  var next = 0
  while split.separator.get(next) is some(node)
      and split.total(:left) + mesh.weights[node] <= split.total(:right) {
    split.move(node, :left, mesh)
    for link in mesh.links.row(node) {
      if split.sides[link.node] is :right {
        split.move(link.node, :separator, mesh)
        split.separator.push(link.node)
      }
    }

    next += 1
  }

  split.separator.remove_range(0, next)
  split
}

// The sides have to be those of a mesh whose nodes all weigh 1.
pub fn Split.of(take sides: List<Side>) -> Split {
  var separator = List<u32>()
  for node, side in sides {
    if side is :separator { separator.push(u32(node)) }
  }

  left = sides.count(side => side is :left)
  Split { totals: [left, sides.size - left - separator.size, separator.size], sides, separator }
}

pub fn Split.is_balanced(self) -> Bool {
  5 * max(@total(:left), @total(:right)) <= 4 * @totals.sum()
}

// Returns the same split of the finer mesh that this one's was made from.
pub fn Split.projected(self, merged_into: [u32]) -> Split {
  sides = merged_into.map(merged => @sides[merged])
  var separator = List<u32>()
  for node, side in sides {
    if side is :separator { separator.push(u32(node)) }
  }

  Split { sides, separator, totals: @totals }
}

// Lower is better. It trades a separator's weight against how evenly it divides the rest.
pub fn Split.score(self) -> F64 {
  F64(@total(:separator)) / (F64(@total(:left) + 1) * F64(@total(:right) + 1))
}

// Pushes the separator toward each side in turn, until neither way improves the score.
pub fn Split.refine(edit self, mesh: Mesh) {
  var pass = Pass { gains: List.filled(mesh.node_count(), 0), queue: Heap(), moves: [] }
  var growing: Side = if @total(:left) < @total(:right) { :left } else { :right }
  var failures = 0
  for _ in 0..max_passes {
    failures = if @push_separator(growing, mesh, edit pass) { 0 } else { failures + 1 }
    if failures == 2 { return }
    growing = opposite(growing)
  }
}

const max_passes = 20

// A pass gives up after this many moves in a row that don't beat its best score.
const max_patience = 300

// A node's gain is how much lighter the separator would be if the node left it.
data Pass { gains: List<Int>, queue: Heap<Candidate>, moves: List<Move> }
data Candidate { gain: Int, node: u32, turn: u32 }
data Move { node: u32, from: Side }

// Ties go to the latest, so that a pass keeps on working in one place.
fn is_better(a: Candidate, b: Candidate) -> Bool {
  a.gain > b.gain or (a.gain == b.gain and a.turn > b.turn)
}

// Fiduccia and Mattheyses's method: moves nodes from the separator to one side even at a loss, and
// then goes back to the best split that it saw. Returns whether that's a new one.
fn Split.push_separator(edit self, growing: Side, mesh: Mesh, edit pass: Pass) -> Bool {
  shrinking = opposite(growing)
  max_side = @totals.sum() * 4 / 5
  patience = min(3 * @separator.size, max_patience)
  pass.queue.clear()
  pass.moves.clear()
  for node in @separator { pass.offer(node, @gain(node, shrinking, mesh)) }

  var best_score = @score(), kept_moves = 0, misses = 0
  while misses < patience and pass.queue.pop(is_better) is some(candidate) {
    // A gain only rises in a pass, so a node's older entries come out after it has moved.
    node = candidate.node
    if @sides[node] is not :separator { continue }
    if @total(growing) + mesh.weights[node] > max_side { break }

    @move(node, growing, mesh)
    pass.moves.push(Move { node, from: :separator })
    for link in mesh.links.row(node) {
      if @sides[link.node] == shrinking { @pull_in(link.node, mesh, edit pass) }
    }

    misses += 1
    if @score() < best_score {
      (best_score, kept_moves, misses) = (@score(), pass.moves.size, 0)
    }
  }

  for move in reverse pass.moves[kept_moves..] { @move(move.node, move.from, mesh) }
  for move in pass.moves[..kept_moves] {
    if move.from == shrinking { @separator.push(move.node) }
  }

  @separator.retain(node => @sides[node] is :separator)
  kept_moves > 0
}

// Moves a node into the separator, which makes its neighbors there cheaper to move out.
fn Split.pull_in(edit self, node: u32, mesh: Mesh, edit pass: Pass) {
  from = @sides[node]
  @move(node, :separator, mesh)
  pass.moves.push(Move { node, from })
  for link in mesh.links.row(node) {
    if @sides[link.node] is :separator {
      pass.offer(link.node, pass.gains[link.node] + mesh.weights[node])
    }
  }

  pass.offer(node, @gain(node, from, mesh))
}

fn Pass.offer(edit self, node: u32, gain: Int) {
  @gains[node] = gain
  @queue.push(Candidate { gain, node, turn: u32(@moves.size) }, is_better)
}

fn Split.gain(self, node: u32, shrinking: Side, mesh: Mesh) -> Int {
  var gain = Int(mesh.weights[node])
  for link in mesh.links.row(node) {
    if @sides[link.node] == shrinking { gain -= mesh.weights[link.node] }
  }

  gain
}

// The caller keeps the `separator` list up to date.
fn Split.move(edit self, node: u32, to: Side, mesh: Mesh) {
  @totals[Int(@sides[node])] -= mesh.weights[node]
  @totals[Int(to)] += mesh.weights[node]
  @sides[node] = to
}

fn Split.total(self, side: Side) -> Int { @totals[Int(side)] }

fn opposite(side: Side) -> Side {
  if side is :left { :right } else { :left }
}
