// Divides a tree of blocks into *parts*, each of which is fitted as a whole and on one thread.
//
// A part is a connected piece of the tree, or a few small ones that hang from the same block. Each
// of its top blocks hands a *summary* to the part above: the costs between the nodes of the block's
// boundary, by way of its subtree.

import ./rows { Rows }
import ./tree { Block }

// The parts below one follow it, up to `subtree_end`.
pub data Part { parent: u32?, subtree_end: u32, slot_count: Size }

// One of a part's own blocks, or the top block of a part just below it. `depth` counts from the
// part's top. If the block has a summary, it starts at `summary_start` among those of its part.
pub data Step { block: u32, depth: u32, summary_start: Size }

// Each part's steps have children before their parents, and its slots are in the same order.
pub data Parts { list: List<Part> = [], steps: Rows<Step> = Rows.new() }

// Work is counted in rough processor cycles.
pub const usual_part_work = 1_000_000

// Gives each block its part and its slots.
pub fn divide(edit blocks: [Block], part_work: Int) -> Parts {
  top_work = choose_tops(blocks, part_work)
  var list = List<Part>(), depths = List.filled(blocks.size, u32(0))
  var last_top: Int? = none, last_part_work = 0
  for index in 0..blocks.size {
    parent = blocks[index].parent()
    if top_work[index] == 0 and parent is some(above) {
      blocks[index].part = blocks[above].part
      depths[index] = depths[above] + 1
      continue
    }

    last_part_work += top_work[index]
    if not (last_top is some(top)
        and blocks[top].parent() == parent
        and last_part_work < part_work) {
      list.push(Part {
        parent: parent.map(above => blocks[above].part),
        subtree_end: u32(list.size + 1),
        slot_count: 0,
      })

      last_part_work = top_work[index]
    }

    last_top = index
    blocks[index].part = u32(list.size - 1)
  }

  for index in reverse 0..list.size {
    Part { parent, subtree_end, .. } = list[index]
    edit above = list[parent else continue]
    above.subtree_end = max(above.subtree_end, subtree_end)
  }

  var steps = List<(u32, Step)>(), summary_sizes = List<Size>.filled(list.size, 0)
  for index in reverse 0..blocks.size {
    block = copy blocks[index]
    blocks[index].first_slot = u32(list[block.part].slot_count)
    list[block.part].slot_count += 2 * block.arc_count()

    step = Step {
      block: u32(index),
      depth: depths[index],
      summary_start: summary_sizes[block.part],
    }

    steps.push((block.part, step))
    if step.depth == 0 and block.has_summary() and block.parent() is some(above) {
      summary_sizes[block.part] += block.summary_size()
      steps.push((blocks[above].part, Step { ..step, depth: depths[above] + 1 }))
    }
  }

  Parts { steps: Rows<Step>.grouped(list.size, steps), list }
}

// Summaries are kept until a fit ends, so one may only have this many costs for each arc below it
// in its part.
const max_summary_per_arc = 8

// The slots before a top block's own have to be few enough to be counted in 32 bits.
const max_arcs_below_top = 1 << 30

// Returns, for each block that's to be at the top of a part, the work of fitting it and what hangs
// from it there. It's 0 for the other blocks.
fn choose_tops(blocks: [Block], part_work: Int) -> List<Int> {
  var work = List.filled(blocks.size, 0), arcs = List.filled(blocks.size, 0)
  for index, block in reverse blocks {
    work[index] += work_of(block)
    arcs[index] += block.arc_count()
    parent = block.parent() else continue

    // A hub may have very many small children, which mustn't all stay with it.
    is_crowded = work[parent] / 4 > part_work
    is_worth_a_part = (work[index] >= part_work or is_crowded)
      and block.summary_size().ceil_div(max_summary_per_arc) <= arcs[index]
    if is_worth_a_part or arcs[parent] + arcs[index] > max_arcs_below_top { continue }

    work[parent] += replace(edit work[index], 0)
    arcs[parent] += arcs[index]
  }

  work
}

// The estimate is capped, so that sums of them can't overflow.
pub fn work_of(block: Block) -> Int {
  100 + min(block.arc_count(), 1 << 27) * (6 + Int(block.front_size) / 8)
}
