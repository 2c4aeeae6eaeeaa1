// Divides a tree of blocks into *parts*, each of which is fitted as a whole and on one thread.
//
// A part is a connected piece of the tree, or a few small ones that hang from the same block. For
// each of its top blocks, a weighting keeps a *summary*: the costs between the nodes of the block's
// boundary, by way of its subtree. So a part can be fitted again without those below it, and the
// part above only has to be if a summary has changed.

import ./rows { Rows }
import ./tree { Block }

// A part is higher than all the parts below it, so those of one height are independent.
pub data Part { parent: u32?, height: u32, slot_count: Size }

// One of a part's own blocks, or the top block of a part just below it. `depth` counts from the
// part's top. If the block has a summary, it starts at `summary_start` among those of its part.
pub data Step { block: u32, depth: u32, summary_start: Size }

// Each part's steps have children before their parents, and its slots are in the same order.
pub data Parts { list: List<Part>, steps: Rows<Step> }

// Work is counted in rough processor cycles. Smaller parts would make updates a little faster, and
// weightings larger.
pub const usual_part_work = 30_000

// A summary is only kept where it saves this much work for each of its entries.
const work_per_summary_entry = 30

// Gives each block its part and its slots.
pub fn divide(edit blocks: [Block], part_work: Int) -> Parts {
  top_work = choose_tops(blocks, part_work)
  var list = List<Part>(), depths = List.filled(blocks.size, u32(0))
  var last_top: Int? = none, last_part_work = 0
  for index in 0..blocks.size {
    parent = blocks[index].parent()
    if top_work[index] == 0 and parent is some(above) {
      blocks[index].part = blocks[above].part
      depths[index] = depths[above] + 1
      continue
    }

    last_part_work += top_work[index]
    if not (last_top is some(top)
        and blocks[top].parent() == parent
        and last_part_work < part_work) {
      list.push(Part { parent: parent.map(above => blocks[above].part), height: 0, slot_count: 0 })
      last_part_work = top_work[index]
    }

    last_top = index
    blocks[index].part = u32(list.size - 1)
  }

  for index in reverse 0..list.size {
    Part { parent, height, .. } = list[index]
    edit above = list[parent else continue]
    above.height = max(above.height, height + 1)
  }

  var steps = List<(u32, Step)>(), summary_sizes = List<Size>.filled(list.size, 0)
  for index in reverse 0..blocks.size {
    block = copy blocks[index]
    blocks[index].first_slot = u32(list[block.part].slot_count)
    list[block.part].slot_count += 2 * block.arc_count()

    step = Step {
      block: u32(index),
      depth: depths[index],
      summary_start: summary_sizes[block.part],
    }

    steps.push((block.part, step))
    if step.depth == 0 and block.has_summary() and block.parent() is some(above) {
      summary_sizes[block.part] += block.summary_size()
      steps.push((blocks[above].part, Step { ..step, depth: depths[above] + 1 }))
    }
  }

  Parts { steps: Rows<Step>.grouped(list.size, steps), list }
}

// Returns, for each block that's to be at the top of a part, the work of fitting it and what hangs
// from it there. It's 0 for the other blocks.
fn choose_tops(blocks: [Block], part_work: Int) -> List<Int> {
  var work = List.filled(blocks.size, 0)
  for index, block in reverse blocks {
    work[index] += work_of(block)
    parent = block.parent() else continue

    // A hub may have very many small children, which mustn't all stay with it.
    is_crowded = work[parent] / 4 > enough_work(blocks[parent], part_work)
    if work[index] < enough_work(block, part_work) and not is_crowded {
      work[parent] += replace(edit work[index], 0)
    }
  }

  work
}

fn enough_work(block: Block, part_work: Int) -> Int {
  part_work + work_per_summary_entry * min(block.summary_size(), max_entries)
}

// Estimates are capped so that their sums can't overflow. It also keeps what hangs from a top block
// small enough for the slots before that block's own to be counted in 32 bits.
const max_entries = 1 << 24

fn work_of(block: Block) -> Int {
  100 + min(block.arc_count(), 8 * max_entries) * (6 + Int(block.front_size) / 8)
}
