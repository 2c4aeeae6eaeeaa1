// Short arrays that the compiler keeps in vector registers.

pub const lane_count = 16

pub type Lanes<T> = [T; lane_count]

pub type Lane = Int where 0 <= it < lane_count

// Returns how many lanes it takes to hold `count` items in whole vectors.
pub inline fn padded(count: Size) -> Int {
  claim result % lane_count == 0 and count <= result < count + lane_count

  (count + lane_count - 1) & ~(lane_count - 1)
}

// A list that's read this way has `lane_count` spare items at its end.
pub inline fn load<T: Plain>(items: [T], at: Int) -> Lanes<T> {
  require 0 <= at <= items.size - lane_count
  claim every k in 0..lane_count { identical(result[k], items[at + k]) }

  var lanes = [items[at]; lane_count]
  for k in 0..lane_count { lanes[k] = items[at + k] }
  lanes
}

pub inline fn store<T: Plain>(edit items: [T], at: Int, lanes: Lanes<T>) {
  require 0 <= at <= items.size - lane_count
  claim every i in 0..items.size {
    identical(items[i], if at <= i < at + lane_count { lanes[i - at] } else { (old items)[i] })
  }

  for k in 0..lane_count { items[at + k] = lanes[k] }
}

// Copies whole vectors, so it may also overwrite the items just after the `count`.
pub inline fn copy_roughly<T: Plain>(
  edit to: [T],
  to_start: Int,
  from: [T],
  from_start: Int,
  count: Int,
) {
  for at in 0..count by lane_count { store(edit to, to_start + at, load(from, from_start + at)) }
}

// Keeps the first `count` lanes, and puts `other` in the rest.
pub inline fn first_lanes<T: Plain>(lanes: Lanes<T>, count: Int, other: T) -> Lanes<T> {
  claim every k in 0..lane_count {
    identical(result[k], if k < count { lanes[k] } else { other })
  }

  mask = (u32(1) << count.clamp(0, lane_count)) - 1
  var kept = lanes
  for k in 0..lane_count {
    kept[k] = if mask & (u32(1) << k) == 0 { other } else { lanes[k] }
  }

  kept
}

// Puts `other` in the first `count` lanes, and keeps the rest.
pub inline fn last_lanes<T: Plain>(lanes: Lanes<T>, count: Lane, other: T) -> Lanes<T> {
  claim every k in 0..lane_count {
    identical(result[k], if k < count { other } else { lanes[k] })
  }

  mask = (u32(1) << count) - 1
  var kept = lanes
  for k in 0..lane_count {
    kept[k] = if mask & (u32(1) << k) == 0 { lanes[k] } else { other }
  }

  kept
}

// How many of a mask's bits come before a lane's, if that's set.
pub spec fn source_lane(mask: u32, lane: Lane) -> Int? {
  claim if result is some(source) { 0 <= source <= lane and source < mask.count_ones() }

  if mask & (u32(1) << lane) == 0 { return none }
  Int((mask & ((u32(1) << lane) - 1)).count_ones())
}

// Moves the first lanes, in order, to those whose bits are set in `mask`. The rest get `other`.
pub inline fn spread<T: Plain>(lanes: Lanes<T>, mask: u32, other: T) -> Lanes<T> {
  claim every k in 0..lane_count {
    identical(result[k], if source_lane(mask, k) is some(lane) { lanes[lane] } else { other })
  }

  var moved = lanes
  for k in 0..lane_count {
    moved[k] = lanes[Int((mask & ((u32(1) << k) - 1)).count_ones() & 15)]
  }

  for k in 0..lane_count {
    moved[k] = if mask & (u32(1) << k) == 0 { other } else { moved[k] }
  }

  moved
}

// Puts one lane's item in every lane.
pub inline fn broadcast<T: Plain>(lanes: Lanes<T>, lane: Lane) -> Lanes<T> {
  claim every k in 0..lane_count { identical(result[k], lanes[lane]) }

  picks = [u32(lane); lane_count]
  var same = lanes
  for k in 0..lane_count { same[k] = lanes[Int(picks[k] & 15)] }
  same
}
