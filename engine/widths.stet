// Keeps a metric in narrow costs for as long as they're exact, and in wide ones after that.

import ./costs { Narrow, Overflow, Wide, are_safe, impassable, narrowed }
import ./fit { Metric, wide_costs }
import ./nearest { Nearest, Start, nearest_starts }
import ./paths { Path, costs_just, shortest_path }
import ./repair { repair, usual_budget }
import ./search { meet }
import ./shape { Shape, Spot, places_in }
import ./table { distance_table }
import ./ways { cheapest_way }

pub type AnyMetric = narrow(Metric<Narrow>) | wide(Metric<Wide>)

// A narrow metric has no risky edge or arc, so any two of its costs can be added.
pub spec fn AnyMetric.is_safe(self) -> Bool {
  if self is :narrow(metric) {
    are_safe(metric.edge_costs) and metric.has_safe_arcs()
  } else {
    true
  }
}

pub data Change { place: u32, cost: Wide }

// The costs of the edges so far, on their way to a metric. Those that aren't narrow wait in
// `heavy`.
pub type Draft {
  pub readonly shape: read Shape,
  staged: List<Narrow>,
  heavy: List<Change>,
  pub readonly costs: ProofOnly<List<Wide>>,
}
  claim @costs.size <= @shape.places.edges.size and @staged.size == @shape.places.edges.size
  claim are_safe(@staged)
  claim every change in @heavy {
    change.place < @staged.size
      and @shape.places.edges[change.place] < @costs.size
      and change.cost == @costs[@shape.places.edges[change.place]]
  }
  claim every edge, cost in @costs {
    @staged[@shape.places.stage_index(edge)].widened() == cost
      or any change in @heavy { change.place == @shape.places.place(edge) }
  }

pub fn Draft.new(shape: Shape) -> Draft {
  claim identical(result.shape, shape) and result.costs.size == 0

  Draft {
    shape,
    staged: List<Narrow>.filled(shape.places.count(), 0),
    heavy: [],
    costs: proof_only([]),
  }
}

// The edges have to be added in order.
pub inline fn Draft.add(edit self, edge: Int, cost: Wide) {
  proved require edge == @costs.size and edge < @shape.places.count()
  claim identical(@shape, old @shape) and @costs == old @costs + [cost]

  if narrowed(cost) is some(narrow) {
    @shape.places.stage(edit @staged, edge, narrow)
  } else {
    @heavy.push(Change { place: @shape.places.of(edge), cost })
  }

  @costs = proof_only(@costs + [cost])
}

pub fn Draft.fitted(take self) -> AnyMetric {
  proved require @costs.size == @shape.places.count()
  claim result.is_safe() and result.edge_count() == @costs.size
  claim every edge, cost in @costs { result.edge_cost(@shape.places.place(edge)) == cost }

  Draft { shape, staged, heavy, .. } = take self
  var costs = staged
  shape.places.settle(edit costs)
  var metric: AnyMetric = :narrow(Metric.unfitted(costs))
  metric.change(shape, heavy)
  metric
}

// Changes some edges' costs, and brings the arcs up to date.
pub fn AnyMetric.change(edit self, shape: Shape, changes: [Change]) {
  claim is_applied(changes, old self, self)
  claim if (old self).is_safe() { @is_safe() }

  for change in changes { @set_edge_cost(change.place, change.cost) }

  @follow(shape, changes.map(change => change.place))
}

fn AnyMetric.set_edge_cost(edit self, place: u32, cost: Wide) {
  claim if (old self).is_safe() { @is_safe() }
  claim @edge_count() == old @edge_count() and place < @edge_count() and @edge_cost(place) == cost
  claim every other in 0..@edge_count() {
    other == place or @edge_cost(other) == (old self).edge_cost(other)
  }

  narrow = narrowed(cost)
  if narrow is none { @widen() }
  match edit self {
    :narrow(metric) => metric.edge_costs[place] = narrow else panic("the cost is narrow")
    :wide(metric) => metric.edge_costs[place] = cost
  }
}

// Brings the arcs up to date with the edges in these places.
fn AnyMetric.follow(edit self, shape: Shape, places: [u32]) {
  claim has_same_edges(old self, self)
  claim if (old self).is_safe() { @is_safe() }

  budget = usual_budget(shape)
  if edit self is :narrow(metric) and repair(edit metric, shape, places, budget) { return }
  @widen()
  if edit self is :wide(metric) { _ = repair(edit metric, shape, places, budget) }
}

// A metric that this makes wide is left unfitted.
fn AnyMetric.widen(edit self) {
  claim has_same_edges(old self, self) and self is :wide(_)

  :narrow(metric) = self else return
  costs = metric.edge_costs.map(cost => cost.widened())
  self = :wide(Metric.unfitted(costs))
}

spec fn has_same_edges(a: AnyMetric, b: AnyMetric) -> Bool {
  a.edge_count() == b.edge_count()
    and every place in 0..a.edge_count() { a.edge_cost(place) == b.edge_cost(place) }
}

pub fn AnyMetric.edge_count(self) -> Size {
  match self {
    :narrow(metric) => metric.edge_costs.size
    :wide(metric) => metric.edge_costs.size
  }
}

pub fn AnyMetric.edge_cost(self, place: Int) -> Wide {
  require 0 <= place < @edge_count()

  match self {
    :narrow(metric) => metric.edge_costs[place].widened()
    :wide(metric) => metric.edge_costs[place]
  }
}

pub spec fn AnyMetric.edge_costs(self) -> [Wide] {
  claim result.size == @edge_count() and every place, cost in result { cost == @edge_cost(place) }

  match self {
    :narrow(metric) => wide_costs(metric.edge_costs)
    :wide(metric) => wide_costs(metric.edge_costs)
  }
}

// Each edge has the cost of its last change, or else the one that it had before.
pub spec fn is_applied(changes: [Change], before: AnyMetric, after: AnyMetric) -> Bool {
  after.edge_count() == before.edge_count()
    and every i in 0..changes.size {
      changes[i].place < after.edge_count()
        and (after.edge_cost(changes[i].place) == changes[i].cost
          or any j in i + 1..changes.size { changes[j].place == changes[i].place })
    }
    and every place in 0..after.edge_count() {
      after.edge_cost(place) == before.edge_cost(place)
        or any i in 0..changes.size { changes[i].place == place }
    }
}

pub spec fn AnyMetric.cheapest_way(self, shape: Shape, from: Spot, to: Spot) -> Int? {
  cost = match self {
    :narrow(metric) => cheapest_way(shape, metric, from, to)
    :wide(metric) => cheapest_way(shape, metric, from, to)
  }

  if cost == impassable { none } else { cost }
}

pub fn AnyMetric.distance(self, shape: Shape, from: Spot, to: Spot) -> Int? {
  proved require @is_safe()
  claim result == @cheapest_way(shape, from, to)

  match self {
    :narrow(metric) => (meet<Narrow, Narrow>(shape, metric, from, to)?.distance) catch _ {
      surely(() => meet<Wide, Narrow>(shape, metric, from, to))?.distance
    }
    :wide(metric) => surely(() => meet<Wide, Wide>(shape, metric, from, to))?.distance
  }
}

pub fn AnyMetric.path(self, shape: Shape, from: Spot, to: Spot) -> Path? {
  proved require @is_safe()
  claim result?.distance == @cheapest_way(shape, from, to)
  claim if result is some(path) {
    costs_just(places_in(path.spans), @edge_costs(), path.distance)
  }

  match self {
    :narrow(metric) => shortest_path<Narrow, Narrow>(shape, metric, from, to) catch _ {
      surely(() => shortest_path<Wide, Narrow>(shape, metric, from, to))
    }
    :wide(metric) => surely(() => shortest_path<Wide, Wide>(shape, metric, from, to))
  }
}

pub fn AnyMetric.table(self, shape: Shape, sources: [Spot], targets: [Spot]) -> List<List<Int?>> {
  claim result.size == sources.size and every row in result { row.size == targets.size }

  match self {
    :narrow(metric) => distance_table<Narrow, Narrow>(shape, metric, sources, targets) catch _ {
      surely(() => distance_table<Wide, Narrow>(shape, metric, sources, targets))
    }
    :wide(metric) => surely(() => distance_table<Wide, Wide>(shape, metric, sources, targets))
  }
}

pub fn AnyMetric.nearest(self, shape: Shape, starts: [Start], targets: [Spot]) -> List<Nearest?> {
  match self {
    :narrow(metric) => nearest_starts(shape.tree, metric, starts, targets)
    :wide(metric) => nearest_starts(shape.tree, metric, starts, targets)
  }
}

inline fn surely<T: Owned>(query: fn() -> T fails Overflow) -> T {
  query() catch _ { panic("wide labels hold every distance") }
}
