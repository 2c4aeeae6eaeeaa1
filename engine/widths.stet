// Keeps a metric in narrow costs for as long as they're exact, and in wide ones after that.

import ./costs { Cost, Narrow, Overflow, Wide, narrowed }
import ./fit { Metric }
import ./paths { Path, shortest_path }
import ./repair { Change, repair, usual_budget }
import ./search { meet }
import ./shape { Shape, Spot }
import ./table { distance_table }

pub type AnyMetric = narrow(Metric<Narrow>) | wide(Metric<Wide>)

// Calls `cost_of` once for each edge, in order.
pub inline fn AnyMetric.new<E>(shape: Shape, cost_of: fn(Int) -> Wide fails E) -> AnyMetric
    fails E {
  var heavy = List<Change<Wide>>()
  costs = shape.places.arrange<Narrow, E>(0, edge => {
    cost = cost_of(edge)
    narrowed(cost) else {
      heavy.push(Change { place: shape.places.of(edge), cost })
      0
    }
  })

  fit_either(shape, costs, heavy)
}

// `heavy` has the edges whose costs didn't fit in `costs`.
fn fit_either(shape: Shape, take costs: List<Narrow>, heavy: [Change<Wide>]) -> AnyMetric {
  var metric = Metric.unfitted(costs)
  if heavy.is_empty() and metric.fit(shape) { return :narrow(metric) }
  :wide(widen(shape, take metric.edge_costs, heavy))
}

// Changes some edges' costs.
pub fn AnyMetric.change(edit self, shape: Shape, changes: [Change<Wide>]) {
  tested claim is_applied(changes, old self, self)

  match edit self {
    :wide(metric) => _ = repair(edit metric, shape, changes, usual_budget(shape))
    :narrow(metric) => {
      light = changes.filter_map(change => {
        narrowed(change.cost).map(cost => Change { place: change.place, cost })
      })

      if light.size == changes.size and repair(edit metric, shape, light, usual_budget(shape)) {
        return
      }

      self = :wide(widen(shape, metric.edge_costs, changes))
    }
  }
}

fn widen(shape: Shape, costs: [Narrow], changes: [Change<Wide>]) -> Metric<Wide> {
  var metric = Metric.unfitted(costs.map(cost => cost.widened()))
  for change in changes { metric.edge_costs[change.place] = change.cost }
  _ = metric.fit(shape)
  metric
}

pub fn AnyMetric.edge_count(self) -> Size {
  match self {
    :narrow(metric) => metric.edge_costs.size
    :wide(metric) => metric.edge_costs.size
  }
}

pub fn AnyMetric.edge_cost(self, place: Int) -> Wide {
  match self {
    :narrow(metric) => metric.edge_costs[place].widened()
    :wide(metric) => metric.edge_costs[place]
  }
}

// Each edge has the cost of its last change, or else the one that it had before.
pub spec fn is_applied(changes: [Change<Wide>], before: AnyMetric, after: AnyMetric) -> Bool {
  after.edge_count() == before.edge_count()
    and every i in 0..changes.size {
      changes[i].place < after.edge_count()
        and (after.edge_cost(changes[i].place) == changes[i].cost
          or any j in i + 1..changes.size { changes[j].place == changes[i].place })
    }
    and every place in 0..after.edge_count() {
      after.edge_cost(place) == before.edge_cost(place)
        or any i in 0..changes.size { changes[i].place == place }
    }
}

pub fn AnyMetric.distance(self, shape: Shape, from: Spot, to: Spot) -> Int? {
  match self {
    :narrow(metric) => (meet<Narrow, Narrow>(shape, metric, from, to)?.distance) catch _ {
      surely(() => meet<Wide, Narrow>(shape, metric, from, to))?.distance
    }
    :wide(metric) => surely(() => meet<Wide, Wide>(shape, metric, from, to))?.distance
  }
}

pub fn AnyMetric.path(self, shape: Shape, from: Spot, to: Spot) -> Path? {
  match self {
    :narrow(metric) => shortest_path<Narrow, Narrow>(shape, metric, from, to) catch _ {
      surely(() => shortest_path<Wide, Narrow>(shape, metric, from, to))
    }
    :wide(metric) => surely(() => shortest_path<Wide, Wide>(shape, metric, from, to))
  }
}

pub fn AnyMetric.table(self, shape: Shape, sources: [Spot], targets: [Spot]) -> List<List<Int?>> {
  match self {
    :narrow(metric) => distance_table<Narrow, Narrow>(shape, metric, sources, targets) catch _ {
      surely(() => distance_table<Wide, Narrow>(shape, metric, sources, targets))
    }
    :wide(metric) => surely(() => distance_table<Wide, Wide>(shape, metric, sources, targets))
  }
}

inline fn surely<T: Owned>(query: fn() -> T fails Overflow) -> T {
  query() catch _ { panic("wide labels hold every distance") }
}
