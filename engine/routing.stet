// What a query with turns is given, and what it returns, whether a hierarchy or a search answers
// it. Nodes, edges and listed turns are all known by their indexes.

import ./costs { Wide }
import ./shape { Shape }
import ./widths { AnyMetric }

// A weighting's costs. The metric has been fitted to the shape, and holds the edges' weights and
// then the listed turns' costs. `u_turn` is the cost of an unlisted U-turn.
pub type Prices {
  pub readonly metric: read AnyMetric,
  pub readonly shape: read Shape,
  pub readonly edge_count: Size,
  pub readonly u_turn: Wide,
}
  claim @metric.is_safe()

pub fn Prices.new(metric: AnyMetric, shape: Shape, edge_count: Size, u_turn: Wide) -> Prices {
  proved require metric.is_safe()

  Prices { metric, shape, edge_count, u_turn }
}

pub inline fn Prices.weight(self, edge: u32) -> Wide { @metric.edge_cost(@shape.places.of(edge)) }

pub inline fn Prices.listed_cost(self, turn: Int) -> Wide {
  @metric.edge_cost(@shape.places.of(@edge_count + turn))
}

// A route from one node to another.
pub data Trip { distance: Int, edges: List<u32> }

// A route by way of stops, with the edges from each stop to the next. There's no distance if it's
// more than an Int holds.
pub data Round { distance: Int?, legs: List<List<u32>> }
