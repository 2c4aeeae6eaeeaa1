// Rules that are about a caller's own code, and so can't be claimed in cch.stet.

import ./cch { Edge, Hierarchy, Weight }

pub data NoReading {}

// `customize` calls the weight function once for each edge, in order. This one keeps notes and may
// fail, so the limit on a weighting's weights is proved for such functions too.
pub fn edges_weighed(
  hierarchy: Hierarchy<Int, Int>,
  readings: Map<Int, Weight>,
) -> List<Edge<Int, Int>> {
  claim if succeeds { result == hierarchy.edges() }

  var weighed = List<Edge<Int, Int>>()
  _ = hierarchy.customize(edge => {
    weighed.push(edge)
    readings.get(edge.id) else fail NoReading {}
  })

  weighed
}
