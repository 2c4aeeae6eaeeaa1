// A delivery planner. It prepares a town's map once, and then follows the traffic through a day.

import cch { Edge, Hierarchy, Weight, Weighting }

// Every street is two-way.
data Street { name: Text, ends: (Text, Text), minutes: Int }

const places: List<Text> = ["depot", "market", "station", "school", "harbor", "island"]

const streets: List<Street> = [
  Street { name: "Mill Lane", ends: ("depot", "market"), minutes: 4 },
  Street { name: "High Street", ends: ("market", "station"), minutes: 3 },
  Street { name: "Dock Road", ends: ("station", "harbor"), minutes: 5 },
  Street { name: "Park Road", ends: ("depot", "school"), minutes: 6 },
  Street { name: "Ring Road", ends: ("school", "harbor"), minutes: 9 },
  Street { name: "the Causeway", ends: ("harbor", "island"), minutes: 7 },
]

// An edge's id can be any type that's a Map's key.
data Lane { street: Int, is_outbound: Bool }

fn town() -> Hierarchy<Text, Lane> {
  var edges = List<Edge<Text, Lane>>()
  for street, Street { ends: (a, b), .. } in streets {
    edges.push(Edge { id: Lane { street, is_outbound: true }, from: a, to: b })
    edges.push(Edge { id: Lane { street, is_outbound: false }, from: b, to: a })
  }

  Hierarchy.new(places, edges)
}

fn rush_hour_weight(lane: Lane) -> Weight {
  street = streets[lane.street]
  :open(if street.name == "High Street" { 4 * street.minutes } else { street.minutes })
}

fn print_route(title: Str, weighting: Weighting<Text, Lane>) {
  route = weighting.route("depot", "island") else return Console.print("{title}: no way through")
  names = route.edges.map(edge => streets[edge.id.street].name)
  Console.print("{title}: {route.distance} minutes by {names.join(", ")}")
}

fn main() {
  hierarchy = town()
  quiet = hierarchy.customize(edge => :open(streets[edge.id.street].minutes))
  var live = hierarchy.customize(edge => rush_hour_weight(edge.id))
  print_route("Quiet", quiet)
  print_route("Rush hour", live)

  causeway = streets.size - 1
  live.update(
    [true, false].map(is_outbound => (Lane { street: causeway, is_outbound }, Weight.closed))
  )
  print_route("High tide", live)

  vans: List<Text> = ["depot", "station"]
  stops: List<Text> = ["school", "harbor", "island"]
  for van, row in live.table(vans, stops) {
    times = List.filled_by(stops.size, stop => {
      if row[stop] is some(minutes) { "{stops[stop]} {minutes}" } else { "{stops[stop]} cut off" }
    })

    Console.print("From the {vans[van]}: {times.join(", ")}")
  }
}
