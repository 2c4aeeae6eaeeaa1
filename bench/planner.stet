// A delivery planner's day, which uses the package as any caller would.

import cch { Hierarchy, Weight, Weighting }
import random
import ../samples/country { Country }
import ../samples/rounds { any_round }
import ./timing { timed }

// Prints how long each kind of call took, and returns a sum of all the answers.
pub fn plan_day(span: Size, rounds: Int) -> Int {
  Country { nodes, edges, free_flow, towns } = Country(span)
  var planner = Planner { nodes, free_flow, towns, rng: random.new(3) }, watch = Stopwatch()
  hierarchy = Hierarchy.new(planner.nodes, edges)
  watch.lap("prepare")

  quiet = hierarchy.customize(edge => :open(planner.free_flow[edge.id]))
  var live = copy quiet
  for round in 0..rounds {
    live = hierarchy.customize(edge => planner.traffic(edge.id, round))
    watch.lap("customize")
    planner.follow_reports(edit live, edit watch)
    planner.ask(live, edit watch)
  }

  planner.add(quiet.distance(planner.nodes[0], planner.nodes[planner.nodes.size / 2]))
  Console.print(
    "{planner.nodes.size} nodes, {hierarchy.edges().size} edges, {hierarchy.arc_count()} arcs"
  )
  Console.print("{planner.route_edges} edges in routes, {planner.unreachable} unreachable")
  watch.report()
  planner.time_round(live)
  planner.sum
}

data Planner {
  nodes: List<Int>,
  free_flow: List<u32>,
  towns: List<(Int, Int)>,
  rng: random.Rng,
  sum: Int = 0,
  unreachable: Int = 0,
  route_edges: Int = 0,
}

// One edge in a hundred is closed, and the others take up to twice their free-flow time.
fn Planner.traffic(self, edge: Int, report: Int) -> Weight {
  seed = (u64(edge) +% (u64(report) <<% 32)) *% 0x9e37_79b9_7f4a_7c15
  noise = Int(((seed ^ (seed >> 32)) *% 0xd6e8_feb8_6659_fd93) >> 32)
  if noise < (1 << 32) / 100 {
    :closed
  } else {
    :open((Int(@free_flow[edge]) * (256 + (noise & 255))) >> 8)
  }
}

fn Planner.follow_reports(edit self, edit live: Weighting<Int, Int>, edit watch: Stopwatch) {
  for _ in 0..20 { live.update(@reports(@rng.between(1, 100))) }
  watch.lap("small updates")
  live.update(@reports(5000))
  watch.lap("large updates")
}

fn Planner.reports(edit self, count: Size) -> List<(Int, Weight)> {
  List.filled_by(count, _ => {
    edge = @rng.below(@free_flow.size)
    (edge, @traffic(edge, @rng.below(1 << 30)))
  })
}

fn Planner.ask(edit self, live: Weighting<Int, Int>, edit watch: Stopwatch) {
  for is_local in [true, false] {
    reach = if is_local { "in a town" } else { "across" }
    for (from, to) in @trips(5000, is_local) { @add(live.distance(from, to)) }
    watch.lap("distances {reach}")
    for (from, to) in @trips(1000, is_local) {
      route = live.route(from, to)
      @add(route?.distance)
      @route_edges += route?.edges.size else 0
    }

    watch.lap("routes {reach}")
    for _ in 0..if is_local { 20 } else { 1 } {
      (area, count) = (@area(is_local), if is_local { 100 } else { 1000 })
      (sources, targets) = (@stops(count, area), @stops(count, area))
      for row in live.table(sources, targets) {
        for distance in row { @add(distance) }
      }
    }

    watch.lap("tables {reach}")
  }
}

// This is no part of the day's total, or of its sum.
fn Planner.time_round(edit self, live: Weighting<Int, Int>) {
  area = @area(is_local: false)
  round = any_round(50, () => @stop(area), stops => live.route_via(stops) is not none)
  _ = timed("round of 50 stops", 1, () => live.route_via(round))
}

fn Planner.trips(edit self, count: Size, is_local: Bool) -> List<(Int, Int)> {
  List.filled_by(count, _ => {
    area = @area(is_local)
    (@stop(area), @stop(area))
  })
}

fn Planner.area(edit self, is_local: Bool) -> (Int, Int) {
  if is_local { @towns[@rng.below(@towns.size)] } else { (0, @nodes.size) }
}

fn Planner.stops(edit self, count: Size, area: (Int, Int)) -> List<Int> {
  List.filled_by(count, _ => @stop(area))
}

fn Planner.stop(edit self, area: (Int, Int)) -> Int { @nodes[area.0 + @rng.below(area.1 - area.0)] }

fn Planner.add(edit self, distance: Int?) {
  @sum += distance else 0
  @unreachable += Int(distance is none)
}

// Adds up the time that's spent under each name.
type Stopwatch { last: MonotonicTime, totals: Map<Text, Duration> }

fn Stopwatch.new() -> Stopwatch { Stopwatch { last: Clock.monotonic(), totals: Map() } }

fn Stopwatch.lap(edit self, name: Str) {
  now = Clock.monotonic()
  @totals.get_or_insert(name, 0s) += now - @last
  @last = now
}

fn Stopwatch.report(self) {
  for name, time in @totals { print_time(name, time) }
  print_time("total", @totals.values().sum())
}

fn print_time(name: Str, time: Duration) {
  Console.print("{name.pad_end(22)}{time.ms().with_commas().pad_start(8)} ms")
}
