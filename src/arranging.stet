// Works out a map from the borders alone, by putting neighborhoods about as far apart as the number
// of borders between them. The method is called stress majorization.
import ../share/geometry { Point, Spot, map_height, map_width }
import ../share/town { Place, Town }

const rounds = 80
const margins = 1.7         // Room for the coast on both sides, counted in steps across a border.
const longest_step = 240.0  // This keeps a town of two from filling the whole map.

// A town is redrawn after each edit, which mustn't change what was entered.
pub spec fn only_spots_differ(before: Town, after: Town) -> Bool {
  after.limits == before.limits
    and after.size() == before.size()
    and every place in 0..after.size() {
      (was, now) = (before.neighborhoods[place], after.neighborhoods[place])
      now.name == was.name and now.population == was.population and now.borders == was.borders
    }
}

pub fn arrange(edit town: Town) {
  claim only_spots_differ(old town, town)

  if town.size() == 0 { return }
  hops = hop_table(town)
  var points = first_guess(hops)
  for _ in 0..rounds {
    for place in 0..points.size { points[place] = better_point(points, place, hops[place]) }
  }

  for place, point in fitted_to_map(points) { town.neighborhoods[place].spot = point.spot() }
}

// How many borders lie between each two places. Those with no way between them count as just
// further apart than any others.
fn hop_table(town: Town) -> List<List<Int>> {
  neighbors = town.neighbor_lists()
  rows = town.places().map(place => hops_from(place, neighbors))
  furthest = rows.flat_map(row => row.filter_map(hops => hops)).max() else 0
  rows.map(row => row.map(hops => hops else (furthest + 1)))
}

fn hops_from(start: Place, neighbors: [List<Place>]) -> List<Int?> {
  var hops: List<Int?> = List.filled(neighbors.size, none)
  var waiting = Deque<(Place, Int)>()
  waiting.push_back((start, 0))
  hops[start] = 0
  while waiting.pop_front() is some((place, count)) {
    for next in neighbors[place] {
      if hops[next] is not none { continue }
      hops[next] = count + 1
      waiting.push_back((next, count + 1))
    }
  }

  hops
}

// Takes four far corners of the town, and measures each place from them. A good start keeps the map
// from settling with a twist in it.
fn first_guess(hops: [List<Int>]) -> List<Point> {
  a = hops[best_place(hops.size, it => hops[0][it])]
  b = hops[best_place(hops.size, it => a[it])]
  c = hops[best_place(hops.size, it => min(a[it], b[it]) * 100_000 + hops[it].sum())]
  d = hops[best_place(hops.size, it => min(a[it], b[it]) + c[it])]
  List.filled_by(hops.size, place => {
    // The nudge parts two places that have all the same neighbors.
    nudge = Point { x: F64(place).cos(), y: F64(place).sin() }.times(0.2)
    Point { x: F64(b[place] - a[place]), y: F64(c[place] - d[place]) }.times(0.5).plus(nudge)
  })
}

fn best_place(count: Size, score: fn(Place) -> Int) -> Place {
  var best: Place = 0
  for place in 0..count {
    if score(place) > score(best) { best = place }
  }

  best
}

// The average of where each other place would have this one be. Near places have the most say.
fn better_point(points: [Point], place: Place, hops: [Int]) -> Point {
  var sum = Point { x: 0.0, y: 0.0 }, total_weight = 0.0
  for other, point in points {
    if other == place { continue }
    wanted = F64(hops[other])
    weight = 1.0 / (wanted * wanted * wanted)
    distance = max(point.distance(points[place]), 0.001)
    sum = sum.plus(point.toward(points[place], wanted / distance).times(weight))
    total_weight += weight
  }

  if total_weight > 0.0 { sum.times(1.0 / total_weight) } else { sum }
}

// Turns the town whichever way lets it be drawn largest, and puts it in the middle of the map.
fn fitted_to_map(points: [Point]) -> List<Point> {
  turns = List.filled_by(18, step => points.map(it => it.turned(F64(step * 10))))
  best =
    turns.max_by(turn => (largest_scale(turn) * 100.0).to_int_clamped()) else panic("there are 18")
  (low, high) = bounds(best)
  scale = min(longest_step, largest_scale(best))
  best.map(point => point.minus(low.toward(high, 0.5)).times(scale).plus(Spot {}.point()))
}

fn largest_scale(points: [Point]) -> F64 {
  (low, high) = bounds(points)
  min(F64(map_width) / (high.x - low.x + margins), F64(map_height) / (high.y - low.y + margins))
}

fn bounds(points: [Point]) -> (Point, Point) {
  (xs, ys) = (points.map(it => it.x), points.map(it => it.y))
  low = Point { x: xs.min() else 0.0, y: ys.min() else 0.0 }
  (low, Point { x: xs.max() else 0.0, y: ys.max() else 0.0 })
}

// This gives over 1,000 spots to try. A neighborhood is too near at most four, so one is always
// free.
const grid_step = 20

// For a map that was arranged by hand: finds a free spot near a place's neighbors, and moves
// nothing else.
pub fn fit_in(edit town: Town, place: Place) {
  claim only_spots_differ(old town, town)

  points = town.neighborhoods.map(it => it.spot.point())
  (neighbors, others) = (town.neighbors(place), town.places().filter(it => it != place))
  var lowest_cost = F64.infinity()
  for x in 80..=map_width - 80 by grid_step {
    for y in 80..=map_height - 80 by grid_step {
      here = Spot { x, y }.point()
      room = others.map(it => here.distance(points[it])).min() else F64.infinity()
      if room < F64(grid_step) { continue }
      reach = neighbors.map(it => here.distance(points[it])).max() else 0.0
      cost = reach - 2.0 * min(room, 120.0)
      if cost < lowest_cost {
        lowest_cost = cost
        town.neighborhoods[place].spot = Spot { x, y }
      }
    }
  }
}
