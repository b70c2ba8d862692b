// Turns a town into shapes to draw. Each neighborhood gets the land that's nearest to it. Two that
// don't share a border are parted by water, and two that do but lie apart are joined by a bridge,
// so the picture agrees with the borders wherever the neighborhoods are put.
import ../../share/geometry { Point, map_height, map_width }
import ../../share/town { Place, Town }

pub data Shapes {
  spacing: F64,  // The usual distance from one neighborhood to the next.
  middles: List<Point>,
  outlines: List<List<Point>> = [],
  bridges: List<(Place, Place)> = [],
}

// These are fractions of the spacing.
const coast_distance = 0.8
const half_channel = 0.07
const shortest_visible_border = 0.1

pub fn Shapes.new(town: Town) -> Shapes {
  middles = town.neighborhoods.map(it => it.spot.point())
  var shapes = Shapes { spacing: usual_spacing(middles), middles }
  shapes.outlines = town.places().map(place => shapes.outline(town, place))
  for a in town.places() {
    for b in town.neighbors(a) {
      if a < b and not (shapes.meets(a, b) and shapes.meets(b, a)) { shapes.bridges.push((a, b)) }
    }
  }

  shapes
}

fn usual_spacing(middles: [Point]) -> F64 {
  gaps =
    middles.filter_map(here => middles.map(it => it.distance(here)).filter(it => it > 0.0).min())
  if gaps.is_empty() { 240.0 } else { gaps.sorted()[gaps.size / 2].clamp(20.0, 240.0) }
}

fn Shapes.outline(self, town: Town, place: Place) -> List<Point> {
  here = @middles[place]
  var corners = coast(here, @spacing * coast_distance)
  for other, there in @middles {
    distance = here.distance(there)
    if distance == 0.0 or distance > @spacing * 2.0 { continue }
    channel = if town.touches(place, other) { 0.0 } else { @spacing * half_channel }
    direction = there.minus(here).times(1.0 / distance)
    corners = cut(corners, direction, here.dot(direction) + max(distance / 2.0 - channel, 0.0))
  }

  corners
}

// A ring that's a little uneven, so that it looks like land.
fn coast(middle: Point, radius: F64) -> List<Point> {
  List.filled_by(14, corner => {
    angle = (F64(corner) * 360.0 / 14.0).to_radians()
    reach = radius * (1.0 + 0.06 * (middle.x + middle.y + F64(corner * corner)).sin())
    Point {
      x: (middle.x + reach * angle.cos()).clamp(4.0, F64(map_width - 4)),
      y: (middle.y + reach * angle.sin()).clamp(4.0, F64(map_height - 4)),
    }
  })
}

// The part of a polygon that lies no further than `limit` in this direction.
fn cut(corners: [Point], direction: Point, limit: F64) -> List<Point> {
  var kept = List<Point>()
  for i, corner in corners {
    next = corners[(i + 1) % corners.size]
    (over, next_over) = (corner.dot(direction) - limit, next.dot(direction) - limit)
    if over <= 0.0 { kept.push(corner) }
    if (over <= 0.0) != (next_over <= 0.0) {
      kept.push(corner.toward(next, over / (over - next_over)))
    }
  }

  kept
}

// Whether a's land runs along the line that's halfway to b.
fn Shapes.meets(self, a: Place, b: Place) -> Bool {
  halfway =
    @outlines[a].filter(it => it.distance(@middles[a]).is_near(it.distance(@middles[b]), 0.01))
  halfway.any(one => halfway.any(other => one.distance(other) > @spacing * shortest_visible_border))
}
