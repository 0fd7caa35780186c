// The shapes that the ants can start in.
import ./colony { ant_count }
import ./point { Point }
import ./pond { Pond, Spot, twig_radius }

pub table Layout | label: Str | description: Str {
  strand         | "Strand"   | "Start over with a thin strand between the twigs"
  clump          | "Clump"    | "Start over with every ant on one twig"
  ball           | "Drop"     | "Start over by dropping a ball of ants"
}

const spacing = 11.0

// The ball is about 230 across, and its ants would catch at the twigs of a narrower gap.
const gap_for_ball = 280.0

// Fills a shape with ants, by taking the points of a honeycomb that are nearest to its core.
pub fn Layout.places(self, pond: Pond) -> List<Point> {
  var ranked = honeycomb(pond).map(point => (@from_core(point, pond), point))
  ranked.sort_with((one, other) => one.0 < other.0)
  ranked[..ant_count].map(((_, point)) => point)
}

fn honeycomb(pond: Pond) -> List<Point> {
  var points = List<Point>()
  for row in 2..60 {
    for column in -55..=55 {
      point = Point { x: F64(column) + F64(row % 2) / 2.0, y: 0.866 * F64(row) } * spacing
      is_in_twig = point.is_within(twig_radius + 4.0, pond.nearest_twig_place(point))
      if pond.is_safe(point) and not is_in_twig { points.push(point) }
    }
  }

  points
}

fn Layout.from_core(self, point: Point, pond: Pond) -> F64 {
  heap = pond.place_of(Spot { side: :left, from_tip: 55.0 })
  match self {
    :strand => {
      from_heap = Point { x: 0.7 * (point.x.abs() + heap.x), y: point.y - heap.y + 8.0 }.length()
      min(from_heap, 4.3 * from_sagging_line(point, pond))
    }
    :clump => point.distance_to(heap + Point { y: 40.0 })
    // If it wouldn't fall between the twigs, it's dropped from just under them.
    :ball => point.distance_to(Point { y: if pond.gap < gap_for_ball { 385.0 } else { 150.0 } })
  }
}

// About how far a point is from a curve that hangs between the twigs.
fn from_sagging_line(point: Point, pond: Pond) -> F64 {
  end = pond.place_of(Spot { side: :right, from_tip: 20.0 })
  across = point.x.abs() / end.x
  if across > 1.0 {
    return Point { x: point.x.abs(), y: point.y }.distance_to(end)
  }

  (point.y - end.y - 0.22 * pond.gap * (1.0 - across * across)).abs()
}

test "every layout has a place of its own for each ant, in the smallest pond and the largest" {
  pond = Pond { half_width: each(290.0, 1000.0), gap: each(120.0, 720.0) }
  places = each(Layout.all).places(pond)
  expect places.size == 400 and places.all(place => pond.is_safe(place))
  expect places.all(place => places.count(other => place.is_within(10.0, other)) == 1)
}

test "a taller pond has the same starts" {
  layout = each(Layout.all)
  expect layout.places(Pond { top: -430.0 }) == layout.places(Pond {})
}
