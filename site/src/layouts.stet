// The shapes that the ants can start in.
import ./colony { ant_count }
import ./point { Point }
import ./pond { Pond, Spot, twig_radius }

pub type Layout = strand | bridge | ball

const spacing = 11.0

// Fills a shape with ants, by ranking the points of a honeycomb and taking the best of them.
pub fn Layout.places(self, pond: Pond) -> List<Point> {
  claim result.size <= ant_count

  var points = honeycomb(pond)
  points.sort_with((one, other) => @rank(one, pond) < @rank(other, pond))
  points.truncate(ant_count)
  points
}

fn honeycomb(pond: Pond) -> List<Point> {
  var points = List<Point>()
  for row in 2..60 {
    for column in -50..50 {
      point = Point {
        x: spacing * (F64(column) + F64(row % 2) / 2.0),
        y: 0.866 * spacing * F64(row),
      }

      if pond.is_safe(point)
          and not point.is_within(twig_radius + 4.0, pond.nearest_twig_place(point)) {
        points.push(point)
      }
    }
  }

  points
}

fn Layout.rank(self, point: Point, pond: Pond) -> F64 {
  match self {
    :strand => {
      heap = pond.place_of(Spot { side: :right, from_tip: 55.0 }) - Point { y: 8.0 }
      from_heap = Point { x: 0.7 * (point.x.abs() - heap.x), y: point.y - heap.y }.length()
      min(from_heap, 4.6 * from_curve(point, pond, 0.22 * pond.gap))
    }
    :bridge => from_curve(point, pond, 20.0)
    :ball => point.distance_to(Point { y: 150.0 })
  }
}

// About how far a point is from a curve that sags between the twigs.
fn from_curve(point: Point, pond: Pond, sag: F64) -> F64 {
  end = pond.place_of(Spot { side: :right, from_tip: 20.0 })
  across = point.x.abs() / end.x
  if across > 1.0 {
    return Point { x: point.x.abs(), y: point.y }.distance_to(end)
  }

  (point.y - end.y - sag * (1.0 - across * across)).abs()
}
