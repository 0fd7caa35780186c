// What a free ant is standing on: other ants, a twig or the water.
import ./ant { Ant }
import ./colony { AntId, Colony }
import ./point { Point }
import ./pond { twig_radius, water_level }
import ./survey { Survey }

// An ant walks up to this far out from the middle of another, and falls if it's a step beyond that.
const back_radius = 10.0
const longest_step = 15.0

pub data Footing {
  velocity: Point = Point {},
  // This is how far the ant is over the edge, which is negative until it gets there.
  overhang: F64,
  inward: Point,
}

pub fn find(ant: AntId, ants: [Ant], colony: Colony, survey: Survey) -> Footing? {
  place = colony.places[ant]
  var best = footing_on(Point { y: water_level - 3.0 - place.y }, 1.0, Point {})
  twig = footing_on(colony.pond.nearest_twig_place(place) - place, twig_radius + 3.0, Point {})
  if twig.overhang < best.overhang { best = twig }
  for other in survey.around[ant].near {
    back = footing_on(colony.places[other] - place, back_radius, ants[other].velocity)
    if back.overhang < best.overhang { best = back }
  }

  if best.overhang > longest_step { none } else { best }
}

fn footing_on(offset: Point, radius: F64, velocity: Point) -> Footing {
  Footing { velocity, overhang: offset.length() - radius, inward: offset.unit() }
}

// The velocity of an ant that tries to walk this way. At an edge, it follows the edge.
pub fn Footing.carry(self, walk: Point) -> Point {
  if @overhang <= 0.0 { return @velocity + walk }
  outward = max(-walk.dot(@inward), 0.0)
  @velocity + walk + @inward * (outward + 20.0 * @overhang)
}

test "an ant walks freely on a moving back, and only along an edge" {
  back = Footing { velocity: Point { y: 5.0 }, overhang: -3.0, inward: Point { y: 1.0 } }
  expect back.carry(Point { x: 30.0, y: -40.0 }) == Point { x: 30.0, y: -35.0 }
  edge = Footing { overhang: 0.5, inward: Point { y: 1.0 } }
  expect edge.carry(Point { x: 30.0, y: -40.0 }) == Point { x: 30.0, y: 10.0 }
}
