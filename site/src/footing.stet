// What a free ant is standing on: other ants, a pebble, a twig or the water.
import ./ant { Ant }
import ./colony { AntId, Colony }
import ./pebble { Pebble }
import ./point { Point }
import ./pond { Pond, twig_radius, water_level }
import ./survey { Survey }

// An ant walks up to this far out from the middle of another, and falls if it's a step beyond that.
const back_radius = 10.0
const longest_step = 15.0

pub data Footing {
  velocity: Point = Point {},
  // This is how far the ant is over the edge, which is negative until it gets there.
  overhang: F64,
  inward: Point,
}

pub fn find(ant: AntId, ants: [Ant], colony: Colony, survey: Survey) -> Footing? {
  claim if has_something_underfoot(ant, colony, survey) { result is not none }

  place = colony.places[ant]
  var best = footing_on(Point { y: water_level - 3.0 - place.y }, 1.0, Point {})
  twig = footing_on(colony.pond.nearest_twig_place(place) - place, twig_radius + 3.0, Point {})
  if twig.overhang < best.overhang { best = twig }
  for done, other in survey.around[ant].near {
    invariant if is_by_ground(place, colony.pond) { not (best.overhang > longest_step) }
    invariant every seen in survey.around[ant].near[..done] {
      if is_by_back(place, colony.places[seen]) { not (best.overhang > longest_step) }
    }

    back = footing_on(colony.places[other] - place, back_radius, ants[other].velocity)
    if back.overhang < best.overhang { best = back }
  }

  spec has_footing_already = not (best.overhang > longest_step)
  for done, pebble in colony.pebbles {
    invariant if has_footing_already { not (best.overhang > longest_step) }
    invariant every seen in colony.pebbles[..done] {
      if is_by_pebble(place, seen) { not (best.overhang > longest_step) }
    }

    stone = footing_on(pebble.place - place, pebble.radius() + 5.0, pebble.velocity)
    if not pebble.is_sinking() and stone.overhang < best.overhang { best = stone }
  }

  if best.overhang > longest_step { none } else { best }
}

// Whether an ant is on or just beside the water, a twig, a linked neighbor's back or a pebble that
// isn't sinking.
pub spec fn has_something_underfoot(ant: AntId, colony: Colony, survey: Survey) -> Bool {
  place = colony.places[ant]
  is_by_ground(place, colony.pond)
    or (any other in survey.around[ant].near { is_by_back(place, colony.places[other]) })
    or any pebble in colony.pebbles { is_by_pebble(place, pebble) }
}

spec fn is_by_ground(place: Point, pond: Pond) -> Bool {
  place.y >= water_level - 18.0 or (pond.nearest_twig_place(place) - place).length() <= 27.0
}

spec fn is_by_back(place: Point, back: Point) -> Bool { (back - place).length() <= 24.0 }

spec fn is_by_pebble(place: Point, pebble: Pebble) -> Bool {
  pebble.place.y <= water_level and (pebble.place - place).length() <= pebble.radius() + 14.0
}

fn footing_on(offset: Point, radius: F64, velocity: Point) -> Footing {
  Footing { velocity, overhang: offset.length() - radius, inward: offset.unit() }
}

// The velocity of an ant that tries to walk this way. At an edge, it follows the edge.
pub fn Footing.carry(self, walk: Point) -> Point {
  if @overhang <= 0.0 { return @velocity + walk }
  outward = max(-walk.dot(@inward), 0.0)
  @velocity + walk + @inward * (outward + 20.0 * @overhang)
}

test "an ant walks freely on a moving back, and only along an edge" {
  back = Footing { velocity: Point { y: 5.0 }, overhang: -3.0, inward: Point { y: 1.0 } }
  expect back.carry(Point { x: 30.0, y: -40.0 }) == Point { x: 30.0, y: -35.0 }
  edge = Footing { overhang: 0.5, inward: Point { y: 1.0 } }
  expect edge.carry(Point { x: 30.0, y: -40.0 }) == Point { x: 30.0, y: 10.0 }
}
