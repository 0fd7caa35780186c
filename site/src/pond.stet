// The place where the ants live: two twigs above a puddle. An ant is about 17 units long. The
// middle of the gap is at x = 0, and y counts down from the top of a wide picture. A tall one has
// more sky, where y is negative.
import ./point { Point }

// Lengths are shown in millimeters, at the size of real fire ants.
pub const units_per_mm = 4.0

pub const height = 670.0
pub const water_level = 600.0
pub const twig_radius = 10.0

// A pond's top is here in a wide window. No window is tall enough to reach the highest.
pub const lowest_top = 10.0
pub const highest_top = -1e9

// Ants repel water, so no weight or push takes one below this.
pub const deepest = water_level + 2.0

pub const tip_level = 235.0

// A twig drops by this much for each unit that it runs back from its tip.
const twig_slope = 0.1

// This much of each twig is always inside the pond.
pub const shortest_twig = 100.0

const gap_speed = 70.0
const edge_speed = 250.0

pub type HalfWidth = F64 where 290.0 <= it <= 1000.0
pub type Top = F64 where highest_top <= it <= lowest_top
pub type Gap = F64 where 0.0 <= it <= 1800.0

pub table Side | direction: F64 {
  left         | -1.0
  right        | 1.0
}

// A place on a twig's center line. It's measured from the tip, so it moves with the twig.
pub data Spot { side: Side, from_tip: F64 } where from_tip >= 0.0

// The pond is as wide and as tall as the window, and the gap is between the twigs' tips.
pub data Pond { half_width: HalfWidth = 600.0, top: Top = lowest_top, gap: Gap = 400.0 }

// The edges are quicker than the twigs, so they wait for them, or they'd sweep the ants off. The
// top is left to `Colony.move_top`.
pub fn Pond.moved_toward(self, goal: Pond, seconds: F64) -> Pond {
  gap = approach(@gap, goal.gap, gap_speed * seconds)
  half_width = approach(@half_width, goal.half_width, edge_speed * seconds)
  Pond { ..self, half_width: max(half_width, gap / 2.0 + shortest_twig), gap }
}

fn approach(value: F64, goal: F64, step: F64) -> F64 { goal.clamp(value - step, value + step) }

pub fn Pond.place_of(self, spot: Spot) -> Point {
  Point {
    x: spot.side.direction * (@gap / 2.0 + spot.from_tip),
    y: tip_level + twig_slope * spot.from_tip,
  }
}

pub fn Pond.nearest_spot(self, place: Point) -> Spot {
  side = if place.x < 0.0 { Side.left } else { Side.right }
  along = place.x.abs() - @gap / 2.0 + twig_slope * (place.y - tip_level)
  Spot { side, from_tip: max(along / (1.0 + twig_slope * twig_slope), 0.0) }
}

pub fn Pond.nearest_twig_place(self, place: Point) -> Point { @place_of(@nearest_spot(place)) }

pub fn is_wet(place: Point) -> Bool { place.y > water_level - 14.0 }

// Whether an ant here is inside the pond, and afloat if it's in the water.
pub fn Pond.is_safe(self, place: Point) -> Bool {
  -@half_width <= place.x <= @half_width and @top <= place.y <= deepest
}

pub fn Pond.nearest_safe_place(self, place: Point) -> Point {
  claim @is_safe(result)
  claim if @is_safe(place) { result == place }

  Point {
    x: held_between(place.x, -@half_width, @half_width),
    y: held_between(place.y, @top, deepest),
  }
}

// Whether the whole of a circle is inside the pond, which for a pebble includes the water.
pub fn Pond.has_room_for(self, radius: F64, place: Point) -> Bool {
  radius - @half_width <= place.x <= @half_width - radius
    and @top + radius <= place.y <= height - radius
}

pub fn Pond.nearest_room_for(self, radius: F64, place: Point) -> Point {
  Point {
    x: held_between(place.x, radius - @half_width, @half_width - radius),
    y: held_between(place.y, @top + radius, height - radius),
  }
}

// Unlike `clamp`, this gives a number even for a NaN.
fn held_between(value: F64, low: F64, high: F64) -> F64 {
  if value > high { high } else if value >= low { value } else { low }
}

test "the nearest spot on a twig is its tip, or else straight across" {
  pond = Pond { gap: 400.0 }
  expect pond.nearest_twig_place(Point { x: -50.0, y: 300.0 }) == Point { x: -200.0, y: 235.0 }

  // This is 20 above and 2 to the right of (300, 245), which is at right angles to the twig.
  across = pond.nearest_twig_place(Point { x: 302.0, y: 225.0 })
  expect across.is_within(0.001, Point { x: 300.0, y: 245.0 })
}
