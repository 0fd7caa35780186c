// Ways to handle and measure a world, for the tests and the trials. The page doesn't use this file.
import ./census { Census, Sight }
import ./point { Point }
import ./world { World, tick_seconds }

pub fn run(edit world: World, seconds: F64) {
  for _ in 0..(seconds / tick_seconds).round().to_int_clamped() { world.tick() }
}

pub fn sight(world: World) -> Sight { Census(world.colony, world.ants).sight }

// The ants in a column that's 40 wide.
pub fn column_at(x: F64, world: World) -> List<Point> {
  world.colony.places.filter(place => (place.x - x).abs() < 20.0)
}

pub fn mean_y(places: [Point]) -> F64 { places.sum(place => place.y) / F64(places.size) }

// Pinches with pointer 1, and moves it at a steady speed. It's still down afterward.
pub fn drag(edit world: World, from: Point, to: Point, seconds: F64) {
  world.pinch(1, from)
  ticks = (seconds / tick_seconds).round().to_int_clamped()
  for tick in 1..=ticks {
    world.aim(1, from + (to - from) * (F64(tick) / F64(ticks)))
    world.tick()
  }
}

// Whether a linked ant is inside a pebble, or any ant is packed in. Packed as closely as is
// comfortable, an ant has about 7 within 12 of it, itself included.
pub fn is_any_crushed(world: World) -> Bool {
  var linked = List<Point>()
  for ant, place in world.colony.places {
    if world.ants[ant].role == :linked { linked.push(place) }
  }

  world.colony.places.any(place => linked.count(other => place.is_within(12.0, other)) > 12)
    or world.colony.pebbles.any(pebble => linked.any(place => pebble.clearance(place) < -4.0))
}
