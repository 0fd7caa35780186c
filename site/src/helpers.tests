import ./layouts { Layout }
import ./point { Point }
import ./pond { Pond }
import ./world { World, tick_seconds }

pub fn run(edit world: World, seconds: F64) {
  for _ in 0..(seconds / tick_seconds).round().to_int_clamped() { world.tick() }
}

pub fn world_after(seconds: F64, layout: Layout, seed: Int = 1) -> World {
  var world = World(layout, Pond {}, seed)
  run(edit world, seconds)
  world
}

// The ants in a column that's 40 wide.
pub fn column_at(x: F64, world: World) -> List<Point> {
  world.colony.places.filter(place => (place.x - x).abs() < 20.0)
}

pub fn mean_y(places: [Point]) -> F64 { places.sum(place => place.y) / F64(places.size) }
