// What several files of tests share. The page's tests have their own, in page_tests/.
import ./ant { Ant }
import ./colony { ant_count }
import ./experiments { column_at, is_any_crushed, mean_y, run }
import ./layouts { Layout }
import ./pebble { Kind, find }
import ./point { Point }
import ./pond { Pond }
import ./world { World }

pub fn plain_ants() -> List<Ant> { List.filled(ant_count, Ant { radius: 5.0 }) }

pub fn world_after(seconds: F64, layout: Layout, seed: Int = 1) -> World {
  var world = World(layout, Pond {}, seed)
  run(edit world, seconds)
  world
}

// A strand that was left for five seconds, and then had a pebble set down on it.
pub fn strand_with(kind: Kind, seconds_later: F64 = 0.0) -> World {
  var world = world_after(5.0, :strand)
  world.set_down(kind)
  run(edit world, seconds_later)
  world
}

pub fn middle_of(world: World) -> Point { Point { y: mean_y(column_at(0.0, world)) } }

// This is over the ants that are between these distances from the middle.
pub fn mean_strain(world: World, nearest: F64, farthest: F64) -> F64 {
  var strains = List<F64>()
  for ant, place in world.colony.places {
    if nearest <= place.x.abs() < farthest { strains.push(world.ants[ant].strain) }
  }

  strains.sum() / F64(strains.size)
}

// The claims would let an ant jump anywhere in the pond, as a NaN in its forces would make it do.
pub fn tick_smoothly(edit world: World) {
  before = copy world.colony
  world.tick()
  for ant, place in world.colony.places { expect place.is_within(25.0, before.places[ant]) }
  for pebble in world.colony.pebbles {
    expect find(pebble.id, before.pebbles) is some(was) and pebble.place.is_within(50.0, was.place)
  }
}

// That none is under water needs no test, since it's a claim on Colony.
pub fn expect_unhurt(edit world: World) {
  for finger in world.pinches.map(fingers => fingers.id) { world.release(finger) }
  run(edit world, 2.0)
  for ant in world.ants {
    expect ant.velocity.length() < 1201.0 and ant.strain.is_finite()
  }

  expect not is_any_crushed(world)
}
