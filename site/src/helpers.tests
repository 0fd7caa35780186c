// What several files of tests share. The page's tests have their own, in page_tests/.
import ./ant { Ant }
import ./colony { ant_count }
import ./experiments { run }
import ./layouts { Layout }
import ./pebble { Kind }
import ./pond { Pond }
import ./world { World }

pub fn plain_ants() -> List<Ant> { List.filled(ant_count, Ant { radius: 5.0 }) }

pub fn world_after(seconds: F64, layout: Layout, seed: Int = 1) -> World {
  var world = World(layout, Pond {}, seed)
  run(edit world, seconds)
  world
}

// A strand that was left for five seconds, and then had a pebble set down on it.
pub fn strand_with(kind: Kind, seconds_later: F64 = 0.0) -> World {
  var world = world_after(5.0, :strand)
  world.set_down(kind)
  run(edit world, seconds_later)
  world
}
