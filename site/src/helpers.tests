import ./experiments { run }
import ./layouts { Layout }
import ./pond { Pond }
import ./world { World }

pub fn world_after(seconds: F64, layout: Layout, seed: Int = 1) -> World {
  var world = World(layout, Pond {}, seed)
  run(edit world, seconds)
  world
}
