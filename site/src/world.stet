// Everything that moves, and the tick that moves it.
import math { tau }
import random { Rng }

import ./ant { Ant }
import ./colony { Colony, ant_count }
import ./crawling
import ./gripping
import ./layouts { Layout }
import ./motion
import ./pond { Pond }
import ./survey { Survey }

pub const tick_seconds = 1.0 / 60.0

pub type World { pub readonly colony: Colony, pub readonly ants: List<Ant>, rng: Rng }

pub fn World.new(layout: Layout, pond: Pond, seed: Int) -> World {
  var rng = random.new(seed)
  ants = List.filled_by(ant_count, _ => Ant {
    radius: 4.6 + 1.8 * rng.float(),
    facing: tau * rng.float(),
    stride: 100.0 * rng.float(),
  })

  var colony = Colony(pond, layout.places(pond))
  var survey = Survey(ants, colony)
  for _ in 0..3 {
    for ant in 0..ant_count { gripping.grip_nearest(ant, ants, edit colony, edit survey) }
  }

  World { colony, ants, rng }
}

pub fn World.tick(edit self) {
  gripping.release(@ants, edit @colony, edit @rng, tick_seconds)
  var survey = Survey(@ants, @colony)
  gripping.relink(@ants, edit @colony, edit survey, edit @rng, tick_seconds)
  crawling.steer(edit @ants, @colony, survey, edit @rng, tick_seconds)
  places = motion.advance(edit @ants, @colony, survey, tick_seconds)
  @colony.move(copy @colony.pond, places)
  crawling.free_idle_ants(edit @ants, edit @colony, survey, edit @rng, tick_seconds)
  for edit ant in @ants { ant.pass_time(tick_seconds) }
}
