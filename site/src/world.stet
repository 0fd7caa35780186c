// Everything that moves, and the tick that moves it.
import math { tau }
import random { Rng }

import ./ant { Ant }
import ./best { Best }
import ./colony { Colony, ant_count }
import ./crawling
import ./gripping
import ./layouts { Layout }
import ./load
import ./motion
import ./pebble { Kind }
import ./pinch { Pinch }
import ./pinching
import ./point { Point }
import ./pond { Pond }
import ./ripples { Ripples }
import ./setting_down
import ./stirring
import ./survey { Survey }
import ./tapping { Tap }

pub const tick_seconds = 1.0 / 60.0

pub type World {
  pub readonly colony: Colony,
  pub readonly ants: List<Ant>,
  pub readonly pinches: List<Pinch> = [],
  pub readonly taps: List<Tap> = [],
  pub readonly ripples: Ripples = Ripples(),
  pub readonly best: Best = Best(),
  wanted_pond: Pond,
  rng: Rng,
}
  // There's one of these for each ant in the colony, so none goes undrawn or uncounted.
  claim @ants.size == ant_count

pub fn World.new(layout: Layout, pond: Pond, seed: Int) -> World {
  var rng = random.new(seed)
  ants = List.filled_by(ant_count, _ => Ant {
    radius: 4.6 + 1.8 * rng.float(),
    facing: tau * rng.float(),
    stride: 100.0 * rng.float(),
  })

  var colony = Colony(pond, layout.places(pond))
  var survey = Survey(ants, colony)
  for _ in 0..3 {
    for ant in 0..ant_count { gripping.grip_nearest(ant, ants, edit colony, edit survey) }
  }

  World { colony, ants, wanted_pond: pond, rng }
}

// Returns every pebble to its button. The best is kept, so that two tries can be compared, and the
// ants go on holding tight if they were.
pub fn World.start_over(edit self, layout: Layout, seed: Int) {
  claim @colony.pebbles.is_empty() and @best.weight == old @best.weight
  claim @colony.is_holding_tight == old @colony.is_holding_tight

  @best.interrupt()
  was_holding_tight = @colony.is_holding_tight
  self = World { ..World(layout, @wanted_pond, seed), best: @best }
  @hold_tight(was_holding_tight)
}

pub fn World.hold_tight(edit self, is_on: Bool) {
  // Nothing else changes: no ant, pebble or grip, and not the best.
  claim @colony.is_holding_tight == is_on
  claim identical(self, World { ..old self, colony: @colony })
  claim @colony.pond == old @colony.pond and identical(@colony.places, old @colony.places)
  claim identical(@colony.grips, old @colony.grips)
  claim identical(@colony.pebbles, old @colony.pebbles)

  @colony.hold_tight(is_on)
}

pub fn World.clear_best(edit self) {
  claim @best.weight == 0 and identical(self, World { ..old self, best: @best })

  @best = Best()
}

pub fn World.load(self) -> Int { load.of(@colony, @ants, @pinches) }

pub fn World.tick(edit self) {
  // No tick goes by without overloaded holds being released, before they can pull on anything.
  claim gripping.release called
  claim before motion.advance(_, _, _, _, _, _) { gripping.release called }
  claim before motion.advance(_, _, _, _, _, _) { crawling.steer called }

  // However the window changes, the ants are left about six body lengths of each twig to hold.
  claim @colony.pond.gap / 2.0 + 100.0 <= @colony.pond.half_width

  // A best is never lost in play, and isn't earned while anything is pinched.
  claim @best.weight >= old @best.weight
  claim if (any fingers in @pinches { not fingers.is_empty() }) { @best.weight == old @best.weight }

  // Only `reshape` lowers the top, so it never comes down on an ant.
  claim @colony.pond.top == old @colony.pond.top

  // The ants never change their ways by themselves.
  claim @colony.is_holding_tight == old @colony.is_holding_tight

  pinching.follow_aims(edit @pinches, edit @ants, @colony, tick_seconds)
  gripping.release(@ants, edit @colony, edit @rng, tick_seconds)
  var survey = Survey(@ants, @colony)
  stirring.spread(edit @ants, @colony.places, @pinches, @wanted_pond.gap > @colony.pond.gap, survey)
  gripping.relink(@ants, edit @colony, edit survey, edit @rng, tick_seconds)
  crawling.steer(edit @ants, @colony, survey, edit @rng, tick_seconds)
  crawling.hook_on(edit @ants, edit @colony, edit survey)
  pond = @colony.pond.moved_toward(@wanted_pond, tick_seconds)
  widening = (pond.gap - @colony.pond.gap) / tick_seconds
  (places, pebbles) = motion.advance(edit @ants, @colony, survey, @pinches, widening, tick_seconds)
  @colony.move(pond, places, moved: pebbles)
  @pinches.retain(fingers => not fingers.has_lost_pebble(@colony.pebbles))
  crawling.free_idle_ants(edit @ants, edit @colony, survey, edit @rng, tick_seconds)
  for edit ant in @ants { ant.pass_time(tick_seconds) }
  is_fair_try = @pinches.all(fingers => fingers.is_empty()) and pond.gap == @wanted_pond.gap
  if is_fair_try { @best.note(@load()) } else { @best.interrupt() }
  @ripples.push_by(@colony, @ants)
  @ripples.advance(tick_seconds)
  tapping.fade(edit @taps, tick_seconds)
}

// The twigs and the edges take a while to get there, so the ants have time to follow. The top goes
// at once, as far as it can without disturbing any, so call this again as they come down.
pub fn World.reshape(edit self, pond: Pond) {
  claim identical(@colony.places, old @colony.places)
  claim identical(@colony.grips, old @colony.grips)
  claim identical(@colony.pebbles, old @colony.pebbles)
  claim @colony.pond.top <= pond.top
  claim @best.weight == old @best.weight

  @wanted_pond = pond
  @colony.move_top(pinching.top_clear_of(@pinches, @colony.pond.top, pond.top))
}

pub fn World.set_down(edit self, kind: Kind) { setting_down.set_down(kind, edit @colony, @ants) }

pub fn World.pinch(edit self, id: Int, place: Point) {
  pinching.start(id, place, edit @pinches, edit @ants, @colony)
}

pub fn World.aim(edit self, id: Int, place: Point) {
  for edit fingers in @pinches {
    if fingers.id == id { fingers.aim = place }
  }
}

pub fn World.release(edit self, id: Int) { pinching.end(id, edit @pinches, edit @ants) }

pub fn World.tap(edit self, place: Point) {
  @taps.push(Tap { place })
  tapping.knock(place, edit @ants, edit @colony, edit @ripples)
}
