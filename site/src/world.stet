// Everything that moves, and the tick that moves it.
import math { tau }
import random { Rng }

import ./ant { Ant }
import ./best { Best }
import ./colony { Colony, ant_count }
import ./crawling
import ./gripping
import ./layouts { Layout }
import ./load
import ./motion
import ./pebble { Kind }
import ./pinch { Pinch }
import ./pinching
import ./point { Point }
import ./pond { Pond }
import ./ripples { Ripples }
import ./setting_down
import ./stirring
import ./survey { Survey }
import ./tapping { Tap }

pub const tick_seconds = 1.0 / 60.0

pub type World {
  pub readonly colony: Colony,
  pub readonly ants: List<Ant>,
  pub readonly pinches: List<Pinch> = [],
  pub readonly taps: List<Tap> = [],
  pub readonly ripples: Ripples = Ripples(),
  pub readonly best: Best = Best(),
  wanted_pond: Pond,
  rng: Rng,
}
  // There's one of these for each ant in the colony, so none goes undrawn or uncounted.
  claim @ants.size == ant_count

pub fn World.new(layout: Layout, pond: Pond, seed: Int) -> World {
  var rng = random.new(seed)
  ants = List.filled_by(ant_count, _ => Ant {
    radius: 4.6 + 1.8 * rng.float(),
    facing: tau * rng.float(),
    stride: 100.0 * rng.float(),
  })

  var colony = Colony(pond, layout.places(pond))
  var survey = Survey(ants, colony)
  for _ in 0..3 {
    for ant in 0..ant_count { gripping.grip_nearest(ant, ants, edit colony, edit survey) }
  }

  World { colony, ants, wanted_pond: pond, rng }
}

// Returns every pebble to its button. The best is kept, so that two tries can be compared, and the
// ants go on holding tight if they were.
pub fn World.start_over(edit self, layout: Layout, seed: Int) {
  claim @colony.pebbles.is_empty() and @best.weight == old @best.weight
  claim @colony.is_holding_tight == old @colony.is_holding_tight

  @best.interrupt()
  was_holding_tight = @colony.is_holding_tight
  self = World { ..World(layout, @wanted_pond, seed), best: @best }
  @hold_tight(was_holding_tight)
}

pub fn World.hold_tight(edit self, is_on: Bool) {
  // Nothing else changes: no ant, pebble or grip, and not the best.
  claim @colony.is_holding_tight == is_on
  claim identical(self, World { ..old self, colony: @colony })
  claim @colony.pond == old @colony.pond and identical(@colony.places, old @colony.places)
  claim identical(@colony.grips, old @colony.grips)
  claim identical(@colony.pebbles, old @colony.pebbles)

  @colony.hold_tight(is_on)
}

pub fn World.clear_best(edit self) {
  claim @best.weight == 0 and identical(self, World { ..old self, best: @best })

  @best = Best()
}

pub fn World.load(self) -> Int { load.of(@colony, @ants, @pinches) }

// The twigs and the edges take a while to get there, so the ants have time to follow. The top goes
// at once, as far as it can without disturbing any, so call this again as they come down.
pub fn World.reshape(edit self, pond: Pond) {
  claim identical(@colony.places, old @colony.places)
  claim identical(@colony.grips, old @colony.grips)
  claim identical(@colony.pebbles, old @colony.pebbles)
  claim @colony.pond.top <= pond.top
  claim @best.weight == old @best.weight

  @wanted_pond = pond
  @colony.move_top(pinching.top_clear_of(@pinches, @colony.pond.top, pond.top))
}

pub fn World.set_down(edit self, kind: Kind) { setting_down.set_down(kind, edit @colony, @ants) }

pub fn World.pinch(edit self, id: Int, place: Point) {
  pinching.start(id, place, edit @pinches, edit @ants, @colony)
}

pub fn World.aim(edit self, id: Int, place: Point) {
  for edit fingers in @pinches {
    if fingers.id == id { fingers.aim = place }
  }
}

pub fn World.release(edit self, id: Int) { pinching.end(id, edit @pinches, edit @ants) }

pub fn World.tap(edit self, place: Point) {
  @taps.push(Tap { place })
  tapping.knock(place, edit @ants, edit @colony, edit @ripples)
}

pub fn World.tick(edit self) {
  // No tick goes by without overloaded holds being released, before they can pull on anything.
  claim gripping.release called
  claim before motion.advance(_, _, _, _, _, _) { gripping.release called }
  claim before motion.advance(_, _, _, _, _, _) { crawling.steer called }

  // However the window changes, the ants are left about six body lengths of each twig to hold.
  claim @colony.pond.gap / 2.0 + 100.0 <= @colony.pond.half_width

  // A best is never lost in play, and isn't earned while anything is pinched.
  claim @best.weight >= old @best.weight
  claim if (any fingers in @pinches { not fingers.is_empty() }) { @best.weight == old @best.weight }

  // Only `reshape` lowers the top, so it never comes down on an ant.
  claim @colony.pond.top == old @colony.pond.top

  // The ants never change their ways by themselves.
  claim @colony.is_holding_tight == old @colony.is_holding_tight

  // Each step's comment says why it comes where it does. The steps also share one random number
  // generator, so any other order of those that use it would alter the recorded runs.
  @move_fingers()
  var survey = @change_grips()
  @steer_crawlers(edit survey)
  @move_bodies(survey)
  @free_idle_ants(survey)
  @keep_score()
  @pass_time()
}

// This is first, since an ant that's picked up is linked from then on, and the survey has to know.
fn World.move_fingers(edit self) {
  pinching.follow_aims(edit @pinches, edit @ants, @colony, tick_seconds)
}

// This comes before the move, so that no overloaded hold pulls on anything. The survey is taken
// after the release, so that it sees the legs that were freed. The stir is spread before they
// relink, since it sets how they reach and heave.
fn World.change_grips(edit self) -> Survey {
  gripping.release(@ants, edit @colony, edit @rng, tick_seconds)
  var survey = Survey(@ants, @colony)
  are_twigs_parting = @wanted_pond.gap > @colony.pond.gap
  stirring.spread(edit @ants, @colony.places, @pinches, are_twigs_parting, survey)
  gripping.relink(@ants, edit @colony, edit survey, edit @rng, tick_seconds)
  survey
}

// This sets the crawlers' velocities for the move. Hooking on is second, so that it catches the
// ants that have just linked up.
fn World.steer_crawlers(edit self, edit survey: Survey) {
  crawling.steer(edit @ants, @colony, survey, edit @rng, tick_seconds)
  crawling.hook_on(edit @ants, edit @colony, edit survey)
}

// The twigs, the ants and the pebbles move together, so that a grip isn't broken by moving just one
// of its ends. A pebble can sink as they do, and its pinch goes with it.
fn World.move_bodies(edit self, survey: Survey) {
  pond = @colony.pond.moved_toward(@wanted_pond, tick_seconds)
  widening = (pond.gap - @colony.pond.gap) / tick_seconds
  (places, pebbles) = motion.advance(edit @ants, @colony, survey, @pinches, widening, tick_seconds)
  @colony.move(pond, places, moved: pebbles)
  @pinches.retain(fingers => not fingers.has_lost_pebble(@colony.pebbles))
}

// This doesn't tell the survey which ants have left, so it has to be the last step that uses it.
fn World.free_idle_ants(edit self, survey: Survey) {
  crawling.free_idle_ants(edit @ants, edit @colony, survey, edit @rng, tick_seconds)
}

// This comes after every change of place or grip, so that it notes the load that the page shows.
fn World.keep_score(edit self) {
  are_twigs_still = @colony.pond.gap == @wanted_pond.gap
  is_fair_try = are_twigs_still and @pinches.all(fingers => fingers.is_empty())
  if is_fair_try { @best.note(@load()) } else { @best.interrupt() }
}

// This is last, so that the ants' clocks and all that's only for show follow what has happened.
fn World.pass_time(edit self) {
  for edit ant in @ants { ant.pass_time(tick_seconds) }
  @ripples.push_by(@colony, @ants)
  @ripples.advance(tick_seconds)
  tapping.fade(edit @taps, tick_seconds)
}
