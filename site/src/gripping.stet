// How ants take hold and let go. A grip is a spring, so the clump bounces. But each one is soon
// traded for a new one that has no memory of the old shape, so the clump also flows.
import random { Rng }

import ./colony { AntId, Colony, Grip, Hold }
import ./survey { Survey }

// Forces are per ant, so they're in the same units as gravity.
const stiffness = 4000.0
const hauling = 2500.0
const snug_length = 11.0
pub const overload = 50_000.0

// These are how many times a second each thing happens.
const shifts = 0.7
const reaches = 14.0

// How hard a grip pulls at a given length. A leg resists any change from the length at which it
// took hold, and it also hauls gently on anything that isn't close.
pub fn tension(grip: Grip, length: F64) -> F64 {
  slack = if grip.hold is :twig(_) { 15.0 } else { snug_length }
  stiffness * (length - grip.first_length) + hauling * max(length - slack, 0.0)
}

pub fn load(grip: Grip, colony: Colony) -> F64 {
  length = colony.places[grip.ant].distance_to(grip.hold.place(colony.places, colony.pond))
  tension(grip, length)
}

pub fn release(edit colony: Colony, edit rng: Rng, seconds: F64) {
  released =
    colony.grips.filter(grip => load(grip, colony) > overload or rng.chance(shifts * seconds))
  colony.let_go(grip => released.has(grip))
}

pub fn relink(edit colony: Colony, edit survey: Survey, edit rng: Rng, seconds: F64) {
  for ant in 0..colony.places.size {
    if survey.around[ant].has_spare_leg() and rng.chance(reaches * seconds) {
      grip_nearest(ant, edit colony, edit survey)
    }
  }
}

pub fn grip_nearest(ant: AntId, edit colony: Colony, edit survey: Survey) {
  hold = nearest_hold(ant, colony, survey) else return
  first_length = colony.places[ant].distance_to(hold.place(colony.places, colony.pond))
  grip = Grip { ant, hold, first_length }
  if colony.take_hold(grip) { survey.note(grip) }
}

fn nearest_hold(ant: AntId, colony: Colony, survey: Survey) -> Hold? {
  place = colony.places[ant]
  holds = survey.around[ant].holds
  spot = colony.pond.nearest_spot(place)
  if holds.count(hold => hold is :twig(_)) < 2
      and place.is_within(20.0, colony.pond.place_of(spot)) {
    return :twig(spot)
  }

  var nearest: Hold? = none, distance = 22.0
  for other in survey.around[ant].near {
    if survey.around[other].has_spare_leg()
        and place.is_within(distance, colony.places[other])
        and not holds.has(:ant(other)) {
      nearest = :ant(other)
      distance = place.distance_to(colony.places[other])
    }
  }

  nearest
}
