// Idle ants leave the material, crawl to where it's strained, and link up again there.
import random { Rng }

import ./ant { Ant }
import ./colony { AntId, Colony, ant_count }
import ./footing
import ./gripping { grip_nearest, heavy_load, load_on }
import ./point { Point }
import ./pond { Pond, is_wet, twig_radius }
import ./senses { faintest_strain, most_strained }
import ./survey { Surroundings, Survey }

const walking_speed = 62.0

// An ant that can be spared leaves this many times a second, and less often the more have left.
const leavings_per_second = 1.0
const most_free_ants = 70.0

// An ant inside the clump has about 18 others within reach, and one on its surface has fewer. One
// in a thin chain has fewer still.
const surface_crowd = 13
const thin_crowd = 11

// These are in seconds. After that long, an ant makes do with where it is.
const longest_search = 12.0
const longest_linking = 1.5

// An ant stays linked for this long at least, since it takes a moment to feel its load.
const shortest_stay = 1.5

const arrival_range = 12.0
const elbow_room = 8.5

// This is well within an ant's grasp, which leaves it some way to step in search of room.
const spare_leg_range = 18.0

pub fn free_idle_ants(
  edit ants: [Ant],
  edit colony: Colony,
  survey: Survey,
  edit rng: Rng,
  seconds: F64,
) {
  // While they're holding tight, none lets go, and only one that holds nothing is set free.
  claim if old colony.is_holding_tight { identical(colony, old colony) }
  claim if old colony.is_holding_tight { have_holders_stayed(old ants, ants, survey) }

  eagerness = 1.0 - F64(ants.count(ant => ant.role != :linked)) / most_free_ants
  for index, around in survey.around {
    ant = ants[index]
    if ant.role != :linked or ant.is_held or ant.seconds_in_role < shortest_stay { continue }
    is_restless =
      not colony.is_holding_tight and rng.chance(leavings_per_second * eagerness * seconds)
    if around.holds.is_empty() {
      ants[index].take_role(:free)
    } else if is_restless and can_be_spared(index, ants, colony, around) {
      colony.let_go(grip => grip.takes_leg_of(index))
      ants[index].take_role(:free)
    }
  }
}

spec fn have_holders_stayed(before: [Ant], after: [Ant], survey: Survey) -> Bool {
  every index in 0..min(before.size, survey.around.size) {
    survey.around[index].holds.is_empty() or after[index].role == before[index].role
  }
}

// An ant stays if it anchors others to a twig, is buried, floats the raft or is a weak link. Any
// other can go if it bears much less than the most strained ant that it senses.
fn can_be_spared(ant: AntId, ants: [Ant], colony: Colony, around: Surroundings) -> Bool {
  (place, strain) = (colony.places[ant], ants[ant].strain)
  if around.is_on_twig() { return around.near.size <= 2 }
  if not (4 <= around.near.size <= surface_crowd) or is_wet(place) { return false }
  if is_link_in_chain(place, colony, around) { return false }
  if strain > 0.1 and has_heavy_load(ant, colony) { return false }
  worst = most_strained(colony.places, ants.map(other => other.strain), place)
  strain < 0.4 * (worst.map(other => ants[other].strain) else faintest_strain)
}

// A link has few neighbors, and unlike the ant at a chain's end, it's in the midst of them.
fn is_link_in_chain(place: Point, colony: Colony, around: Surroundings) -> Bool {
  var total = Point {}
  for other in around.near { total += colony.places[other] }
  around.near.size < thin_crowd and place.is_within(10.0, total / F64(around.near.size))
}

fn has_heavy_load(ant: AntId, colony: Colony) -> Bool {
  colony.grips.any(grip => grip.takes_leg_of(ant) and load_on(grip, colony) > heavy_load)
}

// Sets the heading and the velocity of each ant that isn't linked, unless it's falling.
pub fn steer(edit ants: [Ant], colony: Colony, survey: Survey, edit rng: Rng, seconds: F64) {
  require ants.size == ant_count, survey.around.size == ant_count
  claim every index: AntId { is_heading_for_strain(index, old ants, ants[index], colony) }
  claim every index: AntId {
    has_found_footing(index, old ants, ants[index], colony, survey)
  }

  strains = ants.map(ant => ant.strain)
  for index in 0..ant_count {
    invariant every done in 0..index { is_heading_for_strain(done, old ants, ants[done], colony) }

    if ants[index].role == :linked { continue }
    found = footing.find(index, ants, colony, survey)
    edit ant = ants[index]
    ant.has_footing = found is not none
    ground = found else continue
    place = colony.places[index]
    if ant.role == :linking {
      seek_hold(edit ant, index, colony, survey, edit rng, seconds)
    } else if most_strained(colony.places, strains, place) is some(target) {
      head_for(edit ant, place, colony.places[target])
    } else {
      meander(edit ant, edit rng, seconds)
      wander(edit ant, index, colony, survey)
    }

    ant.velocity = ground.carry(Point.at_angle(ant.heading) * (walking_speed * ant.size()))
  }
}

// A free ant that has a footing faces the most strained ant that it can sense, if there is one.
spec fn is_heading_for_strain(index: AntId, before: [Ant], steered: Ant, colony: Colony) -> Bool {
  place = colony.places[index]
  if before[index].role == :free
      and steered.has_footing
      and most_strained(colony.places, before.map(ant => ant.strain), place) is some(target) {
    identical(steered.heading, (colony.places[target] - place).angle())
  } else {
    true
  }
}

// A free ant that has something underfoot has a footing, so the rule above applies to it.
spec fn has_found_footing(
  index: AntId,
  before: [Ant],
  steered: Ant,
  colony: Colony,
  survey: Survey,
) -> Bool {
  if before[index].role == :free and footing.has_something_underfoot(index, colony, survey) {
    steered.has_footing
  } else {
    true
  }
}

fn crowd_around(ant: AntId, colony: Colony, survey: Survey) -> List<Point> {
  survey.around[ant].near.map(other => colony.places[other])
}

fn meander(edit ant: Ant, edit rng: Rng, seconds: F64) {
  ant.heading += 1.2 * rng.normal() * seconds.sqrt()
}

fn head_for(edit ant: Ant, place: Point, target: Point) {
  ant.heading = (target - place).angle()
  if place.is_within(arrival_range, target) or ant.seconds_in_role > longest_search {
    ant.take_role(:linking)
  }
}

// With no strain to go to, a lone ant makes for the middle, where it's likeliest to find company.
// One on a heap roams downhill, and stops at the water's edge, which is how a raft spreads.
fn wander(edit ant: Ant, index: AntId, colony: Colony, survey: Survey) {
  (place, crowd) = (colony.places[index], crowd_around(index, colony, survey))
  if ant.seconds_in_role > longest_search {
    ant.take_role(:linking)
  } else if crowd.is_empty() {
    ant.turn_toward(Point { x: -place.x }, 0.05)
  } else if is_wet(place) and has_room(place, crowd) and colony.pebble_behind(place) is none {
    ant.take_role(:linked)
  } else {
    ant.turn_toward(Point { y: 1.0 }, 0.02)
  }
}

// A linking ant has to get to somewhere that it can take hold.
fn seek_hold(
  edit ant: Ant,
  index: AntId,
  colony: Colony,
  survey: Survey,
  edit rng: Rng,
  seconds: F64,
) {
  place = colony.places[index]
  if colony.pebble_behind(place) is some(pebble) {
    // There's no room inside a pebble, so it makes for the rim.
    ant.heading = (place - pebble.place).angle()
  } else if distant_spare_leg(index, colony, survey) is some(there) {
    // It meanders, or it would be stuck for good at a gap that's too wide to step over.
    meander(edit ant, edit rng, seconds)
    ant.turn_toward(there - place, 0.03)
  } else {
    link_up(edit ant, place, crowd_around(index, colony, survey), colony.pond)
  }
}

// It makes for the surface, and the upper one by choice, so that a sagging strand is built up.
fn link_up(edit ant: Ant, place: Point, crowd: [Point], pond: Pond) {
  is_over_twig = place.is_within(twig_radius + 3.0, pond.nearest_twig_place(place))
  if (has_room(place, crowd) and not is_over_twig) or ant.seconds_in_role > longest_linking {
    ant.take_role(:linked)
    return
  }

  var way_out = Point { y: -30.0 }
  for other in crowd { way_out += place - other }
  ant.heading = (way_out.unit() + Point.at_angle(ant.heading) * 3.0).angle()
}

fn has_room(place: Point, crowd: [Point]) -> Bool {
  not crowd.any(other => place.is_within(elbow_room, other))
}

// Ants that are holding tight free no leg for a newcomer, so it has to find one that's spare. This
// is the nearest, unless they aren't holding tight, or the ant has got there, or it has no others
// to walk over.
fn distant_spare_leg(ant: AntId, colony: Colony, survey: Survey) -> Point? {
  if not colony.is_holding_tight or survey.around[ant].near.is_empty() { return none }
  var offers = List<Point>()
  for other, around in survey.around {
    if around.has_spare_leg() and not around.holds.is_empty() { offers.push(colony.places[other]) }
  }

  place = colony.places[ant]
  nearest = try offers.min_by(there => place.distance_to(there).ordered_bits())
  if place.is_within(spare_leg_range, nearest) { none } else { nearest }
}

// Among ants that are holding tight, one that holds nothing takes a grip at once, or else goes on
// linking. If it waited, other newcomers would hook on to it, and they'd all drop off together.
pub fn hook_on(edit ants: [Ant], edit colony: Colony, edit survey: Survey) {
  claim colony.has_only_added_to(old colony)

  if not colony.is_holding_tight { return }
  for index in 0..ant_count {
    if ants[index].role != :linked or ants[index].is_held { continue }
    if survey.around[index].holds.is_empty() { grip_nearest(index, ants, edit colony, edit survey) }
    around = survey.around[index]
    if around.holds.is_empty() and not around.near.is_empty() { ants[index].take_role(:linking) }
  }
}
