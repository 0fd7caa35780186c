// How ants take hold and let go. A grip is a spring, so the clump bounces. But each one is soon
// traded for a new one that has no memory of the old shape, so the clump also flows. Ants that
// are holding tight don't trade, so they only bounce.
import random { Rng }

import ./ant { Ant }
import ./colony { AntId, Colony, Grip, Hold, ant_count }
import ./neighbors { pairs_within }
import ./pebble { PebbleId }
import ./point { Point }
import ./pond
import ./survey { Survey }

// Forces are per ant, so they're in the same units as gravity.
const stiffness = 4000.0
const hauling = 2500.0
const light_load = 8000.0
pub const heavy_load = 30_000.0
pub const overload = 70_000.0

// An ant that a pebble presses on harder than this squirms, so too great a weight works through.
const bearable_burden = 10_000.0

// An ant with this many linked ones this near is about to be crushed. At ease, it has about six.
const crushing_crowd = 11
const crushing_range = 12.0

// An ant takes a new hold only well within its reach, so that the hold has room to stretch.
const ant_grab_range = 24.0
const twig_grab_range = 20.0

// This one is from the pebble's surface.
const pebble_grab_range = 10.0

// A calm ant with a leg to spare feels about for a hold this many times a second.
const reaches_per_second = 24.0

// How hard a grip pulls at a given length. A leg resists any change from its rest length, and it
// also hauls on anything that isn't snug against its body.
pub fn tension(grip: Grip, length: F64) -> F64 {
  snug_length = match grip.hold {
    :ant(_) => 11.0
    :twig(_) => 15.0
    :pebble(id) => id.kind.radius() + 5.0
  }

  stiffness * (length - grip.rest_length) + hauling * max(length - snug_length, 0.0)
}

pub fn release(ants: [Ant], edit colony: Colony, edit rng: Rng, seconds: F64) {
  // No overloaded hold is kept, whether it's on an ant, a twig or a pebble.
  claim every grip in colony.grips { not (load_on(grip, colony) > overload) }
  claim every grip in colony.grips { not is_on_sinking_pebble(grip, colony) }
  claim identical(colony.places, old colony.places) and identical(colony.pond, old colony.pond)
  claim identical(colony.pebbles, old colony.pebbles)

  // Ants that are holding tight keep every other grip, unless they're about to be crushed.
  claim if colony.is_holding_tight {
    every grip in old colony.grips {
      is_on_sinking_pebble(grip, colony)
        or (any same in old colony.grips { same == grip and may_go(same, ants, old colony) })
        or any kept in colony.grips { identical(kept, grip) }
    }
  }

  (given_up, sinking) = (grips_to_give_up(ants, colony, edit rng, seconds), sinking_holds(colony))
  colony.let_go(grip => given_up.has(grip) or sinking.has(grip.hold))
}

// These are the grips that are overloaded, and some others by chance, which are traded.
fn grips_to_give_up(ants: [Ant], colony: Colony, edit rng: Rng, seconds: F64) -> List<Grip> {
  claim every grip in colony.grips {
    if load_on(grip, colony) > overload { result.has(grip) }
  }

  claim if colony.is_holding_tight {
    every grip in colony.grips {
      if result.has(grip) {
        any same in colony.grips { same == grip and may_go(same, ants, colony) }
      }
    }
  }

  proof overloaded_grips_can_be_found(colony)

  squeezed = if colony.is_holding_tight { squeezed_ants(ants, colony) } else { List<AntId>() }
  colony.grips.filter(grip => {
    load = load_on(grip, colony)
    may_trade = not colony.is_holding_tight or squeezed.any(ant => grip.takes_leg_of(ant))
    load > overload
      or (may_trade and rng.chance(trades_per_second(grip, load, ants, colony) * seconds))
  })
}

fn sinking_holds(colony: Colony) -> List<Hold> {
  claim every grip in colony.grips { result.has(grip.hold) == is_on_sinking_pebble(grip, colony) }

  colony.pebbles.filter(pebble => pebble.is_sinking()).map(pebble => Hold.pebble(pebble.id))
}

// These trade even while the rest hold tight, or their grips would keep them crushed for good.
fn squeezed_ants(ants: [Ant], colony: Colony) -> List<AntId> {
  var crowds = List.filled(ant_count, 0), squeezed = List<AntId>()
  for pair in pairs_within(crushing_range, colony.places) {
    if ants[pair.one].role == :linked { crowds[pair.other] += 1 }
    if ants[pair.other].role == :linked { crowds[pair.one] += 1 }
  }

  for ant in 0..ant_count {
    if crowds[ant] >= crushing_crowd { squeezed.push(ant) }
  }

  squeezed
}

spec fn may_go(grip: Grip, ants: [Ant], colony: Colony) -> Bool {
  load_on(grip, colony) > overload or squeezed_ants(ants, colony).any(ant => grip.takes_leg_of(ant))
}

spec fn is_on_sinking_pebble(grip: Grip, colony: Colony) -> Bool {
  any pebble in colony.pebbles {
    grip.hold == :pebble(pebble.id) and pebble.place.y > pond.water_level
  }
}

// A grip with a NaN in it wouldn't equal itself, but then its load wouldn't be a number either.
proof fn overloaded_grips_can_be_found(colony: Colony) {
  claim every grip in colony.grips {
    if load_on(grip, colony) > overload { grip == grip }
  }
}

pub fn load_on(grip: Grip, colony: Colony) -> F64 { tension(grip, colony.length_of(grip)) }

// Bark and stone are better holds than an ant, and a calm ant keeps a hold that others hang by. An
// ant that's sat on wriggles, which makes a heap slump.
fn trades_per_second(grip: Grip, load: F64, ants: [Ant], colony: Colony) -> F64 {
  if grip.hold is :twig(_) { return 0.05 }
  ant = ants[grip.ant]
  if grip.hold is :pebble(_) { return 0.05 + 18.0 * ant.runniness }
  is_lifeline = load > light_load and is_in_thin_span(grip, ants, colony)
  fidgeting = if is_lifeline { 0.0 } else if load > heavy_load { 0.1 } else { 0.75 }
  squeeze = (-ant.strain / 0.04).clamp(0.0, 1.0)
  squirming = 3.0 * max(ant.burden / bearable_burden - 1.0, 0.0)
  fidgeting + 2.0 * squeeze + 18.0 * ant.runniness + squirming
}

// Out between the twigs, a few modest holds may be all that join one side to the other. Ants along
// a twig go on trading theirs, or the strain that built up there would draw the free ones away.
fn is_in_thin_span(grip: Grip, ants: [Ant], colony: Colony) -> Bool {
  :ant(other) = grip.hold else return false
  min(ants[grip.ant].crowding, ants[other].crowding) < 1.0
    and colony.pond.nearest_spot(colony.places[grip.ant]).from_tip < 10.0
}

pub fn relink(ants: [Ant], edit colony: Colony, edit survey: Survey, edit rng: Rng, seconds: F64) {
  claim if old colony.is_holding_tight { colony.has_only_added_to(old colony) }

  for index, ant in ants {
    if ant.role != :linked { continue }
    is_slipping = survey.around[index].holds.size < 2
    if is_slipping { borrow_a_leg(index, edit colony, edit survey) }
    if is_slipping or rng.chance(reaches_per_second * (1.0 + 1.5 * ant.stir) * seconds) {
      if pebble_to_grip(index, colony, survey) is not none {
        free_a_leg(index, edit colony, edit survey)
      }

      grip_nearest(index, ants, edit colony, edit survey)
    }
  }
}

// If an ant is about to fall, its nearest neighbor frees a leg for it.
fn borrow_a_leg(ant: AntId, edit colony: Colony, edit survey: Survey) {
  helper = nearest_stranger(ant, colony, survey, _ => true) else return
  free_a_leg(helper, edit colony, edit survey)
}

// An ant with no leg to spare frees the one that bears least. Freeing one that bears much could
// part a thin strand. This is a trade too, so an ant that's holding tight won't.
fn free_a_leg(ant: AntId, edit colony: Colony, edit survey: Survey) {
  if colony.is_holding_tight or survey.around[ant].has_spare_leg() { return }
  grips = colony.grips.filter(grip => grip.takes_leg_of(ant) and grip.hold is :ant(_))
  easiest = grips.min_by(grip => load_on(grip, colony).ordered_bits()) else return
  colony.let_go(grip => grip == easiest)
  survey.forget(easiest)
}

pub fn grip_nearest(ant: AntId, ants: [Ant], edit colony: Colony, edit survey: Survey) {
  if not survey.around[ant].has_spare_leg() { return }
  hold = nearest_hold(ant, colony, survey) else return
  offset = colony.place_of(hold) - colony.places[ant]
  grip = Grip { ant, hold, rest_length: offset.length() - heave(ants[ant], offset) }
  if colony.take_hold(grip) { survey.note(grip) }
}

// How much an ant draws in a leg that has just taken hold. A strained ant heaves along the line on
// which it's pulled, and gives way across it. Without that, a bridge would slowly drip into the
// puddle. With it, a sagging strand draws itself up.
fn heave(ant: Ant, offset: Point) -> F64 {
  effort = (7.5 * ant.strain).clamp(-2.0, 3.0)
  resolve = 1.0 - 0.3 * ant.stir - 1.2 * ant.runniness
  alignment = offset.line().dot((ant.line_of_pull / 0.06).limited_to(1.0))
  effort * resolve * alignment
}

// An ant that's on a twig keeps two feet on it, and one that's beside a pebble keeps one on that.
fn nearest_hold(ant: AntId, colony: Colony, survey: Survey) -> Hold? {
  place = colony.places[ant]
  spot = colony.pond.nearest_spot(place)
  feet_on_twig = survey.around[ant].holds.count(hold => hold is :twig(_))
  if feet_on_twig < 2 and place.is_within(twig_grab_range, colony.pond.place_of(spot)) {
    return :twig(spot)
  }

  if pebble_to_grip(ant, colony, survey) is some(id) { return :pebble(id) }
  :ant(try nearest_stranger(ant, colony, survey, other => survey.around[other].has_spare_leg()))
}

// A pebble that an ant can reach, and doesn't hold yet.
fn pebble_to_grip(ant: AntId, colony: Colony, survey: Survey) -> PebbleId? {
  for pebble in colony.pebbles {
    if pebble.is_sinking() or survey.around[ant].holds.has(:pebble(pebble.id)) { continue }
    if pebble.clearance(colony.places[ant]) <= pebble_grab_range { return pebble.id }
  }

  none
}

// The nearest suitable neighbor that an ant isn't linked to yet.
fn nearest_stranger(
  ant: AntId,
  colony: Colony,
  survey: Survey,
  is_suitable: fn(AntId) -> Bool,
) -> AntId? {
  around = survey.around[ant]
  var nearest: AntId? = none, least_distance = ant_grab_range
  for other in around.near {
    distance = colony.places[ant].distance_to(colony.places[other])
    if distance < least_distance and is_suitable(other) and not around.holds.has(:ant(other)) {
      nearest = other
      least_distance = distance
    }
  }

  nearest
}
