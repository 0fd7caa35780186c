// Weighs the pebbles that the ants are holding up.
import ./ant { Ant }
import ./colony { Colony, ant_count }
import ./pebble { Pebble }
import ./pieces
import ./pinch { Pinch }
import ./point { Point }
import ./pond { Pond, is_wet, twig_radius, water_level }

// Two things are touching if they're no farther apart than this.
const touch = 1.0

// The load is in ants' weights.
pub fn of(colony: Colony, ants: [Ant], pinches: [Pinch]) -> Int {
  require ants.size == ant_count
  claim result == weight_of(colony.pebbles, which_count(colony, ants, pinches, anchored(colony)))

  if colony.pebbles.is_empty() { return 0 }
  counts = which_count(colony, ants, pinches, anchored(colony))
  var total = 0
  for index, pebble in colony.pebbles {
    if counts[index] { total += pebble.id.kind.weight }
  }

  total
}

spec fn weight_of(pebbles: [Pebble], counts: [Bool]) -> Int {
  range_list(0, pebbles.size)
    .sum(index => if counts[index] { pebbles[index].id.kind.weight } else { 0 })
}

// For each ant, whether it's in a piece that holds a twig or is afloat.
fn anchored(colony: Colony) -> List<Bool> {
  claim result.size == ant_count

  var is_anchored = List.filled(ant_count, false)
  for piece in pieces.of(colony) {
    if piece.twigs.is_empty() and not piece.places.any(is_wet) { continue }
    for ant in piece.ants { is_anchored[ant] = true }
  }

  is_anchored
}

// For each pebble that's out, whether it counts. One only rests on what's lower than itself, so no
// two can count just because of each other.
fn which_count(colony: Colony, ants: [Ant], pinches: [Pinch], is_anchored: [Bool]) -> List<Bool> {
  require ants.size == ant_count, is_anchored.size == ant_count
  claim result.size == colony.pebbles.size

  pebbles = colony.pebbles
  may_count = pebbles.map(pebble => not is_ruled_out(pebble, colony.pond, pinches))
  var counts = List.filled_by(
    pebbles.size,
    index => may_count[index] and is_on_ants(pebbles[index], colony, ants, is_anchored),
  )
  loop {
    upper = next_to_count(pebbles, may_count, counts) else return counts
    counts[upper] = true
  }
}

fn next_to_count(pebbles: [Pebble], may_count: [Bool], counts: [Bool]) -> Size? {
  for upper, pebble in pebbles {
    if counts[upper] or not may_count[upper] { continue }
    for lower, other in pebbles {
      if counts[lower] and rests_on(pebble, other.place, other.radius()) { return upper }
    }
  }

  none
}

fn is_ruled_out(pebble: Pebble, pond: Pond, pinches: [Pinch]) -> Bool {
  twig = pond.nearest_twig_place(pebble.place)
  is_above_twig = pebble.place.x.abs() >= pond.gap / 2.0 - twig_radius and pebble.place.y < twig.y
  pinches.any(fingers => fingers.holds_pebble(pebble.id))
    or pebble.clearance(twig) <= twig_radius + touch
    or is_above_twig
    or pebble.is_under_water()
}

fn is_on_ants(pebble: Pebble, colony: Colony, ants: [Ant], is_anchored: [Bool]) -> Bool {
  if colony.grips.any(grip => grip.hold == :pebble(pebble.id) and is_anchored[grip.ant]) {
    return true
  }

  for index, ant in ants {
    is_firm = is_anchored[index] and ant.role == :linked
    if is_firm and rests_on(pebble, colony.places[index], ant.radius) { return true }
  }

  false
}

// A pebble doesn't rest on something that's only beside it.
fn rests_on(pebble: Pebble, place: Point, radius: F64) -> Bool {
  pebble.clearance(place) <= radius + touch and place.y > pebble.place.y + 0.25 * pebble.radius()
}
