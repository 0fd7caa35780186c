// Weighs the pebbles that the ants are holding up.
import ./ant { Ant }
import ./colony { Colony, ant_count }
import ./pebble { Pebble }
import ./pieces
import ./pinch { Pinch }
import ./point { Point }
import ./pond { Pond, is_wet, twig_radius, water_level }

// Two things are touching if they're no farther apart than this.
const touch = 1.0

// The load is in ants' weights.
pub fn of(colony: Colony, ants: [Ant], pinches: [Pinch]) -> Int {
  require ants.size == ant_count
  claim result == weight_of(colony.pebbles, which_count(colony, ants, pinches, anchored(colony)))

  // It never takes credit for more than is out.
  claim 0 <= result <= colony.pebbles.sum(pebble => pebble.id.kind.weight)

  if colony.pebbles.is_empty() { return 0 }
  counts = which_count(colony, ants, pinches, anchored(colony))
  var total = 0
  for index, pebble in colony.pebbles {
    if counts[index] { total += pebble.id.kind.weight }
  }

  total
}

spec fn weight_of(pebbles: [Pebble], counts: [Bool]) -> Int {
  range_list(0, pebbles.size)
    .sum(index => if counts[index] { pebbles[index].id.kind.weight } else { 0 })
}

// For each ant, whether it's in a piece that holds a twig or is afloat.
fn anchored(colony: Colony) -> List<Bool> {
  claim result.size == ant_count

  var is_anchored = List.filled(ant_count, false)
  for piece in pieces.of(colony) {
    if piece.twigs.is_empty() and not piece.places.any(is_wet) { continue }
    for ant in piece.ants { is_anchored[ant] = true }
  }

  is_anchored
}

// For each pebble that's out, whether it counts. One only rests on what's lower than itself, so no
// two can count just because of each other.
fn which_count(colony: Colony, ants: [Ant], pinches: [Pinch], is_anchored: [Bool]) -> List<Bool> {
  require ants.size == ant_count, is_anchored.size == ant_count
  claim result.size == colony.pebbles.size
  claim every index, pebble in colony.pebbles {
    result[index]
      == (not is_never_counted(pebble, colony.pond, pinches)
        and (is_held_up(pebble, colony, ants, is_anchored)
          or is_on_counted(pebble, colony.pebbles, result)))
  }

  pebbles = colony.pebbles
  may_count = pebbles.map(pebble => not is_ruled_out(pebble, colony.pond, pinches))
  var counts = List.filled_by(
    pebbles.size,
    index => may_count[index] and is_carried_by_ants(pebbles[index], colony, ants, is_anchored),
  )
  loop {
    invariant every index, pebble in pebbles {
      is_direct = is_held_up(pebble, colony, ants, is_anchored)
      if counts[index] {
        may_count[index] and (is_direct or is_on_counted(pebble, pebbles, counts))
      } else {
        not (may_count[index] and is_direct)
      }
    }

    upper = next_to_count(pebbles, may_count, counts) else return counts
    counts[upper] = true
  }
}

fn next_to_count(pebbles: [Pebble], may_count: [Bool], counts: [Bool]) -> Size? {
  require may_count.size == pebbles.size, counts.size == pebbles.size
  claim if result is some(upper) {
    upper < pebbles.size and may_count[upper] and is_on_counted(pebbles[upper], pebbles, counts)
  } else {
    every upper, pebble in pebbles {
      counts[upper] or not may_count[upper] or not is_on_counted(pebble, pebbles, counts)
    }
  }

  for upper, pebble in pebbles {
    if counts[upper] or not may_count[upper] { continue }
    for lower, other in pebbles {
      if counts[lower] and rests_on(pebble, other.place, other.radius()) { return upper }
    }
  }

  none
}

fn is_ruled_out(pebble: Pebble, pond: Pond, pinches: [Pinch]) -> Bool {
  claim result == is_never_counted(pebble, pond, pinches)

  twig = pond.nearest_twig_place(pebble.place)
  is_above_twig = pebble.place.x.abs() >= pond.gap / 2.0 - twig_radius and pebble.place.y < twig.y
  pinches.any(fingers => fingers.holds_pebble(pebble.id))
    or pebble.clearance(twig) <= twig_radius + touch
    or is_above_twig
    or pebble.is_under_water()
}

fn is_carried_by_ants(pebble: Pebble, colony: Colony, ants: [Ant], is_anchored: [Bool]) -> Bool {
  require ants.size == ant_count, is_anchored.size == ant_count
  claim result == is_held_up(pebble, colony, ants, is_anchored)

  if colony.grips.any(grip => grip.hold == :pebble(pebble.id) and is_anchored[grip.ant]) {
    return true
  }

  for index, ant in ants {
    is_firm = is_anchored[index] and ant.role == :linked
    if is_firm and rests_on(pebble, colony.places[index], ant.radius) { return true }
  }

  false
}

// A pebble doesn't rest on something that's only beside it.
fn rests_on(pebble: Pebble, place: Point, radius: F64) -> Bool {
  pebble.clearance(place) <= radius + touch and place.y > pebble.place.y + 0.25 * pebble.radius()
}

// The rules again, in plain numbers, for the claims above.
spec fn is_never_counted(pebble: Pebble, pond: Pond, pinches: [Pinch]) -> Bool {
  (place, twig) = (pebble.place, pond.nearest_twig_place(pebble.place))
  is_pinched = any fingers in pinches { fingers.pebble is some(held) and held.id == pebble.id }
  is_touching_twig = place.distance_to(twig) - pebble.radius() <= 11.0
  is_above_twig = place.x.abs() >= pond.gap / 2.0 - 10.0 and place.y < twig.y
  is_pinched or is_touching_twig or is_above_twig or place.y - pebble.radius() >= water_level
}

spec fn is_held_up(pebble: Pebble, colony: Colony, ants: [Ant], is_anchored: [Bool]) -> Bool {
  (any grip in colony.grips { grip.hold == :pebble(pebble.id) and is_anchored[grip.ant] })
    or any index, ant in ants {
      is_anchored[index] and ant.role == :linked and is_on(pebble, colony.places[index], ant.radius)
    }
}

spec fn is_on_counted(pebble: Pebble, pebbles: [Pebble], counts: [Bool]) -> Bool {
  any lower, other in pebbles { counts[lower] and is_on(pebble, other.place, other.radius()) }
}

spec fn is_on(pebble: Pebble, place: Point, radius: F64) -> Bool {
  pebble.place.distance_to(place) - pebble.radius() <= radius + 1.0
    and place.y > pebble.place.y + 0.25 * pebble.radius()
}
