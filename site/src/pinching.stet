// What all the pinches do together: picking ants up, sharing them out and letting them go.
import ./ant { Ant }
import ./colony { Colony }
import ./pinch { Held, Pinch, pinch_radius, within_bounds }
import ./point { Point }
import ./pond { Top }

// A press on a pebble picks up just that, and takes it from any other pinch.
pub fn start(id: Int, place: Point, edit pinches: List<Pinch>, edit ants: [Ant], colony: Colony) {
  end(id, edit pinches, edit ants)
  var fingers = Pinch { id, aim: place, place: within_bounds(place, colony.pond) }
  fingers.pick_from(colony.pebbles)
  if fingers.pebble is some(held) { pinches.retain(other => not other.holds_pebble(held.id)) }
  gather(edit fingers, edit ants, colony)
  pinches.push(fingers)
}

pub fn end(id: Int, edit pinches: List<Pinch>, edit ants: [Ant]) {
  pinches.retain(fingers => fingers.id != id)
  for index in 0..ants.size {
    ants[index].is_held = pinches.any(fingers => fingers.holds(index))
  }
}

pub fn follow_aims(edit pinches: [Pinch], edit ants: [Ant], colony: Colony, seconds: F64) {
  for edit fingers in pinches {
    fingers.follow_aim(colony.pond, seconds)
    gather(edit fingers, edit ants, colony)
  }
}

// A pinch picks up the ants that it touches until it's full, so it can also be swept through them.
fn gather(edit fingers: Pinch, edit ants: [Ant], colony: Colony) {
  for ant, place in colony.places {
    if ants[ant].is_held or not fingers.has_room_for(place) { continue }

    // One that's walking over a pebble would be linked up inside it.
    if ants[ant].role != :linked and colony.pebble_behind(place) is not none { continue }
    fingers.held.push(Held { ant, offset: place - fingers.place })
    if ants[ant].role != :linked { ants[ant].take_role(:linked) }
    ants[ant].is_held = true
  }
}

// How far the pond's top can come toward a goal, without pushing down a pinch that holds anything.
pub fn top_clear_of(pinches: [Pinch], now: Top, goal: Top) -> Top {
  claim result <= goal

  var top = goal
  for fingers in pinches {
    if fingers.is_empty() { continue }
    just_above = fingers.place.y - pinch_radius - 1.0
    if just_above < top { top = min(top, max(just_above, now)) }
  }

  top
}
