// Sets a pebble down gently. A hand puts it on whatever is highest in the middle of the gap, and
// then lets go over two seconds, so that the ants take its weight gradually.
import ./ant { Ant }
import ./colony { Colony }
import ./motion { gravity }
import ./pebble { Kind, Pebble }
import ./point { Point }
import ./pond { Top, tip_level }

const seconds_to_let_go = 2.0

type Support = ants | pebble | nothing

// The hand still bears this share of its pebble's weight.
pub type Easing { set_on: Support, share: F64 = 1.0 }

// A pebble that's lowered down the middle of the gap would touch this support at this level.
data Landing { support: Support, y: F64 }

// This does nothing if there's no pebble of that size left. If the pile is too high for another,
// the pond's top goes up to make room.
pub fn set_down(kind: Kind, edit colony: Colony, ants: [Ant]) {
  id = colony.spares(kind).first() else return
  Landing { support, y } = first_landing(kind.radius(), colony, ants)
  top = colony.pond.top
  colony.move_top(Top.of(min(y - kind.radius() - 1.0, top)) else top)
  colony.bring_out(Pebble { id, place: Point { y }, easing: Easing { set_on: support } })
}

// Only linked ants can bear a pebble, and only pebbles that aren't under water. The pebbles are
// listed first, so that they win a tie.
fn first_landing(radius: F64, colony: Colony, ants: [Ant]) -> Landing {
  var landings = List<Landing>()
  for other in colony.pebbles {
    if not other.is_under_water() and level_on(other.place, radius + other.radius()) is some(y) {
      landings.push(Landing { support: :pebble, y })
    }
  }

  for index, ant in ants {
    if ant.role == :linked and level_on(colony.places[index], radius + ant.radius) is some(y) {
      landings.push(Landing { support: :ants, y })
    }
  }

  landings.min_by(landing => landing.y) else Landing { support: :nothing, y: tip_level }
}

// The level in the middle of the gap that's above a place and this far from it, if there is one.
fn level_on(place: Point, distance: F64) -> F64? {
  if place.x.abs() >= distance { return none }
  place.y - (distance * distance - place.x * place.x).sqrt()
}

// Call this at each step of the motion. A hand bears its share only while its pebble presses on
// something, so it holds none up in the air.
//
// On another pebble, it helps just one that was set down there. One that was set on ants can meet a
// pebble too, when they slide out from between the two, and then gets no help. Nothing in the
// physics calls for that. The owner wants such a pebble to go on landing as it does, and
// recorded_runs.tests pins it.
pub fn ease(edit pebbles: [Pebble], presses_on_ants: fn(Pebble) -> Bool, step: F64) {
  for index in 0..pebbles.size {
    Easing { set_on, share } = pebbles[index].easing else continue
    is_helped = (set_on == :pebble and presses_on_another(pebbles[index], pebbles))
      or presses_on_ants(pebbles[index])
    edit pebble = pebbles[index]
    if is_helped { pebble.velocity.y -= gravity * share * step }
    share_left = share - step / seconds_to_let_go
    pebble.easing = if share_left > 0.0 { Easing { set_on, share: share_left } } else { none }
  }
}

// This asks for a real overlap with a lower one, since only that passes weight on. The load is more
// lenient, and counts a pebble that's nearly touching.
fn presses_on_another(pebble: Pebble, pebbles: [Pebble]) -> Bool {
  pebbles.any(other => {
    other.place.y > pebble.place.y and pebble.clearance(other.place) < other.radius()
  })
}
