// How pebbles fall, sink, and come to rest on the twigs and on each other. They neither bounce nor
// roll. What the ants do to them is in motion.stet.
import ./motion { air_drag, gravity, top_speed }
import ./pebble { Pebble }
import ./pinch { Pinch }
import ./point { Point }
import ./pond { Pond, twig_radius, water_level }

const friction = 0.9

// Stone is this many times as dense as water.
const density = 2.6
const water_drag = 6.0

// A pebble is left this far into what it rests on, so that the two stay in touch.
const bedding = 0.2

// Each pass settles one contact at a time, so a heavy pebble on a light one takes many, or it
// creeps.
const passes = 40

// In each pass, a pebble is moved no farther than this out of a twig, so that it doesn't jump.
const longest_nudge = 0.1

const up = Point { y: -1.0 }

// Moves the pebbles by one step, while the gap widens at this speed.
pub fn advance(edit pebbles: [Pebble], pond: Pond, pinches: [Pinch], widening: F64, step: F64) {
  for edit pebble in pebbles { fall(edit pebble, step) }
  for _ in 0..passes {
    for one in 0..pebbles.size {
      for other in 0..one { rest_together(edit pebbles, one, other) }

      // One that's carried passes in front of the twigs, as an ant does.
      is_held = pinches.any(fingers => fingers.holds_pebble(pebbles[one].id))
      if not is_held { rest_on_twig(edit pebbles[one], pond, widening) }
      move_to(pebbles[one].place, edit pebbles[one], pond)
    }
  }

  for edit pebble in pebbles {
    pebble.velocity = pebble.velocity.limited_to(top_speed)
    move_to(pebble.place + pebble.velocity * step, edit pebble, pond)
  }
}

fn fall(edit pebble: Pebble, step: F64) {
  wetness = (0.5 + (pebble.place.y - water_level) / (2.0 * pebble.radius())).clamp(0.0, 1.0)
  drag = pebble.velocity * (air_drag + water_drag * wetness)
  pebble.velocity += (Point { y: gravity * (1.0 - wetness / density) } - drag) * step
}

fn move_to(wanted: Point, edit pebble: Pebble, pond: Pond) {
  pebble.place = pond.nearest_room_for(pebble.radius(), wanted)
  if pebble.place.x != wanted.x { pebble.velocity.x = 0.0 }
  if pebble.place.y != wanted.y { pebble.velocity.y = 0.0 }
}

fn rest_together(edit pebbles: [Pebble], one: Size, other: Size) {
  overlap = pebbles[one].radius() - pebbles[other].clearance(pebbles[one].place)
  if overlap <= 0.0 { return }
  offset = pebbles[one].place - pebbles[other].place
  outward = if offset == Point {} { up } else { offset.unit() }
  shift = outward * max(overlap - bedding, 0.0)
  change = braking(pebbles[one].velocity - pebbles[other].velocity, outward)
  share = pebbles[other].mass() / (pebbles[one].mass() + pebbles[other].mass())
  pebbles[one].place += shift * share
  pebbles[one].velocity += change * share
  pebbles[other].place -= shift * (1.0 - share)
  pebbles[other].velocity -= change * (1.0 - share)
}

fn rest_on_twig(edit pebble: Pebble, pond: Pond, widening: F64) {
  spot = pond.nearest_spot(pebble.place)
  offset = pebble.place - pond.place_of(spot)
  overlap = twig_radius + pebble.radius() - offset.length()
  if overlap <= 0.0 { return }

  // One that's let go with its middle on the wood was meant to be on top.
  is_on_wood = offset.length() < twig_radius
  outward = if is_on_wood { up } else { offset.unit() }
  twig_velocity = Point { x: spot.side.direction * widening / 2.0 }
  pebble.place += outward * (overlap - bedding).clamp(0.0, longest_nudge)
  pebble.velocity += braking(pebble.velocity - twig_velocity, outward)
}

// The change that stops a velocity into a surface, and as much of its slide as friction can.
fn braking(velocity: Point, outward: Point) -> Point {
  closing = max(-velocity.dot(outward), 0.0)
  slide = velocity - outward * velocity.dot(outward)
  outward * closing - slide.limited_to(friction * closing)
}
