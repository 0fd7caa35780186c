// A pinch of ants, or a pebble, between someone's fingers.
import ./colony { AntId }
import ./pebble { Pebble, PebbleId, find }
import ./point { Point }
import ./pond { Pond, water_level }

pub const pinch_radius = 36.0
const most_held = 30

// A press this near a pebble is on it, or a finger would often miss a small one.
const leeway = 6.0

// The fingers go no lower than this.
const lowest = water_level - 25.0

// The fingers follow the pointer no faster than this, so the ants in them can always keep up.
const top_speed = 1100.0

// The offset is from the middle of the pinch.
pub data Held { ant: AntId, offset: Point }
pub data HeldPebble { id: PebbleId, offset: Point }

// The id tells apart the pointers that are down together, and the aim is where this one is.
pub data Pinch {
  id: Int,
  aim: Point,
  place: Point,
  velocity: Point = Point {},
  held: List<Held> = [],
  pebble: HeldPebble? = none,
}

pub fn Pinch.holds(self, ant: Int) -> Bool { @held.any(held => held.ant == ant) }

pub fn Pinch.holds_pebble(self, id: PebbleId) -> Bool { @pebble is some(held) and held.id == id }

// One that's caught just as it sinks can still go back to its button.
pub fn Pinch.has_lost_pebble(self, pebbles: [Pebble]) -> Bool {
  @pebble is some(held) and find(held.id, pebbles) is none
}

pub fn Pinch.is_empty(self) -> Bool { @held.is_empty() and @pebble is none }

// Picks up the pebble that it's aimed at, if there is one.
pub fn Pinch.pick_from(edit self, pebbles: [Pebble]) {
  pressed = pebbles.filter(pebble => pebble.clearance(@aim) <= leeway)
  pebble = pressed.min_by(one => one.clearance(@aim).ordered_bits()) else return
  offset = (pebble.place - @place).limited_to(pebble.radius() + leeway)
  @pebble = HeldPebble { id: pebble.id, offset }
}

// Where the fingers lead their pebble. However they've picked it up, it isn't under water.
pub fn Pinch.place_for(self, held: HeldPebble) -> Point {
  Point { x: @place.x + held.offset.x, y: min(@place.y + held.offset.y, lowest) }
}

pub fn Pinch.follow_aim(edit self, pond: Pond, seconds: F64) {
  goal = within_bounds(@aim, pond)
  @velocity = ((goal - @place) * 25.0).limited_to(top_speed)
  @place += @velocity * seconds
}

// The fingers stay in the picture, and above the water.
pub fn within_bounds(place: Point, pond: Pond) -> Point {
  side = pond.half_width - pinch_radius
  top = pond.top + pinch_radius
  Point { x: place.x.clamp(-side, side), y: place.y.clamp(top, lowest) }
}

pub fn Pinch.has_room_for(self, place: Point) -> Bool {
  @pebble is none and @held.size < most_held and @place.is_within(pinch_radius, place)
}
