// A pinch of ants between someone's fingers.
import ./colony { AntId }
import ./point { Point }
import ./pond { Pond, water_level }

pub const pinch_radius = 36.0
const most_held = 30

// The fingers follow the pointer no faster than this, so the ants in them can always keep up.
const top_speed = 1100.0

// The offset is from the middle of the pinch.
pub data Held { ant: AntId, offset: Point }

// The id tells apart the pointers that are down together, and the aim is where this one is.
pub data Pinch {
  id: Int,
  aim: Point,
  place: Point,
  velocity: Point = Point {},
  held: List<Held> = [],
}

pub fn Pinch.holds(self, ant: Int) -> Bool { @held.any(held => held.ant == ant) }

pub fn Pinch.follow_aim(edit self, pond: Pond, seconds: F64) {
  goal = within_bounds(@aim, pond)
  @velocity = ((goal - @place) * 25.0).limited_to(top_speed)
  @place += @velocity * seconds
}

// The fingers stay in the picture, and above the water.
pub fn within_bounds(place: Point, pond: Pond) -> Point {
  side = pond.half_width - pinch_radius
  top = pond.top + pinch_radius
  Point { x: place.x.clamp(-side, side), y: place.y.clamp(top, water_level - 25.0) }
}

pub fn Pinch.has_room_for(self, place: Point) -> Bool {
  @held.size < most_held and @place.is_within(pinch_radius, place)
}
