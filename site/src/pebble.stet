// The six pebbles. The Colony has those that are out, and the rest are at their buttons.
import ./point { Point }
import ./pond { Pond, height, units_per_mm, water_level }
import ./setting_down { Easing }

// A weight is in ants.
pub table Kind | label: Str | width_mm: Int | weight: Int {
  small        | "Small"    | 7             | 25
  medium       | "Medium"   | 11            | 100
  large        | "Large"    | 16            | 300
}

pub fn Kind.radius(self) -> F64 { F64(@width_mm) * units_per_mm / 2.0 }

pub table PebbleId | kind: Kind {
  first_small      | :small
  second_small     | :small
  first_medium     | :medium
  second_medium    | :medium
  first_large      | :large
  second_large     | :large
}

pub data Pebble {
  id: PebbleId,
  place: Point,
  velocity: Point = Point {},
  // It has this only while it's being set down.
  easing: Easing? = none,
}

pub fn Pebble.radius(self) -> F64 { @id.kind.radius() }

pub fn Pebble.mass(self) -> F64 { F64(@id.kind.weight) }

pub fn Pebble.push(edit self, impulse: Point) { @velocity += impulse / @mass() }

// How far a place is outside the pebble, which is negative if it's inside.
pub fn Pebble.clearance(self, place: Point) -> F64 { @place.distance_to(place) - @radius() }

// The water has reached its middle, so any ant that held on would be dragged under.
pub fn Pebble.is_sinking(self) -> Bool { @place.y > water_level }

pub fn Pebble.is_under_water(self) -> Bool { @place.y - @radius() >= water_level }

pub fn Pebble.has_sunk(self) -> Bool { @place.y >= height - @radius() }

pub fn Pebble.is_in(self, pond: Pond) -> Bool { pond.has_room_for(@radius(), @place) }

pub fn Pebble.kept_in(self, pond: Pond) -> Pebble {
  claim result.id == @id and result.is_in(pond)

  Pebble { ..self, place: pond.nearest_room_for(@radius(), @place) }
}

pub fn find(id: PebbleId, pebbles: [Pebble]) -> Pebble? {
  pebbles.first_where(pebble => pebble.id == id)
}

expect Kind.all.map(kind => kind.radius()) == [14.0, 22.0, 32.0]
