// A tap knocks whatever is near it downward, and the nearest hardest.
import ./ant { Ant }
import ./colony { Colony }
import ./point { Point }
import ./pond { is_wet }
import ./ripples { Ripples }

pub const tap_radius = 95.0
const tap_speed = 360.0

// A tap is remembered for this long, so that it can be shown.
pub const tap_seconds = 0.4

pub data Tap { place: Point, age: F64 = 0.0 }

pub fn knock(tap: Point, edit ants: [Ant], edit colony: Colony, edit ripples: Ripples) {
  if is_wet(tap) { ripples.push(tap.x, tap_speed) }
  for ant, place in colony.places { ants[ant].velocity.y += speed_at(place, tap) }
  colony.knock_pebbles(place => speed_at(place, tap))
}

fn speed_at(place: Point, tap: Point) -> F64 {
  nearness = 1.0 - tap.squared_distance_to(place) / (tap_radius * tap_radius)
  if nearness > 0.0 { tap_speed * nearness } else { 0.0 }
}

pub fn fade(edit taps: List<Tap>, seconds: F64) {
  for edit tap in taps { tap.age += seconds }
  taps.retain(tap => tap.age < tap_seconds)
}
