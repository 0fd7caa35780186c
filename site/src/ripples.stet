// The puddle's surface. The ants disturb it, but it's only for show, and doesn't move them.
import ./ant { Ant }
import ./colony { Colony }
import ./point { Point }
import ./pond { is_wet, water_level }

const spacing = 10.0
const column_count = 241
const wave_speed = 170.0
const settling = 6.0
const calming = 1.1
const highest_wave = 16.0

// Each column of water is this far below the level, and is sinking this fast.
data Column { dip: F64 = 0.0, speed: F64 = 0.0 }

pub type Ripples { columns: List<Column> }

pub fn Ripples.new() -> Ripples { Ripples { columns: List.filled(column_count, Column {}) } }

fn x_of(column: Int) -> F64 { spacing * F64(column - column_count / 2) }

// Pushes the water down at one place. The two end columns never move.
pub fn Ripples.push(edit self, x: F64, speed: F64) {
  middle = ((x - x_of(0)) / spacing).round().to_int_clamped(3, column_count - 4)
  for offset in -2..=2 {
    @columns[middle + offset].speed += speed * F64(3 - offset.abs()) / 9.0
  }
}

// The ants and the pebbles that are at the surface take it up or down with them.
pub fn Ripples.push_by(edit self, colony: Colony, ants: [Ant]) {
  for ant, place in colony.places {
    if is_wet(place) { @push(place.x, 0.12 * ants[ant].velocity.y) }
  }

  for pebble in colony.pebbles {
    is_at_surface = (pebble.place.y - water_level).abs() < pebble.radius()
    if is_at_surface { @push(pebble.place.x, 0.5 * pebble.velocity.y) }
  }
}

pub fn Ripples.advance(edit self, seconds: F64) {
  for index in 1..column_count - 1 {
    Column { dip, speed } = @columns[index]
    curvature =
      (@columns[index - 1].dip + @columns[index + 1].dip - 2.0 * dip) / (spacing * spacing)
    pull = wave_speed * wave_speed * curvature - settling * dip - calming * speed
    @columns[index].speed += pull * seconds
  }

  for edit column in @columns {
    column.dip = (column.dip + column.speed * seconds).clamp(-highest_wave, highest_wave)
  }
}

pub fn Ripples.surface(self) -> List<Point> {
  List.filled_by(@columns.size, index => Point {
    x: x_of(index),
    y: water_level + @columns[index].dip,
  })
}

test "a push makes a dip, which spreads and dies away" {
  var ripples = Ripples()
  ripples.push(100.0, 300.0)
  for _ in 0..6 { ripples.advance(1.0 / 60.0) }
  moved = ripples.surface().filter(point => point.y > water_level + 1.0)
  expect moved.size > 0 and moved.all(point => 50.0 < point.x < 150.0)

  for _ in 0..54 { ripples.advance(1.0 / 60.0) }
  expect ripples.surface().any(point => point.x > 220.0 and point.y > water_level + 0.5)

  for _ in 0..600 { ripples.advance(1.0 / 60.0) }
  expect ripples.surface().all(point => point.y.is_near(water_level, 0.1))
}
