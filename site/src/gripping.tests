import random

import ./colony { ant_count }
import ./point { Point }
import ./pond { Pond }

fn ants() -> List<Ant> { List.filled(ant_count, Ant { radius: 5.0 }) }

// The first ants are in a row at these places, and the rest are far away.
fn row(xs: [F64]) -> Colony {
  var places = List.filled(ant_count, Point { x: -500.0, y: 500.0 })
  for ant, x in xs { places[ant] = Point { x, y: 100.0 } }
  Colony(Pond {}, places)
}

test "an overloaded hold is released at once, though it's still in reach" {
  var colony = row([0.0, 24.0, -13.0]), rng = random.new(1)
  expect colony.take_hold(Grip { ant: 0, hold: :ant(1), rest_length: 11.0 })
  expect colony.take_hold(Grip { ant: 0, hold: :ant(2), rest_length: 11.0 })
  release(ants(), edit colony, edit rng, 0.0)
  expect colony.grips.map(grip => grip.hold) == [:ant(2)]
}

test "an ant grips its nearest neighbor first, and nobody twice" {
  var colony = row([0.0, 15.0, -12.0, 40.0])
  var survey = Survey(ants(), colony)
  for _ in 0..6 { grip_nearest(0, ants(), edit colony, edit survey) }
  expect colony.grips.map(grip => grip.hold) == [:ant(2), :ant(1)]
}
