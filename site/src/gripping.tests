import random

import ./ant { Role }
import ./colony { ant_count }
import ./helpers { plain_ants }
import ./pebble { Pebble }
import ./point { Point }
import ./pond { Pond, Side, Spot }

// The first ants are in a row at these places, and the rest are far away.
fn row(xs: [F64]) -> Colony {
  var places = List.filled(ant_count, Point { x: -500.0, y: 500.0 })
  for ant, x in xs { places[ant] = Point { x, y: 100.0 } }
  Colony(Pond {}, places)
}

test "an overloaded hold is released at once, though it's still in reach" {
  var colony = row([0.0, 24.0, -13.0]), rng = random.new(1)
  expect colony.take_hold(Grip { ant: 0, hold: :ant(1), rest_length: 11.0 })
  expect colony.take_hold(Grip { ant: 0, hold: :ant(2), rest_length: 11.0 })
  release(plain_ants(), edit colony, edit rng, 0.0)
  expect colony.grips.map(grip => grip.hold) == [:ant(2)]
}

// At 20 apart, the load is 4,000 for each unit of stretch and 22,500 of hauling.
test "a hold on an ant is kept up to a load of 70,000, and no further" {
  (rest_length, is_kept) = each((8.2, true), (8.1, false))
  var colony = row([0.0, 20.0]), rng = random.new(1)
  expect colony.take_hold(Grip { ant: 0, hold: :ant(1), rest_length })
  release(plain_ants(), edit colony, edit rng, 0.0)
  expect colony.grips.size == if is_kept { 1 } else { 0 }
}

// At 22 from the tip, the load is 4,000 for each unit of stretch and 17,500 of hauling.
test "a hold on a twig is kept up to a load of 70,000, and no further" {
  (rest_length, is_kept) = each((8.9, true), (8.8, false))
  side = each(Side.all)
  places = List.filled(ant_count, Point { x: 178.0 * side.direction, y: 235.0 })
  var colony = Colony(Pond {}, places), rng = random.new(1)
  easy = Grip { ant: 0, hold: :twig(Spot { side, from_tip: 0.0 }), rest_length: 22.0 }
  hard = Grip { ..easy, rest_length }
  expect colony.take_hold(easy) and colony.take_hold(hard)
  release(plain_ants(), edit colony, edit rng, 0.0)
  expect colony.grips == if is_kept { [easy, hard] } else { [easy] }
}

test "a calm ant in a thin span keeps a hold that bears weight, and trades any other" {
  (x, crowding, rest_length, is_kept) = each(
    (0.0, 0.9, 8.0, true),
    (0.0, 0.9, 10.0, false),   // The hold is slack.
    (0.0, 1.0, 8.0, false),    // The span is thick.
    (300.0, 0.9, 8.0, false),  // They're over a twig.
  )

  var colony = row([x, x + 11.0]), pair = plain_ants(), rng = random.new(1)
  pair[each(0, 1)].crowding = crowding
  expect colony.take_hold(Grip { ant: 0, hold: :ant(1), rest_length })
  for _ in 0..60 { release(pair, edit colony, edit rng, 1.0) }
  expect colony.grips.size == if is_kept { 1 } else { 0 }
}

// A tick releases overloaded holds before it takes new ones, so its claim doesn't cover those.
test "a new hold isn't overloaded, however far the ant reaches and however hard it heaves" {
  var colony = row([0.0, each(0.0, 11.0, 23.9)])
  ant = Ant {
    radius: 5.0,
    strain: each(-9.0, 0.0, 9.0),
    line_of_pull: Point { x: each(-9.0, 9.0) },
    stir: each(0.0, 1.0),
    runniness: each(0.0, 1.0),
  }

  var survey = Survey(plain_ants(), colony)
  grip_nearest(0, List.filled(ant_count, ant), edit colony, edit survey)
  expect colony.grips.size == 1 and load_on(colony.grips[0], colony) < 70_000.0
}

test "an ant grips its nearest neighbor first, and nobody twice" {
  var colony = row([0.0, 15.0, -12.0, 40.0])
  var survey = Survey(plain_ants(), colony)
  for _ in 0..6 { grip_nearest(0, plain_ants(), edit colony, edit survey) }
  expect colony.grips.map(grip => grip.hold) == [:ant(2), :ant(1)]
}

// At 12 from the surface, the load is 4,000 for each unit of stretch and 17,500 of hauling.
test "a hold on a pebble is kept up to a load of 70,000, and no further" {
  (rest_length, is_kept) = each((20.9, true), (20.8, false))
  var colony = row([34.0]), rng = random.new(1)
  colony.bring_out(Pebble { id: :first_medium, place: Point { y: 100.0 } })
  expect colony.take_hold(Grip { ant: 0, hold: :pebble(:first_medium), rest_length })
  release(plain_ants(), edit colony, edit rng, 0.0)
  expect colony.grips.size == if is_kept { 1 } else { 0 }
}

test "an ant grips a pebble with just one leg, and lets go for good once it's sinking" {
  var colony = Colony(Pond {}, List.filled_by(ant_count, ant => Point {
    x: if ant == 0 { 20.0 } else { -500.0 },
    y: 597.0,
  }))

  var rng = random.new(1)
  colony.bring_out(Pebble { id: :first_small, place: Point { y: 599.0 } })
  for (y, grips) in [(599.0, 1), (601.0, 0)] {
    colony.move(Pond {}, copy colony.places, moved: [
      Pebble { id: :first_small, place: Point { y } },
    ])
    release(plain_ants(), edit colony, edit rng, 0.0)
    var survey = Survey(plain_ants(), colony)
    for _ in 0..6 { grip_nearest(0, plain_ants(), edit colony, edit survey) }
    expect colony.grips.size == grips
  }
}

test "an ant with no leg to spare frees the one that bears least, to grip a pebble" {
  var colony = row([0.0, 11.0, 11.0, 11.0, 11.0, 11.0, 11.0]), rng = random.new(1)
  for other in 1..=6 {
    colony.take_hold(Grip {
      ant: 0,
      hold: :ant(other),
      rest_length: if other == 4 { 11.0 } else { 9.0 },
    })
  }

  colony.bring_out(Pebble { id: :first_small, place: Point { x: -20.0, y: 100.0 } })
  var survey = Survey(plain_ants(), colony)
  relink(plain_ants()[..1], edit colony, edit survey, edit rng, 1.0)
  expect colony.grips.map(grip => grip.hold)
    == [:ant(1), :ant(2), :ant(3), :ant(5), :ant(6), :pebble(:first_small)]
}

test "holding tight, they trade no grip on an ant, a twig or a pebble, however runny they are" {
  is_tight = each(true, false)
  var places = List.filled(ant_count, Point { x: -500.0, y: 500.0 }), rng = random.new(1)
  (places[0], places[1]) = (Point { x: 185.0, y: 235.0 }, Point { x: 185.0, y: 246.0 })
  var colony = Colony(Pond {}, places)
  colony.bring_out(Pebble { id: :first_small, place: Point { x: 166.0, y: 235.0 } })
  for hold in [Hold.ant(1), :twig(Spot { side: :right, from_tip: 0.0 }), :pebble(:first_small)] {
    expect colony.take_hold(Grip { ant: 0, hold, rest_length: 14.0 })
  }

  colony.hold_tight(is_tight)
  runny = List.filled(ant_count, Ant { radius: 5.0, runniness: 1.0, burden: 50_000.0 })
  for _ in 0..200 { release(runny, edit colony, edit rng, 1.0) }
  expect colony.grips.size == if is_tight { 3 } else { 0 }
}

test "holding tight, they still let go of an overloaded hold and of a sinking pebble" {
  var places = List.filled(ant_count, Point { x: -500.0, y: 500.0 }), rng = random.new(1)
  for ant, x in [20.0, 44.0, 7.0] { places[ant] = Point { x, y: 597.0 } }
  var colony = Colony(Pond {}, places)
  colony.bring_out(Pebble { id: :first_small, place: Point { y: 601.0 } })
  for hold in [Hold.ant(1), :ant(2), :pebble(:first_small)] {
    expect colony.take_hold(Grip { ant: 0, hold, rest_length: 11.0 })
  }

  colony.hold_tight(true)
  release(plain_ants(), edit colony, edit rng, 0.0)
  expect colony.grips.map(grip => grip.hold) == [:ant(2)]
}

test "holding tight, an ant takes a pebble or a slipping neighbor only with a leg to spare" {
  (held, is_pebble) = (each(5, 6), each(true, false))
  var colony = row([0.0, 11.0, 11.0, 11.0, 11.0, 11.0, 11.0, -20.0]), rng = random.new(1)
  for other in 1..=held {
    colony.take_hold(Grip { ant: 0, hold: :ant(other), rest_length: 11.0 })
  }

  if is_pebble {
    colony.bring_out(Pebble { id: :first_small, place: Point { x: -20.0, y: 100.0 } })
  }

  // Only one ant reaches: the first for the pebble, or else the one on its left for the first.
  var reaching = List.filled(ant_count, Ant { radius: 5.0, role: :free })
  reaching[if is_pebble { 0 } else { 7 }].role = :linked
  before = copy colony.grips
  var survey = Survey(plain_ants(), colony)
  colony.hold_tight(true)
  relink(reaching, edit colony, edit survey, edit rng, 1.0)
  expect colony.grips[..held] == before and colony.grips.size == 6
}

test "holding tight, only an ant with 11 linked ones within 12 of it trades its grips" {
  (last_x, last_role, is_kept) =
    each((-12.0, Role.linked, false), (-12.1, Role.linked, true), (-12.0, Role.free, true))
  var colony = row([0.0, last_x, 23.0] + List.filled(10, 11.5))
  var crowd = plain_ants()
  var rng = random.new(1)
  crowd[1].role = last_role
  (one, other) = each((0, 2), (2, 0))
  expect colony.take_hold(Grip { ant: one, hold: :ant(other), rest_length: 23.0 })
  colony.hold_tight(true)
  for _ in 0..200 { release(crowd, edit colony, edit rng, 1.0) }
  expect colony.grips.size == if is_kept { 1 } else { 0 }
}
