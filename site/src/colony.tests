// All the ants on one point, in the air between the twigs.
fn huddle() -> Colony { Colony(Pond {}, List.filled(ant_count, Point { y: 300.0 })) }

fn Colony.move_one(edit self, ant: AntId, place: Point) {
  var places = copy @places
  places[ant] = place
  @move(@pond, places)
}

test "an ant can't make a seventh grip, or be given one" {
  var colony = huddle()
  for other in 1..=3 { expect colony.take_hold(Grip { ant: 0, hold: :ant(other) }) }
  for other in 4..=6 { expect colony.take_hold(Grip { ant: other, hold: :ant(0) }) }
  expect not colony.take_hold(Grip { ant: 0, hold: :ant(7) })
  expect not colony.take_hold(Grip { ant: 7, hold: :ant(0) })
  expect colony.grip_count(0) == 6 and colony.grip_count(1) == 1 and colony.grip_count(7) == 0

  colony.let_go(grip => grip.ant == 4)
  expect colony.grip_count(0) == 5
  expect colony.take_hold(Grip { ant: 7, hold: :ant(0) })
}

test "two ants hold on up to two legs apart, and no farther" {
  var colony = huddle()
  grip = Grip { ant: 0, hold: :ant(1) }
  colony.take_hold(grip)
  colony.move_one(1, Point { x: 26.0, y: 300.0 })
  expect colony.grips == [grip]
  colony.move_one(1, Point { x: 26.1, y: 300.0 })
  expect colony.grips.is_empty()
  expect not colony.take_hold(grip)
}

test "a grip on a twig goes when the twig is drawn out of reach" {
  var colony = huddle()
  colony.move_one(0, Point { x: 200.0, y: 235.0 })
  expect colony.take_hold(Grip { ant: 0, hold: :twig(Spot { side: :right, from_tip: 0.0 }) })
  colony.move(Pond { gap: 446.0 }, copy colony.places)
  expect colony.grips.size == 1
  colony.move(Pond { gap: 447.0 }, copy colony.places)
  expect colony.grips.is_empty()
}

test "an ant that's thrown anywhere stays in the picture" {
  var colony = huddle()
  colony.move_one(0, Point { x: 1e9, y: F64.infinity() })
  colony.move_one(1, Point { x: F64.nan(), y: -5.0 })
  expect colony.places[..2] == [Point { x: 600.0, y: 602.0 }, Point { x: -600.0, y: 10.0 }]
}

fn with_pebble(id: PebbleId, place: Point) -> Colony {
  var colony = huddle()
  colony.bring_out(Pebble { id, place })
  colony
}

test "a grip on a pebble is one of an ant's six" {
  var colony = with_pebble(:first_small, Point { y: 280.0 })
  expect colony.take_hold(Grip { ant: 0, hold: :pebble(:first_small) })
  for other in 1..=5 { expect colony.take_hold(Grip { ant: 0, hold: :ant(other) }) }
  expect not colony.take_hold(Grip { ant: 0, hold: :ant(6) })
  for other in 7..=11 { expect colony.take_hold(Grip { ant: 1, hold: :ant(other) }) }
  expect not colony.take_hold(Grip { ant: 1, hold: :pebble(:first_small) })
}

test "an ant holds a pebble up to a leg from its surface, and not one that's at its button" {
  (id, reach) = each((PebbleId.first_small, 27.0), (PebbleId.second_large, 45.0))
  var colony = with_pebble(id, Point { x: reach, y: 300.0 })
  expect not colony.take_hold(Grip { ant: 0, hold: :pebble(:first_medium) })
  expect colony.take_hold(Grip { ant: 0, hold: :pebble(id) })
  colony.move_one(0, Point { x: -0.1, y: 300.0 })
  expect colony.grips.is_empty()
}

test "a pebble can't be brought out twice, or be thrown out of the picture" {
  var colony = with_pebble(:first_large, Point { x: 1e9, y: F64.nan() })
  colony.bring_out(Pebble { id: :first_large, place: Point {} })
  expect colony.pebbles.map(pebble => pebble.place) == [Point { x: 568.0, y: 42.0 }]
}
