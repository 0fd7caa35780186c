// What the ants do when they're left alone.
import ./experiments { column_at, mean_y, run }
import ./helpers { mean_strain, world_after }
import ./pebble { Pebble }
import ./pieces
import ./pond { water_level }

// These three let the tests in other files arrange a world by hand.
pub fn change_ant(edit world: World, index: Int, change: fn(edit Ant)) {
  change(edit world.ants[index])
}

pub fn bring_out(edit world: World, pebble: Pebble) { world.colony.bring_out(pebble) }

// Ant 0 is free, and ant 1 is the only one that's strained. The rest are afloat, far to the left.
pub fn world_with_lone_ant(place: Point, strained_place: Point) -> World {
  var places = List.filled_by(ant_count, ant => {
    Point { x: -590.0 + 12.0 * F64(ant % 20), y: 595.0 - 12.0 * F64(ant / 20) }
  })

  var ants = List.filled(ant_count, Ant { radius: 5.5 })
  (places[0], places[1]) = (place, strained_place)
  ants[0].role = :free
  ants[1].strain = 0.8
  World { colony: Colony(Pond {}, places), ants, wanted_pond: Pond {}, rng: random.new(1) }
}

test "a strand hangs from the twigs, and is more strained than the heaps on them" {
  world = world_after(3.0, :strand)
  expect 270.0 < mean_y(column_at(0.0, world)) < 420.0
  expect mean_strain(world, 0.0, 150.0) > 0.2
  expect mean_strain(world, 250.0, 600.0) < 0.1
}

test "a sagging strand thickens into a bridge, and nobody falls off" {
  set_time_limit(120s)
  var world = world_after(1.0, :strand, seed: each(1, 2))
  thin = column_at(0.0, world).size
  run(edit world, 44.0)
  expect column_at(0.0, world).size >= thin * 3 / 2
  expect world.colony.places.all(place => place.y < 450.0)
}

test "a ball falls to the water in one piece" {
  world = world_after(5.0, :ball)
  expect mean_y(world.colony.places) > 480.0

  // Some 20 to 50 ants are free by now, and hold nothing. Of the rest, one may be just linking up.
  linked = world.ants.count(ant => ant.role == :linked)
  expect linked > 330 and F64(world.colony.grips.size) > 2.4 * F64(linked)
  expect pieces.of(world.colony).any(piece => piece.places.size >= linked - 5)
}

test "a dropped ball spreads out into a raft" {
  set_time_limit(120s)
  world = world_after(30.0, :ball)
  places = world.colony.places

  // The ball was about 230 across.
  expect places.any(place => place.x < -250.0) and places.any(place => place.x > 250.0)
  expect places.all(place => place.y > water_level - 130.0)

  // The water itself bears it up, so hardly any of it rests at the deepest that an ant can go.
  sunk = List.filled_by(ant_count, ant => world.ants[ant].role == :linked and places[ant].y > 601.0)
  expect sunk.count(is_sunk => is_sunk) < 10
}
