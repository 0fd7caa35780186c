import ./helpers { column_at, mean_y, run, world_after }
import ./pond { water_level }

// This is over the ants that are between these distances from the middle.
fn mean_strain(world: World, nearest: F64, farthest: F64) -> F64 {
  var strains = List<F64>()
  for ant, place in world.colony.places {
    if nearest <= place.x.abs() < farthest { strains.push(world.ants[ant].strain) }
  }

  strains.sum() / F64(strains.size)
}

test "a strand hangs from the twigs, and is more strained than the heaps on them" {
  world = world_after(3.0, :strand)
  expect 270.0 < mean_y(column_at(0.0, world)) < 420.0
  expect mean_strain(world, 0.0, 150.0) > 0.2
  expect mean_strain(world, 250.0, 600.0) < 0.1
}

test "a ball falls in one piece, and floats" {
  world = world_after(5.0, :ball)
  expect mean_y(world.colony.places) > 480.0
  expect world.colony.places.all(place => place.y < water_level + 20.0)
  expect world.colony.grips.size > 900
}

test "a sagging strand thickens into a bridge, and nobody falls off" {
  set_time_limit(120s)
  var world = world_after(1.0, :strand, seed: each(1, 2))
  thin = column_at(0.0, world).size
  run(edit world, 44.0)
  expect column_at(0.0, world).size >= thin * 3 / 2
  expect world.colony.places.all(place => place.y < 450.0)
}

test "a dropped ball spreads out into a raft" {
  set_time_limit(120s)
  places = world_after(30.0, :ball).colony.places

  // The ball was about 230 across.
  expect places.any(place => place.x < -250.0) and places.any(place => place.x > 250.0)
  expect places.all(place => water_level - 130.0 < place.y < water_level + 15.0)
}

test "the puddle is still until the ants land in it, or it's tapped" {
  var world = world_after(0.5, :ball)
  expect world.ripples.surface().all(point => point.y == water_level)
  if each(true, false) { run(edit world, 1.3) } else { world.tap(Point { x: 400.0, y: 620.0 }) }
  run(edit world, 0.2)
  expect world.ripples.surface().any(point => point.y > water_level + 3.0)
}

test "a bridge stretches when the twigs are drawn apart" {
  set_time_limit(120s)
  var world = world_after(15.0, :strand)
  world.reshape(Pond { gap: 640.0 })
  run(edit world, 1.0)
  expect 400.0 < world.colony.pond.gap < 500.0
  run(edit world, 9.0)
  expect world.colony.pond.gap == 640.0
  for x in -300..=300 by 40 {
    expect column_at(F64(x), world).any(place => place.y < 500.0)
  }
}
