import ./helpers { column_at, mean_y, world_after }
import ./pond { water_level }

test "a strand hangs from the twigs, and is more strained than the heaps on them" {
  world = world_after(3.0, :strand)
  expect 305.0 < mean_y(column_at(0.0, world)) < 420.0
  for ant, place in world.colony.places {
    if place.x.abs() > 290.0 { expect world.ants[ant].strain < 0.2 }
  }

  expect world.ants.count(ant => ant.strain > 0.2) > 20
}

test "a ball falls in one piece, and floats" {
  world = world_after(5.0, :ball)
  expect mean_y(world.colony.places) > 480.0
  expect world.colony.places.all(place => place.y < water_level + 20.0)
  expect world.colony.grips.size > 900
}
