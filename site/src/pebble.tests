import ./experiments { run }
import ./helpers { mean_strain, world_after }

test "each size has two pebbles, which fall from the twigs' height, sink and come back" {
  kind = each(Kind.all)
  var world = world_after(0.0, :clump), alone = copy world
  world.set_down(kind)
  expect world.colony.pebbles.map(pebble => pebble.place) == [Point { y: 235.0 }]
  expect world.colony.spares(kind).size == 1
  for _ in 0..2 { world.set_down(kind) }
  expect world.colony.pebbles.size == 2
  expect Kind.all.all(other => world.colony.spares(other).size == if other == kind { 0 } else { 2 })

  run(edit world, 2.3)
  expect world.ripples.surface().any(point => point.y > water_level + 3.0)
  run(edit world, 3.7)
  expect world.colony.pebbles.is_empty() and world.colony.spares(kind).size == 2

  // They touched no ant, so they made no difference to any.
  run(edit alone, 6.0)
  expect world.colony.places == alone.colony.places
}

test "a pebble's weight strains a bridge, and free ants come to help" {
  set_time_limit(120s)
  var bare = world_after(30.0, :strand, seed: each(1, 2)), laden = copy bare
  laden.set_down(:large)
  run(edit bare, 15.0)
  var helpers = 0
  for _ in 0..900 {
    before = copy laden.ants
    laden.tick()
    for ant, place in laden.colony.places {
      has_arrived = before[ant].role == :free and laden.ants[ant].role == :linking
      if has_arrived and place.x.abs() < 200.0 { helpers += 1 }
    }
  }

  expect mean_strain(laden, 0.0, 150.0) > 1.3 * mean_strain(bare, 0.0, 150.0)
  expect helpers > 50
}
