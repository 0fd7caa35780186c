// The same seed and handling always take every ant and pebble to the same place.
import ./experiments { drag, run }
import ./helpers { world_after }
import ./layouts { Layout }
import ./point { Point }
import ./pond { Pond }
import ./world { World }

fn pebbles_apart(world: World) -> F64 {
  [one, other] = world.colony.pebbles else panic("two should be out")
  one.clearance(other.place) - other.radius()
}

// The material is chaotic, so the least change to a force or a random draw alters these sums. A
// change that's meant to alter how the ants behave has to record them afresh.
test "with no pebble out, the ants go exactly where they did before there were pebbles" {
  set_time_limit(120s)
  (layout, expected) = each(
    (Layout.strand, "95075.504685"),
    (Layout.clump, "15972.934216"),
    (Layout.ball, "242893.752811"),
  )
  var world = world_after(6.0, layout)
  world.tap(copy world.colony.places[0])
  drag(edit world, copy world.colony.places[200], Point { x: 100.0, y: 150.0 }, 1.0)
  world.release(1)
  world.reshape(Pond { half_width: 500.0, gap: 460.0 })
  run(edit world, 3.0)
  expect world.colony.places.sum(place => place.x + place.y).to_fixed(6) == expected
}

test "the ants and the pebbles go exactly where they did before they could hold tight" {
  set_time_limit(120s)
  (layout, expected) = each((Layout.strand, "108195.607582"), (Layout.ball, "221512.425963"))
  var world = world_after(6.0, layout)
  world.set_down(:large)
  run(edit world, 3.0)
  places = world.colony.places + world.colony.pebbles.map(pebble => pebble.place)
  expect places.sum(place => place.x + place.y).to_fixed(6) == expected
}

// The large one is set down on ants that have climbed the small one, and soon comes to rest on
// that.
test "pebbles that are set down on ants go exactly where they always did, even if they meet" {
  set_time_limit(120s)
  (seed, expected) = each((0, "123329.668957"), (56, "99412.778855"))
  var world = world_after(30.0, :strand, seed: seed)
  world.set_down(:small)
  run(edit world, 5.0)
  world.set_down(:large)
  expect pebbles_apart(world) > 2.0
  var has_met = false
  for _ in 0..100 {
    world.tick()
    has_met = has_met or pebbles_apart(world) < 0.0
  }

  places = world.colony.places + world.colony.pebbles.map(pebble => pebble.place)
  expect has_met and places.sum(place => place.x + place.y).to_fixed(6) == expected
}
