// The same seed and handling always take every ant and pebble to the same place.
//
// The material is chaotic, so the least change to a force or a random draw alters these sums. A
// change that's meant to alter how the ants behave has to record them afresh.
import ./experiments { drag, run }
import ./helpers { world_after }
import ./layouts { Layout }
import ./pebble { Kind }
import ./point { Point }
import ./pond { Pond }
import ./world { World }

fn sum_of_places(world: World) -> Text {
  places = world.colony.places + world.colony.pebbles.map(pebble => pebble.place)
  places.sum(place => place.x + place.y).to_fixed(6)
}

fn pebbles_apart(world: World) -> F64 {
  [one, other] = world.colony.pebbles else panic("two should be out")
  one.clearance(other.place) - other.radius()
}

test "a tap, a drag and a wider gap go as recorded, from each start" {
  set_time_limit(120s)
  (layout, expected) = each(
    (Layout.strand, "95075.504685"),
    (Layout.clump, "15972.934216"),
    (Layout.ball, "242893.752811"),
  )
  var world = world_after(6.0, layout)
  world.tap(copy world.colony.places[0])
  drag(edit world, copy world.colony.places[200], Point { x: 100.0, y: 150.0 }, 1.0)
  world.release(1)
  world.reshape(Pond { half_width: 500.0, gap: 460.0 })
  run(edit world, 3.0)
  expect sum_of_places(world) == expected
}

test "a large pebble goes as recorded, on a strand and on a raft" {
  set_time_limit(120s)
  (layout, expected) = each((Layout.strand, "108195.607582"), (Layout.ball, "221512.425963"))
  var world = world_after(6.0, layout)
  world.set_down(:large)
  run(edit world, 3.0)
  expect sum_of_places(world) == expected
}

// The large one is set down on ants that have climbed the small one, and soon comes to rest on
// that.
test "a pebble that's set down on ants, and then meets another, goes as recorded" {
  set_time_limit(120s)
  (seed, expected) = each((0, "123329.668957"), (56, "99412.778855"))
  var world = world_after(30.0, :strand, seed: seed)
  world.set_down(:small)
  run(edit world, 5.0)
  world.set_down(:large)
  expect pebbles_apart(world) > 2.0
  var has_met = false
  for _ in 0..100 {
    world.tick()
    has_met = has_met or pebbles_apart(world) < 0.0
  }

  expect has_met and sum_of_places(world) == expected
}

test "a pile of three pebbles goes as recorded" {
  set_time_limit(120s)
  var world = world_after(6.0, :strand)
  for kind in [Kind.small, :medium, :large] {
    world.set_down(kind)
    run(edit world, 1.0)
  }

  run(edit world, 2.0)
  expect sum_of_places(world) == "112360.345243"
  expect world.load() == 425 and world.best.weight == 25
}

test "a strand that holds tight under a pebble, is tapped and is let off goes as recorded" {
  set_time_limit(120s)
  var world = world_after(5.0, :strand)
  expect world.ants.count(ant => ant.role != :linked) == 47
  world.hold_tight(true)
  world.set_down(:medium)
  run(edit world, 6.0)
  expect world.ants.all(ant => ant.role == :linked)
  world.tap(Point { y: 300.0 })
  run(edit world, 1.0)
  expect sum_of_places(world) == "102909.841655"
  world.hold_tight(false)
  run(edit world, 2.0)
  expect sum_of_places(world) == "109858.351542"
  expect world.load() == 100 and world.best.weight == 100
}
