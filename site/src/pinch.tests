import ./gripping
import ./experiments { column_at, drag, mean_y, run }
import ./helpers { world_after }
import ./world { World }

fn middle_of(world: World) -> Point { Point { y: mean_y(column_at(0.0, world)) } }

// Whether every band between these heights has an ant in it, in the stretch between two x's.
fn is_unbroken(world: World, from_y: Int, to_y: Int, left: F64, right: F64) -> Bool {
  places = world.colony.places.filter(place => left < place.x < right)
  for y in from_y..to_y by 25 {
    if not places.any(place => F64(y) <= place.y < F64(y + 25)) { return false }
  }

  true
}

test "a tapped bridge dips, and springs back" {
  set_time_limit(120s)
  var world = world_after(15.0, :strand)
  before = middle_of(world)
  world.tap(before)
  run(edit world, 0.25)
  expect middle_of(world).y > before.y + 30.0
  run(edit world, 0.6)
  expect middle_of(world).y < before.y + 15.0
}

test "a bridge that's pulled slowly flows into two long strands, and keeps most of the stretch" {
  set_time_limit(120s)
  var world = world_after(15.0, :strand)
  drag(edit world, middle_of(world), Point { y: 520.0 }, 2.0)
  expect is_unbroken(world, 260, 500, -250.0, -5.0) and is_unbroken(world, 260, 500, 5.0, 250.0)
  world.release(1)
  run(edit world, 0.85)
  expect middle_of(world).y > 450.0
}

test "a yank tears a handful off" {
  var world = world_after(3.0, :strand)
  drag(edit world, Point { x: 250.0, y: 205.0 }, Point { x: 560.0, y: 50.0 }, 0.1)
  run(edit world, 1.5)
  expect world.colony.places.count(place => place.x > 480.0) >= 20
  expect not world.colony.places.any(place => 400.0 < place.x < 440.0 and place.y < 200.0)
}

test "a hold that a yank overloads is gone a tick later" {
  var world = world_after(1.0, :clump), released = 0
  world.pinch(1, Point { x: -250.0, y: 270.0 })
  world.aim(1, Point { x: 200.0, y: 500.0 })
  for _ in 0..30 {
    overloaded = world.colony.grips.filter(grip => gripping.load_on(grip, world.colony) > 70_000.0)
    world.tick()
    expect not overloaded.any(grip => world.colony.grips.has(grip))
    released += overloaded.size
  }

  expect released > 0
}

test "two pinches never share an ant, and letting go of one leaves the other" {
  var world = world_after(0.0, :ball)
  world.pinch(1, Point { y: 150.0 })
  world.pinch(2, Point { x: 30.0, y: 150.0 })
  [first, second] = copy world.pinches else panic("there should be two")
  expect second.held.size > 10 and not second.held.any(held => first.holds(held.ant))
  world.release(1)
  expect world.ants.count(ant => ant.is_held) == second.held.size
}
