import ./gripping
import ./experiments { drag, mean_y, run }
import ./helpers { middle_of, strand_with, world_after }
import ./pebble { Kind }
import ./pond { twig_radius }
import ./world { World, bring_out }

// Whether every band between these heights has an ant in it, in the stretch between two x's.
fn is_unbroken(world: World, from_y: Int, to_y: Int, left: F64, right: F64) -> Bool {
  places = world.colony.places.filter(place => left < place.x < right)
  for y in from_y..to_y by 25 {
    if not places.any(place => F64(y) <= place.y < F64(y + 25)) { return false }
  }

  true
}

test "a bridge that's pulled slowly flows into two long strands, and keeps most of the stretch" {
  set_time_limit(120s)
  var world = world_after(15.0, :strand)
  drag(edit world, middle_of(world), Point { y: 520.0 }, 2.0)
  expect is_unbroken(world, 260, 500, -250.0, -5.0) and is_unbroken(world, 260, 500, 5.0, 250.0)
  world.release(1)
  run(edit world, 0.85)
  expect middle_of(world).y > 450.0
}

test "a yank tears a handful off" {
  var world = world_after(3.0, :strand)
  drag(edit world, Point { x: 250.0, y: 205.0 }, Point { x: 560.0, y: 50.0 }, 0.1)
  run(edit world, 1.5)
  expect world.colony.places.count(place => place.x > 480.0) >= 20
  expect not world.colony.places.any(place => 400.0 < place.x < 440.0 and place.y < 200.0)
}

test "a hold that a yank overloads is gone a tick later" {
  var world = world_after(1.0, :clump), released = 0
  world.pinch(1, Point { x: -250.0, y: 270.0 })
  world.aim(1, Point { x: 200.0, y: 500.0 })
  for _ in 0..30 {
    overloaded = world.colony.grips.filter(grip => gripping.load_on(grip, world.colony) > 70_000.0)
    world.tick()
    expect not overloaded.any(grip => world.colony.grips.has(grip))
    released += overloaded.size
  }

  expect released > 0
}

test "a pinch holds 30 ants at most, even as it's swept through more" {
  var world = world_after(0.0, :ball)
  place = Point { y: 150.0 }
  expect world.colony.places.count(there => there.is_within(pinch_radius, place)) == 38
  world.pinch(1, place)
  expect world.pinches[0].held.size == 30
  world.aim(1, Point { x: 80.0, y: 200.0 })
  run(edit world, 0.5)
  expect world.pinches[0].held.size == 30 and world.ants.count(ant => ant.is_held) == 30
}

test "two pinches never share an ant, and letting go of one leaves the other" {
  var world = world_after(0.0, :ball)
  world.pinch(1, Point { y: 150.0 })
  world.pinch(2, Point { x: 30.0, y: 150.0 })
  [first, second] = copy world.pinches else panic("there should be two")
  expect second.held.size > 10 and not second.held.any(held => first.holds(held.ant))
  world.release(1)
  expect world.ants.count(ant => ant.is_held) == second.held.size
}

fn pebble_place(world: World) -> Point { world.colony.pebbles[0].place }

test "a press on a pebble picks up no ants, even as it's swept through them" {
  kind = each(Kind.small, Kind.medium)
  var world = strand_with(kind, seconds_later: 3.0)
  rim = Point { y: kind.radius() }
  drag(edit world, pebble_place(world) + rim, Point { x: 260.0, y: 190.0 }, 1.0)
  run(edit world, 0.5)
  expect world.pinches[0].held.is_empty() and not world.ants.any(ant => ant.is_held)
  expect pebble_place(world).is_within(5.0, Point { x: 260.0, y: 190.0 } - rim)
}

test "a press beside a pebble picks up ants, and not the pebble" {
  var world = strand_with(:medium, seconds_later: 3.0)
  world.pinch(1, pebble_place(world) + Point { y: 29.0 })
  expect world.pinches[0].pebble is none and world.pinches[0].held.size > 3
}

test "the ants that grip a pebble come along, and it falls when it's let go" {
  var world = strand_with(:medium, seconds_later: 3.0)
  (start, grips) = (pebble_place(world), world.colony.grips.filter(grip => grip.hold is :pebble(_)))
  before = mean_y(grips.map(grip => world.colony.places[grip.ant]))
  drag(edit world, start, start - Point { y: 100.0 }, 0.7)
  expect mean_y(grips.map(grip => world.colony.places[grip.ant])) < before - 80.0
  world.release(1)
  run(edit world, 1.0)
  expect pebble_place(world).y > start.y - 30.0
}

test "a second finger takes a pebble from the first, and each can carry its own" {
  var world = world_after(0.0, :clump)
  for _ in 0..2 { world.set_down(:large) }
  [lower, upper] = copy world.colony.pebbles else panic("there should be two")
  world.pinch(1, lower.place)
  world.pinch(2, upper.place - Point { y: 30.0 })
  world.pinch(3, lower.place + Point { y: 30.0 })
  expect world.pinches.map(fingers => fingers.id) == [2, 3]
  world.aim(2, Point { x: 100.0, y: 70.0 })
  world.aim(3, Point { x: 300.0, y: 430.0 })
  run(edit world, 1.0)
  expect world.colony.pebbles[0].place.is_within(1.0, Point { x: 300.0, y: 400.0 })
  expect world.colony.pebbles[1].place.is_within(1.0, Point { x: 100.0, y: 100.0 })
}

test "a pebble is carried in front of a twig, and ends up on top if it's let go on the wood" {
  kind = each(Kind.all)
  var world = world_after(0.0, :clump)
  world.set_down(kind)
  drag(edit world, pebble_place(world), Point { x: 400.0, y: 400.0 }, 0.5)
  world.aim(1, Point { x: 400.0, y: each(150.0, 255.0, 263.0) })
  run(edit world, 1.0)
  world.release(1)
  run(edit world, 3.0)
  expect pebble_place(world)
    .is_within(6.0, Point { x: 402.0, y: 255.0 - twig_radius - kind.radius() })
}

test "a pebble can't be pushed under water, and one that's sinking can be rescued" {
  var world = world_after(0.0, :clump)
  world.set_down(:large)
  if each(true, false) {
    while not world.colony.pebbles[0].is_sinking() { world.tick() }
  }

  drag(edit world, pebble_place(world) - Point { y: 37.0 }, Point { y: 9000.0 }, 2.0)
  expect pebble_place(world).is_within(1.0, Point { y: 575.0 })
}

test "a pebble that's caught too late sinks, and the pinch doesn't get it when it's next out" {
  var world = world_after(0.0, :clump)
  place = Point { y: 641.5 }
  bring_out(edit world, Pebble { id: :first_small, place, velocity: Point { y: 1200.0 } })
  world.pinch(1, place)
  expect world.pinches[0].holds_pebble(:first_small)
  world.tick()
  expect world.colony.pebbles.is_empty()
  world.set_down(:small)
  run(edit world, 0.2)
  expect world.pinches.is_empty() and world.colony.pebbles[0].place.y < 250.0
}
