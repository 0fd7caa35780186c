// However roughly they're handled, no ant jumps or is left crushed.
import ./colony { ant_count }
import ./experiments { drag, run }
import ./helpers { expect_unhurt, tick_smoothly, world_after }
import ./layouts { Layout }
import ./pebble { Kind, PebbleId }
import ./point { Point }
import ./pond { Pond }
import ./world { World }

// The numbers are scaled to places, some of which are well outside the picture.
type Handling =
  | pinch(finger: Bool, x: i8, y: u8)
  | aim(finger: Bool, x: i8, y: u8)
  | release(finger: Bool)
  | tap(x: i8, y: u8)
  | reshape(gap: u8, is_narrow: Bool, sky: u8)

type Play = set_down(Kind) | carry(finger: Bool, which: u8, x: i8, y: u8) | handle(Handling)

fn place_at(x: i8, y: u8) -> Point { Point { x: 6.0 * F64(x), y: 842.5 - 7.0 * F64(y) } }

fn handle(edit world: World, handling: Handling) {
  match handling {
    // A pinch goes to an ant, or most would miss.
    :pinch(finger, x, y) => world.pinch(Int(finger), copy world.colony.places[Int(x) + 128 + y / 2])
    :aim(finger, x, y) => world.aim(Int(finger), place_at(x, y))
    :release(finger) => world.release(Int(finger))
    :tap(x, y) => world.tap(place_at(x, y))
    :reshape(gap, is_narrow, sky) => world.reshape(Pond {
      half_width: if is_narrow { 290.0 } else { 1000.0 },
      top: 10.0 - 4.0 * F64(sky),
      gap: 120.0 + 2.0 * F64(gap),
    })
  }
}

fn play(edit world: World, step: Play) {
  match step {
    :set_down(kind) => world.set_down(kind)
    :carry(finger, which, x, y) => {
      pebbles = copy world.colony.pebbles
      if pebbles.get(which % 3) is some(pebble) { world.pinch(Int(finger), pebble.place) }
      world.aim(Int(finger), place_at(x, y))
    }
    :handle(handling) => handle(edit world, handling)
  }
}

test "after any handling, no ant is left crushed" (layout: Layout, steps: [Handling; 6]) {
  set_time_limit(300s)
  var world = world_after(0.0, layout)
  for step in steps {
    handle(edit world, step)
    for _ in 0..18 { tick_smoothly(edit world) }
    for ant in 0..ant_count {
      if world.ants[ant].role != :linked { expect world.colony.grip_count(ant) == 0 }
    }
  }

  expect_unhurt(edit world)
}

test "after any play with pebbles, no ant is left crushed or inside one" (
  layout: Layout,
  steps: [Play; 5],
) {
  set_time_limit(300s)
  var world = world_after(0.0, layout)
  for kind in Kind.all { world.set_down(kind) }
  for step in steps {
    play(edit world, step)
    for _ in 0..18 { tick_smoothly(edit world) }
  }

  expect_unhurt(edit world)
}

test "after any play, with the switch on or off at each step, ants that hold tight are unhurt" (
  layout: Layout,
  steps: [(Bool, Play); 5],
) {
  set_time_limit(300s)
  var world = world_after(0.0, layout)
  for (is_on, step) in steps {
    world.hold_tight(is_on)
    play(edit world, step)
    for _ in 0..18 { tick_smoothly(edit world) }
  }

  world.hold_tight(true)
  expect_unhurt(edit world)
}

test "ants that are rammed into the water, a corner or each other come out unhurt" {
  set_time_limit(120s)
  var world = world_after(2.0, :clump)
  world.pinch(0, Point { x: -300.0, y: 300.0 })
  world.pinch(1, Point { x: -200.0, y: 300.0 })
  goal = each(Point { y: 9000.0 }, Point { x: -9000.0, y: 9000.0 }, Point { x: -260.0, y: 240.0 })
  for finger in [0, 1] { world.aim(finger, goal) }
  run(edit world, 3.0)
  expect_unhurt(edit world)
}

test "ants that five fingers squeeze into one spot spring back within two seconds" {
  set_time_limit(120s)
  var world = world_after(2.0, :clump, seed: each(1..=3))
  world.hold_tight(each(false, true))
  spot = each(Point { y: 9000.0 }, Point { x: -9000.0, y: 9000.0 })
  for finger in 0..5 {
    world.pinch(finger, Point { x: -255.0, y: 290.0 } + Point.at_angle(1.25 * F64(finger)) * 65.0)
    world.aim(finger, spot)
  }

  run(edit world, 3.0)
  places = world.colony.places
  expect places.any(place => places.count(other => place.is_within(12.0, other)) > 12)
  expect_unhurt(edit world)
}

test "a heap that's pressed down into the puddle comes out unhurt" {
  set_time_limit(120s)
  var world = world_after(4.0, :ball)
  drag(edit world, Point { y: 480.0 }, Point { y: 660.0 }, 1.5)
  run(edit world, 5.0)
  expect_unhurt(edit world)
}

test "ants that pebbles are rammed into spring back within two seconds of their removal" {
  set_time_limit(300s)
  (layout, goal) = each(
    (Layout.ball, Point { y: 9000.0 }),
    (Layout.ball, Point { x: -9000.0, y: 9000.0 }),
    (Layout.clump, Point { x: -9000.0, y: 290.0 }),
    (Layout.strand, Point { x: 200.0, y: 225.0 }),
  )

  var world = World(layout, Pond { half_width: 290.0, gap: 280.0 }, each(1, 2))
  run(edit world, 4.0)
  world.hold_tight(each(false, true))
  for id in PebbleId.all { world.set_down(id.kind) }
  for finger, pebble in copy world.colony.pebbles {
    world.pinch(finger, pebble.place)
    world.aim(finger, goal)
  }

  for _ in 0..180 { tick_smoothly(edit world) }
  for finger in 0..6 {
    world.aim(finger, Point { x: 80.0 * F64(finger) - 200.0, y: 50.0 })
  }

  run(edit world, 0.1)
  expect_unhurt(edit world)
}
