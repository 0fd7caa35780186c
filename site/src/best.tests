import ./experiments { run }
import ./helpers { strand_with, world_after }
import ./point { Point }
import ./pond { Pond }

test "a load is the best after five seconds, unless something is pinched meanwhile" {
  var world = strand_with(:small)
  run(edit world, 2.0)
  (place, is_on_time) =
    each((Point { x: 400.0, y: 60.0 }, true), (Point { x: 260.0, y: 210.0 }, false))
  world.pinch(1, place)
  run(edit world, 1.0)
  world.release(1)
  run(edit world, 1.9)
  expect world.load() == 25 and world.best.weight == 0
  run(edit world, 0.2)
  expect world.best.weight == if is_on_time { 25 } else { 0 }
  run(edit world, 3.0)
  expect world.best.weight == 25
}

test "starting over returns the pebbles and keeps the best, but not a part of five seconds" {
  var world = strand_with(:small)
  (seconds, best) = each((5.1, 25), (4.9, 0))
  run(edit world, seconds)
  world.start_over(:strand, 2)
  expect world.colony.pebbles.is_empty() and world.load() == 0
  world.set_down(:small)
  run(edit world, 1.0)
  expect world.best.weight == best
}

test "a best that's cleared for a new gap takes five seconds from when the twigs have stopped" {
  var world = strand_with(:small)
  run(edit world, 6.0)
  world.reshape(Pond { half_width: 500.0, top: -100.0 })
  expect world.best.weight == 25

  // The twigs take a second to get there.
  world.clear_best()
  world.reshape(Pond { gap: 330.0 })
  expect world.best.weight == 0
  run(edit world, 5.9)
  expect world.best.weight == 0
  run(edit world, 0.2)
  expect world.best.weight == 25
}

test "a window that moves the twigs keeps the best, and the next five seconds wait for them" {
  var world = strand_with(:small)
  run(edit world, 6.0)
  world.set_down(:small)
  run(edit world, 3.0)
  expect world.load() == 50
  world.reshape(Pond { gap: 330.0 })
  run(edit world, 5.9)
  expect world.best.weight == 25
  run(edit world, 0.2)
  expect world.best.weight == 50
}

test "a load earns its best while they hold tight, and switching doesn't restart the five seconds" {
  set_time_limit(120s)
  var world = world_after(0.0, :strand)
  world.set_down(:medium)
  for is_on in [true, false, true] {
    expect world.best.weight == 0
    world.hold_tight(is_on)
    run(edit world, 1.8)
  }

  expect world.best.weight == 100
}
