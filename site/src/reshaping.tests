// What becomes of the ants and the pebbles when the gap or the window changes.
import ./experiments { column_at, drag, run }
import ./helpers { expect_unhurt, tick_smoothly, world_after }
import ./pebble { Pebble, PebbleId }
import ./pieces
import ./point { Point }
import ./pond { Pond }
import ./world { World, bring_out }

test "a bridge stretches when the twigs are drawn apart" {
  set_time_limit(120s)
  var world = world_after(15.0, :strand)
  world.reshape(Pond { gap: 640.0 })
  run(edit world, 1.0)
  expect 400.0 < world.colony.pond.gap < 500.0
  run(edit world, 9.0)
  expect world.colony.pond.gap == 640.0
  for x in -300..=300 by 40 {
    expect column_at(F64(x), world).any(place => place.y < 500.0)
  }
}

test "a long strand stays on the twigs when the window is narrowed to a phone's" {
  set_time_limit(120s)
  var world = World(:strand, Pond { half_width: each(460.0, 600.0), gap: 720.0 }, 1)
  run(edit world, 3.0)
  world.reshape(Pond { half_width: 290.0, gap: 380.0 })
  run(edit world, 8.0)
  expect world.colony.pond == Pond { half_width: 290.0, gap: 380.0 }
  expect pieces.of(world.colony).any(piece => piece.twigs.size == 2 and piece.places.size > 300)
}

test "pebbles on a twig are swept in by a narrower window, and stay whole in the pond" {
  var world = world_after(0.0, :ball)
  for index, id in [PebbleId.first_large, PebbleId.first_small] {
    bring_out(edit world, Pebble { id, place: Point { x: 560.0 - 60.0 * F64(index), y: 220.0 } })
  }

  world.reshape(Pond { half_width: 290.0, gap: 280.0 })
  for _ in 0..120 { tick_smoothly(edit world) }
  expect world.colony.pebbles.size == 2
  expect world.colony.pebbles.all(pebble => pebble.place.x + pebble.radius() <= 290.0)
}

test "a shorter window moves no ant, and the pond's top follows them down as they fall" {
  set_time_limit(120s)
  short = Pond { half_width: 290.0, gap: 280.0 }
  var world = World(:strand, Pond { ..short, top: each(-430.0, -2000.0) }, 1)
  drag(edit world, Point { y: 300.0 }, Point { y: world.colony.pond.top }, 1.0)
  run(edit world, 2.0)
  expect world.colony.places.count(place => place.y < world.colony.pond.top + 72.0) > 10

  // They're held for a second more, and then let go.
  var undisturbed = copy world
  for tick in 0..480 {
    if tick == 60 {
      world.release(1)
      undisturbed.release(1)
    }

    world.reshape(short)
    tick_smoothly(edit world)
    undisturbed.tick()
    expect world.colony.places == undisturbed.colony.places
  }

  expect world.colony.pond == short
  expect_unhurt(edit world)
}

test "a shorter window moves no pebble, and the pond's top follows it down" {
  short = Pond { half_width: 290.0, gap: 280.0 }
  var world = World(:clump, Pond { ..short, top: -430.0 }, 1)
  world.set_down(:large)
  drag(edit world, Point { y: 265.0 }, Point { x: 40.0, y: -330.0 }, 1.0)
  run(edit world, 0.5)
  var undisturbed = copy world
  for tick in 0..180 {
    if tick == 30 {
      world.release(1)
      undisturbed.release(1)
    }

    world.reshape(short)
    world.tick()
    undisturbed.tick()
    expect world.colony.pebbles == undisturbed.colony.pebbles
  }

  expect world.colony.pond == short
}

test "the pond's top doesn't wait for an empty pinch" {
  var world = World(:strand, Pond { top: -430.0 }, 1)
  world.pinch(1, Point { y: -350.0 })
  world.reshape(Pond {})
  expect world.colony.pond == Pond {}
}
