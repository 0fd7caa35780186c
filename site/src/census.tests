import ./colony { Grip }
import ./experiments { drag, run, sight }
import ./helpers { plain_ants, world_after }
import ./pebble { Pebble, PebbleId }
import ./point { Point }
import ./pond { Spot }
import ./world { World }

test "one row of ants between the twigs is a strand, until any grip in it is gone" {
  // The other 379 are loose on the water.
  places = List.filled_by(ant_count, ant => {
    if ant <= 20 { Point { x: 20.0 * F64(ant - 10), y: 240.0 } } else { Point { y: 597.0 } }
  })

  var colony = Colony(Pond {}, places)
  colony.take_hold(Grip { ant: 0, hold: :twig(Spot { side: :left, from_tip: 0.0 }) })
  colony.take_hold(Grip { ant: 20, hold: :twig(Spot { side: :right, from_tip: 0.0 }) })
  for ant in 0..20 { colony.take_hold(Grip { ant: ant + 1, hold: :ant(ant) }) }
  ants = List.filled_by(ant_count, ant => Ant {
    radius: 5.0,
    role: if ant <= 20 { :linked } else if ant < 30 { :linking } else { :free },
    strain: if ant < 5 { 0.5 } else { 0.3 },
  })

  expect Census(colony, ants)
    == Census { holding: 16, straining: 5, free: 370, linking: 9, grips: 22, sight: :strand }
  broken = each(0, 7, 20)
  colony.let_go(grip => grip.ant == broken)
  expect Census(colony, ants).sight == :raft
}

test "the strand becomes a bridge" {
  set_time_limit(120s)
  var world = world_after(1.0, :strand)
  expect sight(world) == :strand
  run(edit world, 24.0)
  expect sight(world) == :bridge
}

test "a ball falls, floats and flattens, and can then be drawn up to a twig" {
  set_time_limit(120s)
  var world = world_after(0.5, :ball)
  expect sight(world) == :airborne
  run(edit world, 2.0)
  expect sight(world) == :heap
  run(edit world, 18.0)
  expect sight(world) == :raft
  drag(edit world, Point { y: 560.0 }, Point { x: -210.0, y: 230.0 }, 2.5)
  run(edit world, 0.5)
  expect sight(world) == :chain
}

test "a dropped ball makes a raft at the narrowest gap too" {
  set_time_limit(120s)
  var world = World(:ball, Pond { gap: 120.0 }, 1)
  run(edit world, 20.0)
  expect sight(world) == :raft
}

test "a clump on one twig can be drawn across to the other" {
  set_time_limit(120s)
  var world = world_after(4.0, :clump)
  expect sight(world) == :clinging
  drag(edit world, Point { x: -190.0, y: 330.0 }, Point { x: 225.0, y: 235.0 }, 4.0)
  run(edit world, 0.5)
  world.release(1)
  run(edit world, 4.0)
  expect sight(world) is :strand | :bridge
}

test "two rows of ants that grip one pebble are a strand, but not if they grip two" {
  places = List.filled_by(ant_count, ant => {
    if ant <= 20 and ant != 10 {
      Point { x: 20.0 * F64(ant - 10), y: 240.0 }
    } else {
      Point { y: 597.0 }
    }
  })

  var colony = Colony(Pond {}, places)
  colony.bring_out(Pebble { id: :first_small, place: Point { y: 226.0 } })
  colony.bring_out(Pebble { id: :second_small, place: Point { y: 254.0 } })
  colony.take_hold(Grip { ant: 0, hold: :twig(Spot { side: :left, from_tip: 0.0 }) })
  colony.take_hold(Grip { ant: 20, hold: :twig(Spot { side: :right, from_tip: 0.0 }) })
  for ant in 0..20 { colony.take_hold(Grip { ant: ant + 1, hold: :ant(ant) }) }
  (other, expected) =
    each((PebbleId.first_small, Sight.strand), (PebbleId.second_small, Sight.raft))
  expect colony.take_hold(Grip { ant: 9, hold: :pebble(:first_small) })
  expect colony.take_hold(Grip { ant: 11, hold: :pebble(other) })
  census = Census(colony, plain_ants())
  expect census.sight == expected and census.grips == 22
}
