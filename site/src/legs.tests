import ./experiments { run }
import ./helpers { plain_ants, world_after }
import ./pond { Pond, Spot }

test "every ant is drawn with six legs, none too long, and each grip has a foot on it" {
  var world = world_after(3.0, each(:strand, :ball))
  if each(false, true) {
    world.set_down(:medium)
    run(edit world, 2.0)
    expect world.colony.grips.any(grip => grip.hold is :pebble(_))
  }

  places = world.colony.places
  legs = pose(world.colony, world.ants)
  for ant, place in places {
    expect legs[ant].size == 6
    expect legs[ant].all(leg => leg.hip == place and leg.foot.is_within(13.001, place))
  }

  for grip in world.colony.grips {
    match grip.hold {
      :ant(other) =>
        expect legs[grip.ant].any(mine => legs[other].any(theirs => mine.foot == theirs.foot))
      :twig(spot) => expect legs[grip.ant].any(
        leg => leg.foot.is_within(10.001, world.colony.pond.place_of(spot))
      )
      :pebble(id) => expect legs[grip.ant].any(
        leg => leg.foot.is_within(id.kind.radius() + 0.001, world.colony.place_of(grip.hold))
      )
    }
  }
}

test "a leg that holds a twig ends on its bark, and two that hold each other meet halfway" {
  var places = List.filled(ant_count, Point { y: 597.0 })
  places[0] = Point { x: 188.0, y: 251.0 }
  places[1] = Point { x: 168.0, y: 261.0 }
  var colony = Colony(Pond {}, places)

  // The tip is at (200, 235), which is 20 from the first ant, and the twig's radius is 10.
  expect colony.take_hold(Grip { ant: 0, hold: :twig(Spot { side: :right, from_tip: 0.0 }) })
  expect colony.take_hold(Grip { ant: 1, hold: :ant(0) })
  legs = pose(colony, plain_ants())
  expect legs[0][..2].map(leg => leg.foot)
    == [Point { x: 194.0, y: 243.0 }, Point { x: 178.0, y: 256.0 }]
  expect legs[1][0].foot == Point { x: 178.0, y: 256.0 }
}
