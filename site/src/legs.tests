import ./helpers { world_after }

test "every ant is drawn with six legs, none too long, and each grip has a foot on it" {
  world = world_after(3.0, each(:strand, :ball))
  places = world.colony.places
  legs = pose(world.colony, world.ants)
  for ant, place in places {
    expect legs[ant].size == 6
    expect legs[ant].all(leg => leg.hip == place and leg.foot.is_within(13.001, place))
  }

  for grip in world.colony.grips {
    if grip.hold is :ant(other) {
      expect legs[grip.ant].any(mine => legs[other].any(theirs => mine.foot == theirs.foot))
    }
  }
}
