import ./pond { is_wet }
import ./world { World }

// test/words_in_the_sky.mjs shows that the page keeps its words above this line.
test "at any gap, a fresh strand's ants and their legs leave the sky clear" {
  set_time_limit(120s)
  gap = 4.0 * F64(each(30..=180))
  world = World(:strand, Pond { half_width: max(each(290.0, 1000.0), gap / 2.0 + 100.0), gap }, 1)
  expect world.colony.places.all(place => place.y - 13.0 > 145.0)
}

test "wherever the slider is, a dropped ball falls clear of the twigs and reaches the water" {
  set_time_limit(300s)
  var world = World(:ball, Pond { gap: 4.0 * F64(each(30..=180)) }, 1)
  expect not world.colony.places.any(is_wet)
  for _ in 0..120 {
    world.tick()
    expect world.colony.grips.all(grip => grip.hold is :ant(_))
  }

  expect world.colony.places.any(is_wet)
}
