import ./experiments { run }
import ./helpers { middle_of, world_after }
import ./pebble { Kind }

test "a tapped bridge dips, and springs back" {
  set_time_limit(120s)
  var world = world_after(15.0, :strand)
  before = middle_of(world)
  world.tap(before)
  run(edit world, 0.25)
  expect middle_of(world).y > before.y + 30.0
  run(edit world, 0.6)
  expect middle_of(world).y < before.y + 15.0
}

test "a tap knocks a pebble as it does an ant" {
  var world = world_after(0.0, :clump)
  world.set_down(each(Kind.all))
  (distance, speed) = each((0.0, 360.0), (47.5, 270.0), (96.0, 0.0))
  world.tap(world.colony.pebbles[0].place + Point { x: distance })
  expect world.colony.pebbles[0].velocity == Point { y: speed }
}
