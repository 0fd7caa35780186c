import ./experiments { run }
import ./helpers { world_after }

test "the puddle is still until the ants land in it, or it's tapped" {
  var world = world_after(0.5, :ball)
  expect world.ripples.surface().all(point => point.y == water_level)
  if each(true, false) { run(edit world, 1.3) } else { world.tap(Point { x: 400.0, y: 620.0 }) }
  run(edit world, 0.2)
  expect world.ripples.surface().any(point => point.y > water_level + 3.0)
}
