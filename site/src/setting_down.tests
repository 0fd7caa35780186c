import ./colony { ant_count }
import ./experiments { run }
import ./helpers { world_after }
import ./layouts { Layout }
import ./pebble { Kind, PebbleId, find }
import ./point { Point }
import ./pond { Pond }
import ./world { World }

// Sets down the pebbles that are left, in every order. For each that's set on something still, this
// gives how many were out, and the farthest that it pushes an ant down in a quarter of a second.
fn dents(world: World) -> List<(Int, F64)> {
  var found = List<(Int, F64)>(), alone = copy world
  run(edit alone, 0.25)
  out = world.colony.pebbles
  is_still = out.all(pebble => {
    find(pebble.id, alone.colony.pebbles) is some(later)
      and later.place.is_within(2.0, pebble.place)
  })

  for kind in Kind.all.filter(kind => not world.colony.spares(kind).is_empty()) {
    var laden = copy world, dent = 0.0
    laden.set_down(kind)
    run(edit laden, 0.25)
    for ant, place in laden.colony.places { dent = max(dent, place.y - alone.colony.places[ant].y) }
    if is_still { found.push((out.size, dent)) }
    if out.size == 5 { continue }
    run(edit laden, 2.25)
    if laden.colony.pebbles.size > out.size { found += dents(laden) }
  }

  found
}

test "a pebble is set down just touching the topmost ant or pebble, however high that is" {
  var world = world_after(0.0, each(Layout.strand, Layout.ball))
  for id in PebbleId.all.reversed() {
    before = copy world.colony
    world.set_down(id.kind)
    pebble = world.colony.pebbles.last() else panic("it should be out")
    gaps = List.filled_by(
      ant_count,
      ant => pebble.clearance(before.places[ant]) - world.ants[ant].radius,
    ) + before.pebbles.map(other => pebble.clearance(other.place) - other.radius())
    expect (gaps.min() else 9.0).is_near(0.0, 0.001)
    expect pebble.place.x == 0.0 and pebble.velocity == Point {}
    expect before.places.all(place => place.x.abs() > 10.0 or place.y > pebble.place.y)
    expect before.pebbles.all(other => other.place.y > pebble.place.y)
  }
}

test "a pebble with nothing to be set on drops, and so does one that's set on it as it falls" {
  var world = world_after(0.0, :clump)
  world.set_down(each(Kind.all))
  run(edit world, each(0.0, 0.1))
  world.set_down(each(Kind.all))
  starts = world.colony.pebbles.map(pebble => pebble.place.y)
  run(edit world, 0.5)

  // In half a second, a free fall from rest is 29.
  for index, pebble in world.colony.pebbles { expect pebble.place.y - starts[index] > 27.0 }
}

test "a large pebble that's set down on a small one sinks in gradually, and is carried" {
  set_time_limit(1200s)
  var depths_mm = List<F64>(), carried = 0
  for seed in 0..40 {
    var world = world_after(30.0, :strand, seed: seed)
    world.set_down(:small)
    run(edit world, 5.0)
    world.set_down(:large)
    start = world.colony.pebbles[1].place.y
    run(edit world, 1.0)
    depths_mm.push((world.colony.pebbles[1].place.y - start) / 4.0)
    run(edit world, 12.0)
    if world.load() == 325 { carried += 1 }
  }

  depths_mm.sort_with((one, other) => one < other)
  expect (depths_mm[19] + depths_mm[20]) / 2.0 <= 10.0
  expect carried >= 36
}

test "whatever pile a pebble is set down on, the ants hardly feel it at first" {
  set_time_limit(600s)

  // This bridge carries all six, and is too steady to hide a dent.
  var world = World(:strand, Pond { gap: 120.0 }, 1)
  world.hold_tight(true)
  run(edit world, 2.0)
  found = dents(world)
  for out in 0..=5 { expect found.count(((count, _)) => count == out) >= 3 }
  expect found.count(((_, dent)) => dent > 1.0) == 0
}
