import ./experiments { column_at, drag, is_any_crushed, mean_y, run }
import ./helpers { world_after }
import ./pebble { PebbleId, find }
import ./pieces
import ./point { Point }
import ./pond { water_level }

// This is over the ants that are between these distances from the middle.
fn mean_strain(world: World, nearest: F64, farthest: F64) -> F64 {
  var strains = List<F64>()
  for ant, place in world.colony.places {
    if nearest <= place.x.abs() < farthest { strains.push(world.ants[ant].strain) }
  }

  strains.sum() / F64(strains.size)
}

test "a strand hangs from the twigs, and is more strained than the heaps on them" {
  world = world_after(3.0, :strand)
  expect 270.0 < mean_y(column_at(0.0, world)) < 420.0
  expect mean_strain(world, 0.0, 150.0) > 0.2
  expect mean_strain(world, 250.0, 600.0) < 0.1
}

// test/words_in_the_sky.mjs shows that the page keeps its words above this line.
test "at any gap, a fresh strand's ants and their legs leave the sky clear" {
  set_time_limit(120s)
  gap = 4.0 * F64(each(30..=180))
  world = World(:strand, Pond { half_width: max(each(290.0, 1000.0), gap / 2.0 + 100.0), gap }, 1)
  expect world.colony.places.all(place => place.y - 13.0 > 145.0)
}

test "a ball falls to the water in one piece" {
  world = world_after(5.0, :ball)
  expect mean_y(world.colony.places) > 480.0

  // Some 20 to 50 ants are free by now, and hold nothing. Of the rest, one may be just linking up.
  linked = world.ants.count(ant => ant.role == :linked)
  expect linked > 330 and F64(world.colony.grips.size) > 2.4 * F64(linked)
  expect pieces.of(world.colony).any(piece => piece.places.size >= linked - 5)
}

test "a sagging strand thickens into a bridge, and nobody falls off" {
  set_time_limit(120s)
  var world = world_after(1.0, :strand, seed: each(1, 2))
  thin = column_at(0.0, world).size
  run(edit world, 44.0)
  expect column_at(0.0, world).size >= thin * 3 / 2
  expect world.colony.places.all(place => place.y < 450.0)
}

test "a dropped ball spreads out into a raft" {
  set_time_limit(120s)
  world = world_after(30.0, :ball)
  places = world.colony.places

  // The ball was about 230 across.
  expect places.any(place => place.x < -250.0) and places.any(place => place.x > 250.0)
  expect places.all(place => place.y > water_level - 130.0)

  // The water itself bears it up, so hardly any of it rests at the deepest that an ant can go.
  sunk = List.filled_by(ant_count, ant => world.ants[ant].role == :linked and places[ant].y > 601.0)
  expect sunk.count(is_sunk => is_sunk) < 10
}

test "wherever the slider is, a dropped ball falls clear of the twigs and reaches the water" {
  set_time_limit(300s)
  var world = World(:ball, Pond { gap: 4.0 * F64(each(30..=180)) }, 1)
  expect not world.colony.places.any(is_wet)
  for _ in 0..120 {
    world.tick()
    expect world.colony.grips.all(grip => grip.hold is :ant(_))
  }

  expect world.colony.places.any(is_wet)
}

// Ant 0 is free, and ant 1 is the only one that's strained. The rest are afloat, far to the left.
fn world_with_lone_ant(place: Point, strained_place: Point) -> World {
  var places = List.filled_by(ant_count, ant => {
    Point { x: -590.0 + 12.0 * F64(ant % 20), y: 595.0 - 12.0 * F64(ant / 20) }
  })

  var ants = List.filled(ant_count, Ant { radius: 5.5 })
  (places[0], places[1]) = (place, strained_place)
  ants[0].role = :free
  ants[1].strain = 0.8
  World { colony: Colony(Pond {}, places), ants, wanted_pond: Pond {}, rng: random.new(1) }
}

test "a free ant on a bare twig, or on open water, walks straight toward the strain" {
  (start, target) = each(
    (Point { x: 320.0, y: 236.0 }, Point { x: 220.0, y: 226.0 }),
    (Point { x: 100.0, y: 597.0 }, Point { x: 0.0, y: 590.0 }),
  )
  var world = world_with_lone_ant(start, target)
  world.tick()
  walk = (world.colony.places[0] - start) / tick_seconds
  expect world.ants[0].has_footing and walk.is_within(0.01, (target - start).unit() * 62.0)
}

test "a free ant in the air has no footing, and falls past the strain" {
  var world = world_with_lone_ant(Point { x: 100.0, y: 400.0 }, Point { x: 0.0, y: 400.0 })
  run(edit world, 0.5)
  expect not world.ants[0].has_footing
  expect world.colony.places[0].x == 100.0 and world.colony.places[0].y > 425.0
}

test "the puddle is still until the ants land in it, or it's tapped" {
  var world = world_after(0.5, :ball)
  expect world.ripples.surface().all(point => point.y == water_level)
  if each(true, false) { run(edit world, 1.3) } else { world.tap(Point { x: 400.0, y: 620.0 }) }
  run(edit world, 0.2)
  expect world.ripples.surface().any(point => point.y > water_level + 3.0)
}

test "a bridge stretches when the twigs are drawn apart" {
  set_time_limit(120s)
  var world = world_after(15.0, :strand)
  world.reshape(Pond { gap: 640.0 })
  run(edit world, 1.0)
  expect 400.0 < world.colony.pond.gap < 500.0
  run(edit world, 9.0)
  expect world.colony.pond.gap == 640.0
  for x in -300..=300 by 40 {
    expect column_at(F64(x), world).any(place => place.y < 500.0)
  }
}

test "a long strand stays on the twigs when the window is narrowed to a phone's" {
  set_time_limit(120s)
  var world = World(:strand, Pond { half_width: each(460.0, 600.0), gap: 720.0 }, 1)
  run(edit world, 3.0)
  world.reshape(Pond { half_width: 290.0, gap: 380.0 })
  run(edit world, 8.0)
  expect world.colony.pond == Pond { half_width: 290.0, gap: 380.0 }
  expect pieces.of(world.colony).any(piece => piece.twigs.size == 2 and piece.places.size > 300)
}

test "a shorter window moves no ant, and the pond's top follows them down as they fall" {
  set_time_limit(120s)
  short = Pond { half_width: 290.0, gap: 280.0 }
  var world = World(:strand, Pond { ..short, top: each(-430.0, -2000.0) }, 1)
  drag(edit world, Point { y: 300.0 }, Point { y: world.colony.pond.top }, 1.0)
  run(edit world, 2.0)
  expect world.colony.places.count(place => place.y < world.colony.pond.top + 72.0) > 10

  // They're held for a second more, and then let go.
  var undisturbed = copy world
  for tick in 0..480 {
    if tick == 60 {
      world.release(1)
      undisturbed.release(1)
    }

    world.reshape(short)
    tick_smoothly(edit world)
    undisturbed.tick()
    expect world.colony.places == undisturbed.colony.places
  }

  expect world.colony.pond == short
  expect_unhurt(edit world)
}

test "the pond's top doesn't wait for an empty pinch" {
  var world = World(:strand, Pond { top: -430.0 }, 1)
  world.pinch(1, Point { y: -350.0 })
  world.reshape(Pond {})
  expect world.colony.pond == Pond {}
}

// The numbers are scaled to places, some of which are well outside the picture.
type Handling =
  | pinch(finger: Bool, x: i8, y: u8)
  | aim(finger: Bool, x: i8, y: u8)
  | release(finger: Bool)
  | tap(x: i8, y: u8)
  | reshape(gap: u8, is_narrow: Bool, sky: u8)

fn place_at(x: i8, y: u8) -> Point { Point { x: 6.0 * F64(x), y: 842.5 - 7.0 * F64(y) } }

fn handle(edit world: World, handling: Handling) {
  match handling {
    // A pinch goes to an ant, or most would miss.
    :pinch(finger, x, y) => world.pinch(Int(finger), copy world.colony.places[Int(x) + 128 + y / 2])
    :aim(finger, x, y) => world.aim(Int(finger), place_at(x, y))
    :release(finger) => world.release(Int(finger))
    :tap(x, y) => world.tap(place_at(x, y))
    :reshape(gap, is_narrow, sky) => world.reshape(Pond {
      half_width: if is_narrow { 290.0 } else { 1000.0 },
      top: 10.0 - 4.0 * F64(sky),
      gap: 120.0 + 2.0 * F64(gap),
    })
  }
}

// The claims would let an ant jump anywhere in the pond, as a NaN in its forces would make it do.
fn tick_smoothly(edit world: World) {
  before = copy world.colony
  world.tick()
  for ant, place in world.colony.places { expect place.is_within(25.0, before.places[ant]) }
  for pebble in world.colony.pebbles {
    expect find(pebble.id, before.pebbles) is some(was) and pebble.place.is_within(50.0, was.place)
  }
}

// That none is under water needs no test, since it's a claim on Colony.
fn expect_unhurt(edit world: World) {
  for finger in world.pinches.map(fingers => fingers.id) { world.release(finger) }
  run(edit world, 2.0)
  for ant in world.ants {
    expect ant.velocity.length() < 1201.0 and ant.strain.is_finite()
  }

  expect not is_any_crushed(world)
}

test "after any handling, no ant is left crushed" (layout: Layout, steps: [Handling; 6]) {
  set_time_limit(300s)
  var world = world_after(0.0, layout)
  for step in steps {
    handle(edit world, step)
    for _ in 0..18 { tick_smoothly(edit world) }
    for ant in 0..ant_count {
      if world.ants[ant].role != :linked { expect world.colony.grip_count(ant) == 0 }
    }
  }

  expect_unhurt(edit world)
}

test "ants that are rammed into the water, a corner or each other come out unhurt" {
  set_time_limit(120s)
  var world = world_after(2.0, :clump)
  world.pinch(0, Point { x: -300.0, y: 300.0 })
  world.pinch(1, Point { x: -200.0, y: 300.0 })
  goal = each(Point { y: 9000.0 }, Point { x: -9000.0, y: 9000.0 }, Point { x: -260.0, y: 240.0 })
  for finger in [0, 1] { world.aim(finger, goal) }
  run(edit world, 3.0)
  expect_unhurt(edit world)
}

test "ants that five fingers squeeze into one spot spring back within two seconds" {
  set_time_limit(120s)
  var world = world_after(2.0, :clump, seed: each(1..=3))
  world.hold_tight(each(false, true))
  spot = each(Point { y: 9000.0 }, Point { x: -9000.0, y: 9000.0 })
  for finger in 0..5 {
    world.pinch(finger, Point { x: -255.0, y: 290.0 } + Point.at_angle(1.25 * F64(finger)) * 65.0)
    world.aim(finger, spot)
  }

  run(edit world, 3.0)
  places = world.colony.places
  expect places.any(place => places.count(other => place.is_within(12.0, other)) > 12)
  expect_unhurt(edit world)
}

test "a heap that's pressed down into the puddle comes out unhurt" {
  set_time_limit(120s)
  var world = world_after(4.0, :ball)
  drag(edit world, Point { y: 480.0 }, Point { y: 660.0 }, 1.5)
  run(edit world, 5.0)
  expect_unhurt(edit world)
}

// The material is chaotic, so the least change to a force or a random draw alters these sums. A
// change that's meant to alter how the ants behave has to record them afresh.
test "with no pebble out, the ants go exactly where they did before there were pebbles" {
  set_time_limit(120s)
  (layout, expected) = each(
    (Layout.strand, "95075.504685"),
    (Layout.clump, "15972.934216"),
    (Layout.ball, "242893.752811"),
  )
  var world = world_after(6.0, layout)
  world.tap(copy world.colony.places[0])
  drag(edit world, copy world.colony.places[200], Point { x: 100.0, y: 150.0 }, 1.0)
  world.release(1)
  world.reshape(Pond { half_width: 500.0, gap: 460.0 })
  run(edit world, 3.0)
  expect world.colony.places.sum(place => place.x + place.y).to_fixed(6) == expected
}

test "the ants and the pebbles go exactly where they did before they could hold tight" {
  set_time_limit(120s)
  (layout, expected) = each((Layout.strand, "108195.607582"), (Layout.ball, "221512.425963"))
  var world = world_after(6.0, layout)
  world.set_down(:large)
  run(edit world, 3.0)
  places = world.colony.places + world.colony.pebbles.map(pebble => pebble.place)
  expect places.sum(place => place.x + place.y).to_fixed(6) == expected
}

// The large one is set down on ants that have climbed the small one, and soon comes to rest on
// that.
test "pebbles that are set down on ants go exactly where they always did, even if they meet" {
  set_time_limit(120s)
  (seed, expected) = each((0, "123329.668957"), (56, "99412.778855"))
  var world = world_after(30.0, :strand, seed: seed)
  world.set_down(:small)
  run(edit world, 5.0)
  world.set_down(:large)
  expect pebbles_apart(world) > 2.0
  var has_met = false
  for _ in 0..100 {
    world.tick()
    has_met = has_met or pebbles_apart(world) < 0.0
  }

  places = world.colony.places + world.colony.pebbles.map(pebble => pebble.place)
  expect has_met and places.sum(place => place.x + place.y).to_fixed(6) == expected
}

fn pebbles_apart(world: World) -> F64 {
  [one, other] = world.colony.pebbles else panic("two should be out")
  one.clearance(other.place) - other.radius()
}

test "each size has two pebbles, which fall from the twigs' height, sink and come back" {
  kind = each(Kind.all)
  var world = world_after(0.0, :clump), alone = copy world
  world.set_down(kind)
  expect world.colony.pebbles.map(pebble => pebble.place) == [Point { y: 235.0 }]
  expect world.colony.spares(kind).size == 1
  for _ in 0..2 { world.set_down(kind) }
  expect world.colony.pebbles.size == 2
  expect Kind.all.all(other => world.colony.spares(other).size == if other == kind { 0 } else { 2 })

  run(edit world, 2.3)
  expect world.ripples.surface().any(point => point.y > water_level + 3.0)
  run(edit world, 3.7)
  expect world.colony.pebbles.is_empty() and world.colony.spares(kind).size == 2

  // They touched no ant, so they made no difference to any.
  run(edit alone, 6.0)
  expect world.colony.places == alone.colony.places
}

test "a pebble is set down just touching the topmost ant or pebble, however high that is" {
  var world = world_after(0.0, each(Layout.strand, Layout.ball))
  for id in PebbleId.all.reversed() {
    before = copy world.colony
    world.set_down(id.kind)
    pebble = world.colony.pebbles.last() else panic("it should be out")
    gaps = List.filled_by(
      ant_count,
      ant => pebble.clearance(before.places[ant]) - world.ants[ant].radius,
    ) + before.pebbles.map(other => pebble.clearance(other.place) - other.radius())
    expect (gaps.min() else 9.0).is_near(0.0, 0.001)
    expect pebble.place.x == 0.0 and pebble.velocity == Point {}
    expect before.places.all(place => place.x.abs() > 10.0 or place.y > pebble.place.y)
    expect before.pebbles.all(other => other.place.y > pebble.place.y)
  }
}

test "a large pebble that's set down on a small one sinks in gradually, and is carried" {
  set_time_limit(1200s)
  var depths_mm = List<F64>(), carried = 0
  for seed in 0..40 {
    var world = world_after(30.0, :strand, seed: seed)
    world.set_down(:small)
    run(edit world, 5.0)
    world.set_down(:large)
    start = world.colony.pebbles[1].place.y
    run(edit world, 1.0)
    depths_mm.push((world.colony.pebbles[1].place.y - start) / 4.0)
    run(edit world, 12.0)
    if world.load() == 325 { carried += 1 }
  }

  depths_mm.sort_with((one, other) => one < other)
  expect (depths_mm[19] + depths_mm[20]) / 2.0 <= 10.0
  expect carried >= 36
}

// Sets down the pebbles that are left, in every order. For each that's set on something still, this
// gives how many were out, and the farthest that it pushes an ant down in a quarter of a second.
fn dents(world: World) -> List<(Int, F64)> {
  var found = List<(Int, F64)>(), alone = copy world
  run(edit alone, 0.25)
  out = world.colony.pebbles
  is_still = out.all(pebble => {
    find(pebble.id, alone.colony.pebbles) is some(later)
      and later.place.is_within(2.0, pebble.place)
  })

  for kind in Kind.all.filter(kind => not world.colony.spares(kind).is_empty()) {
    var laden = copy world, dent = 0.0
    laden.set_down(kind)
    run(edit laden, 0.25)
    for ant, place in laden.colony.places { dent = max(dent, place.y - alone.colony.places[ant].y) }
    if is_still { found.push((out.size, dent)) }
    if out.size == 5 { continue }
    run(edit laden, 2.25)
    if laden.colony.pebbles.size > out.size { found += dents(laden) }
  }

  found
}

test "whatever pile a pebble is set down on, the ants hardly feel it at first" {
  set_time_limit(600s)

  // This bridge carries all six, and is too steady to hide a dent.
  var world = World(:strand, Pond { gap: 120.0 }, 1)
  world.hold_tight(true)
  run(edit world, 2.0)
  found = dents(world)
  for out in 0..=5 { expect found.count(((count, _)) => count == out) >= 3 }
  expect found.count(((_, dent)) => dent > 1.0) == 0
}

test "a pebble with nothing to be set on drops, and so does one that's set on it as it falls" {
  var world = world_after(0.0, :clump)
  world.set_down(each(Kind.all))
  run(edit world, each(0.0, 0.1))
  world.set_down(each(Kind.all))
  starts = world.colony.pebbles.map(pebble => pebble.place.y)
  run(edit world, 0.5)

  // In half a second, a free fall from rest is 29.
  for index, pebble in world.colony.pebbles { expect pebble.place.y - starts[index] > 27.0 }
}

test "a pebble's weight strains a bridge, and free ants come to help" {
  set_time_limit(120s)
  var bare = world_after(30.0, :strand, seed: each(1, 2)), laden = copy bare
  laden.set_down(:large)
  run(edit bare, 15.0)
  var helpers = 0
  for _ in 0..900 {
    before = copy laden.ants
    laden.tick()
    for ant, place in laden.colony.places {
      has_arrived = before[ant].role == :free and laden.ants[ant].role == :settling
      if has_arrived and place.x.abs() < 200.0 { helpers += 1 }
    }
  }

  expect mean_strain(laden, 0.0, 150.0) > 1.3 * mean_strain(bare, 0.0, 150.0)
  expect helpers > 50
}

test "a free ant walks straight over a pebble, and doesn't move it" {
  var world = world_with_lone_ant(Point { x: 340.0, y: 225.0 }, Point { x: 230.0, y: 222.0 })
  world.colony.bring_out(Pebble { id: :first_large, place: Point { x: 300.0, y: 203.0 } })
  var has_crossed_face = false
  for _ in 0..40 {
    world.ants[1].strain = 0.8
    world.tick()
    has_crossed_face =
      has_crossed_face or world.colony.pebbles[0].clearance(world.colony.places[0]) < -8.0
    expect world.ants[0].has_footing
  }

  expect has_crossed_face and world.colony.pebbles[0].place.x.is_near(300.0, 0.1)
}

test "an ant that settles on a pebble walks to its rim before it links up" {
  var world = world_with_lone_ant(Point { x: 302.0, y: 195.0 }, Point { x: -500.0, y: 597.0 })
  world.colony.bring_out(Pebble { id: :first_large, place: Point { x: 300.0, y: 203.0 } })
  world.ants[0].take_role(:settling)
  for _ in 0..60 {
    world.tick()
    clearance = world.colony.pebbles[0].clearance(world.colony.places[0])
    expect world.ants[0].role == :settling or clearance > 0.0
  }

  expect world.colony.grips.any(grip => grip.ant == 0 and grip.hold == :pebble(:first_large))
}

type Play = set_down(Kind) | carry(finger: Bool, which: u8, x: i8, y: u8) | handle(Handling)

fn play(edit world: World, step: Play) {
  match step {
    :set_down(kind) => world.set_down(kind)
    :carry(finger, which, x, y) => {
      pebbles = copy world.colony.pebbles
      if pebbles.get(which % 3) is some(pebble) { world.pinch(Int(finger), pebble.place) }
      world.aim(Int(finger), place_at(x, y))
    }
    :handle(handling) => handle(edit world, handling)
  }
}

test "after any play with pebbles, no ant is left crushed or inside one" (
  layout: Layout,
  steps: [Play; 5],
) {
  set_time_limit(300s)
  var world = world_after(0.0, layout)
  for kind in Kind.all { world.set_down(kind) }
  for step in steps {
    play(edit world, step)
    for _ in 0..18 { tick_smoothly(edit world) }
  }

  expect_unhurt(edit world)
}

test "ants that pebbles are rammed into spring back within two seconds of their removal" {
  set_time_limit(300s)
  (layout, goal) = each(
    (Layout.ball, Point { y: 9000.0 }),
    (Layout.ball, Point { x: -9000.0, y: 9000.0 }),
    (Layout.clump, Point { x: -9000.0, y: 290.0 }),
    (Layout.strand, Point { x: 200.0, y: 225.0 }),
  )

  var world = World(layout, Pond { half_width: 290.0, gap: 280.0 }, each(1, 2))
  run(edit world, 4.0)
  world.hold_tight(each(false, true))
  for id in PebbleId.all { world.set_down(id.kind) }
  for finger, pebble in copy world.colony.pebbles {
    world.pinch(finger, pebble.place)
    world.aim(finger, goal)
  }

  for _ in 0..180 { tick_smoothly(edit world) }
  for finger in 0..6 {
    world.aim(finger, Point { x: 80.0 * F64(finger) - 200.0, y: 50.0 })
  }

  run(edit world, 0.1)
  expect_unhurt(edit world)
}

test "a shorter window moves no pebble, and the pond's top follows it down" {
  short = Pond { half_width: 290.0, gap: 280.0 }
  var world = World(:clump, Pond { ..short, top: -430.0 }, 1)
  world.set_down(:large)
  drag(edit world, Point { y: 265.0 }, Point { x: 40.0, y: -330.0 }, 1.0)
  run(edit world, 0.5)
  var undisturbed = copy world
  for tick in 0..180 {
    if tick == 30 {
      world.release(1)
      undisturbed.release(1)
    }

    world.reshape(short)
    world.tick()
    undisturbed.tick()
    expect world.colony.pebbles == undisturbed.colony.pebbles
  }

  expect world.colony.pond == short
}

test "pebbles on a twig are swept in by a narrower window, and stay whole in the pond" {
  var world = world_after(0.0, :ball)
  for index, id in [PebbleId.first_large, PebbleId.first_small] {
    world.colony.bring_out(Pebble { id, place: Point { x: 560.0 - 60.0 * F64(index), y: 220.0 } })
  }

  world.reshape(Pond { half_width: 290.0, gap: 280.0 })
  for _ in 0..120 { tick_smoothly(edit world) }
  expect world.colony.pebbles.size == 2
  expect world.colony.pebbles.all(pebble => pebble.place.x + pebble.radius() <= 290.0)
}

test "a pebble that's caught too late sinks, and the pinch doesn't get it when it's next out" {
  var world = world_after(0.0, :clump)
  place = Point { y: 641.5 }
  world.colony.bring_out(Pebble { id: :first_small, place, velocity: Point { y: 1200.0 } })
  world.pinch(1, place)
  expect world.pinches[0].holds_pebble(:first_small)
  world.tick()
  expect world.colony.pebbles.is_empty()
  world.set_down(:small)
  run(edit world, 0.2)
  expect world.pinches.is_empty() and world.colony.pebbles[0].place.y < 250.0
}

test "holding tight moves nothing, keeps the best, and lasts through starting over" {
  set_time_limit(120s)
  var world = world_after(0.0, :strand)
  expect not world.colony.is_holding_tight
  world.set_down(:small)
  run(edit world, 6.0)
  var before = copy world
  world.hold_tight(true)
  expect world.colony.places == before.colony.places and world.colony.grips == before.colony.grips
  expect world.best.weight == 25 and world.load() == 25

  // Pressed twice between ticks, it has made no difference at all.
  world.hold_tight(false)
  run(edit world, 1.0)
  run(edit before, 1.0)
  expect world.colony.places == before.colony.places

  is_on = each(true, false)
  world.hold_tight(is_on)
  world.start_over(:clump, 2)
  world.tick()
  expect world.colony.is_holding_tight == is_on and world.best.weight == 25
}

test "a load earns its best while they hold tight, and switching doesn't restart the five seconds" {
  set_time_limit(120s)
  var world = world_after(0.0, :strand)
  world.set_down(:medium)
  for is_on in [true, false, true] {
    expect world.best.weight == 0
    world.hold_tight(is_on)
    run(edit world, 1.8)
  }

  expect world.best.weight == 100
}

test "holding tight, no ant that has a grip goes crawling, until they're let off" {
  set_time_limit(120s)
  var world = world_after(4.0, each(Layout.all))
  world.hold_tight(true)
  for _ in 0..300 {
    before = copy world.colony
    world.tick()
    for grip in before.grips { expect world.ants[grip.ant].role == :linked }
  }

  before = copy world.colony
  world.hold_tight(false)
  run(edit world, 1.0)
  expect before.grips.any(grip => world.ants[grip.ant].role == :free)
}

test "after any play, with the switch on or off at each step, ants that hold tight are unhurt" (
  layout: Layout,
  steps: [(Bool, Play); 5],
) {
  set_time_limit(300s)
  var world = world_after(0.0, layout)
  for (is_on, step) in steps {
    world.hold_tight(is_on)
    play(edit world, step)
    for _ in 0..18 { tick_smoothly(edit world) }
  }

  world.hold_tight(true)
  expect_unhurt(edit world)
}
