// What Hold tight does to a whole world. gripping.tests has what it does to one grip.
import ./experiments { run }
import ./helpers { world_after }
import ./layouts { Layout }

test "holding tight moves nothing, keeps the best, and lasts through starting over" {
  set_time_limit(120s)
  var world = world_after(0.0, :strand)
  expect not world.colony.is_holding_tight
  world.set_down(:small)
  run(edit world, 6.0)
  var before = copy world
  world.hold_tight(true)
  expect world.colony.places == before.colony.places and world.colony.grips == before.colony.grips
  expect world.best.weight == 25 and world.load() == 25

  // Pressed twice between ticks, it has made no difference at all.
  world.hold_tight(false)
  run(edit world, 1.0)
  run(edit before, 1.0)
  expect world.colony.places == before.colony.places

  is_on = each(true, false)
  world.hold_tight(is_on)
  world.start_over(:clump, 2)
  world.tick()
  expect world.colony.is_holding_tight == is_on and world.best.weight == 25
}

test "holding tight, no ant that has a grip goes crawling, until they're let off" {
  set_time_limit(120s)
  var world = world_after(4.0, each(Layout.all))
  world.hold_tight(true)
  for _ in 0..300 {
    before = copy world.colony
    world.tick()
    for grip in before.grips { expect world.ants[grip.ant].role == :linked }
  }

  before = copy world.colony
  world.hold_tight(false)
  run(edit world, 1.0)
  expect before.grips.any(grip => world.ants[grip.ant].role == :free)
}

// Left to link up where they arrived, dozens would hook only to each other, and drop off.
test "ants that are crawling when the rest start to hold tight all link up, and none falls off" {
  set_time_limit(300s)
  (layout, seconds) = each((Layout.strand, 3.0), (Layout.strand, 10.0), (Layout.clump, 10.0))
  var world = world_after(seconds, layout, seed: each(0, 3, 4))
  expect world.ants.count(ant => ant.role != :linked) > 10
  world.hold_tight(true)
  run(edit world, 20.0)
  for index, ant in world.ants {
    expect ant.role == :linked and world.colony.grip_count(index) > 0
    expect world.colony.places[index].y < 540.0
  }
}

test "holding tight, a linking ant stays that way until it has a grip" {
  set_time_limit(120s)
  var world = world_after(5.0, each(Layout.strand, Layout.ball)), arrivals = 0
  world.hold_tight(true)
  for _ in 0..600 {
    before = copy world.ants
    world.tick()
    for index, ant in world.ants {
      if ant.role != :linked { expect world.colony.grip_count(index) == 0 }
      if ant.role != :linked or before[index].role == :linked { continue }
      expect world.colony.grip_count(index) > 0
      arrivals += 1
    }
  }

  expect arrivals > 10
}
