import random

import ./experiments { run }
import ./helpers { world_after }
import ./layouts { Layout }
import ./world { World, tick_seconds }

test "each free ant walks toward the most strained ant within 150 of it" {
  var world = world_after(1.0, :strand), rng = random.new(1), checked = 0
  for _ in 0..10 {
    run(edit world, 0.5)
    var steered = copy world.ants
    steer(edit steered, world.colony, Survey(world.ants, world.colony), edit rng, 0.0)
    for index, ant in world.ants {
      if ant.role != :free or not steered[index].has_footing { continue }
      way = way_to_strain(world.colony.places[index], world) else continue
      expect Point.at_angle(steered[index].heading).dot(way) > 0.999
      checked += 1
    }
  }

  expect checked > 100
}

// The way to the most strained ant within 150 of a place, if its strain is 0.2 or more.
fn way_to_strain(place: Point, world: World) -> Point? {
  var way = Point {}, worst = 0.0
  for other, there in world.colony.places {
    if (there - place).length() <= 150.0 and world.ants[other].strain > worst {
      (way, worst) = (there - place, world.ants[other].strain)
    }
  }

  if worst < 0.2 { none } else { way.unit() }
}

// The velocity of the ant that's underfoot, for a place that's well on its back and off the twigs.
fn back_under(place: Point, world: World) -> Point? {
  if place.is_within(15.0, world.colony.pond.nearest_twig_place(place)) { return none }
  var velocity: Point? = none, nearest = 10.0
  for other, there in world.colony.places {
    if world.ants[other].role == :linked and (there - place).length() < nearest {
      (velocity, nearest) = (world.ants[other].velocity, (there - place).length())
    }
  }

  velocity
}

test "a tick takes a free ant straight toward the strain, over the backs that it's on" {
  set_time_limit(120s)
  pond = each(Pond {}, Pond { half_width: 290.0, gap: 280.0 })
  var world = World(each(:strand, :clump), pond, 1), checked = 0
  run(edit world, 2.0)
  for _ in 0..180 {
    before = copy world
    world.tick()
    for index, place in before.colony.places {
      if before.ants[index].role != :free or place.x.abs() > pond.half_width - 5.0 { continue }
      way = way_to_strain(place, before) else continue
      ground = back_under(place, before) else continue
      walk = (world.colony.places[index] - place) / tick_seconds - ground
      expect walk.unit().dot(way) > 0.999 and 50.0 < walk.length() < 75.0
      checked += 1
    }
  }

  expect checked > 500
}

test "an ant that isn't linked holds nothing, and nothing holds it" {
  var world = world_after(1.0, :strand)
  for _ in 0..200 {
    world.tick()
    for index, ant in world.ants {
      if ant.role != :linked { expect world.colony.grip_count(index) == 0 }
    }
  }
}

test "a settling ant steps off the face of a twig before it links up" {
  var ant = Ant { radius: 5.0, role: :settling }
  settle(edit ant, Point { x: 300.0, y: 240.0 }, [], Pond {})
  expect ant.role == :settling
  settle(edit ant, Point { x: 300.0, y: 230.0 }, [], Pond {})
  expect ant.role == :linked
}

// Left to link up where they arrived, dozens would hook only to each other, and drop off.
test "ants that are crawling when the rest start to hold tight all link up, and none falls off" {
  set_time_limit(300s)
  (layout, seconds) = each((Layout.strand, 3.0), (Layout.strand, 10.0), (Layout.clump, 10.0))
  var world = world_after(seconds, layout, seed: each(0, 3, 4))
  expect world.ants.count(ant => ant.role != :linked) > 10
  world.hold_tight(true)
  run(edit world, 20.0)
  for index, ant in world.ants {
    expect ant.role == :linked and world.colony.grip_count(index) > 0
    expect world.colony.places[index].y < 540.0
  }
}

test "holding tight, a linking ant stays that way until it has a grip" {
  set_time_limit(120s)
  var world = world_after(5.0, each(Layout.strand, Layout.ball)), arrivals = 0
  world.hold_tight(true)
  for _ in 0..600 {
    before = copy world.ants
    world.tick()
    for index, ant in world.ants {
      if ant.role != :linked { expect world.colony.grip_count(index) == 0 }
      if ant.role != :linked or before[index].role == :linked { continue }
      expect world.colony.grip_count(index) > 0
      arrivals += 1
    }
  }

  expect arrivals > 10
}
