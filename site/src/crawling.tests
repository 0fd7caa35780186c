import random

import ./experiments { run }
import ./helpers { world_after }
import ./pebble { Pebble }
import ./world { World, bring_out, change_ant, tick_seconds, world_with_lone_ant }

test "each free ant walks toward the most strained ant within 150 of it" {
  var world = world_after(1.0, :strand), rng = random.new(1), checked = 0
  for _ in 0..10 {
    run(edit world, 0.5)
    var steered = copy world.ants
    steer(edit steered, world.colony, Survey(world.ants, world.colony), edit rng, 0.0)
    for index, ant in world.ants {
      if ant.role != :free or not steered[index].has_footing { continue }
      way = way_to_strain(world.colony.places[index], world) else continue
      expect Point.at_angle(steered[index].heading).dot(way) > 0.999
      checked += 1
    }
  }

  expect checked > 100
}

// The way to the most strained ant within 150 of a place, if its strain is 0.2 or more.
fn way_to_strain(place: Point, world: World) -> Point? {
  var way = Point {}, worst = 0.0
  for other, there in world.colony.places {
    if (there - place).length() <= 150.0 and world.ants[other].strain > worst {
      (way, worst) = (there - place, world.ants[other].strain)
    }
  }

  if worst < 0.2 { none } else { way.unit() }
}

// The velocity of the ant that's underfoot, for a place that's well on its back and off the twigs.
fn back_under(place: Point, world: World) -> Point? {
  if place.is_within(15.0, world.colony.pond.nearest_twig_place(place)) { return none }
  var velocity: Point? = none, nearest = 10.0
  for other, there in world.colony.places {
    if world.ants[other].role == :linked and (there - place).length() < nearest {
      (velocity, nearest) = (world.ants[other].velocity, (there - place).length())
    }
  }

  velocity
}

test "a tick takes a free ant straight toward the strain, over the backs that it's on" {
  set_time_limit(120s)
  pond = each(Pond {}, Pond { half_width: 290.0, gap: 280.0 })
  var world = World(each(:strand, :clump), pond, 1), checked = 0
  run(edit world, 2.0)
  for _ in 0..180 {
    before = copy world
    world.tick()
    for index, place in before.colony.places {
      if before.ants[index].role != :free or place.x.abs() > pond.half_width - 5.0 { continue }
      way = way_to_strain(place, before) else continue
      ground = back_under(place, before) else continue
      walk = (world.colony.places[index] - place) / tick_seconds - ground
      expect walk.unit().dot(way) > 0.999 and 50.0 < walk.length() < 75.0
      checked += 1
    }
  }

  expect checked > 500
}

test "an ant that isn't linked holds nothing, and nothing holds it" {
  var world = world_after(1.0, :strand)
  for _ in 0..200 {
    world.tick()
    for index, ant in world.ants {
      if ant.role != :linked { expect world.colony.grip_count(index) == 0 }
    }
  }
}

test "a linking ant steps off the face of a twig before it takes hold" {
  var ant = Ant { radius: 5.0, role: :linking }
  link_up(edit ant, Point { x: 300.0, y: 240.0 }, [], Pond {})
  expect ant.role == :linking
  link_up(edit ant, Point { x: 300.0, y: 230.0 }, [], Pond {})
  expect ant.role == :linked
}

test "a free ant on a bare twig, or on open water, walks straight toward the strain" {
  (start, target) = each(
    (Point { x: 320.0, y: 236.0 }, Point { x: 220.0, y: 226.0 }),
    (Point { x: 100.0, y: 597.0 }, Point { x: 0.0, y: 590.0 }),
  )
  var world = world_with_lone_ant(start, target)
  world.tick()
  walk = (world.colony.places[0] - start) / tick_seconds
  expect world.ants[0].has_footing and walk.is_within(0.01, (target - start).unit() * 62.0)
}

test "a free ant in the air has no footing, and falls past the strain" {
  var world = world_with_lone_ant(Point { x: 100.0, y: 400.0 }, Point { x: 0.0, y: 400.0 })
  run(edit world, 0.5)
  expect not world.ants[0].has_footing
  expect world.colony.places[0].x == 100.0 and world.colony.places[0].y > 425.0
}

test "a free ant walks straight over a pebble, and doesn't move it" {
  var world = world_with_lone_ant(Point { x: 340.0, y: 225.0 }, Point { x: 230.0, y: 222.0 })
  bring_out(edit world, Pebble { id: :first_large, place: Point { x: 300.0, y: 203.0 } })
  var has_crossed_face = false
  for _ in 0..40 {
    change_ant(edit world, 1, ant => ant.strain = 0.8)
    world.tick()
    has_crossed_face =
      has_crossed_face or world.colony.pebbles[0].clearance(world.colony.places[0]) < -8.0
    expect world.ants[0].has_footing
  }

  expect has_crossed_face and world.colony.pebbles[0].place.x.is_near(300.0, 0.1)
}

test "a linking ant that's on a pebble walks to its rim before it takes hold" {
  var world = world_with_lone_ant(Point { x: 302.0, y: 195.0 }, Point { x: -500.0, y: 597.0 })
  bring_out(edit world, Pebble { id: :first_large, place: Point { x: 300.0, y: 203.0 } })
  change_ant(edit world, 0, ant => ant.take_role(:linking))
  for _ in 0..60 {
    world.tick()
    clearance = world.colony.pebbles[0].clearance(world.colony.places[0])
    expect world.ants[0].role == :linking or clearance > 0.0
  }

  expect world.colony.grips.any(grip => grip.ant == 0 and grip.hold == :pebble(:first_large))
}
