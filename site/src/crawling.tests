import random

import ./helpers { run, world_after }

test "each free ant walks toward the most strained ant within 150 of it" {
  var world = world_after(1.0, :strand), rng = random.new(1), checked = 0
  for _ in 0..10 {
    run(edit world, 0.5)
    var steered = copy world.ants
    steer(edit steered, world.colony, Survey(world.ants, world.colony), edit rng, 0.0)
    for index, ant in world.ants {
      if ant.role != :free or not steered[index].has_footing { continue }
      place = world.colony.places[index]
      var way = Point {}, worst = 0.0
      for other, there in world.colony.places {
        if (there - place).length() <= 150.0 and world.ants[other].strain > worst {
          (way, worst) = (there - place, world.ants[other].strain)
        }
      }

      if worst < 0.2 { continue }
      expect Point.at_angle(steered[index].heading).dot(way.unit()) > 0.999
      checked += 1
    }
  }

  expect checked > 100
}

test "an ant that isn't linked holds nothing, and nothing holds it" {
  var world = world_after(1.0, :strand)
  for _ in 0..200 {
    world.tick()
    for index, ant in world.ants {
      if ant.role != :linked { expect world.colony.grip_count(index) == 0 }
    }
  }
}

test "a settling ant steps off the face of a twig before it links up" {
  var ant = Ant { radius: 5.0, role: :settling }
  settle(edit ant, Point { x: 300.0, y: 240.0 }, [], Pond {})
  expect ant.role == :settling
  settle(edit ant, Point { x: 300.0, y: 230.0 }, [], Pond {})
  expect ant.role == :linked
}
