// What a free ant can feel through the bodies around it.
import ./point { Point }

pub const sense_range = 150.0

// Strain is 0 for an ant that bears nothing, and about 1 in a strand that's close to tearing.
pub const faintest_strain = 0.2

// Returns the most strained ant that can be sensed from a place, or none if all is calm there.
pub fn most_strained(places: [Point], strains: [F64], from: Point) -> Size? {
  require strains.size == places.size
  claim if result is some(best) {
    best < places.size
      and from.is_within(sense_range, places[best])
      and strains[best] >= faintest_strain
  }

  claim every ant in 0..places.size {
    if from.is_within(sense_range, places[ant]) and strains[ant] >= faintest_strain {
      result is some(best) and strains[best] >= strains[ant]
    }
  }

  var best: Size? = none, strain_to_match = faintest_strain
  for ant, strain in strains {
    invariant if best is some(found) {
      found < ant
        and from.is_within(sense_range, places[found])
        and strains[found] == strain_to_match
    } else {
      strain_to_match == faintest_strain
    }

    // No ant that has been sensed so far is more strained than the best.
    invariant every seen in 0..ant {
      if from.is_within(sense_range, places[seen]) and strains[seen] >= faintest_strain {
        best is not none and strain_to_match >= strains[seen]
      }
    }

    if strain >= strain_to_match and from.is_within(sense_range, places[ant]) {
      best = ant
      strain_to_match = strain
    }
  }

  best
}

test "the greatest strain in range wins, over a nearer one and a greater one out of range" {
  places = [Point { x: 5.0 }, Point { x: -150.0 }, Point { x: 151.0 }, Point { y: 40.0 }]
  expect most_strained(places, [0.5, 0.7, 1.0, 0.6], Point {}) == 1
  expect most_strained(places, [0.5, 0.7, 1.0, 0.6], Point { x: 1.0 }) == 2
}

test "nothing is sensed where there's little strain, or nobody" {
  expect most_strained([Point {}], [0.19], Point {}) is none
  expect most_strained([], [], Point {}) is none
}
