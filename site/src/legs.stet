// Where to draw each ant's six legs. One that has a grip ends on what it holds.
import ./ant { Ant }
import ./colony { Colony, Grip, ant_count, leg_count, leg_length }
import ./point { Point }
import ./pond { twig_radius }

pub data Leg { hip: Point, knee: Point, foot: Point }

// The angle of each leg from straight ahead, when it holds nothing. The order is that of the
// insects' gait, in which every other leg swings together.
const resting_angles = [0.75, -0.75, -1.6, 1.6, 2.45, -2.45]

// Lists the legs ant by ant.
pub fn pose(colony: Colony, ants: [Ant]) -> List<List<Leg>> {
  require ants.size == ant_count
  claim result.size == ant_count
  claim every own in result { own.size == 6 }
  claim every grip in colony.grips { is_shown(grip, colony, result) }

  var legs = List.filled_by(ants.size, _ => List<Leg>())
  for done, grip in colony.grips {
    invariant every ant in 0..ant_count {
      legs[ant].size == colony.grips[..done].count(earlier => earlier.takes_leg_of(ant))
    }

    invariant every earlier in colony.grips[..done] { is_shown(earlier, colony, legs) }

    hip = colony.places[grip.ant]
    end = colony.place_of(grip.hold)
    match grip.hold {
      :ant(other) => {
        claws = (hip + end) / 2.0
        legs[grip.ant].push(reach_for(claws, hip, ants[grip.ant]))
        legs[other].push(reach_for(claws, end, ants[other]))
      }
      :twig(_) => {
        bark = end + (hip - end).limited_to(twig_radius)
        legs[grip.ant].push(reach_for(bark, hip, ants[grip.ant]))
      }
      :pebble(id) => {
        stone = end + (hip - end).limited_to(id.kind.radius())
        legs[grip.ant].push(reach_for(stone, hip, ants[grip.ant]))
      }
    }
  }

  for index, ant in ants {
    hip = colony.places[index]
    for leg in legs[index].size..leg_count {
      swing = (if leg % 2 == 0 { 0.35 } else { -0.35 }) * ant.stride.sin()
      angle = resting_angles[leg] * (1.0 + swing / resting_angles[leg].abs())
      legs[index].push(reach_for(hip + Point.at_angle(ant.facing + angle) * 9.0, hip, ant))
    }
  }

  legs
}

// Two ants' claws meet halfway between them, and a foot on a twig or a pebble is on the part of its
// surface that's nearest the ant.
spec fn is_shown(grip: Grip, colony: Colony, legs: [List<Leg>]) -> Bool {
  hip = colony.places[grip.ant]
  match grip.hold {
    :ant(other) => {
      claws = (hip + colony.places[other]) / 2.0
      has_foot_at(claws, legs[grip.ant]) and has_foot_at(claws, legs[other])
    }
    :twig(spot) => {
      core = colony.pond.place_of(spot)
      has_foot_at(core + (hip - core).limited_to(twig_radius), legs[grip.ant])
    }
    :pebble(id) => {
      core = colony.place_of(grip.hold)
      has_foot_at(core + (hip - core).limited_to(id.kind.radius()), legs[grip.ant])
    }
  }
}

spec fn has_foot_at(place: Point, legs: [Leg]) -> Bool {
  any leg in legs { identical(leg.foot, place) }
}

// The knee bends toward the ant's head, and straightens as the leg nears its full length.
fn reach_for(foot: Point, hip: Point, ant: Ant) -> Leg {
  offset = foot - hip
  across = Point { x: -offset.y, y: offset.x }.unit()
  bend = 0.5 * (leg_length - offset.length())
  side = if across.dot(Point.at_angle(ant.facing)) < 0.0 { -1.0 } else { 1.0 }
  Leg { hip, knee: hip + offset * 0.55 + across * (side * bend), foot }
}
