// Handling stirs the ants up, and the stir passes from one to the next. Stirred ants trade their
// grips quickly if they're in a crowd, and hold on if they aren't. So the thick of a clump runs
// while its thin strands keep their strength, which is what lets it be drawn out like taffy.
import ./ant { Ant }
import ./pinch { Pinch }
import ./point { Point }
import ./pond { water_level }
import ./survey { Survey }

// This much of a stir is left after a tick, or after it has passed to a neighbor.
const carry_over = 0.985

// A pinch that moves this fast stirs its ants fully.
const stirring_speed = 80.0

// Twigs that are drawn apart stir the ants on them this much.
const parting_stir = 0.7

pub fn spread(
  edit ants: [Ant],
  places: [Point],
  pinches: [Pinch],
  are_twigs_parting: Bool,
  survey: Survey,
) {
  var stirs = ants.map(ant => ant.stir)
  for pinch in pinches {
    stir = min(pinch.velocity.length() / stirring_speed, 1.0)
    for held in pinch.held { stirs[held.ant] = max(stirs[held.ant], stir) }
  }

  for index, around in survey.around {
    var stir = stirs[index]
    if are_twigs_parting and around.is_on_twig() { stir = max(stir, parting_stir) }
    for other in around.near { stir = max(stir, stirs[other]) }
    crowding = ((F64(around.near.size) - 5.0) / 8.0).clamp(0.0, 1.0)
    ants[index].crowding = crowding
    ants[index].stir = stir * carry_over
    ants[index].runniness = max(stir * crowding, looseness(ants[index], places[index]))
  }
}

// Ants that are low over the water, with nothing to hold up, are always a little runny.
fn looseness(ant: Ant, place: Point) -> F64 {
  if place.y > water_level - 150.0 and ant.strain < 0.35 { 0.26 } else { 0.0 }
}
