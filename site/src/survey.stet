// Which linked ants are near each ant, and what it holds. This is worked out once a tick.
import ./ant { Ant }
import ./colony { AntId, Colony, Grip, Hold, ant_count, leg_count }
import ./neighbors { Pair, pairs_within }

pub data Surroundings { near: List<AntId> = [], holds: List<Hold> = [] }

pub fn Surroundings.has_spare_leg(self) -> Bool { @holds.size < leg_count }

pub fn Surroundings.is_on_twig(self) -> Bool { @holds.any(hold => hold is :twig(_)) }

// The pairs are those in which both ants are linked.
pub data Survey { pairs: List<Pair> = [], around: List<Surroundings> }

pub fn Survey.new(ants: [Ant], colony: Colony) -> Survey {
  var survey = Survey { around: List.filled_by(ant_count, _ => Surroundings {}) }
  for pair in pairs_within(Hold.ant(0).reach(), colony.places) {
    (is_one_linked, is_other_linked) =
      (ants[pair.one].role == :linked, ants[pair.other].role == :linked)
    if is_other_linked { survey.around[pair.one].near.push(pair.other) }
    if is_one_linked { survey.around[pair.other].near.push(pair.one) }
    if is_one_linked and is_other_linked { survey.pairs.push(pair) }
  }

  for grip in colony.grips { survey.note(grip) }
  survey
}

pub fn Survey.note(edit self, grip: Grip) {
  @around[grip.ant].holds.push(grip.hold)
  if grip.hold is :ant(other) { @around[other].holds.push(:ant(grip.ant)) }
}

pub fn Survey.forget(edit self, grip: Grip) {
  @around[grip.ant].holds.retain(hold => hold != grip.hold)
  if grip.hold is :ant(other) { @around[other].holds.retain(hold => hold != :ant(grip.ant)) }
}
