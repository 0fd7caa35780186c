// Who is near each ant and who it's linked to, worked out once a tick.
import ./colony { AntId, Colony, Grip, Hold, ant_count, leg_count }
import ./neighbors { Pair, pairs_within }

pub data Surroundings { near: List<AntId> = [], holds: List<Hold> = [] }

pub fn Surroundings.has_spare_leg(self) -> Bool { @holds.size < leg_count }

pub data Survey { pairs: List<Pair>, around: List<Surroundings> }

pub fn Survey.new(colony: Colony) -> Survey {
  pairs = pairs_within(Hold.ant(0).reach(), colony.places)
  var survey = Survey { pairs, around: List.filled(ant_count, Surroundings {}) }
  for pair in pairs {
    survey.around[pair.one].near.push(pair.other)
    survey.around[pair.other].near.push(pair.one)
  }

  for grip in colony.grips { survey.note(grip) }
  survey
}

pub fn Survey.note(edit self, grip: Grip) {
  @around[grip.ant].holds.push(grip.hold)
  if grip.hold is :ant(other) { @around[other].holds.push(:ant(grip.ant)) }
}
