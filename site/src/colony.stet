// Where every ant and pebble is, and what each ant holds. Other files can only propose a move or a
// grip, so the claims on Colony hold whatever they do.
import ./pebble { Kind, Pebble, PebbleId, find }
import ./point { Point }
import ./pond { Pond, Spot, Top, twig_radius }

pub const ant_count = 400
pub const leg_count = 6

// How far a leg reaches from the middle of its ant.
pub const leg_length = 13.0

pub type AntId = Int where 0 <= it < ant_count

// What a grip is on. Two ants hook claw to claw, so a grip between them takes a leg of each.
pub type Hold = ant(AntId) | twig(Spot) | pebble(PebbleId)

// A grip is at ease when its two ends are `rest_length` apart.
pub data Grip { ant: AntId, hold: Hold, rest_length: F64 = 0.0 }

pub fn Grip.takes_leg_of(self, ant: Int) -> Bool {
  @ant == ant or (@hold is :ant(other) and other == ant)
}

// The farthest that an ant can be from the middle of an ant, a twig or a pebble, and still hold it.
pub fn Hold.reach(self) -> F64 {
  match self {
    :ant(_) => 2.0 * leg_length
    :twig(_) => leg_length + twig_radius
    :pebble(id) => leg_length + id.kind.radius()
  }
}

fn Hold.place(self, places: [Point], pebbles: [Pebble], pond: Pond) -> Point? {
  match self {
    :ant(other) => places[other]
    :twig(spot) => pond.place_of(spot)
    :pebble(id) => find(id, pebbles)?.place
  }
}

// A pebble that's at its button is out of every ant's reach.
fn Grip.is_in_reach(self, places: [Point], pebbles: [Pebble], pond: Pond) -> Bool {
  @hold.place(places, pebbles, pond) is some(end) and places[@ant].is_within(@hold.reach(), end)
}

pub type Colony {
  pub readonly pond: Pond,
  pub readonly places: List<Point>,
  pub readonly grips: List<Grip>,
  // These are the ones that are out.
  pub readonly pebbles: List<Pebble> = [],
  // While this is set, the ants don't trade their grips or leave to go crawling.
  pub readonly is_holding_tight: Bool = false,
}
  // The number of ants never changes.
  claim @places.size == ant_count
  // No ant has more than six grips, counting those that other ants have on it.
  claim every ant in 0..ant_count { @grips.count(grip => grip.takes_leg_of(ant)) <= 6 }
  // An ant holds only what its legs reach, and never holds itself.
  claim every grip in @grips { grip.is_in_reach(@places, @pebbles, @pond) }
  claim every grip in @grips { grip.hold != :ant(grip.ant) }
  // No ant leaves the pond, or sinks.
  claim every place in @places { @pond.is_safe(place) }
  // No pebble is out twice, and the whole of each is in the pond.
  claim every id: PebbleId { @pebbles.count(pebble => pebble.id == id) <= 1 }
  claim every pebble in @pebbles { pebble.is_in(@pond) }

// The brief's limits again, in plain numbers. The claims above share their helpers and constants
// with the code, so a slip in one of those would leave them true.
pub proof fn keeps_to_the_brief(colony: Colony) {
  claim colony.places.size == 400
  claim every ant: AntId {
    colony.grips.count(grip => grip.ant == ant or grip.hold == :ant(ant)) <= 6
  }

  claim every grip in colony.grips {
    match grip.hold {
      :ant(other) =>
        colony.places[grip.ant].squared_distance_to(colony.places[other]) <= 26.0 * 26.0
      :twig(spot) =>
        colony.places[grip.ant].squared_distance_to(colony.pond.place_of(spot)) <= 23.0 * 23.0
      :pebble(id) => any pebble in colony.pebbles {
        reach = 13.0 + pebble.radius()
        pebble.id == id
          and colony.places[grip.ant].squared_distance_to(pebble.place) <= reach * reach
      }
    }
  }

  claim every place in colony.places {
    place.x.abs() <= colony.pond.half_width and colony.pond.top <= place.y <= pond.water_level + 2.0
  }
}

// Each of the six pebbles is either out or at its button, and there are two of each size.
pub proof fn no_pebble_is_lost(colony: Colony, kind: Kind) {
  claim colony.spares(kind).size + colony.pebbles.count(pebble => pebble.id.kind == kind) == 2

  (first, second) = match kind {
    :small => (PebbleId.first_small, PebbleId.second_small)
    :medium => (PebbleId.first_medium, PebbleId.second_medium)
    :large => (PebbleId.first_large, PebbleId.second_large)
  }

  counts_add_up(colony.pebbles, kind, first, second)
  prove colony.pebbles.count(pebble => pebble.id == first)
    == if find(first, colony.pebbles) is none { 0 } else { 1 }
  prove colony.pebbles.count(pebble => pebble.id == second)
    == if find(second, colony.pebbles) is none { 0 } else { 1 }
}

proof fn counts_add_up(pebbles: [Pebble], kind: Kind, first: PebbleId, second: PebbleId) {
  require first != second, every id: PebbleId { (id.kind == kind) == (id == first or id == second) }
  claim pebbles.count(pebble => pebble.id.kind == kind)
    == pebbles.count(pebble => pebble.id == first) + pebbles.count(pebble => pebble.id == second)

  if pebbles.size > 0 { counts_add_up(pebbles[1..], kind, first, second) }
}

// The harm that the rule about reach is there to prevent. It doesn't rely on how reach is measured.
pub proof fn no_leg_is_overstretched(pond: Pond, one: Point, other: Point) {
  require pond.is_safe(one), pond.is_safe(other)
  require one.is_within(Hold.ant(0).reach(), other)
  claim (other.x - one.x).abs() <= 26.001 and (other.y - one.y).abs() <= 26.001
}

// Even the smallest ant's body is 2.3 to either side of its middle, so some of it is in the air.
pub proof fn no_ant_is_under_water(colony: Colony) {
  claim every place in colony.places { place.y - 2.3 < pond.water_level }
}

// Whether all that has changed is that some grips were added.
pub spec fn Colony.has_only_added_to(self, before: Colony) -> Bool {
  before.grips.size <= @grips.size
    and identical(@grips[..before.grips.size], before.grips)
    and identical(@places, before.places)
    and identical(@pebbles, before.pebbles)
    and identical(@pond, before.pond)
    and @is_holding_tight == before.is_holding_tight
}

pub fn Colony.new(pond: Pond, places: [Point]) -> Colony {
  require places.size == ant_count

  Colony { pond, places: places.map(place => pond.nearest_safe_place(place)), grips: [] }
}

pub fn Colony.grip_count(self, ant: Int) -> Int { @grips.count(grip => grip.takes_leg_of(ant)) }

pub fn Colony.place_of(self, hold: Hold) -> Point {
  hold.place(@places, @pebbles, @pond) else panic("that pebble isn't out")
}

pub fn Colony.length_of(self, grip: Grip) -> F64 {
  @places[grip.ant].distance_to(@place_of(grip.hold))
}

fn Colony.has_legs_for(self, grip: Grip) -> Bool {
  @grip_count(grip.ant) < leg_count and match grip.hold {
    :ant(other) => other != grip.ant and @grip_count(other) < leg_count
    :twig(_) | :pebble(_) => true
  }
}

// Makes a grip if there are legs to spare and they reach, and returns whether it did.
pub fn Colony.take_hold(edit self, grip: Grip) -> ignorable Bool {
  claim result == old (@has_legs_for(grip) and grip.is_in_reach(@places, @pebbles, @pond))
  claim identical(@grips, if result { old @grips + [grip] } else { old @grips })
  claim identical(self, Colony { ..old self, grips: @grips })

  if not grip.is_in_reach(@places, @pebbles, @pond) or not @has_legs_for(grip) { return false }
  @grips.push(grip)
  true
}

pub fn Colony.let_go(edit self, is_released: fn(Grip) -> Bool) {
  claim identical(@grips, (old @grips).filter(grip => not is_released(grip)))
  claim identical(self, Colony { ..old self, grips: @grips })

  @grips.retain(grip => not is_released(grip))
}

pub fn Colony.hold_tight(edit self, is_on: Bool) { @is_holding_tight = is_on }

// The pebble whose face an ant here would be on, if there is one.
pub fn Colony.pebble_behind(self, place: Point) -> Pebble? {
  @pebbles.first_where(pebble => pebble.clearance(place) < 2.0)
}

// The pebbles of one size that are at their button.
pub fn Colony.spares(self, kind: Kind) -> List<PebbleId> {
  PebbleId.all.filter(id => id.kind == kind and find(id, @pebbles) is none)
}

// Brings out a pebble, unless it's out already.
pub fn Colony.bring_out(edit self, pebble: Pebble) {
  claim identical(self, Colony { ..old self, pebbles: @pebbles })
  claim @pebbles.any(out => out.id == pebble.id)

  if find(pebble.id, @pebbles) is none { @pebbles.push(pebble.kept_in(@pond)) }
}

// Adds to each pebble's downward speed, by where it is.
pub fn Colony.knock_pebbles(edit self, speed_at: fn(Point) -> F64) {
  for edit pebble in @pebbles { pebble.velocity.y += speed_at(pebble.place) }
}

// Moves the twigs, the ants and any of the pebbles, as far as is safe. A pebble that has sunk goes
// back to its button, and a grip that no longer reaches is let go.
pub fn Colony.move(edit self, pond: Pond, places: [Point], moved: [Pebble] = []) {
  require places.size == ant_count
  claim @pond == pond and @is_holding_tight == old @is_holding_tight
  claim every ant in 0..ant_count {
    if pond.is_safe(places[ant]) { @places[ant] == places[ant] }
  }

  claim identical(@grips, (old @grips).filter(grip => grip.is_in_reach(@places, @pebbles, pond)))

  safe_places = places.map(place => pond.nearest_safe_place(place))
  var pebbles = List<Pebble>()
  for done, before in @pebbles {
    invariant every id: PebbleId {
      pebbles.count(pebble => pebble.id == id) <= @pebbles[..done].count(pebble => pebble.id == id)
    }

    invariant every pebble in pebbles { pebble.is_in(pond) }

    after = (find(before.id, moved) else before).kept_in(pond)
    if not after.has_sunk() { pebbles.push(after) }
  }

  grips = @grips.filter(grip => grip.is_in_reach(safe_places, pebbles, pond))
  self = Colony { pond, places: safe_places, grips, pebbles, is_holding_tight: @is_holding_tight }
}

// The top goes up at once, but comes down no farther than a leg's length above the highest ant
// or pebble.
pub fn Colony.move_top(edit self, goal: Top) {
  claim identical(self, Colony { ..old self, pond: Pond { ..old @pond, top: @pond.top } })
  claim @pond.top <= goal
  claim @pond.top == goal
    or (any place in @places { place.y - leg_length <= @pond.top })
    or any pebble in @pebbles { pebble.place.y - pebble.radius() - leg_length <= @pond.top }

  var top = goal
  for place in @places { top = min(top, max(place.y - leg_length, @pond.top)) }
  spec above_ants = top
  for done, pebble in @pebbles {
    invariant pond.highest_top <= top <= above_ants
    invariant every seen in @pebbles[..done] {
      top <= max(seen.place.y - seen.radius() - leg_length, @pond.top)
    }

    invariant top == above_ants
      or any seen in @pebbles { seen.place.y - seen.radius() - leg_length <= top }

    top = min(top, max(pebble.place.y - pebble.radius() - leg_length, @pond.top))
  }

  prove every pebble in @pebbles { top + pebble.radius() <= pebble.place.y } by {
    stays_under(top, pebble.place.y, pebble.radius(), @pond.top)
  }

  @pond.top = top
}

// Rounding can't use up the leg's length that's left above a pebble.
proof fn stays_under(top: F64, y: F64, radius: F64, old_top: F64) {
  require -1e9 <= top, -1e9 <= old_top <= 10.0, 14.0 <= radius <= 32.0
  require old_top + radius <= y <= 670.0, top <= max(y - radius - 13.0, old_top)
  claim top + radius <= y
}
