// The brief's behaviors, the pebbles' and those of holding tight, as trials that can be run with
// any seed. The material is chaotic, so what matters is how often each one shows. trials.tests runs
// a few seeds and slow/trials.stet runs many.
import ./census { Sight }
import ./colony { Grip }
import ./experiments { column_at, drag, is_any_crushed, mean_y, run, sight }
import ./layouts { Layout }
import ./pebble { Kind, PebbleId }
import ./point { Point }
import ./pond { Pond, Spot, water_level }
import ./world { World }

// The page opens on the first two, and the slider reaches the others.
pub table Setting | half_width: F64 | gap_mm: Int {
  laptop          | 600.0           | 100
  phone           | 290.0           | 70
  narrowest       | 1000.0          | 30
  widest          | 600.0           | 180
}

pub fn Setting.pond(self) -> Pond { Pond { half_width: @half_width, gap: 4.0 * F64(@gap_mm) } }

pub table Behavior | layout: Layout {
  holds            | :strand
  thickens         | :strand
  springs          | :strand
  flows            | :strand
  bears_medium     | :strand
  bears_large      | :strand
  sags             | :strand
  gives_way        | :strand
  keeps_grips      | :strand
  stays_thin       | :strand
  rebounds         | :strand
  rafts            | :ball
  chains           | :ball
  floats_small     | :ball
  sinks_large      | :ball
  stays_round      | :ball
  links_up         | :ball
  spans            | :clump
}

// How many trials in a hundred should show a behavior, or none if it isn't expected there.
pub table least_percent(setting: Setting, behavior: Behavior) -> Int? {
  // A strand is a bridge from the start, too stout to stretch, and it can carry every pebble.
  :narrowest | :thickens or :flows                => none
  :narrowest | :sags or :gives_way                => none
  :narrowest | :stays_thin or :rebounds           => none
  // A shorter bridge is stiffer and stronger.
  :phone     | :sags                              => 65
  :phone     | :gives_way                         => 55
  // There are barely enough ants for this gap.
  :widest    | :stays_thin                        => none
  :widest    | :spans                             => 70
  :widest    | :thickens or :bears_large or :sags => 80
  _          | :spans or :bears_large or :sags or :gives_way => 90
  _          | _                                  => 95
}

// Returns the behaviors that showed, of those that are tried from this layout.
pub fn run_trial(layout: Layout, setting: Setting, seed: Int) -> List<Behavior> {
  world = World(layout, setting.pond(), seed)
  outcomes = match layout {
    :strand => try_strand(world) + try_tight_strand(world)
    :ball => try_ball(world) + try_tight_ball(world)
    :clump => try_clump(world)
  }

  outcomes.filter(outcome => outcome.has_shown).map(outcome => outcome.behavior)
}

data Outcome { behavior: Behavior, has_shown: Bool }

// It's left alone for 30 seconds. Halfway through, one copy is tapped and another is pulled. At
// the end, three more are given pebbles.
fn try_strand(take world: World) -> List<Outcome> {
  thin = count_in_gap(world)
  has_held = holds_for(15, edit world)
  var outcomes: List<Outcome> = [
    Outcome { behavior: :springs, has_shown: springs_back(world) },
    Outcome { behavior: :flows, has_shown: flows(world) },
  ]
  still_holds = holds_for(15, edit world)
  outcomes.push(Outcome { behavior: :holds, has_shown: has_held and still_holds })
  outcomes.push(Outcome { behavior: :thickens, has_shown: count_in_gap(world) >= thin * 5 / 4 })
  (medium, large) = (level_with(:medium, world), level_with(:large, world))
  sags_farther = large is some(lower) and medium is some(higher) and lower > higher
  outcomes.push(Outcome { behavior: :bears_medium, has_shown: medium is not none })
  outcomes.push(Outcome { behavior: :bears_large, has_shown: large is not none })
  outcomes.push(Outcome { behavior: :sags, has_shown: sags_farther })
  outcomes.push(Outcome { behavior: :gives_way, has_shown: gives_way(world) })
  outcomes
}

pub fn holds_for(seconds: Int, edit world: World) -> Bool {
  for _ in 0..seconds {
    run(edit world, 1.0)
    if not is_spanning(world) { return false }
  }

  true
}

// A tap dents it by more than an ant's width, and it has taken back most of that a second later.
fn springs_back(take world: World) -> Bool {
  rest = middle_level(world)
  world.tap(Point { y: rest })
  var deepest = 0.0, least = F64.infinity()
  for _ in 0..24 {
    world.tick()
    deepest = max(deepest, middle_level(world) - rest)
  }

  for _ in 0..60 {
    world.tick()
    least = min(least, middle_level(world) - rest)
  }

  deepest > 11.0 and least < 0.25 * deepest and is_spanning(world)
}

// It's drawn down for two seconds without parting, and keeps half of that a second later.
fn flows(take world: World) -> Bool {
  (rest, pull) = (middle_level(world), min(world.colony.pond.gap / 2.0, 200.0))
  drag(edit world, Point { y: rest }, Point { y: rest + pull }, 2.0)
  world.release(1)
  holds_for(1, edit world) and middle_level(world) > rest + pull / 2.0
}

// The level of the span's middle 20 seconds after a pebble is set on it, or none unless it has
// held, and grips the pebble, and both figures are the pebble's weight.
fn level_with(kind: Kind, take world: World) -> F64? {
  world.set_down(kind)
  is_carried = holds_for(20, edit world)
    and world.colony.grips.any(grip => grip.hold is :pebble(_))
    and world.load() == kind.weight
    and world.best.weight == kind.weight
  if is_carried { middle_level(world) } else { none }
}

// All six are set down a second apart. Within 30 seconds of the first, the span has torn or one has
// fallen off, and two seconds later no ant is the worse for it.
fn gives_way(take world: World) -> Bool {
  for id in PebbleId.all.reversed() {
    world.set_down(id.kind)
    run(edit world, 1.0)
  }

  for _ in 6..30 {
    run(edit world, 1.0)
    has_failed = not is_spanning(world) or world.colony.pebbles.size < 6
    if has_failed and world.load() < 850 {
      run(edit world, 2.0)
      return not is_any_crushed(world)
    }
  }

  false
}

fn floats_small(take world: World) -> Bool {
  world.set_down(:small)
  run(edit world, 20.0)
  world.load() == 25 and sight(world) == :raft
}

fn sinks_large(take world: World) -> Bool {
  world.set_down(:large)
  for _ in 0..60 {
    run(edit world, 1.0)
    if world.colony.spares(:large).size == 2 {
      return world.load() == 0 and not is_any_crushed(world)
    }
  }

  false
}

// The ball is about 230 across. It spreads to twice that, and is then drawn up to a twig. Before
// that, three copies are given pebbles.
fn try_ball(take world: World) -> List<Outcome> {
  run(edit world, 20.0)
  places = world.colony.places
  is_wide =
    places.count(place => place.x < -200.0) > 5 and places.count(place => place.x > 200.0) > 5
  is_raft = is_wide and sight(world) == :raft
  (has_floated, has_sunk, has_linked) = (floats_small(world), sinks_large(world), links_up(world))

  twig = world.colony.pond.place_of(Spot { side: :left, from_tip: 10.0 })
  drag(
    edit world,
    Point { x: min(twig.x + 210.0, 0.0), y: water_level - 40.0 },
    twig - Point { y: 6.0 },
    2.5,
  )
  run(edit world, 0.5)
  [
    Outcome { behavior: :rafts, has_shown: is_raft },
    Outcome { behavior: :chains, has_shown: sight(world) == :chain },
    Outcome { behavior: :floats_small, has_shown: has_floated },
    Outcome { behavior: :sinks_large, has_shown: has_sunk },
    Outcome { behavior: :links_up, has_shown: has_linked },
  ]
}

// It's drawn across to the other twig, and is still there a while after it's let go.
fn try_clump(take world: World) -> List<Outcome> {
  run(edit world, 4.0)
  gap = world.colony.pond.gap
  drag(
    edit world,
    Point { x: 10.0 - gap / 2.0, y: 330.0 },
    Point { x: gap / 2.0 + 25.0, y: 235.0 },
    gap / 100.0,
  )
  run(edit world, 0.5)
  world.release(1)
  [Outcome { behavior: :spans, has_shown: holds_for(4, edit world) }]
}

// For 30 seconds of holding tight, no grip is given up and no ant crawls. Then a copy is pulled,
// and it's let off: some ants come free within three seconds, and it's a bridge within a minute.
fn try_tight_strand(take world: World) -> List<Outcome> {
  world.hold_tight(true)
  var has_kept_still = true
  for _ in 0..1800 {
    grips = copy world.colony.grips
    world.tick()
    if not has_kept(grips, world) or crawlers(world) > 0 { has_kept_still = false }
  }

  has_stayed = has_kept_still and sight(world) == :strand
  has_rebounded = rebounds(world)
  world.hold_tight(false)
  run(edit world, 3.0)
  has_resumed = world.ants.any(ant => ant.role == :free) and becomes(:bridge, 57, edit world)
  [
    Outcome { behavior: :keeps_grips, has_shown: has_kept_still },
    Outcome { behavior: :stays_thin, has_shown: has_stayed and has_resumed },
    Outcome { behavior: :rebounds, has_shown: has_rebounded },
  ]
}

// It's drawn down slowly and held there, and then goes back with every grip that it had.
fn rebounds(take world: World) -> Bool {
  (rest, grips) = (middle_level(world), copy world.colony.grips)
  drag(edit world, Point { y: rest }, Point { y: rest + 20.0 }, 2.0)
  run(edit world, 5.0)
  has_given = middle_level(world) > rest + 10.0
  world.release(1)
  run(edit world, 5.0)
  has_given and (middle_level(world) - rest).abs() <= 8.0 and has_kept(grips, world)
}

// It's still a clump after 30 seconds of holding tight, and a raft within 30 of being let off.
fn try_tight_ball(take world: World) -> List<Outcome> {
  world.hold_tight(true)
  run(edit world, 30.0)
  has_stayed = sight(world) == :heap
  world.hold_tight(false)
  [Outcome { behavior: :stays_round, has_shown: has_stayed and becomes(:raft, 30, edit world) }]
}

// A raft that starts to hold tight keeps its pebble, and its free ants link up.
fn links_up(take world: World) -> Bool {
  world.set_down(:small)
  run(edit world, 10.0)
  world.hold_tight(true)
  is_unchanged = world.best.weight == 25 and world.ants.any(ant => ant.role == :free)
  run(edit world, 20.0)
  is_unchanged and world.load() == 25 and crawlers(world) <= 3
}

fn becomes(wanted: Sight, seconds: Int, edit world: World) -> Bool {
  for _ in 0..seconds {
    run(edit world, 1.0)
    if sight(world) == wanted { return true }
  }

  false
}

// New grips go at the end of the list.
fn has_kept(grips: [Grip], world: World) -> Bool {
  grips.size <= world.colony.grips.size and world.colony.grips[..grips.size] == grips
}

fn crawlers(world: World) -> Int { world.ants.count(ant => ant.role != :linked) }

fn is_spanning(world: World) -> Bool { sight(world) is :strand | :bridge }

fn middle_level(world: World) -> F64 { mean_y(column_at(0.0, world)) }

// This leaves out the heaps at the tips.
fn count_in_gap(world: World) -> Int {
  world.colony.places.count(place => place.x.abs() < 0.4 * world.colony.pond.gap)
}
