// Counts the ants, and names what they've made.
import ./ant { Ant, Effort, straining_from }
import ./colony { Colony, ant_count }
import ./pieces { Piece }
import ./pond { Pond, is_wet, tip_level, water_level }

pub table Sight | title: Str              | hint: Str {
  strand        | "A sagging strand."     | "Drag it slowly to stretch it like taffy, or watch the golden ants thicken it."
  bridge        | "A living bridge."      | "It springs back from a tap, and flows if it's pulled. Try a pebble on it."
  chain         | "A chain to the water." | "Free ants climb it to wherever it's strained."
  heap          | "A clump afloat."       | "Give it a moment, and it will spread out into a raft."
  raft          | "A raft."               | "Pinch it and draw a chain up to a twig."
  clinging      | "Hanging on."           | "Pinch some ants and draw them slowly across to the other twig."
  airborne      | "In the air."           | "They're too light to be hurt by a fall, and they all float."
}

// A span is a bridge once it's this many ants thick, on average.
const bridge_thickness = 4.0
const ant_spacing = 11.0
const tallest_raft = 130.0

pub data Census { holding: Int, straining: Int, free: Int, linking: Int, grips: Int, sight: Sight }

pub fn Census.new(colony: Colony, ants: [Ant]) -> Census {
  claim result.holding + result.straining + result.free + result.linking == ants.size
  claim result.free == ants.count(ant => ant.role == :free)
  claim result.linking == ants.count(ant => ant.role == :linking)
  claim result.straining == ants.count(ant => ant.role == :linked and ant.strain >= straining_from)
  claim result.grips == colony.grips.size

  var holding = 0, straining = 0, free = 0, linking = 0
  for ant in ants {
    match ant.effort() {
      :holding => holding += 1
      :straining => straining += 1
      :free => free += 1
      :linking => linking += 1
    }
  }

  Census { holding, straining, free, linking, grips: colony.grips.size, sight: sight_of(colony) }
}

// Anything that joins two places is named first. Otherwise it goes by where most of the ants are.
fn sight_of(colony: Colony) -> Sight {
  all = pieces.of(colony)
  if all.first_where(piece => piece.twigs.size == 2) is some(span) {
    return if thickness(span, colony.pond) >= bridge_thickness { :bridge } else { :strand }
  }

  afloat = all.filter(piece => piece.places.any(is_wet))
  if afloat.any(piece => piece.twigs.size > 0) { return :chain }
  floating = afloat.flat_map(piece => piece.places)
  clinging = all.sum(piece => if piece.twigs.size > 0 { piece.places.size } else { 0 })
  if floating.size + clinging < ant_count / 3 { return :airborne }
  if clinging >= floating.size { return :clinging }
  if floating.count(place => place.y < water_level - tallest_raft) > 5 { :heap } else { :raft }
}

// This leaves out the heaps at the span's ends, and takes the rest to be a V, which is near enough.
fn thickness(span: Piece, pond: Pond) -> F64 {
  width = 0.8 * pond.gap
  between = span.places.filter(place => place.x.abs() < width / 2.0)
  var sag = 0.0
  for place in between { sag = max(sag, place.y - tip_level) }
  F64(between.size) * ant_spacing / width.hypot(1.5 * sag)
}
