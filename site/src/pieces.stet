// Sorts the ants into pieces, each of which is held together by grips. Ants that grip the same
// pebble are joined through it.
import ./colony { AntId, Colony, Hold, ant_count }
import ./point { Point }
import ./pond { Side }

// A piece has its ants, their places, and the twigs that they hold.
pub data Piece { ants: List<AntId> = [], places: List<Point> = [], twigs: Set<Side> = Set() }

pub fn of(colony: Colony) -> List<Piece> {
  var holds = List.filled_by(ant_count, _ => List<Hold>())
  for grip in colony.grips {
    holds[grip.ant].push(grip.hold)
    if grip.hold is :ant(other) { holds[other].push(:ant(grip.ant)) }
  }

  var pieces = List<Piece>(), seen = Set<Int>()
  for ant in 0..ant_count {
    if not seen.has(ant) { pieces.push(explore(ant, colony, holds, edit seen)) }
  }

  pieces
}

fn explore(first: AntId, colony: Colony, holds: [List<Hold>], edit seen: Set<Int>) -> Piece {
  var piece = Piece {}, waiting: List<AntId> = [first]
  while waiting.pop() is some(ant) {
    if seen.has(ant) { continue }
    seen.add(ant)
    piece.ants.push(ant)
    piece.places.push(colony.places[ant])
    for hold in holds[ant] {
      match hold {
        :ant(other) => waiting.push(other)
        :twig(spot) => piece.twigs.add(spot.side)
        :pebble(_) =>
          waiting.extend(colony.grips.filter(grip => grip.hold == hold).map(grip => grip.ant))
      }
    }
  }

  piece
}
