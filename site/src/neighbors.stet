// Finds the ants that are near each other, without measuring between every two of them.
import ./point { Point }

pub data Pair { one: Size, other: Size, distance: F64 }

// Lists each two places that are within range once. It sweeps from left to right, so it only has to
// look along a strip that's as wide as the range.
pub fn pairs_within(range: F64, places: [Point]) -> List<Pair> {
  var order = List.filled_by(places.size, index => index)
  order.sort_with((one, other) => places[one].x < places[other].x)

  var pairs = List<Pair>()
  for position, one in order {
    place = places[one]
    for later in position + 1..order.size {
      other = order[later]
      if places[other].x - place.x > range { break }
      if place.is_within(range, places[other]) {
        pairs.push(Pair { one, other, distance: place.distance_to(places[other]) })
      }
    }
  }

  pairs
}

test "the sweep finds the same pairs as measuring them all" (spots: List<(u8, u8)>, range: u8) {
  places = spots.map(((x, y)) => Point { x: F64(x), y: F64(y) })
  var expected = List<(Int, Int)>()
  for one, (x, y) in spots {
    for other in one + 1..spots.size {
      (across, down) = (Int(spots[other].0) - x, Int(spots[other].1) - y)
      if across * across + down * down <= Int(range) * range { expected.push((one, other)) }
    }
  }

  pairs = pairs_within(F64(range), places)
  found = pairs.map(pair => (Int(min(pair.one, pair.other)), Int(max(pair.one, pair.other))))
  expect found.sorted() == expected
}
