import ./pebble { PebbleId }

fn run(edit pebbles: [Pebble], seconds: Int, widening: F64 = 0.0) {
  for step in 0..240 * seconds {
    advance(
      edit pebbles,
      Pond { gap: 400.0 + widening * F64(step) / 240.0 },
      [],
      widening,
      1.0 / 240.0,
    )
  }
}

fn above_twig(pebble: Pebble) -> F64 {
  pebble.clearance(Pond {}.nearest_twig_place(pebble.place)) - twig_radius
}

test "a pebble that's dropped on a twig stays there, however far it fell" {
  var pebbles = [
    Pebble {
      id: each(PebbleId.all),
      place: Point { x: each(-400.0, 250.0), y: each(190.0, -3000.0) },
    },
  ]
  start = copy pebbles[0].place
  for _ in 0..2400 {
    advance(edit pebbles, Pond { top: -4000.0 }, [], 0.0, 1.0 / 240.0)
  }

  rest = copy pebbles[0].place
  run(edit pebbles, 60)
  expect pebbles[0].place.is_within(0.01, rest) and (rest.x - start.x).abs() < 1.0
  expect -0.5 < above_twig(pebbles[0]) <= 0.0 and rest.y < 245.0
}

test "a pebble rides on a twig that moves" {
  widening = each(70.0, -70.0)
  var pebbles = [Pebble { id: :first_medium, place: Point { x: -230.0, y: 206.0 } }]
  run(edit pebbles, 3, widening: widening)
  expect pebbles[0].place.x.is_near(-230.0 - 1.5 * widening, 6.0) and pebbles[0].place.y < 210.0
}

test "a pebble rests on two others, even if they're much lighter" {
  var pebbles = [
    Pebble { id: :first_small, place: Point { x: 385.0, y: 229.0 } },
    Pebble { id: :second_small, place: Point { x: 415.0, y: 232.0 } },
    Pebble { id: each(:first_medium, :first_large), place: Point { x: 403.7, y: 180.0 } },
  ]
  run(edit pebbles, 30)
  for below in pebbles[..2] {
    expect -0.5 < above_twig(below) <= 0.0
    expect (pebbles[2].clearance(below.place) - 14.0).is_near(0.0, 0.5)
  }

  expect above_twig(pebbles[2]) > 15.0
}
