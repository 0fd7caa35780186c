import ./colony { AntId, Grip }
import ./experiments { run }
import ./helpers { plain_ants, world_after }
import ./pebble { PebbleId }
import ./pinch { HeldPebble }

// The first 21 ants make a chain that starts here and runs along this step. The rest are far away.
fn chain(start: Point, step: Point, is_on_twig: Bool = true) -> Colony {
  places = List.filled_by(ant_count, ant => {
    if ant <= 20 { start + step * F64(ant) } else { Point { x: 590.0, y: 20.0 } }
  })

  var colony = Colony(Pond {}, places)
  if is_on_twig {
    colony.take_hold(Grip { ant: 0, hold: :twig(colony.pond.nearest_spot(start)) })
  }

  for ant in 0..20 { colony.take_hold(Grip { ant: ant + 1, hold: :ant(ant) }) }
  colony
}

// This is level, and ant 10 is in the middle of the gap.
fn span(is_on_twig: Bool = true) -> Colony {
  chain(Point { x: -200.0, y: 250.0 }, Point { x: 20.0 }, is_on_twig: is_on_twig)
}

fn load_with(take colony: Colony, pebbles: [(PebbleId, F64, F64)]) -> Int {
  for (id, x, y) in pebbles { colony.bring_out(Pebble { id, place: Point { x, y } }) }
  of(colony, plain_ants(), [])
}

test "a pebble counts if it rests on ants that are joined to a twig or afloat" {
  expect load_with(span(), [(:first_medium, 0.0, 223.0)]) == 100
  expect load_with(span(), [(:first_medium, 0.0, 220.0)]) == 0
  expect load_with(span(is_on_twig: false), [(:first_medium, 0.0, 223.0)]) == 0
  column = chain(Point { y: 597.0 }, Point { y: -10.0 }, is_on_twig: false)
  expect load_with(column, [(:first_small, 0.0, 378.0)]) == 25
}

test "one that's under the ants or beside them only counts if it's gripped" {
  (ant, place) = each((10, Point { x: -100.0, y: 277.0 }), (20, Point { x: 26.5, y: 248.0 }))
  var colony = chain(Point { x: -200.0, y: 250.0 }, Point { x: 10.0 })
  colony.bring_out(Pebble { id: :first_medium, place })
  expect of(colony, plain_ants(), []) == 0
  expect colony.take_hold(Grip { ant, hold: :pebble(:first_medium) })
  expect of(colony, plain_ants(), []) == 100
  colony.let_go(grip => grip.hold is :twig(_))
  expect of(colony, plain_ants(), []) == 0
}

test "a free ant on the water holds nothing up" {
  var colony = Colony(Pond {}, List.filled(ant_count, Point { y: 597.0 }))
  colony.bring_out(Pebble { id: :first_small, place: Point { y: 578.0 } })
  expect of(colony, plain_ants(), []) == 25
  expect of(colony, List.filled(ant_count, Ant { radius: 5.0, role: :free }), []) == 0
}

test "each pebble in a pile counts once, in any order, down to one that's pinched" {
  pile: List<(PebbleId, F64, F64)> = [
    (:first_large, 0.0, 213.0), (:second_medium, 0.0, 159.0), (:first_small, 0.0, 123.0),
  ]
  var colony = span()
  for (id, x, y) in each(pile, pile.reversed()) {
    colony.bring_out(Pebble { id, place: Point { x, y } })
  }

  for ant in 9..=11 {
    expect colony.take_hold(Grip { ant, hold: :pebble(:first_large) })
  }

  expect of(colony, plain_ants(), []) == 425
  (id, load) =
    each((PebbleId.first_small, 400), (PebbleId.second_medium, 300), (PebbleId.first_large, 0))
  fingers = Pinch {
    id: 1,
    aim: Point {},
    place: Point {},
    pebble: HeldPebble { id, offset: Point {} },
  }

  expect of(colony, plain_ants(), [fingers]) == load
}

test "a pebble doesn't count above a twig or touching one, but does if it hangs beneath" {
  side = each(-1.0, 1.0)

  // The twig is at 245 here, and the chain is 20 above or below that.
  (y, pebble_y, load) = each((225.0, 206.0, 0), (265.0, 284.0, 25), (265.0, 269.0, 0))
  var colony = chain(Point { x: 300.0 * side, y }, Point { x: side })
  colony.bring_out(Pebble { id: :first_small, place: Point { x: 300.0 * side, y: pebble_y } })
  expect colony.take_hold(Grip { ant: 0, hold: :pebble(:first_small) })
  expect of(colony, plain_ants(), []) == load
}

test "a pebble is above a twig once its middle is past the end of the wood" {
  (x, load) = each((-189.0, 25), (-191.0, 0))
  column = chain(Point { x: -190.0, y: 220.0 }, Point { y: -5.0 })
  expect load_with(column, [(:first_small, x, 101.0)]) == load
}

test "a pebble that's wholly under water doesn't count, even if it's gripped" {
  (y, load) = each((613.0, 25), (614.0, 0))
  var colony = Colony(Pond {}, List.filled(ant_count, Point { y: 597.0 }))
  colony.bring_out(Pebble { id: :first_small, place: Point { y } })
  expect colony.take_hold(Grip { ant: 0, hold: :pebble(:first_small) })
  expect of(colony, plain_ants(), []) == load
}

// The slow way: spread the word along every grip, until it reaches nobody new.
fn anchored_by_rumor(colony: Colony) -> List<Bool> {
  var has_heard = colony.places.map(place => place.y > 586.0)
  loop {
    before = copy has_heard
    for grip in colony.grips {
      others: List<AntId> = match grip.hold {
        :ant(other) => [other]
        :twig(_) => []
        :pebble(_) => colony.grips.filter(one => one.hold == grip.hold).map(one => one.ant)
      }

      if grip.hold is :twig(_) or has_heard[grip.ant] or others.any(other => has_heard[other]) {
        has_heard[grip.ant] = true
        for other in others { has_heard[other] = true }
      }
    }

    if has_heard == before { return has_heard }
  }
}

test "the anchored ants are those that a chain of grips joins to a twig or the water" {
  set_time_limit(120s)
  var world = world_after(1.0, each(:strand, :ball), seed: each(1, 2))
  for id in PebbleId.all.reversed() {
    world.set_down(id.kind)
    for _ in 0..6 {
      run(edit world, 0.25)
      expect anchored(world.colony) == anchored_by_rumor(world.colony)
    }
  }
}
