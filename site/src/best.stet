// The greatest weight that the load has stayed at or above for five seconds.

// This is five seconds.
const ticks_to_hold = 300

pub type Best {
  pub readonly weight: Int = 0,
  // These are the loads at the latest ticks, as far back as the last interruption.
  recent: List<Int> = [],
}
  claim @recent.size <= ticks_to_hold

pub fn Best.new() -> Best { Best {} }

// Call this once a tick, with the load then.
pub fn Best.note(edit self, load: Int) {
  claim @recent == (old @recent + [load])[if old @recent.size == 300 { 1 } else { 0 }..]

  // It's never less than before, or than a load that has lasted. If it's more, that much has.
  claim @weight >= old @weight
  claim if @recent.size == 300 {
    any past in @recent { @weight >= past }
  }

  claim if @weight > old @weight {
    @recent.size == 300 and every past in @recent { past >= @weight }
  }

  if @recent.size == ticks_to_hold { @recent.remove(0) }
  @recent.push(load)
  if @recent.size == ticks_to_hold and @recent.min() is some(least) {
    @weight = max(@weight, least)
  }
}

// The five seconds have to start again.
pub fn Best.interrupt(edit self) {
  claim @weight == old @weight and @recent.is_empty()

  @recent.clear()
}

test "the best is the most that any five unbroken seconds stayed at or above" (
  spells: [(u8, u8, Bool); 8],
) {
  var best = Best(), loads = List<Int>(), expected = 0
  for (load, ticks, is_interrupted) in spells {
    if is_interrupted and ticks % 3 == 0 {
      best.interrupt()
      loads.clear()
    }

    for _ in 0..ticks {
      best.note(load)
      loads.push(load)
      if loads.size >= 300 {
        expected = max(expected, loads[loads.size - 300..].min() else 0)
      }

      expect best.weight == expected
    }
  }
}

test "a load that grows is credited with what it was throughout, at five seconds exactly" {
  var best = Best()
  for _ in 0..100 { best.note(100) }
  for _ in 0..199 { best.note(400) }
  expect best.weight == 0
  best.note(400)
  expect best.weight == 100
  for _ in 0..100 { best.note(400) }
  best.note(0)
  expect best.weight == 400
}
