// Prints how often each behavior shows, over a hundred seeds, and fails if any is too rare. Run it
// after a change to how the ants behave. It takes about a quarter of an hour.
import parallel

import /site/src/layouts { Layout }
import /site/src/trials { Behavior, Setting, holds_for, least_percent, run_trial }
import /site/src/world { World }

const seeds = 100
const least_lasting_percent = 90

fn main() -> u8 {
  var has_passed = true
  for setting in Setting.all {
    Console.print("{setting.name}, {setting.gap_mm} mm")
    for layout in Layout.all {
      shown = parallel.filled_by(seeds, seed => run_trial(layout, setting, seed))
      for behavior in Behavior.all.filter(behavior => behavior.layout == layout) {
        least = least_percent(setting, behavior) else continue
        if not report(behavior.name, shown.count(trial => trial.has(behavior)), least) {
          has_passed = false
        }
      }
    }

    lasting = parallel
      .filled_by(seeds, seed => lasts_two_minutes(setting, seed))
      .count(has_lasted => has_lasted)
    if not report("holds for two minutes", lasting, least_lasting_percent) { has_passed = false }
  }

  if has_passed { 0 } else { 1 }
}

fn lasts_two_minutes(setting: Setting, seed: Int) -> Bool {
  var world = World(:strand, setting.pond(), seed)
  holds_for(120, edit world)
}

// Returns whether it showed often enough.
fn report(name: Str, count: Int, least: Int) -> Bool {
  is_enough = 100 * count >= least * seeds
  Console.print("  {name}: {count} of {seeds}{if is_enough { "" } else { ", TOO FEW" }}")
  is_enough
}
