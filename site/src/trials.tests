const seeds = 6

// So few seeds get 20 points of leeway, or a harmless change to the physics could fail by chance.
fn expect_behaviors(setting: Setting) {
  for layout in Layout.all {
    shown = List.filled_by(seeds, seed => run_trial(layout, setting, seed))
    too_rare = Behavior.all.filter(behavior => {
      least = least_percent(setting, behavior) else 0
      behavior.layout == layout
        and shown.count(trial => trial.has(behavior)) < (least - 20) * seeds / 100
    })

    expect too_rare == []
  }
}

test "the brief's behaviors show on a laptop" {
  set_time_limit(1200s)
  expect_behaviors(:laptop)
}

test "the brief's behaviors show on a phone" {
  set_time_limit(1200s)
  expect_behaviors(:phone)
}

test "the brief's behaviors show at the narrowest gap" {
  set_time_limit(1200s)
  expect_behaviors(:narrowest)
}

test "the brief's behaviors show at the widest gap" {
  set_time_limit(1200s)
  expect_behaviors(:widest)
}

test "strands that once parted by themselves now hold" {
  set_time_limit(120s)
  (setting, seed) =
    each((Setting.phone, 7), (Setting.phone, 150), (Setting.laptop, 96), (Setting.widest, 56))
  var world = World(:strand, setting.pond(), seed)
  expect holds_for(20, edit world)
}
