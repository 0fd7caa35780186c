// The ants as a diagram: a dot for each, a line for each grip, and where each free one is going.
import browser

import ../ant { Ant, straining_from }
import ../colony { AntId, Grip }
import ../senses { most_strained }
import ../world { World }
import ./strokes { Pen, circle, fill, line, move, stroke }

// The first three are for ants that are holding, and the rest for those that are straining.
const colors = ["#3f7fb8", "#45b4cf", "#a5e3dc", "#ff9a6b", "#ff6347", "#ff2d55"]
const free_color = "#ffd84d"
const linking_color = "#c77dff"
const outline_color = "#10222b"

fn band_of(strain: F64) -> Int {
  (3.0 * strain / straining_from).floor().to_int_clamped(0, colors.size - 1)
}

pub fn paint(pen: Pen, world: World) {
  // Every ant is in the diagram.
  claim every index: AntId { trace_dot(index: index) called }

  colony = world.colony
  for band, color in colors {
    invariant every index: AntId {
      if is_below(band, world.ants[index]) { trace_dot(index: index) called }
    }

    pen.begin_path()
    for grip in colony.grips {
      if band_of(strain_of(grip, world)) != band { continue }
      move(pen, colony.places[grip.ant])
      line(pen, colony.place_of(grip.hold))
    }

    stroke(pen, color, 0.9 + 0.15 * F64(band))
    trace_dots(pen, world, ant => ant.role == :linked and band_of(ant.strain) == band)
    fill(pen, color)
  }

  paint_headings(pen, world)
  trace_dots(pen, world, ant => ant.role == :linking)
  fill(pen, linking_color)
  stroke(pen, outline_color, 0.8)
  trace_dots(pen, world, ant => ant.role == :free)
  fill(pen, free_color)
  stroke(pen, outline_color, 0.8)
}

spec fn is_below(band: Int, ant: Ant) -> Bool { ant.role == :linked and band_of(ant.strain) < band }

fn trace_dots(pen: Pen, world: World, is_wanted: fn(Ant) -> Bool) {
  claim every index: AntId {
    if is_wanted(world.ants[index]) { trace_dot(index: index) called }
  }

  pen.begin_path()
  for index, ant in world.ants {
    if is_wanted(ant) { trace_dot(pen, index, world) }
  }
}

fn trace_dot(pen: Pen, index: AntId, world: World) {
  circle(pen, world.colony.places[index], if world.ants[index].role == :linked { 2.6 } else { 3.6 })
}

fn strain_of(grip: Grip, world: World) -> F64 {
  own = world.ants[grip.ant].strain
  if grip.hold is :ant(other) { (own + world.ants[other].strain) / 2.0 } else { own }
}

fn paint_headings(pen: Pen, world: World) {
  places = world.colony.places
  strains = world.ants.map(ant => ant.strain)
  pen.begin_path()
  for index, ant in world.ants {
    if ant.role != :free or not ant.has_footing { continue }
    target = most_strained(places, strains, places[index]) else continue
    move(pen, places[index])
    line(pen, places[index] + (places[target] - places[index]).limited_to(18.0))
  }

  stroke(pen, free_color, 1.6)
}

expect [-0.3, 0.0, 0.39, 0.41, 9.0].map(band_of) == [0, 0, 2, 3, 5]

// The colors change at the very strain where the counts do.
expect [0.39999999999999997, straining_from].map(band_of) == [2, 3]
