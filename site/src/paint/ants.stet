// The ants as they really look.
import browser

import ../ant { Ant }
import ../colony { AntId, ant_count }
import ../legs { Leg }
import ../point { Point }
import ../world { World }
import ./bodies { Coat }
import ./strokes { Pen, line, move, stroke }

pub fn paint(pen: Pen, world: World, paint_body: fn(Coat, Ant, Point)) {
  // Every ant is in the picture, legs and all.
  claim every index: AntId { paint_ant(index: index) called }
  claim every index: AntId { trace_legs(index: index) called }

  all_legs = legs.pose(world.colony, world.ants)

  // The linked ants go first, since the others crawl over them.
  paint_layer(pen, true, world, all_legs, paint_body)
  paint_layer(pen, false, world, all_legs, paint_body)
}

fn paint_layer(
  pen: Pen,
  is_linked: Bool,
  world: World,
  all_legs: [List<Leg>],
  paint_body: fn(Coat, Ant, Point),
) {
  claim every index: AntId {
    if (world.ants[index].role == :linked) == is_linked { paint_ant(index: index) called }
  }

  claim every index: AntId {
    if (world.ants[index].role == :linked) == is_linked { trace_legs(index: index) called }
  }

  pen.begin_path()
  for index, ant in world.ants {
    if (ant.role == :linked) == is_linked { trace_legs(pen, index, all_legs) }
  }

  stroke(pen, if is_linked { "#4d2210" } else { "#8a4a0c" }, 0.65)
  for index, ant in world.ants {
    if (ant.role == :linked) == is_linked { paint_ant(index, world, paint_body) }
  }
}

fn paint_ant(index: AntId, world: World, paint_body: fn(Coat, Ant, Point)) {
  ant = world.ants[index]
  paint_body(coat_of(ant), ant, world.colony.places[index])
}

fn trace_legs(pen: Pen, index: AntId, all_legs: [List<Leg>]) {
  for leg in all_legs[index] {
    move(pen, leg.hip)
    line(pen, leg.knee)
    line(pen, leg.foot)
  }
}

fn coat_of(ant: Ant) -> Coat {
  claim (result == :golden) == (ant.role == :free)

  match ant.effort() {
    :holding => if ant.size() > 1.0 { :dark } else { :red }
    :straining => :flushed
    :free => :golden
  }
}

expect coat_of(Ant { radius: 5.0, strain: 0.39 }) == :red
expect coat_of(Ant { radius: 5.0, strain: 0.4 }) == :flushed
expect coat_of(Ant { radius: 5.0, role: :free }) == :golden
expect coat_of(Ant { radius: 5.0, role: :settling }) != :golden
