// The ants as they really look.
import browser

import ../ant { Ant }
import ../legs { Leg }
import ../point { Point }
import ../world { World }
import ./bodies { Coat }
import ./strokes { Pen, line, move, stroke }

pub fn paint(pen: Pen, world: World, paint_body: fn(Coat, Ant, Point)) {
  all_legs = legs.pose(world.colony, world.ants)

  // The linked ants go first, since the others crawl over them.
  for is_linked in [true, false] {
    pen.begin_path()
    for index, ant in world.ants {
      if (ant.role == :linked) == is_linked { trace_legs(pen, all_legs[index]) }
    }

    stroke(pen, if is_linked { "#4d2210" } else { "#8a4a0c" }, 0.65)
    for index, ant in world.ants {
      if (ant.role == :linked) == is_linked {
        paint_body(coat_of(ant), ant, world.colony.places[index])
      }
    }
  }
}

fn trace_legs(pen: Pen, own_legs: [Leg]) {
  for leg in own_legs {
    move(pen, leg.hip)
    line(pen, leg.knee)
    line(pen, leg.foot)
  }
}

fn coat_of(ant: Ant) -> Coat {
  match ant.effort() {
    :holding => if ant.size() > 1.0 { :dark } else { :red }
    :straining => :flushed
    :free => :golden
  }
}

expect coat_of(Ant { radius: 5.0, strain: 0.39 }) == :red
expect coat_of(Ant { radius: 5.0, strain: 0.4 }) == :flushed
expect coat_of(Ant { radius: 5.0, role: :free }) == :golden
