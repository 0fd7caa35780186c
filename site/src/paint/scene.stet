// Paints one frame.
import browser

import ../ant { Ant }
import ../camera { Camera }
import ../legs { Leg }
import ../world { World }
import ./bodies { Coat, Sheet }
import ./marks
import ./puddle
import ./strokes { Pen, line, move, stroke }
import ./twigs

pub fn paint(pen: Pen, sheet: Sheet, world: World, camera: Camera) {
  twigs.paint(pen, world.colony.pond)
  all_legs = legs.pose(world.colony, world.ants)

  // The linked ants go first, since the others crawl over them.
  for is_linked in [true, false] {
    pen.begin_path()
    for index, ant in world.ants {
      if (ant.role == :linked) == is_linked { trace_legs(pen, all_legs[index]) }
    }

    stroke(pen, if is_linked { "#3f190b" } else { "#8a4a0c" }, 0.8)
    for index, ant in world.ants {
      if (ant.role == :linked) == is_linked {
        sheet.stamp(pen, coat_of(ant), ant, world.colony.places[index])
      }
    }
  }

  puddle.paint(pen, world, camera)
  marks.paint(pen, world)
}

fn trace_legs(pen: Pen, own_legs: [Leg]) {
  for leg in own_legs {
    move(pen, leg.hip)
    line(pen, leg.knee)
    line(pen, leg.foot)
  }
}

fn coat_of(ant: Ant) -> Coat {
  match ant.effort() {
    :holding => if ant.size() > 1.0 { :dark } else { :red }
    :straining => :flushed
    :free => :golden
  }
}
