// The ants as they really look.
import browser

import ../ant { Ant, Role }
import ../colony { AntId, ant_count }
import ../legs { Leg }
import ../point { Point }
import ../world { World }
import ./bodies { Coat }
import ./strokes { Pen, line, move, stroke }

pub fn paint(pen: Pen, world: World, paint_body: fn(Coat, Ant, Point)) {
  // Every ant is in the picture, legs and all.
  claim every index: AntId { paint_ant(index: index) called }
  claim every index: AntId { trace_legs(index: index) called }

  all_legs = legs.pose(world.colony, world.ants)

  // The linked ants go first, since the others crawl over them.
  paint_layer(pen, :linked, world, all_legs, paint_body)
  paint_layer(pen, :linking, world, all_legs, paint_body)
  paint_layer(pen, :free, world, all_legs, paint_body)
}

table leg_color(role: Role) -> Str {
  :linked  => "#4d2210"
  :free    => "#8a4a0c"
  :linking => "#4f2391"
}

fn paint_layer(
  pen: Pen,
  role: Role,
  world: World,
  all_legs: [List<Leg>],
  paint_body: fn(Coat, Ant, Point),
) {
  claim every index: AntId {
    if world.ants[index].role == role { paint_ant(index: index) called }
  }

  claim every index: AntId {
    if world.ants[index].role == role { trace_legs(index: index) called }
  }

  pen.begin_path()
  for index, ant in world.ants {
    if ant.role == role { trace_legs(pen, index, all_legs) }
  }

  stroke(pen, leg_color(role), 0.65)
  for index, ant in world.ants {
    if ant.role == role { paint_ant(index, world, paint_body) }
  }
}

fn paint_ant(index: AntId, world: World, paint_body: fn(Coat, Ant, Point)) {
  ant = world.ants[index]
  paint_body(coat_of(ant), ant, world.colony.places[index])
}

fn trace_legs(pen: Pen, index: AntId, all_legs: [List<Leg>]) {
  for leg in all_legs[index] {
    move(pen, leg.hip)
    line(pen, leg.knee)
    line(pen, leg.foot)
  }
}

fn coat_of(ant: Ant) -> Coat {
  claim (result == :golden) == (ant.role == :free)
  claim (result == :violet) == (ant.role == :linking)
  claim (result == :flushed) == (ant.effort() == :straining)

  match ant.effort() {
    :holding => if ant.size() > 1.0 { :dark } else { :red }
    :straining => :flushed
    :free => :golden
    :linking => :violet
  }
}

expect coat_of(Ant { radius: 5.0, strain: 0.39 }) == :red
expect coat_of(Ant { radius: 5.0, strain: 0.4 }) == :flushed
expect coat_of(Ant { radius: 5.0, role: :free }) == :golden
expect coat_of(Ant { radius: 5.0, role: :linking }) == :violet
