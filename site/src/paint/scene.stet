// Paints one frame.
import browser

import ../camera { Camera }
import ../magnifier { rim_width }
import ../point { Point }
import ../world { World }
import ./ants
import ./bodies { Sheet }
import ./marks
import ./pebbles
import ./puddle
import ./strain
import ./strokes { Pen, circle, fill, stroke }
import ./twigs

const magnification = 3.4

pub data Options { shows_strain: Bool, ring: Point?, magnifier: Magnifier? }

// The glass is drawn at its center, and shows what's at its focus.
pub data Magnifier { focus: Point, center: Point, radius: F64 }

pub fn paint(pen: Pen, sheet: Sheet, world: World, camera: Camera, options: Options) {
  // No ant is outside a frame, even if the pond hasn't caught up with the window.
  proved require camera.shows(world.colony.pond)
  claim if options.shows_strain { strain.paint called } else { ants.paint called }

  // The pebbles are painted first, so none can hide an ant.
  claim before ants.paint(_, _, _) { pebbles.paint called }
  claim before strain.paint(_, _) { pebbles.paint called }

  twigs.paint(pen, world.colony.pond)
  pebbles.paint(pen, world.colony.pebbles)
  if options.shows_strain {
    strain.paint(pen, world)
  } else {
    ants.paint(pen, world, (coat, ant, place) => sheet.stamp(pen, coat, ant, place))
  }

  puddle.paint(pen, world, camera)
  marks.paint(pen, world)
  if options.ring is some(place) { marks.paint_ring(pen, place) }
  if options.magnifier is some(glass) { paint_magnifier(pen, glass, world, camera, options) }
}

fn paint_magnifier(pen: Pen, glass: Magnifier, world: World, camera: Camera, options: Options) {
  pen.save()
  pen.begin_path()
  circle(pen, glass.center, glass.radius)
  fill(pen, if options.shows_strain { "#14262e" } else { "#f5f3d8" })
  pen.clip()
  pen.translate(glass.center.x, glass.center.y)
  pen.scale(magnification, magnification)
  pen.translate(-glass.focus.x, -glass.focus.y)
  twigs.paint(pen, world.colony.pond)
  pebbles.paint(pen, world.colony.pebbles)
  if options.shows_strain { strain.paint(pen, world) } else { paint_close_up(pen, glass, world) }
  puddle.paint(pen, world, camera)
  pen.restore()

  pen.begin_path()
  circle(pen, glass.center, glass.radius)
  stroke(pen, "#5c4316", rim_width)
  stroke(pen, "#d9b45f", 4.5)
}

// The stamps would be blurred at this size, so the few ants in view are painted afresh.
fn paint_close_up(pen: Pen, glass: Magnifier, world: World) {
  range = glass.radius / magnification + 15.0
  ants.paint(pen, world, (coat, ant, place) => {
    if place.is_within(range, glass.focus) {
      bodies.paint(pen, coat, place, ant.facing, ant.size())
    }
  })
}
