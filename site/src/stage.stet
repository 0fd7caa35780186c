// The canvases, and the loop that paints them.
import browser

import ./camera { Camera }
import ./hands
import ./keys
import ./magnifier
import ./paint/backdrop
import ./paint/bodies
import ./paint/scene
import ./paint/strokes
import ./toy

// A canvas that the browser loses and restores is blank, and only one is painted at every frame.
var is_wiped = false

pub view Stage() {
  <canvas id="bodies" hidden></canvas>
  <canvas id="backdrop" aria-hidden="true"></canvas>
  <canvas
    id="ants"
    role="application"
    tabindex="0"
    aria-label="The ants. {toy.census.sight.title} Arrows move, Space pinches, and Enter taps."
    on.mount={await animate(element)}
    on.pointerdown={hands.press(event)}
    on.pointermove={hands.move(event)}
    on.pointerup={hands.lift(event)}
    on.pointercancel={hands.cancel(event.id)}
    on.contextmenu={hands.refuse_menu_for_finger(event)}
    on.keydown={keys.press(event)}
    on.keyup={keys.lift(event)}
    on.focus={if document.element("canvas#ants").matches(":focus-visible") { keys.arrive() }}
    on.blur={keys.leave()}
  ></canvas>
}

fn animate(canvas: HTMLCanvasElement) {
  // The event doesn't bubble, so it's captured on its way to any of the canvases.
  document.on_contextrestored(_ => @is_wiped = true, capture: true)
  var last_frame = await Window.next_frame()
  loop {
    fitted = measure(canvas)
    toy.fit(fitted)
    @is_wiped = false
    sheet = bodies.Sheet(document.element("canvas#bodies"), fitted)
    var last_camera: Camera? = none
    while measure(canvas) == fitted and not @is_wiped {
      toy.apply_window_and_gap()
      world = toy.world
      camera = fitted.taking_in(world.colony.pond)
      if last_camera != camera { paint_backdrop(camera) }
      last_camera = camera
      if strokes.start(canvas, camera) is some(pen) {
        scene.paint(pen, sheet, world, camera, options(camera))
      }

      now = await Window.next_frame()
      seconds = (now - last_frame) / 1000.0
      keys.advance(seconds)
      toy.advance(seconds)
      last_frame = now
    }
  }
}

fn options(camera: Camera) -> scene.Options {
  focus = hands.cursor
  center = if hands.device == :finger {
    magnifier.center_for(focus, camera.top_left())
  } else {
    focus
  }

  glass = scene.Magnifier { focus, center, radius: magnifier.radius }
  scene.Options {
    shows_strain: toy.shows_strain,
    ring: if hands.device == :keys { hands.cursor } else { none },
    magnifier: if toy.is_magnifying { glass } else { none },
  }
}

fn measure(canvas: HTMLCanvasElement) -> Camera {
  Camera {
    width: F64(canvas.client_width),
    height: F64(canvas.client_height),
    density: min(window.device_pixel_ratio, 2.0),
  }
}

fn paint_backdrop(camera: Camera) {
  canvas = document.element("canvas#backdrop")
  backdrop.paint(strokes.start(canvas, camera) else return, camera)
}
