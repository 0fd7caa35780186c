// Turns the mouse and the fingers into pinches and taps.
import browser

import ./point { Point }
import ./toy

// A press is a tap if it's over this soon, in milliseconds, and has strayed no more pixels than
// this.
const longest_tap = 250.0
const widest_tap = 8.0

data Press { pixel: Point, time: F64 }

// These are the pointers that are down, and might yet be taps.
var presses = Map<Int, Press>()

// These are the pointers that are down, and aren't fingers. A pen counts as a mouse.
var mice = Set<Int>()

pub type Device = mouse | finger | keys

// This is where the person last pointed, and with what. The keys need a ring to show where that is.
pub var cursor = Point { y: 315.0 }
pub var device = Device.mouse

pub fn steer_by_keys(place: Point) {
  @cursor = place
  @device = :keys
}

pub fn hide_ring() {
  if @device == :keys { @device = :mouse }
}

// Moves the cursor to the ant that's nearest the middle of the picture.
pub fn find_ants() {
  middle = Point { y: 330.0 }
  places = toy.world.colony.places
  @cursor = places.min_by(place => place.distance_to(middle).ordered_bits()) else middle
}

fn follow(event: PointerEvent) {
  @cursor = toy.place_at(event.x, event.y)
  @device = if event.touch { :finger } else { :mouse }
}

pub fn press(event: PointerEvent) {
  if event.button != 0 { return }
  @presses[event.id] = Press { pixel: Point { x: event.x, y: event.y }, time: event.time_stamp }
  if not event.touch { @mice.add(event.id) }
  follow(event)
  toy.pinch(event.id, @cursor)
}

pub fn move(event: PointerEvent) {
  if @mice.has(event.id) and has_no_button_down(event) { cancel(event.id) }
  follow(event)
  toy.aim(event.id, @cursor)
  start = @presses.get(event.id) else return
  if not start.pixel.is_within(widest_tap, Point { x: event.x, y: event.y }) {
    @presses.swap_remove(event.id)
  }
}

fn has_no_button_down(event: PointerEvent) -> Bool {
  browser.event_of(event.handle)?.as<MouseEvent>()?.buttons == 0
}

pub fn lift(event: PointerEvent) {
  is_tap = @presses.get(event.id) is some(start) and event.time_stamp - start.time <= longest_tap
  cancel(event.id)
  if is_tap { toy.tap(toy.place_at(event.x, event.y)) }
}

// Ends a pointer's pinch, with no tap.
pub fn cancel(id: Int) {
  toy.release(id)
  @presses.swap_remove(id)
  @mice.swap_remove(id)
}

// A menu can swallow the release of a button.
pub fn make_way_for_menu() {
  for id in copy @mice { cancel(id) }
}

// A menu would cancel the touch of a finger that's resting on its ants.
pub fn refuse_menu_for_finger(event: PointerEvent) {
  if not event.touch { return }
  event.prevent_default()
  event.stop_propagation()
}

// A button that's let go in another window may never be reported.
task let_go_on_leaving {
  loop {
    await Window.wait_for(["blur"])
    @presses.clear()
    @mice.clear()
    toy.release_all()
  }
}
