// Handles the ants from the keyboard, while the picture has the focus.
import ./hands
import ./pinch { within_bounds }
import ./point { Point }
import ./pond { units_per_mm }
import ./toy

// No pointer has this id.
const pinch_id = -100

// This is slow enough to draw the ants out, and not tear them.
const speed = 150.0

// Any press moves the ring this far. It's just over a millimeter, to allow for rounding.
const least_step = 1.025 * units_per_mm

// These are the arrows that are down, and how much of its least step each has still to go.
var held_arrows = Map<Text, F64>()

// The pointers move the cursor too, so while the keys have a pinch, they go on from there.
fn ring_place() -> Point {
  toy.world.pinches.first_where(fingers => fingers.id == pinch_id)?.aim else hands.cursor
}

pub fn press(event: KeyEvent) {
  if event.ctrl or event.alt or event.meta { return }
  place = ring_place()
  match event.key {
    "ArrowLeft" | "ArrowRight" | "ArrowUp" | "ArrowDown" => if not @held_arrows.has(event.key) {
      @held_arrows[event.key] = least_step
    }
    " " => if not event.repeat { toggle_pinch() }
    "Enter" => if not event.repeat { toy.tap(place) }
    "Escape" => toy.release(pinch_id)
    else => return
  }

  event.prevent_default()
  hands.steer_by_keys(place)
}

pub fn arrive() {
  hands.find_ants()
  hands.steer_by_keys(hands.cursor)
}

// A press can be over before there has been a frame to move the ring in.
pub fn lift(event: KeyEvent) {
  to_go = @held_arrows.swap_remove(event.key) else return
  if to_go > 0.0 { move_ring(way_of(event.key) * to_go) }
}

// The picture won't hear of a key that comes up after the focus has gone.
pub fn leave() {
  @held_arrows.clear()
  toy.release(pinch_id)
  hands.hide_ring()
}

fn toggle_pinch() {
  if toy.world.pinches.any(fingers => fingers.id == pinch_id) {
    toy.release(pinch_id)
  } else {
    toy.pinch(pinch_id, hands.cursor)
  }
}

pub fn advance(seconds: F64) {
  // A window that gets shorter can leave the ring above the pond, and it has to be brought in.
  is_ring_lost = hands.device == :keys and hands.cursor.y < toy.world.colony.pond.top
  if @held_arrows.is_empty() and not is_ring_lost { return }
  var way = Point {}
  for arrow, _ in @held_arrows { way += way_of(arrow) }
  step = way.unit() * (speed * min(seconds, 0.05))
  for arrow, edit to_go in @held_arrows { to_go -= step.dot(way_of(arrow)) }
  move_ring(step)
}

fn move_ring(step: Point) {
  hands.steer_by_keys(within_bounds(ring_place() + step, toy.world.colony.pond))
  toy.aim(pinch_id, hands.cursor)
}

table way_of(key: Str) -> Point {
  "ArrowLeft"  => Point { x: -1.0 }
  "ArrowRight" => Point { x: 1.0 }
  "ArrowUp"    => Point { y: -1.0 }
  "ArrowDown"  => Point { y: 1.0 }
  else         => Point {}
}
