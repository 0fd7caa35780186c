// Handles the ants from the keyboard, while the picture has the focus.
import ./hands
import ./pinch { within_bounds }
import ./point { Point }
import ./toy

// No pointer has this id.
const pinch_id = -100

// This is slow enough to draw the ants out, and not tear them.
const speed = 150.0

var held_arrows = Set<Text>()

// The pointers move the cursor too, so while the keys have a pinch, they go on from there.
fn ring_place() -> Point {
  toy.world.pinches.first_where(fingers => fingers.id == pinch_id)?.aim else hands.cursor
}

pub fn press(event: KeyEvent) {
  if event.ctrl or event.alt or event.meta { return }
  place = ring_place()
  match event.key {
    "ArrowLeft" | "ArrowRight" | "ArrowUp" | "ArrowDown" => @held_arrows.add(event.key)
    " " => if not event.repeat { toggle_pinch() }
    "Enter" => if not event.repeat { toy.tap(place) }
    "Escape" => toy.release(pinch_id)
    else => return
  }

  event.prevent_default()
  hands.steer_by_keys(place)
}

pub fn arrive() {
  hands.find_ants()
  hands.steer_by_keys(hands.cursor)
}

pub fn lift(event: KeyEvent) { @held_arrows.swap_remove(event.key) }

// The picture won't hear of a key that comes up after the focus has gone.
pub fn leave() {
  @held_arrows.clear()
  toy.release(pinch_id)
  hands.hide_ring()
}

fn toggle_pinch() {
  if toy.world.pinches.any(fingers => fingers.id == pinch_id) {
    toy.release(pinch_id)
  } else {
    toy.pinch(pinch_id, hands.cursor)
  }
}

pub fn advance(seconds: F64) {
  // A window that gets shorter can leave the ring above the pond, and it has to be brought in.
  is_ring_lost = hands.device == :keys and hands.cursor.y < toy.world.colony.pond.top
  if @held_arrows.is_empty() and not is_ring_lost { return }
  way = Point { x: axis("ArrowLeft", "ArrowRight"), y: axis("ArrowUp", "ArrowDown") }
  step = way.unit() * (speed * min(seconds, 0.05))
  hands.steer_by_keys(within_bounds(ring_place() + step, toy.world.colony.pond))
  toy.aim(pinch_id, hands.cursor)
}

fn axis(backward: Str, forward: Str) -> F64 { amount(forward) - amount(backward) }

fn amount(arrow: Str) -> F64 {
  if @held_arrows.has(arrow) { 1.0 } else { 0.0 }
}
