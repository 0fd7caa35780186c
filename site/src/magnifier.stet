// Where the magnifier is held, so that a finger doesn't hide it.
import ./camera { Camera, margin }
import ./pinch { pinch_radius, within_bounds }
import ./point { Point }
import ./pond { Pond }

pub const radius = 135.0
pub const rim_width = 8.0
const outer_radius = radius + rim_width / 2.0

// A pinch stops this far short of the picture's edges: its own radius inside the pond, which is a
// margin inside the picture. A fingertip is about as big, and so is the white circle of its pinch.
const fingertip_radius = pinch_radius + margin

// With its center this far from a finger, the glass just clears the fingertip.
const clearance = outer_radius + fingertip_radius

// The whole glass is in the picture while its center is between these.
data Room { left: F64, right: F64, top: F64, bottom: F64 }

// The corner is the picture's top left one.
pub fn center_for(finger: Point, corner: Point) -> Point {
  // No picture is smaller than the smallest pond. With its rim, the glass's radius is 139.
  spec is_in_picture = -1e9 <= corner.x <= -290.0
    and -1e9 <= corner.y <= 10.0
    and corner.x <= finger.x <= -corner.x
    and corner.y <= finger.y <= 670.0

  // The whole glass is in the picture, and clear of the fingertip.
  claim if is_in_picture {
    result.x.abs() + 138.9 <= -corner.x and corner.y + 138.9 <= result.y <= 670.0 - 138.9
  }

  claim if is_in_picture {
    (result.y - finger.y).abs() > 139.0 + 45.0 or not result.is_within(139.0 + 45.0, finger)
  }

  // Where there's room it's above the finger, and straight above unless a side is in the way.
  claim if is_in_picture and finger.y - 185.0 >= corner.y + 139.0 {
    result.y == finger.y - 185.0 and (finger.x.abs() > -corner.x - 139.0 or result.x == finger.x)
  }

  room = room_in(corner)
  pinch = pinch_under(finger, corner)
  above(finger, room) else beside(finger, pinch, room) else below(finger, pinch, room)
}

fn room_in(corner: Point) -> Room {
  right = -corner.x - outer_radius
  Room { left: -right, right, top: corner.y + outer_radius, bottom: pond.height - outer_radius }
}

// Near the top or a side, the pinch is farther in than its finger, and the glass has to clear that.
fn pinch_under(finger: Point, corner: Point) -> Point {
  farthest_x = -corner.x - fingertip_radius
  Point {
    x: finger.x.clamp(-farthest_x, farthest_x),
    y: max(finger.y, corner.y + fingertip_radius),
  }
}

fn above(finger: Point, room: Room) -> Point? {
  y = finger.y - clearance
  if y < room.top { return none }

  // A finger that's dragging can go on below the picture.
  Point { x: finger.x.clamp(room.left, room.right), y: min(y, room.bottom) }
}

// The glass slides round the finger along the top: to its left if there's room, or else its right.
fn beside(finger: Point, pinch: Point, room: Room) -> Point? {
  height_above = max(finger.y - room.top, 0.0)
  sideways = (clearance * clearance - height_above * height_above).sqrt()
  for x in [min(pinch.x - sideways, room.right), max(pinch.x + sideways, room.left)] {
    center = Point { x, y: room.top }

    // The unit that's taken off allows for rounding.
    if x.abs() <= room.right and not center.is_within(clearance - 1.0, finger) { return center }
  }

  none
}

// This is the last resort, since the hand hides it there.
fn below(finger: Point, pinch: Point, room: Room) -> Point {
  Point { x: finger.x.clamp(room.left, room.right), y: pinch.y + clearance }
}

test "in a picture of any shape, the glass is whole and near the finger, and clear of its pinch" (
  width: u8,
  height: u8,
) {
  fitted = Camera { width: 300.0 + 2.0 * F64(width), height: 300.0 + 4.0 * F64(height) }
  half_width = fitted.half_width()
  shown = Pond { half_width, top: fitted.top_for(Pond { half_width }) }
  camera = fitted.taking_in(shown)
  corner = camera.top_left()
  for across in 0..=40 {
    for down in 0..=40 {
      finger = camera.place_at(camera.width * F64(across) / 40.0, camera.height * F64(down) / 40.0)
      center = center_for(finger, corner)
      expect center.x.abs() + 138.9 <= -corner.x and center.y - 138.9 >= corner.y
      expect 184.0 < center.distance_to(finger) < 275.0

      // Only a narrow picture has no room for it above or beside.
      if corner.x < -325.0 { expect center.y <= max(finger.y, corner.y + 139.0) }

      // A finger in the water is below its pinch.
      if finger.y <= 575.0 {
        expect center.distance_to(within_bounds(finger, shown)) > 184.0
      }
    }
  }
}
