// Where the magnifier is held, so that a finger doesn't hide it.
import ./camera { Camera }
import ./pinch { within_bounds }
import ./point { Point }
import ./pond { Pond }

pub const radius = 135.0
pub const rim_width = 8.0
const outer_radius = radius + rim_width / 2.0

// A fingertip is about this big, and so is the white circle of its pinch.
const fingertip_radius = 46.0
const lift = outer_radius + fingertip_radius

// The corner is the picture's top left one.
pub fn center_for(finger: Point, corner: Point) -> Point {
  // No picture is smaller than the smallest pond. With its rim, the glass's radius is 139.
  spec is_in_picture = -1e9 <= corner.x <= -290.0
    and -1e9 <= corner.y <= 10.0
    and corner.x <= finger.x <= -corner.x
    and corner.y <= finger.y <= 670.0

  // The whole glass is in the picture, and clear of the fingertip.
  claim if is_in_picture {
    result.x.abs() + 138.9 <= -corner.x and corner.y + 138.9 <= result.y <= 670.0 - 138.9
  }

  claim if is_in_picture {
    (result.y - finger.y).abs() > 139.0 + 45.0 or not result.is_within(139.0 + 45.0, finger)
  }

  // Where there's room it's above the finger, and straight above unless a side is in the way.
  claim if is_in_picture and finger.y - 185.0 >= corner.y + 139.0 {
    result.y == finger.y - 185.0 and (finger.x.abs() > -corner.x - 139.0 or result.x == finger.x)
  }

  (side, top) = (-corner.x - outer_radius, corner.y + outer_radius)
  x = finger.x.clamp(-side, side)

  // A finger that's dragging can go on below the picture.
  if finger.y - lift >= top {
    return Point { x, y: min(finger.y - lift, pond.height - outer_radius) }
  }

  // The hand would hide it underneath, so it slides round the finger along the top, if either side
  // has room. It goes by the pinch, which stops short of the picture's edges.
  edge = -corner.x - fingertip_radius
  tip = Point { x: finger.x.clamp(-edge, edge), y: max(finger.y, corner.y + fingertip_radius) }
  rise = max(finger.y - top, 0.0)
  across = (lift * lift - rise * rise).sqrt()
  for beside in [min(tip.x - across, side), max(tip.x + across, -side)] {
    center = Point { x: beside, y: top }
    if beside.abs() <= side and not center.is_within(lift - 1.0, finger) { return center }
  }

  Point { x, y: tip.y + lift }
}

test "in a picture of any shape, the glass is whole and near the finger, and clear of its pinch" (
  width: u8,
  height: u8,
) {
  fitted = Camera { width: 300.0 + 2.0 * F64(width), height: 300.0 + 4.0 * F64(height) }
  half_width = fitted.half_width()
  shown = Pond { half_width, top: fitted.top_for(Pond { half_width }) }
  camera = fitted.taking_in(shown)
  corner = camera.top_left()
  for across in 0..=40 {
    for down in 0..=40 {
      finger = camera.place_at(camera.width * F64(across) / 40.0, camera.height * F64(down) / 40.0)
      center = center_for(finger, corner)
      expect center.x.abs() + 138.9 <= -corner.x and center.y - 138.9 >= corner.y
      expect 184.0 < center.distance_to(finger) < 275.0

      // Only a narrow picture has no room for it above or beside.
      if corner.x < -325.0 { expect center.y <= max(finger.y, corner.y + 139.0) }

      // A finger in the water is below its pinch.
      if finger.y <= 575.0 {
        expect center.distance_to(within_bounds(finger, shown)) > 184.0
      }
    }
  }
}
