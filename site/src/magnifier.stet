// Where the magnifier is held, so that a finger doesn't hide it.
import ./camera { Camera }
import ./pinch { within_bounds }
import ./point { Point }
import ./pond { Pond }

pub const radius = 135.0

// The corner is the picture's top left one.
pub fn center_for(finger: Point, corner: Point) -> Point {
  // No picture is smaller than the smallest pond. With its rim, the glass's radius is 139.
  spec is_in_picture = -1e9 <= corner.x <= -290.0
    and -1e9 <= corner.y <= 10.0
    and corner.x <= finger.x <= -corner.x
    and corner.y <= finger.y <= 670.0

  // The whole glass is in the picture, and clear of the fingertip.
  claim if is_in_picture {
    result.x.abs() + 138.9 <= -corner.x and corner.y + 138.9 <= result.y <= 670.0 - 138.9
  }

  claim if is_in_picture {
    (result.y - finger.y).abs() > 139.0 + 45.0 or not result.is_within(139.0 + 45.0, finger)
  }

  // Where there's room it's above the finger, and straight above unless a side is in the way.
  claim if is_in_picture and finger.y - 185.0 >= corner.y + 139.0 {
    result.y == finger.y - 185.0 and (finger.x.abs() > -corner.x - 139.0 or result.x == finger.x)
  }

  finger - Point { y: radius + 50.0 }
}

test "in any window, the glass is whole and near the finger, and leaves its pinch in view" (
  width: u8,
  height: u8,
) {
  fitted = Camera { width: 300.0 + 2.0 * F64(width), height: 300.0 + 4.0 * F64(height) }
  half_width = fitted.half_width()
  shown = Pond { half_width, top: fitted.top_for(Pond { half_width }) }
  camera = fitted.taking_in(shown)
  corner = camera.top_left()
  for across in 0..=40 {
    for down in 0..=40 {
      finger = camera.place_at(camera.width * F64(across) / 40.0, camera.height * F64(down) / 40.0)
      center = center_for(finger, corner)
      expect center.x.abs() + 138.9 <= -corner.x and center.y - 138.9 >= corner.y
      expect 184.0 < center.distance_to(finger) < 275.0

      // A finger in the water is below its pinch.
      if finger.y <= 575.0 {
        expect center.distance_to(within_bounds(finger, shown)) > 184.0
      }
    }
  }
}
