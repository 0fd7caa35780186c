// The part of an ant that no rule constrains. Its place and its grips are in the Colony.
import math { pi, tau }

import ./point { Point }

// A linked ant is part of the material. A free one holds nothing, and crawls over the others. When
// it gets where it was going, it's linking: it steps to the nearest room, and links up there.
pub type Role = linked | free | linking

// What an ant is doing, as the page shows it.
pub type Effort = holding | straining | free | linking

pub const straining_from = 0.4

pub data Ant {
  // Ants come in several sizes, which keeps them from packing into a brittle crystal.
  radius: F64,
  // This is the angle at which it means to go.
  heading: F64 = 0.0,
  // These two are only for show: the angle that its body has turned to, and the phase of its gait.
  facing: F64 = 0.0,
  stride: F64 = 0.0,
  velocity: Point = Point {},
  // This is how hard it has lately been pulled, up to about 1. It's negative if it's squeezed.
  strain: F64 = 0.0,
  // This is the line along which it's pulled, in the form that `Point.line` gives.
  line_of_pull: Point = Point {},
  // This is how hard pebbles have lately pressed on it.
  burden: F64 = 0.0,
  // These run from 0 to 1, and stirring.stet explains them.
  stir: F64 = 0.0,
  runniness: F64 = 0.0,
  // This is 1 inside a clump, less on its surface or in a strand, and 0 in a single file.
  crowding: F64 = 1.0,
  role: Role = :linked,
  seconds_in_role: F64 = 0.45,
  has_footing: Bool = false,
  is_held: Bool = false,
}

pub fn Ant.take_role(edit self, role: Role) {
  @role = role
  @seconds_in_role = 0.0
  @strain = 0.0
  @burden = 0.0
  @line_of_pull = Point {}
}

// A linked ant lies along the line on which it's pulled, and waves its spare legs slowly.
pub fn Ant.pass_time(edit self, seconds: F64) {
  @seconds_in_role += seconds
  if @role == :linked {
    askew = (@line_of_pull.angle() - 2.0 * @facing).sin()
    @facing += seconds * (4.0 * @strain.clamp(0.0, 1.0) * askew + 0.25 * (0.3 * @stride).sin())
    @stride += seconds * 0.8 * @radius
    @heading = @facing
  } else {
    @facing += seconds * 12.0 * ((@heading - @facing + pi).floor_mod(tau) - pi)
    @stride += seconds * 26.0
  }
}

// Turns by up to this many radians.
pub fn Ant.turn_toward(edit self, way: Point, most: F64) {
  @heading += most * (way.angle() - @heading).sin()
}

pub fn Ant.effort(self) -> Effort {
  // The page calls an ant free only if it's one of those that `crawling.steer` turns toward strain.
  claim (result == :free) == (@role == :free)

  match @role {
    :linked => if @strain >= straining_from { :straining } else { :holding }
    :free => :free
    :linking => :linking
  }
}

// This is 1 for an average ant.
pub fn Ant.size(self) -> F64 { @radius / 5.5 }

// An ant that has just linked up eases in between its neighbors, so that they aren't flung apart.
pub fn Ant.bulk(self) -> F64 { @radius * min(0.3 + @seconds_in_role / 0.6, 1.0) }
