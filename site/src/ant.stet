// The part of an ant that no rule constrains. Its place and its grips are in the Colony.
import ./point { Point }

pub data Ant {
  // Ants come in several sizes, which keeps them from packing into a brittle crystal.
  radius: F64,
  velocity: Point = Point {},
  // This is its share of the load, from 0 to about 1, averaged over the last moments.
  strain: F64 = 0.0,
}
