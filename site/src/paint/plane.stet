// Pictures are measured in spots, from the top left corner of the labyrinth.
import ../grid { Spot, column_of, row_of }

pub data Point { x: F64 = 0.0, y: F64 = 0.0 }
pub Point is vector

pub fn Point.new(x: F64, y: F64) -> Point { Point { x, y } }
pub fn Point.toward(self, other: Point, share: F64) -> Point { self + (other - self) * share }
pub fn polar(angle: F64, length: F64) -> Point { Point(angle.cos(), angle.sin()) * length }

pub fn center(spot: Spot) -> Point { Point(F64(column_of(spot)) + 0.5, F64(row_of(spot)) + 0.5) }

pub fn mix(from: F64, to: F64, share: F64) -> F64 { from + (to - from) * share }

// Goes smoothly from 0 to 1 as `value` goes from `start` to `end`.
pub fn ease(value: F64, start: F64 = 0.0, end: F64 = 1.0) -> F64 {
  share = ((value - start) / (end - start)).clamp(0.0, 1.0)
  share * share * (3.0 - 2.0 * share)
}

// The part of the plane that the canvas shows. A spot is `scale` CSS pixels wide, or `pixels` of
// the canvas's own. The sea ends at `low_water` until the first wave.
pub data Viewport {
  left: F64,
  top: F64,
  width: F64,
  height: F64,
  scale: F64,
  pixels: F64,
  low_water: F64,
}
