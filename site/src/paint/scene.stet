// Puts the whole picture together, from the back to the front.
import ../beach { Beach }
import ./grooves { grooves_of, paint_grooves }
import ./strokes { Pen }
import ./plane { Viewport }
import ./sea { paint_sea }

pub fn paint_scene(pen: Pen, viewport: Viewport, beach: Beach, seconds: F64) {
  paint_grooves(pen, grooves_of(beach.labyrinth), seconds)
  paint_sea(pen, viewport, viewport.low_water, seconds)
}
