// The sea, which runs over the sand and the grooves.
import browser
import ./strokes { Pen, disc, fill, line, path_through }
import ./plane { Point, Viewport }

const shoreline_points = 72

// The water ends at about `edge`. The shallows are clear enough to see the labyrinth through.
pub fn paint_sea(pen: Pen, viewport: Viewport, edge: F64, seconds: F64) {
  pixel = 1.0 / viewport.scale
  lap = edge + 4.0 * pixel * (seconds * 0.9).sin()
  front = shoreline(viewport, lap, seconds)
  damp = shoreline(viewport, edge + 13.0 * pixel, seconds - 0.9)
  path_through(pen, front + damp.reversed())
  fill(pen, "rgb(140 100 50 / 0.16)")

  deep = ((viewport.low_water - viewport.top) / (edge - viewport.top)).clamp(0.0, 1.0)
  paint_water(pen, viewport, front, lap + 10.0 * pixel, deep)
  for swell in 1..=5 {
    behind = (lap - viewport.top) * F64(swell * swell) * 0.03 + 5.0 * pixel
    crest = shoreline(viewport, lap - behind, seconds + 2.3 * F64(swell))
    line(
      pen,
      crest,
      2.5 * pixel,
      "rgb(255 255 255 / {0.45 / F64(swell * swell) + 0.03 + 0.2 * (1.0 - deep)})",
    )
  }

  paint_foam(pen, front, pixel, seconds)
}

// This is worked out in pixels, so that the sea looks the same whatever the size of the beach.
fn shoreline(viewport: Viewport, edge: F64, seconds: F64) -> List<Point> {
  List.filled_by(shoreline_points + 1, i => {
    across = viewport.width * F64(i) / F64(shoreline_points)
    x = across * viewport.scale
    bulge = 7.0 * (x / 130.0 + seconds * 0.4).sin() + 3.5 * (x / 41.0 - seconds * 0.7).sin()
    Point(viewport.left + across, edge + bulge / viewport.scale)
  })
}

// `deep` is the share of the water that's there even at low tide.
fn paint_water(pen: Pen, viewport: Viewport, front: [Point], bottom: F64, deep: F64) {
  water = pen.create_linear_gradient(0, viewport.top, 0, bottom)
  water.add_color_stop(0, "#0a5470")
  water.add_color_stop(0.62 * deep, "#127f95")
  water.add_color_stop(min(0.88, 1.3 * deep), "rgb(24 172 200 / 0.72)")
  water.add_color_stop(1, "rgb(84 216 236 / 0.45)")
  path_through(pen, front)
  pen.line_to(viewport.left + viewport.width, viewport.top)
  pen.line_to(viewport.left, viewport.top)
  pen.fill_style = water
  pen.fill()
}

fn paint_foam(pen: Pen, front: [Point], pixel: F64, seconds: F64) {
  line(
    pen,
    front.map(point => point - Point(0.0, 5.0 * pixel)),
    14.0 * pixel,
    "rgb(255 255 255 / 0.3)",
  )
  line(pen, front, 5.0 * pixel, "#fbfffd")
  for i, point in front {
    scatter = F64(i * i)
    offset = Point(8.0 * scatter.cos(), 7.0 * (scatter * 1.7).sin() - 8.0)
    radius = 1.9 + 1.4 * (scatter + seconds * 1.3).sin()
    disc(pen, point + offset * pixel, radius * pixel, "rgb(255 255 255 / 0.75)")
  }
}
