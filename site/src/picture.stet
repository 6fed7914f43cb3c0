// The canvases that fill the page. CSS lays out an empty board, and the labyrinth is painted there.
import browser
import ./board
import ./current
import ./film
import ./game
import ./hand
import ./paint/grooves { Groove, paint_grooves }
import ./paint/guides { Guides }
import ./paint/motion { Turn }
import ./paint/plane { Viewport }
import ./paint/sand { paint_sand }
import ./paint/scene { paint_scene }
import ./paint/strokes { repaint }

live is_walk_over = current.stage.has_tide() and current.beach.outcome() != :playing

live guides = if film.is_settled and not @is_walk_over {
  some(Guides {
    aim: board.aim,
    hinted: game.hinted,
    held: hand.held,
    has_forecast: current.stage.has_tide(),
  })
} else {
  none
}

// What the sand and the grooves were painted for, or none if they may be blank.
var last_viewport: Viewport? = none

pub view Picture() {
  <canvas id="sand" aria-hidden="true"></canvas>
  <canvas id="grooves" aria-hidden="true"></canvas>
  <canvas id="scene" aria-hidden="true" on.mount={await animate(element)}></canvas>
}

// The sand and the grooves are slow to paint, so their canvases are redone only when they change.
fn animate(canvas: HTMLCanvasElement) {
  // When the GPU has been reset, the browser hands each canvas back empty.
  document.on_contextrestored(_ => @last_viewport = none, capture: true)

  var last_grooves = List<Groove>()
  loop {
    now = await Window.next_frame()
    viewport = measure(canvas) else continue
    turn = Turn.of(current.stage, film.before, film.after, film.frame)
    grooves = turn.grooves()
    if @last_viewport != viewport {
      repaint(document.element("canvas#sand"), viewport, pen => {
        paint_sand(pen, viewport, turn.after.labyrinth.ground)
      })
    }

    if @last_viewport != viewport or last_grooves != grooves {
      repaint(document.element("canvas#grooves"), viewport, pen => paint_grooves(pen, grooves))
    }

    seconds = if film.prefers_stillness() { 0.0 } else { now / 1000.0 }
    repaint(canvas, viewport, pen => paint_scene(pen, viewport, turn, @guides, seconds))
    @last_viewport = viewport
    last_grooves = grooves
  }
}

fn measure(canvas: HTMLCanvasElement) -> Viewport? {
  whole = canvas.get_bounding_client_rect()
  box = document.element("div#board").get_bounding_client_rect()
  sea = document.element("header#sea").get_bounding_client_rect()
  scale = box.width / F64(current.beach.labyrinth.ground.columns)
  if scale < 1.0 { return none }
  Viewport {
    left: (whole.left - box.left) / scale,
    top: (whole.top - box.top) / scale,
    width: whole.width / scale,
    height: whole.height / scale,
    scale,
    pixels: scale * min(window.device_pixel_ratio, 2.0),
    low_water: (sea.bottom - box.top) / scale,
  }
}
