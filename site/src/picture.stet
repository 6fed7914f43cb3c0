// The canvases that fill the page. CSS lays out an empty board, and the labyrinth is painted there.
import browser
import ./paint/motion { Turn }
import ./board
import ./paint/guides { Guides }
import ./game
import ./paint/strokes { fresh_pen }
import ./paint/plane { Viewport }
import ./paint/sand { paint_sand }
import ./paint/scene { paint_scene }

live guides = if game.is_settled and game.outcome == :playing {
  some(Guides { aim: board.aim, hinted: game.hinted })
} else {
  none
}

pub view Picture() {
  <canvas id="sand" aria-hidden="true"></canvas>
  <canvas id="scene" aria-hidden="true" on.mount={await animate(element)}></canvas>
}

fn animate(canvas: HTMLCanvasElement) {
  var sand_viewport: Viewport? = none
  loop {
    now = await Window.next_frame()
    viewport = measure(canvas) else continue
    if sand_viewport != viewport { paint_backdrop(viewport) }
    sand_viewport = viewport
    pen = fresh_pen(canvas, viewport) else return
    seconds = if game.prefers_stillness() { 0.0 } else { now / 1000.0 }
    paint_scene(pen, viewport, Turn.of(game.attempt, game.frame), @guides, seconds)
  }
}

fn paint_backdrop(viewport: Viewport) {
  canvas = document.element("canvas#sand")
  pen = fresh_pen(canvas, viewport) else return
  paint_sand(pen, viewport, game.beach.labyrinth.ground)
}

fn measure(canvas: HTMLCanvasElement) -> Viewport? {
  whole = canvas.get_bounding_client_rect()
  box = document.element("div#board").get_bounding_client_rect()
  sea = document.element("header#sea").get_bounding_client_rect()
  scale = box.width / F64(game.beach.labyrinth.ground.columns)
  if scale < 1.0 { return none }
  Viewport {
    left: (whole.left - box.left) / scale,
    top: (whole.top - box.top) / scale,
    width: whole.width / scale,
    height: whole.height / scale,
    scale,
    low_water: (sea.bottom - box.top) / scale,
  }
}
