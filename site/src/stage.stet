// The canvas that fills the window, and the loop that keeps it moving.
import browser
import ./art/night_scene { draw_night }
import ./art/pen { Pen }
import ./art/stairs_scene { draw_stairs }
import ./art/table_scene { draw_table }
import ./art/title_scene { draw_title }
import ./game
import ./room { room_of }
import ./table_layout { lay_out }
import ./vector { Vector }

// A hidden tab gets no frames, so a long gap counts as a short one and the game waits.
const longest_frame_ms = 100.0

// A denser canvas than this costs more frames than it's worth.
const top_pixel_ratio = 2.0

live description = match game.scene {
  :stairs(_) => "A skull rolls down the crypt stairs after its bones"
  :table(_, _) => "A wrongly assembled skeleton lies on the bonesetter’s table"
  :graveyard(outing) if outing.ghost is not none =>
    "A wrongly assembled skeleton races its own ghost across a graveyard"
  else => "A wrongly assembled skeleton crosses a graveyard"
}

pub view Stage() {
  <canvas
    id="stage"
    role="img"
    aria-label={@description}
    on.pointerdown={if event.button == 0 { game.press() }}
    on.mount={await animate(element)}
  ></canvas>
}

fn animate(canvas: HTMLCanvasElement) {
  pen = canvas.get_context("2d", alpha: false) else return
  var last_frame = await Window.next_frame()
  loop {
    now = await Window.next_frame()
    game.advance(min(now - last_frame, longest_frame_ms) / 1000.0)
    last_frame = now
    draw(pen, fit_to_window(canvas, pen))
  }
}

// Returns the window's size, and has the pen draw in the same units.
fn fit_to_window(canvas: HTMLCanvasElement, pen: Pen) -> Vector {
  (width, height) = Window.size()
  screen = Vector(F64(max(width, 1)), F64(max(height, 1)))
  ratio = min(window.device_pixel_ratio, top_pixel_ratio)
  pixels = ((screen.x * ratio).to_int_clamped(), (screen.y * ratio).to_int_clamped())
  if (canvas.width, canvas.height) != pixels {
    canvas.width = pixels.0
    canvas.height = pixels.1
  }

  pen.set_transform(ratio, 0, 0, ratio, 0, 0)
  screen
}

fn draw(pen: Pen, screen: Vector) {
  match game.scene {
    :stairs(descent) => draw_stairs(pen, screen, game.camera, descent)
    :title(night) => if room_of(".crawl") is some(room) {
      draw_title(pen, screen, room, game.camera, night)
    }
    :graveyard(outing) => draw_night(pen, screen, game.camera, outing)
    :table(resetting, _) => if lay_out(resetting.skeleton) is some(spread) {
      draw_table(pen, screen, spread, resetting, game.scene_age)
    }
    :plate(_) => return
  }

  if game.is_fading_in {
    pen.fill_style = "rgb(20 16 32 / {game.darkness})"
    pen.fill_rect(0, 0, screen.x, screen.y)
  }
}
