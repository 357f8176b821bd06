// The canvas, and the loop that paints it.
import browser
import ./picture/brush { Pen }
import ./picture/scene { paint }
import ./play/vector { Vector }
import ./play/words { describe_arrow }
import ./rules/site { Site }
import ./state/holding
import ./state/pointing
import ./state/sight
import ./state/trial
import ./state/works

// A hidden tab gets no frames, so a long gap counts as this one.
const longest_frame_ms = 250.0

// `draw` is given the canvas's size, and how long the scenery has been moving.
fn animate(canvas: HTMLCanvasElement, draw: fn(Pen, Vector, F64)) {
  pen = canvas.get_context("2d") else return
  var last_frame = await Window.next_frame()
  var scenery_seconds = 0.0
  loop {
    size = Vector(F64(canvas.client_width), F64(canvas.client_height))
    ratio = window.device_pixel_ratio
    resize(canvas, size * ratio)
    pen.reset_transform()
    pen.scale(ratio, ratio)
    draw(pen, size, scenery_seconds)

    now = await Window.next_frame()
    seconds = min(now - last_frame, longest_frame_ms) / 1000.0
    last_frame = now
    trial.advance(seconds)
    if not Window.matches_media("(prefers-reduced-motion: reduce)") { scenery_seconds += seconds }
  }
}

// Setting a canvas's size is slow even if it's the same, so this looks first.
fn resize(canvas: HTMLCanvasElement, pixels: Vector) {
  (width, height) =
    (pixels.x.round().to_int_clamped(1, 8192), pixels.y.round().to_int_clamped(1, 8192))
  if canvas.width != width { canvas.width = width }
  if canvas.height != height { canvas.height = height }
}

// A swipe on the picture scrolls the page, unless there's a slab in hand. A touch starts just after
// its pointerdown, so that includes a slab that it has picked up itself.
pub view Stage() {
  <canvas
    id="ford"
    role="img"
    aria-label="The ford, from the side"
    class.holding={holding.held is not none}
    on.mount={
      await animate(
        element,
        (pen, size, seconds) => paint(pen, size, works.ford.site, sight.current, seconds),
      )
    }
    on.pointerdown={pointing.press_picture(event)}
    on.pointermove={pointing.hover(event)}
    on.pointerup={pointing.release(event)}
    on.pointercancel={pointing.interrupt(event)}
    on.touchstart={if holding.held is not none { event.prevent_default() }}
    on.contextmenu.prevent={if not event.touch { holding.turn() }}
  ></canvas>
  <ul class="sr-only pushes" aria-label="The pushes at each contact">
    for index, arrow in sight.resting_arrows key index {
      <li>{describe_arrow(works.ford.site, arrow)}</li>
    }
  </ul>
}

// A ford that's being made, which can't be built on.
pub view Preview(site: Site) {
  live bare = sight.bare(site)

  <canvas
    role="img"
    aria-label="The ford, from the side"
    on.mount={
      await animate(element, (pen, size, seconds) => paint(pen, size, site, @bare, seconds))
    }
  ></canvas>
}
