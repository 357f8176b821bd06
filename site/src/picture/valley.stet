// The backdrop: a valley on the morning after the rain. Nothing here takes part in the game.
import browser
import math { pi }
import ../play/vector { Vector }
import ./brush { Pen, line, oval, placed, scatter, shade, shape }
import ./camera { Camera }

pub fn draw(pen: Pen, camera: Camera, columns: Int, seconds: F64) {
  (from, to) = (camera.top_left(), camera.bottom_right())
  shade(pen, from.y, 1.0, ["#a5cfdc", "#d9e9e2", "#fcebc6"])
  pen.fill_rect(from.x, to.y, to.x - from.x, from.y - to.y)
  draw_rainbow(pen, F64(columns) * 0.8)
  draw_clouds(pen, from.x, to.x, seconds)
  draw_hills(pen, camera, "#b7cfcb", 4.4, columns)
  draw_hills(pen, camera, "#a3c2ae", 2.9, columns + 1)
  draw_village(pen, F64(columns))
  draw_woods(pen, camera, columns + 2)
  draw_hills(pen, camera, "#93b795", 1.0, columns + 2)
}

fn draw_rainbow(pen: Pen, x: F64) {
  pen.line_width = 0.28
  for band, hue in [0, 35, 55, 130, 210, 275] {
    pen.stroke_style = "hsl({hue} 90% 62% / 0.16)"
    pen.begin_path()
    pen.arc(x, -2.0, 11.0 - 0.28 * F64(band), 0, pi)
    pen.stroke()
  }
}

fn draw_clouds(pen: Pen, left: F64, right: F64, seconds: F64) {
  span = right - left + 10.0
  for cloud in 0..5 {
    drift = seconds * (0.06 + 0.1 * scatter(cloud, 1))
    x = left - 5.0 + (span * F64(cloud) / 5.0 + drift).floor_mod(span)
    y = 5.6 + 3.2 * scatter(cloud, 2)
    size = 0.6 + 0.5 * scatter(cloud, 3)
    oval(pen, "#f1f6f1", x, y, 2.8 * size, 0.42 * size)
    oval(pen, "#f1f6f1", x - 0.7 * size, y + 0.4 * size, 1.1 * size, 0.62 * size)
    oval(pen, "#f1f6f1", x + 0.7 * size, y + 0.3 * size, 0.95 * size, 0.48 * size)
  }
}

fn ridge(x: F64, height: F64, seed: Int) -> F64 {
  phase = 20.0 * scatter(seed, 4)
  height * (1.0 + 0.22 * (x * 0.19 + phase).sin() + 0.08 * (x * 0.53 + 2.0 * phase).sin())
}

fn draw_hills(pen: Pen, camera: Camera, color: Str, height: F64, seed: Int) {
  (from, to) = (camera.top_left(), camera.bottom_right())
  skyline = List.filled_by(81, index => {
    x = from.x + (to.x - from.x) * F64(index) / 80.0
    (x, ridge(x, height, seed))
  })

  shape(pen, color, skyline + [(to.x, to.y), (from.x, to.y)])
}

fn draw_woods(pen: Pen, camera: Camera, seed: Int) {
  first = camera.top_left().x.to_int_clamped() - 1
  for column in first..=camera.bottom_right().x.to_int_clamped() + 1 {
    if scatter(column, seed) > 0.34 { continue }
    x = F64(column) + scatter(column, 5)
    (foot, size) = (ridge(x, 1.0, seed), 0.5 + 0.5 * scatter(column, 6))
    line(pen, "#86ab8f", 0.12, [(x, foot), (x, foot + size)])
    oval(pen, "#8bb295", x, foot + 0.2 + size, 0.6 * size, size)
  }
}

fn draw_village(pen: Pen, x: F64) {
  for (offset, width, height) in [
    (3.4, 1.0, 3.9), (1.2, 1.7, 2.1), (4.3, 2.0, 2.4), (7.0, 1.6, 2.0),
  ] {
    placed(pen, Vector(x + offset, 0.0), 0.0, () => {
      middle = width / 2.0
      shape(pen, "#e9e4cd", [(0.0, 0.0), (0.0, height), (width, height), (width, 0.0)])
      shape(pen, "#c79a82", [(-0.2, height), (middle, height + 1.4 / width), (width + 0.2, height)])
      line(pen, "#a3a892", 0.24, [(middle, height - 0.4), (middle, height - 0.6)])
    })
  }
}
