// The banks and rocks, and the stream between them.
import browser
import ../play/stone { water_level }
import ../play/wreck { Splash }
import ../rules/block { Block }
import ../rules/ground { is_bank }
import ./brush { Pen, line, oval, scatter, shade, shape, trace_path }
import ./camera { Camera }

// The stream as it comes down the valley, behind everything that's built.
pub fn draw_far_water(pen: Pen, ground: [Block]) {
  (near, far) = (F64(ground[0].right), F64(ground[ground.size - 1].left))
  source = 0.4 * near + 0.6 * far
  mouth = water_level - 0.2
  shade(pen, 0.8, mouth, ["rgb(205 230 220 / 0.5)", "#aad6d5", "#8bc5ca", "#6fb4bd"])
  trace_path(pen, [(near - 2.0, mouth)])
  pen.bezier_curve_to(near - 2.0, 0.3, source + 1.0, 0.0, source - 1.5, 0.7)
  pen.bezier_curve_to(far + 1.0, 0.3, source, 0.2, far + 2.5, -0.8)
  pen.line_to(far + 2.5, mouth)
  pen.fill()
  pen.fill_rect(near, water_level, far - near, -4.0)
}

// This is drawn over whatever has fallen in, which fades as it sinks.
pub fn draw_near_water(pen: Pen, camera: Camera, columns: Int, seconds: F64) {
  shade(pen, water_level, water_level - 3.2, ["rgb(62 148 168 / 0.66)", "rgb(24 76 104)"])
  fill_waves(pen, camera, seconds)
  for streak in 0..columns * 2 {
    age = (seconds * 0.3 + scatter(streak, 1)).floor_mod(1.0)
    x = F64(columns) * scatter(streak, 2) + age
    y = water_level + 0.6 - 3.0 * scatter(streak, 3)
    foam = "rgb(255 255 255 / {(1.5 * age * (1.0 - age)).to_fixed(3)})"
    line(pen, foam, 0.06, [(x, y), (x + 0.3 + scatter(streak, 4), y)])
  }
}

pub fn draw_splash(pen: Pen, splash: Splash) {
  Splash { x, size, age } = splash
  for drop in 0..36 {
    outward = 2.0 * scatter(drop, 14) - 1.0
    height = (3.0 + (4.0 + 1.6 * size) * scatter(drop, 15)) * age - 10.0 * age * age
    if height < 0.0 { continue }
    radius = 0.05 + 0.13 * scatter(drop, 16)
    color = if drop % 3 == 0 { "#a9dbe3" } else { "#f4fcfd" }
    oval(
      pen,
      color,
      x + outward * (0.5 * size + 2.5 * age),
      water_level + height,
      radius,
      1.3 * radius,
    )
  }
}

fn fill_waves(pen: Pen, camera: Camera, seconds: F64) {
  (from, to) = (camera.top_left(), camera.bottom_right())
  crests = List.filled_by(161, index => {
    x = from.x + (to.x - from.x) * F64(index) / 160.0
    (x, water_level + 0.08 * ((1.7 * x - 2.0 * seconds).sin() + 0.5 * (3.1 * x + seconds).sin()))
  })

  trace_path(pen, crests + [(to.x, to.y), (from.x, to.y)])
  pen.fill()
}

// The top and its corners are exactly where the rules have them. Only the sides are ragged.
pub fn draw_ground(pen: Pen, camera: Camera, ground: Block) {
  top = F64(ground.top)
  depth = top - camera.bottom_right().y
  pen.save()
  shade(
    pen,
    top,
    top - depth,
    if is_bank(ground) { ["#96734f", "#523e33"] } else { ["#8f928d", "#3c4d57"] },
  )
  trace_path(
    pen,
    cliff(ground.left, top, depth, -1.0).reversed() + cliff(ground.right, top, depth, 1.0),
  )
  pen.fill()
  pen.clip()
  first = max(ground.left, camera.top_left().x.to_int_clamped() - 1)
  for column in first..min(ground.right, camera.bottom_right().x.to_int_clamped() + 1) {
    draw_pebbles(pen, column, top, depth)
    if is_bank(ground) { draw_turf(pen, column, top) }
  }

  pen.restore()
}

fn cliff(edge: Int, top: F64, depth: F64, outward: F64) -> List<(F64, F64)> {
  List.filled_by(9, index => {
    drop = depth * F64(index) / 8.0
    (F64(edge) + outward * min(drop, 3.0) * (0.03 + 0.09 * scatter(index, edge)), top - drop)
  })
}

fn draw_pebbles(pen: Pen, column: Int, top: F64, depth: F64) {
  for salt, color in ["rgb(255 240 210 / 0.12)", "rgb(30 20 10 / 0.14)"] {
    x = F64(column) + scatter(column, salt + 7)
    y = top - 0.7 - depth * scatter(column, salt + 9)
    size = 0.1 + 0.22 * scatter(column, salt + 11)
    oval(pen, color, x, y, size, 0.6 * size)
  }
}

fn draw_turf(pen: Pen, column: Int, top: F64) {
  (left, right) = (F64(column) - 0.1, F64(column) + 1.1)
  shape(pen, "#5c8c46", [(left, top), (right, top), (right, top - 0.3), (left, top - 0.3)])
  oval(pen, "#5c8c46", F64(column) + 0.5, top - 0.28, 0.55, 0.1 + 0.16 * scatter(column, 13))
}
