// Draws the slabs.
import browser
import ../play/stone { Stone }
import ../play/vector { Vector }
import ./brush { Patch, Pen, label, line, oval, placed, scatter, shade, shape }
import ./camera { Camera }

const weight_height = 0.58

pub table OutlineKind | color: Literal | wash: Literal {
  landing             | "#ffffff"      | "rgb(255 255 255 / 0.35)"
  doomed              | "#d12d2d"      | "rgb(225 50 40 / 0.4)"
  culprit             | "#d12d2d"      | "rgb(225 50 40 / 0.14)"
  hint                | "#7a3fc4"      | "rgb(190 150 255 / 0.4)"
  planned             | "#7a3fc4"      | "rgb(190 150 255 / 0.4)"
}

pub data Outline { stone: Stone, kind: OutlineKind }

pub fn draw_stone(pen: Pen, stone: Stone) {
  half = stone.size / 2.0
  rim = chipped_rim(stone)
  placed(pen, stone.center, stone.angle, () => {
    shape(pen, stone.material.face, rim)
    shade(pen, half.y, -half.y, [
      "rgb(255 255 255 / 0.22)",
      "rgb(128 128 128 / 0)",
      "rgb(0 0 0 / 0.14)",
    ])
    pen.fill()
    draw_flecks(pen, stone)
    draw_ruler(pen, stone)
    line(pen, stone.material.edge, 0.05, rim)
  })
}

// A weight that's enlarged can be wider than a slab on its end, and then gets a plate to stand on.
pub fn draw_weight(pen: Pen, camera: Camera, stone: Stone) {
  size = weight_patch(camera, stone).size
  height = weight_height * camera.zoom_for(weight_height)
  placed(pen, stone.center, stone.angle, () => {
    if size.x > stone.size.x {
      oval(pen, stone.material.face, 0.0, 0.0, 0.65 * size.x, 0.9 * size.y)
    }

    label(pen, stone.material.ink, height, label_place(stone, size), "{stone.weight}")
  })
}

// What the digits of a level slab's weight cover.
pub fn weight_patch(camera: Camera, stone: Stone) -> Patch {
  digits = F64("{stone.weight}".size)
  size = Vector(0.7 * digits, 0.75) * weight_height * camera.zoom_for(weight_height)
  Patch { center: stone.center + label_place(stone, size), size }
}

// A weight that has stepped aside for an arrow still stays on its slab.
fn label_place(stone: Stone, size: Vector) -> Vector {
  room = max(0.0, (stone.size.x - size.x) / 2.0)
  Vector(stone.label_x.clamp(-room, room), 0.0)
}

// A closed outline about the stone's center, with a little knocked off each corner.
fn chipped_rim(stone: Stone) -> List<(F64, F64)> {
  Vector { x, y } = stone.size / 2.0 - 0.02
  chips = List.filled_by(4, corner => 0.04 + 0.11 * scatter(stone.slab, corner + 1))
  [
    (-x + chips[0], y), (x - chips[1], y), (x, y - chips[2]), (x, -y + chips[3]),
    (x - chips[0], -y), (-x + chips[2], -y), (-x, -y + chips[1]), (-x, y - chips[3]),
    (-x + chips[0], y),
  ]
}

fn draw_flecks(pen: Pen, stone: Stone) {
  for fleck in 0..(3.0 * stone.size.x * stone.size.y).to_int_clamped() {
    x = (stone.size.x - 0.3) * (scatter(fleck, stone.slab + 20) - 0.5)
    y = (stone.size.y - 0.3) * (scatter(fleck, stone.slab + 40) - 0.5)
    color = if fleck % 2 == 0 { "rgb(0 0 0 / 0.1)" } else { "rgb(255 255 255 / 0.18)" }
    oval(pen, color, x, y, 0.04 + 0.07 * scatter(fleck, 1), 0.035)
  }
}

// A notch at each column lets the player count how far a slab reaches.
fn draw_ruler(pen: Pen, stone: Stone) {
  corner = -stone.size / 2.0
  for notch in 1..stone.size.x.to_int_clamped() {
    x = corner.x + F64(notch)
    line(pen, stone.material.edge, 0.04, [(x, corner.y + 0.04), (x, corner.y + 0.15)])
  }
}

pub fn draw_outline(pen: Pen, outline: Outline) {
  rim = chipped_rim(outline.stone)
  placed(pen, outline.stone.center, 0.0, () => {
    pen.set_line_dash([0.22, 0.18])
    shape(pen, outline.kind.wash, rim)
    line(pen, outline.kind.color, 0.08, rim)

    // In a whole plan, only their weights tell slabs of one size apart.
    if outline.kind == :planned {
      corner = Vector(1.0 - outline.stone.size.x, outline.stone.size.y - 1.0) / 2.0
      label(pen, "#4b2088", 0.58, corner, "{outline.stone.weight}")
    }
  })
}
