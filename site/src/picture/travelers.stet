// Draws the walker and the donkey, who both face to the right.
import ../play/path { Legs }
import ../play/vector { Vector }
import ../rules/footsteps { walker_weight }
import ../rules/site { unladen }
import ./brush { Pen, label, line, oval, placed, shape }

const skin = "#eebb94"
const dark = "#33292a"
const coat = "#8d8178"
const shaded_coat = "#6f645d"
const pale_coat = "#e9e0d2"

pub fn draw_walker(pen: Pen, legs: Legs, has_arms_up: Bool, seconds: F64) {
  hip = legs.ground + Vector(0.0, 1.05)
  for index, foot in legs.feet {
    apart = Vector(0.1 - 0.22 * F64(index), 0.0)
    draw_leg(pen, ["#3a4660", "#4b5b7c"][index], hip + apart, foot + apart, 0.19)
    oval(pen, "#6b4226", foot.x + apart.x + 0.08, foot.y + 0.1, 0.21, 0.11)
  }

  placed(pen, hip, 0.0, () => {
    wave = 0.16 * (9.0 * seconds).sin()
    if has_arms_up { draw_arm(pen, Vector(0.62 + wave, 1.5)) }
    shape(pen, "#c9482f", [(-0.48, -0.22), (-0.2, 1.0), (0.2, 1.0), (0.44, -0.22)])
    draw_walkers_head(pen, seconds)
    swing = 0.4 * (legs.feet[0].x - legs.feet[1].x)
    draw_arm(pen, if has_arms_up { Vector(wave - 0.62, 1.5) } else { Vector(swing - 0.42, 0.25) })
    label(pen, "white", 0.5, Vector(0.06, 0.18), "{walker_weight}")
  })
}

fn draw_walkers_head(pen: Pen, seconds: F64) {
  line(pen, "#5a3622", 0.15, [
    (-0.2, 1.3),
    (-0.36, 1.0),
    (-0.42 + 0.04 * (2.0 * seconds).sin(), 0.7),
  ])
  oval(pen, "#5a3622", -0.05, 1.32, 0.3, 0.3)
  oval(pen, skin, 0.07, 1.27, 0.26, 0.28)
  oval(pen, dark, 0.2, 1.3, 0.035, 0.04)
  oval(pen, "#e58f78", 0.12, 1.19, 0.07, 0.05)
  line(pen, "#f3e3b5", 0.13, [(-0.18, 0.98), (0.2, 0.96)])
  oval(pen, "#e2b857", -0.02, 1.6, 0.28, 0.2)
  oval(pen, "#cfa040", 0.0, 1.5, 0.56, 0.08, angle: 0.1)
}

fn draw_arm(pen: Pen, hand: Vector) {
  line(pen, "#a63824", 0.18, [(0.0, 0.82), (hand.x, hand.y)])
  oval(pen, skin, hand.x, hand.y, 0.11, 0.11)
}

// The nearer the foot is to the hip, the more the knee bends.
fn draw_leg(pen: Pen, color: Str, hip: Vector, foot: Vector, width: F64) {
  knee = (hip + foot) / 2.0 + Vector(max(0.02, 0.8 * (1.08 - (hip - foot).length())), 0.0)
  line(pen, color, width, [(hip.x, hip.y), (knee.x, knee.y), (foot.x, foot.y + 0.12)])
}

pub fn draw_donkey(pen: Pen, front: Legs, hind: Legs, hoof_weight: Int, seconds: F64) {
  (shoulder, rump) = (front.ground + Vector(-0.2, 1.15), hind.ground + Vector(0.2, 1.15))
  draw_donkeys_legs(pen, shoulder, front)
  draw_donkeys_legs(pen, rump, hind)
  placed(pen, shoulder, 0.05 * (1.3 * seconds).sin(), () => draw_donkeys_head(pen, seconds))
  spine = shoulder - rump
  placed(pen, (shoulder + rump) / 2.0, spine.y.atan2(spine.x), () => {
    half = spine.length() / 2.0
    flick = -half - 0.62 + 0.08 * (2.6 * seconds).sin()
    line(pen, shaded_coat, 0.09, [(-half - 0.3, 0.55), (-half - 0.56, 0.3), (flick, -0.1)])
    oval(pen, dark, flick, -0.22, 0.09, 0.2)
    line(pen, coat, 1.05, [(0.1 - half, 0.27), (half - 0.1, 0.27)])
    oval(pen, pale_coat, 0.0, -0.17, 0.72 * half, 0.15)
    draw_pannier(pen, hoof_weight > unladen)
    label(pen, "white", 0.52, Vector(-0.03, 0.5), "{2 * hoof_weight}")
  })
}

fn draw_donkeys_legs(pen: Pen, hip: Vector, legs: Legs) {
  for index, foot in legs.feet {
    apart = Vector(0.13 - 0.26 * F64(index), 0.0)
    draw_leg(pen, [shaded_coat, coat][index], hip + apart, foot + apart, 0.21)
    oval(pen, dark, foot.x + apart.x + 0.02, foot.y + 0.09, 0.14, 0.1)
  }
}

fn draw_donkeys_head(pen: Pen, seconds: F64) {
  twitch = 0.25 * (0.9 * seconds).sin().powi(20)
  oval(pen, shaded_coat, 0.66, 1.78, 0.1, 0.42, angle: -0.1)
  line(pen, dark, 0.2, [(-0.12, 0.75), (0.46, 1.42)])
  line(pen, coat, 0.58, [(0.08, 0.42), (0.62, 1.15)])
  oval(pen, coat, 0.36, 1.74, 0.12, 0.44, angle: 0.35 + twitch)
  oval(pen, "#d9b3a5", 0.36, 1.74, 0.045, 0.28, angle: 0.35 + twitch)
  oval(pen, coat, 0.9, 1.08, 0.56, 0.31, angle: -0.5)
  oval(pen, pale_coat, 1.24, 0.87, 0.26, 0.24)
  oval(pen, pale_coat, 0.84, 1.22, 0.1, 0.1)
  oval(pen, dark, 0.86, 1.22, 0.055, 0.06)
  oval(pen, dark, 1.37, 0.9, 0.035, 0.045)
}

fn draw_pannier(pen: Pen, is_laden: Bool) {
  shape(pen, "#2f7486", [(-0.52, 0.82), (0.46, 0.82), (0.5, 0.05), (-0.56, 0.05)])
  line(pen, "#f3e3b5", 0.06, [(-0.52, 0.16), (0.46, 0.16)])
  if not is_laden { return }
  for (x, y) in [(-0.2, 1.18), (0.12, 1.2), (-0.38, 0.96), (-0.04, 0.98), (0.3, 0.96)] {
    oval(pen, "#cf3a2b", x, y, 0.18, 0.17)
    oval(pen, "#f08c6a", x - 0.05, y + 0.05, 0.05, 0.04)
  }

  shape(pen, "#a3733a", [(-0.62, 0.9), (0.54, 0.9), (0.38, -0.12), (-0.46, -0.12)])
  for y in [0.1, 0.35, 0.6, 0.85] {
    line(pen, "#83592a", 0.05, [(-0.46 - y / 7.0, y), (0.38 + y / 7.0, y)])
  }
}
