// Draws the marked footsteps, and the stakes at the ends of the site.
import ../play/path { Footing, Mark }
import ../play/vector { Vector }
import ../rules/site { Site }
import ./brush { Pen, label, line, oval, placed, shape }
import ./camera { Camera }

const number_height = 0.34

table color_of(footing: Footing) -> Str {
  :untried            => "#fffaf0"
  :wet                => "#9fd3da"
  :bore_walker        => "#ffd04d"
  :bore_both          => "#4fd68f"
  :steep or :gave_way => "#d12d2d"
}

pub fn draw_mark(pen: Pen, mark: Mark) {
  placed(pen, mark.place, 0.0, () => {
    if mark.footing is :steep | :gave_way {
      oval(pen, "#fffaf0", 0.0, 0.32, 0.3, 0.3)
      oval(pen, color_of(mark.footing), 0.0, 0.32, 0.25, 0.25)
      label(pen, "white", 0.4, Vector(0.0, 0.32), if mark.footing == :steep { "!" } else { "×" })
    } else {
      oval(pen, "rgb(40 35 30 / 0.55)", 0.0, 0.05, 0.23, 0.115)
      oval(pen, color_of(mark.footing), 0.0, 0.06, 0.2, 0.085)
    }
  })
}

// The page speaks of footsteps by their numbers, so those run along the bottom of the picture.
// If they're too close together to be read, some are left out.
pub fn draw_numbers(pen: Pen, camera: Camera, columns: Int) {
  height = number_height * camera.zoom_for(number_height)
  spacing = (1.7 * height).ceil().to_int_clamped()
  y = camera.bottom_right().y + 0.28 + height / 2.0
  for number in 1..=columns {
    if number % spacing != 0 { continue }
    label(pen, "rgb(255 250 240 / 0.8)", height, Vector(F64(number) - 0.5, y), "{number}")
  }
}

pub fn draw_stakes(pen: Pen, site: Site, seconds: F64) {
  (near, far) = (site.ground[0], site.ground[site.ground.size - 1])
  for foot in [Vector(-0.05, F64(near.top)), Vector(F64(site.width) + 0.05, F64(far.top))] {
    placed(pen, foot, 0.0, () => {
      shape(pen, "#f6ead0", [(0.0, 1.25), (0.55, 1.07 + 0.05 * (3.0 * seconds).sin()), (0.0, 0.9)])
      line(pen, "#6b4d33", 0.08, [(0.0, 0.0), (0.0, 1.28)])
    })
  }
}
