// Fits a site into a canvas of any size.
import ../play/vector { Vector }

// The picture always shows at least the heights between these.
const lowest = -4.0
const highest = 10.0

const smallest_text_pixels = 11.0

// `scale` is in pixels to a column, and `origin` is the pixel where the site begins, at height 0.
pub data Camera { size: Vector, scale: F64, origin: Vector }

pub fn Camera.new(size: Vector, columns: Int) -> Camera {
  // A phone has no room to show the donkey waiting on the road.
  margin = if size.x < 700.0 { 1.2 } else { 6.5 }
  scale = max(1.0, min(size.x / (F64(columns) + 2.0 * margin), size.y / (highest - lowest)))
  origin = Vector((size.x - scale * F64(columns)) / 2.0, size.y * highest / (highest - lowest))
  Camera { size, scale, origin }
}

pub fn Camera.point_at(self, pixel: Vector) -> Vector {
  Vector(pixel.x - @origin.x, @origin.y - pixel.y) / @scale
}

pub fn Camera.top_left(self) -> Vector { @point_at(Vector {}) }

pub fn Camera.bottom_right(self) -> Vector { @point_at(@size) }

// How much text of this height has to be enlarged before it can be read.
pub fn Camera.zoom_for(self, text_height: F64) -> F64 {
  max(1.0, smallest_text_pixels / (text_height * @scale))
}
