// Draws the pushes at the contacts.
import browser
import ../play/arrows { Arrow }
import ../play/vector { Vector }
import ../play/words { amount }
import ./brush { Patch, Pen, label, line, placed, shape }
import ./camera { Camera }

const halo = "#fffaf0"
const number_height = 0.36
const tag_height = 0.62

// The rounded box that an arrow's number is written in.
data Tag { arrow: Arrow, center: Vector, size: Vector }

// How a tag may be moved, in its own heights. The nearest come first, and lower ones before higher.
const nudges: List<Vector> = List
  .filled_by(13 * 9, index => Vector(F64(index % 13) - 6.0, F64(index / 13) - 4.0) / 2.0)
  .sorted_by(it => it.length() + it.y / 2.0)

// The numbers go last, so that no arrow covers one.
pub fn draw(pen: Pen, camera: Camera, arrows: [Arrow], weights: [Patch]) {
  pushing = arrows.filter(arrow => arrow.force > 0.0)
  for arrow in pushing {
    line(pen, arrow.strain().color, 0.09, [
      (arrow.left + 0.1, arrow.tip.y),
      (arrow.right - 0.1, arrow.tip.y),
    ])
  }

  tags = tags_for(camera, pushing, weights)
  for tag in tags { draw_thread(pen, tag) }
  for arrow in pushing { draw_arrow(pen, arrow) }
  for tag in tags { draw_number(pen, tag) }
}

// A tag that's enlarged grows away from its arrow, and moves aside if it would cover another, or
// a slab's weight.
fn tags_for(camera: Camera, arrows: [Arrow], weights: [Patch]) -> List<Tag> {
  zoom = camera.zoom_for(number_height)
  var tags = List<Tag>()
  var taken: List<Patch> = weights
  for arrow in arrows.sorted_by(it => it.length() - it.tip.y) {
    size = Vector(tag_height + 0.18 * F64(amount(arrow.force).size) - 0.16, tag_height) * zoom
    drop = arrow.length() + (size.y - tag_height) / 2.0
    wanted = Tag { arrow, center: arrow.tip - Vector(0.0, drop), size }
    nudge = nudges.first_where(it => wanted.nudged(it).is_clear(camera, taken))
    tag = wanted.nudged(nudge else Vector {})
    taken.push(tag.patch())
    tags.push(tag)
  }

  tags
}

fn Tag.nudged(self, by: Vector) -> Tag { Tag { ..self, center: @center + by * @size.y } }

fn Tag.patch(self) -> Patch { Patch { center: @center, size: @size } }

fn Tag.is_clear(self, camera: Camera, taken: [Patch]) -> Bool {
  (low, high) = (@center - @size / 2.0, @center + @size / 2.0)
  camera.top_left().x < low.x
    and high.x < camera.bottom_right().x
    and camera.bottom_right().y < low.y
    and taken.all(other => @patch().is_clear_of(other))
}

fn draw_thread(pen: Pen, tag: Tag) {
  Tag { arrow, center, size } = tag
  line(pen, arrow.strain().color, size.y / 12.0, [
    (arrow.tip.x, arrow.tip.y - arrow.length()),
    (center.x, center.y),
  ])
}

fn draw_arrow(pen: Pen, arrow: Arrow) {
  shaft = 0.035 + 0.014 * arrow.force.sqrt()
  (head, neck, tail) = (shaft + 0.14, -0.3 - shaft, -arrow.length())
  outline = [
    (0.0, 0.0), (head, neck), (shaft, neck), (shaft, tail),
    (-shaft, tail), (-shaft, neck), (-head, neck), (0.0, 0.0),
  ]
  placed(pen, arrow.tip, 0.0, () => {
    line(pen, halo, 0.09, outline)
    shape(pen, arrow.strain().color, outline)
  })
}

fn draw_number(pen: Pen, tag: Tag) {
  (zoom, reach) = (tag.size.y / tag_height, (tag.size.x - tag.size.y) / 2.0)
  placed(pen, tag.center, 0.0, () => {
    line(pen, halo, tag.size.y, [(-reach, 0.0), (reach, 0.0)])
    line(pen, tag.arrow.strain().color, 0.53 * zoom, [(-reach, 0.0), (reach, 0.0)])
    label(pen, "white", number_height * zoom, Vector {}, amount(tag.arrow.force))
  })
}
