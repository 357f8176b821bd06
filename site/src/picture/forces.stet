// Draws the pushes at the contacts.
import browser
import ../play/arrows { Arrow }
import ../play/vector { Vector }
import ../play/words { amount }
import ./brush { Pen, label, line, placed, shape }

const halo = "#fffaf0"

// The numbers go last, so that no arrow covers one.
pub fn draw(pen: Pen, arrows: [Arrow]) {
  pushing = arrows.filter(arrow => arrow.force > 0.0)
  for arrow in pushing {
    line(pen, arrow.strain().color, 0.09, [
      (arrow.left + 0.1, arrow.tip.y),
      (arrow.right - 0.1, arrow.tip.y),
    ])
  }

  for arrow in pushing { draw_arrow(pen, arrow) }
  for arrow in pushing { draw_number(pen, arrow) }
}

fn draw_arrow(pen: Pen, arrow: Arrow) {
  shaft = 0.035 + 0.014 * arrow.force.sqrt()
  (head, neck, tail) = (shaft + 0.14, -0.3 - shaft, -arrow.length())
  outline = [
    (0.0, 0.0), (head, neck), (shaft, neck), (shaft, tail),
    (-shaft, tail), (-shaft, neck), (-head, neck), (0.0, 0.0),
  ]
  placed(pen, arrow.tip, 0.0, () => {
    line(pen, halo, 0.09, outline)
    shape(pen, arrow.strain().color, outline)
  })
}

fn draw_number(pen: Pen, arrow: Arrow) {
  text = amount(arrow.force)
  reach = 0.09 * F64(text.size) - 0.08
  placed(pen, arrow.tip - Vector(0.0, arrow.length()), 0.0, () => {
    line(pen, halo, 0.62, [(-reach, 0.0), (reach, 0.0)])
    line(pen, arrow.strain().color, 0.53, [(-reach, 0.0), (reach, 0.0)])
    label(pen, "white", 0.36, Vector {}, text)
  })
}
