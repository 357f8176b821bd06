// Turns a balance into one arrow for each contact.
import ../rules/layout { Layout }
import ../rules/statics { Balance, Push, grain }
import ./stone { Stone }
import ./vector { Vector }

// How near a push is to the end of its contact, beyond which it can't go.
pub table Strain | color: Literal | words: Str {
  easy           | "#1a7f5a"      | "with room to spare"
  tight          | "#c76f00"      | "near the edge"
  critical       | "#d12d2d"      | "at the edge"
}

// All that one contact bears, at the one point where it has the same leverage. The contact runs
// from `left` to `right`. `lower` is the slab that pushes, or none for the ground.
pub data Arrow { upper: Int, lower: Int?, tip: Vector, force: F64, left: F64, right: F64 }

pub fn Arrow.strain(self) -> Strain {
  off_center = (2.0 * @tip.x - @left - @right).abs() / (@right - @left)
  if off_center < 0.6 { :easy } else if off_center < 0.95 { :tight } else { :critical }
}

// The square root lets a push of 1 and a push of 60 share a picture.
pub fn Arrow.length(self) -> F64 { 0.6 + 0.26 * @force.sqrt() }

// Moves a stone's number aside, if an arrow would cover it and there's room.
pub fn with_clear_label(under: Stone, arrows: [Arrow]) -> Stone {
  passing = arrows.filter(arrow => 0.0 < arrow.tip.y - under.center.y < arrow.length() + 0.6)
  clear = [0.0, -0.5, 0.5, -1.0, 1.0, -1.5, 1.5].first_where(x => {
    2.0 * x.abs() < under.size.x
      and passing.all(arrow => (under.center.x + x - arrow.tip.x).abs() > 0.7)
  })

  Stone { ..under, label_x: clear else 0.0 }
}

// A contact that bears nothing gets an arrow too, so that any two lists for a layout line up.
pub fn arrows_of(layout: Layout, balance: Balance) -> List<Arrow> {
  blocks = layout.blocks()
  var arrows = List<Arrow>()
  for upper, placement in layout.laid {
    for lower, support in blocks {
      if not blocks[upper].rests_on(support) { continue }
      pushes = balance.pushes.filter(push => push.upper == upper and push.lower == lower)
      left = F64(max(blocks[upper].left, support.left))
      right = F64(min(blocks[upper].right, support.right))
      arrows.push(Arrow {
        upper: placement.slab,
        lower: layout.laid.get(lower)?.slab,
        tip: Vector(center_of(pushes) else ((left + right) / 2.0), F64(support.top)),
        force: F64(pushes.sum(push => push.force)) / F64(balance.scale),
        left,
        right,
      })
    }
  }

  arrows
}

fn center_of(pushes: [Push]) -> F64? {
  force = pushes.sum(push => push.force)
  if force == 0 { return none }
  F64(pushes.sum(push => push.force * push.x)) / F64(force * grain)
}
