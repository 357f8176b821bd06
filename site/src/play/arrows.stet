// Turns a balance into one arrow for each contact.
import ../rules/contacts { Contact, contacts_of }
import ../rules/layout { Layout }
import ../rules/loading { Foot, loaded }
import ../rules/stack { Stack }
import ../rules/statics { Balance, grain, is_balance }
import ./stone { Stone }
import ./vector { Vector }

// How near a push is to the end of its contact, beyond which it can't go.
pub table Strain | color: Literal | words: Str {
  easy           | "#1a7f5a"      | "with room to spare"
  tight          | "#c76f00"      | "near the edge"
  critical       | "#d12d2d"      | "at the edge"
}

// All that one contact bears, at the one point where it has the same leverage. The contact runs
// from `left` to `right`. `lower` is the slab that pushes, or none for the ground.
pub data Arrow { upper: Int, lower: Int?, tip: Vector, force: F64, left: F64, right: F64 }

pub fn Arrow.strain(self) -> Strain {
  off_center = (2.0 * @tip.x - @left - @right).abs() / (@right - @left)
  if off_center < 0.6 { :easy } else if off_center < 0.95 { :tight } else { :critical }
}

// The square root lets a push of 1 and a push of 60 share a picture.
pub fn Arrow.length(self) -> F64 { 0.6 + 0.26 * @force.sqrt() }

// Moves a stone's number aside, if an arrow would cover it and there's room.
pub fn with_clear_label(under: Stone, arrows: [Arrow]) -> Stone {
  passing = arrows.filter(arrow => 0.0 < arrow.tip.y - under.center.y < arrow.length() + 0.6)
  clear = [0.0, -0.5, 0.5, -1.0, 1.0, -1.5, 1.5].first_where(x => {
    2.0 * x.abs() < under.size.x
      and passing.all(arrow => (under.center.x + x - arrow.tip.x).abs() > 0.7)
  })

  Stone { ..under, label_x: clear else 0.0 }
}

// A contact that bears nothing gets an arrow too, so that any two lists for a layout line up.
pub fn arrows_of(layout: Layout, feet: [Foot], balance: Balance) -> List<Arrow> {
  proved require is_balance(loaded(layout, feet), balance)
  spec exact = contacts_of(loaded(layout, feet), balance)
  claim result.size == exact.size
  claim every index, contact in exact { shows(result[index], layout, contact, balance.scale) }

  structure = loaded(layout, feet)
  contacts_of(structure, balance).map(contact => {
    (upper, lower) = (structure.blocks[contact.upper], structure.blocks[contact.lower])
    (left, right) = (F64(max(upper.left, lower.left)), F64(min(upper.right, lower.right)))
    Arrow {
      upper: layout.laid[contact.upper].slab,
      lower: layout.laid.get(contact.lower)?.slab,
      tip: Vector(center_of(contact) else ((left + right) / 2.0), F64(lower.top)),
      force: F64(contact.force) / F64(balance.scale),
      left,
      right,
    }
  })
}

pub fn arrows_at_rest(stack: Stack) -> List<Arrow> { arrows_of(stack.layout, [], stack.balance) }

fn center_of(contact: Contact) -> F64? {
  if contact.force == 0 { return none }
  F64(contact.moment) / F64(contact.force) / F64(grain)
}

// The arrow names the contact's two stones, and has its force and its place, but for rounding.
spec fn shows(arrow: Arrow, layout: Layout, contact: Contact, scale: Int) -> Bool {
  slab = layout.laid.get(contact.upper) else return false
  upper = layout.blocks().get(contact.upper) else return false
  lower = layout.blocks().get(contact.lower) else return false
  arrow.upper == slab.slab
    and arrow.lower == layout.laid.get(contact.lower)?.slab
    and identical(arrow.force, F64(contact.force) / F64(scale))
    and identical(arrow.left, F64(max(upper.left, lower.left)))
    and identical(arrow.right, F64(min(upper.right, lower.right)))
    and identical(arrow.tip.y, F64(slab.bottom))
    and (contact.force == 0
      or identical(arrow.tip.x, F64(contact.moment) / F64(contact.force) / 4.0))
}
