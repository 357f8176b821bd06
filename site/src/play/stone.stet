// A slab as it's seen. Unlike a placement, it can be anywhere and at any angle.
import ../rules/layout { Layout }
import ../rules/site { Placement, Site, Slab }
import ./vector { Vector }

// The height at which a falling stone meets the stream.
pub const water_level = -1.4

// A slab's color says how dense it is, so that counterweights are easy to pick out.
pub table Material | face: Literal | edge: Literal | ink: Literal {
  sandstone        | "#e6cfa2"     | "#8f7345"     | "#5b4523"
  granite          | "#b0aaa6"     | "#5f5956"     | "#332f2d"
  ironstone        | "#5a5e70"     | "#2b2d3a"     | "#f4f0e6"
}

pub data Stone {
  slab: Int,
  material: Material,
  weight: Int,
  center: Vector,
  size: Vector,
  angle: F64 = 0.0,
  // How far from the center its weight is written.
  label_x: F64 = 0.0,
}

pub fn material_of(slab: Slab) -> Material {
  area = slab.width * slab.height
  if slab.weight <= area {
    :sandstone
  } else if slab.weight <= 2 * area {
    :granite
  } else {
    :ironstone
  }
}

pub fn Stone.new(site: Site, placement: Placement) -> Stone {
  block = site.block_of(placement)
  slab = site.pile[placement.slab]
  Stone {
    slab: placement.slab,
    material: material_of(slab),
    weight: slab.weight,
    center: Vector(F64(block.left + block.right), F64(block.bottom + block.top)) / 2.0,
    size: Vector(F64(block.width()), F64(block.height())),
  }
}

pub fn stones_of(layout: Layout) -> List<Stone> {
  layout.laid.map(placement => Stone(layout.site, placement))
}
