// What the page says about slabs and what happens to them.
import ../rules/site { Site, Slab }
import ../rules/stack { Fall }
import ./arrows { Arrow }

pub fn slab_name(slab: Slab) -> Text {
  "{max(slab.width, slab.height)} × {min(slab.width, slab.height)} slab of weight {slab.weight}"
}

pub fn amount(force: F64) -> Text {
  text = force.to_fixed(1)
  text.strip_suffix(".0") else text
}

pub fn describe_arrow(site: Site, arrow: Arrow) -> Text {
  lower = arrow.lower.map(slab => slab_name(site.pile[slab])) else "ground"
  "The {lower} pushes the {slab_name(site.pile[arrow.upper])} by {amount(arrow.force)}, "
    + "{arrow.strain().words}."
}

pub fn describe_slip(fall: Fall) -> Text {
  "The {first_to_fall(fall)} lost its support. The villagers put everything back as it was."
}

fn first_to_fall(fall: Fall) -> Text { slab_name(fall.layout.site.pile[fall.first_slab().slab]) }
