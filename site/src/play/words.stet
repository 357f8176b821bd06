// What the page says about slabs and what happens to them.
import ../rules/crossing { Mishap }
import ../rules/design { Flaw, longest_name, most_rocks, most_slabs }
import ../rules/footsteps { highest_step }
import ../rules/ford { Ford }
import ../rules/layout { Layout }
import ../rules/link { Refusal }
import ../rules/site { Placement, Site, Slab }
import ../rules/stack { Fall }
import ../rules/win { Win }
import ./arrows { Arrow }
import ./hints { Hint }
import ./journey { Trouble }
import ./outlasting { Snag }

pub fn slab_name(slab: Slab) -> Text {
  "{max(slab.width, slab.height)} × {min(slab.width, slab.height)} slab of weight {slab.weight}"
}

pub fn planner(ford: Ford) -> Text {
  if ford.origin == :village { "mason" } else { "maker" }
}

pub fn amount(force: F64) -> Text {
  text = force.to_fixed(1)
  text.strip_suffix(".0") else text
}

pub fn describe_arrow(site: Site, arrow: Arrow) -> Text {
  lower = arrow.lower.map(slab => slab_name(site.pile[slab])) else "ground"
  "The {lower} pushes the {slab_name(site.pile[arrow.upper])} by {amount(arrow.force)}, "
    + "{arrow.strain().words}."
}

pub fn describe_slip(fall: Fall) -> Text {
  "The {first_to_fall(fall)} lost its support. The villagers put everything back as it was."
}

// People count the footsteps from 1.
pub fn footsteps_under(site: Site, placement: Placement) -> Text {
  block = site.block_of(placement)
  if block.width() == 1 {
    "footstep {block.right}"
  } else {
    "footsteps {block.left + 1} to {block.right}"
  }
}

pub fn describe_hint(ford: Ford, built: Layout, hint: Hint) -> Text {
  match hint {
    :no_plan =>
      "This ford is untried, so it has no hints. Get both travelers over to give it a plan."
    :lay(place) => "The {planner(ford)} would {describe_laying(built, place)}"
    :put_back(stray) =>
      "The {planner(ford)} would put the {slab_name(built.site.pile[stray.slab])} on the pile."
    :start_over => "The {planner(ford)} would start over."
    :all_in_place => "Every slab that the {planner(ford)} would use is in its place."
    :whole_plan =>
      "The maker's whole plan is outlined. Some slabs must be slid or propped into place."
  }
}

fn describe_laying(built: Layout, place: Placement) -> Text {
  as_it_lies = Placement {
    ..place,
    is_turned: built.placement_of(place.slab)?.is_turned else false,
  }

  verb = if built.site.block_of(as_it_lies) == built.site.block_of(place) { "take" } else { "turn" }
  "{verb} the {slab_name(built.site.pile[place.slab])}, and lay it at "
    + "{footsteps_under(built.site, place)}."
}

pub fn describe_mishap(trouble: Trouble, mishap: Mishap) -> Text {
  match mishap {
    :blocked(:open_water) =>
      "The walker stops short: footstep {trouble.column + 1} is still in the water."
    :blocked(:too_steep) =>
      "The walker stops short: she won't step up or down by more than {highest_step}."
    :fell(blame) => "At footstep {trouble.column + 1}, the {trouble.traveler.name} tipped the "
      + "{first_to_fall(blame.part)}."
  }
}

pub fn describe_win(won: Win) -> Text {
  (ford, used) = (won.ford, won.slabs())
  comparison = match (used - ford.plan.size).sign() {
    _ if ford.is_untried() => "That's now the maker's plan, and the ford can be shared."
    1 => "The {planner(ford)} can do it with {ford.plan.size}."
    0 => "The {planner(ford)} would have used as many."
    _ if won.sets_plan() => "That's fewer than before, so it's now the maker's plan."
    else => "That beats the {planner(ford)}!"
  }

  "Dry feet, all six! They crossed on {used.with_noun("slab", "slabs")}. {comparison}"
}

pub fn describe_flaw(flaw: Flaw) -> Text {
  match flaw {
    :bad_name => "The name must have 1 to {longest_name} characters, once it's trimmed."
    :bad_number(it) => "{it.subject} must be a whole number from {it.least} to {it.most}."
    :rock_count => "There can't be more than {most_rocks} rocks."
    :slab_count => "There must be 1 to {most_slabs} slabs."
    :no_water => "There must be water between the banks."
    :dry_rock => "Each rock must have water on both sides."
  }
}

pub fn describe_snag(snag: Snag) -> Text {
  reason = match snag {
    :no_stack => "no longer fit and stand"
    :no_order => "couldn't be laid straight into place, one at a time"
  }

  "The laid slabs {reason}, so they've all gone back to the pile."
}

pub fn describe_refusal(refusal: Refusal) -> Text {
  match refusal {
    :unreadable => "It can't be read, and may have been cut off."
    :flawed(flaw) => describe_flaw(flaw)
    :no_plan => "It has no plan."
    :unknown_slab => "Its plan lays a slab that the pile lacks."
    :slab_laid_twice => "Its plan lays a slab twice."
    :no_stack => "Its plan's slabs don't all fit and stand."
    :no_crossing(:blocked(:open_water)) => "Its plan doesn't cross: a footstep is in the water."
    :no_crossing(:blocked(:too_steep)) => "Its plan doesn't cross: a step is too steep."
    :no_crossing(:fell(blame)) => "Its plan doesn't cross: the {first_to_fall(blame.part)} tips."
  }
}

fn first_to_fall(fall: Fall) -> Text { slab_name(fall.layout.site.pile[fall.first_slab().slab]) }
