import ../rules/village
import ./hand { Hand }

test "a hint doesn't say to turn a slab that's already on its end" {
  pier = village.fords[2]
  built = Layout(pier.site).moving(3, Placement { slab: 3, left: 0, bottom: 3, is_turned: true })
  expect describe_hint(pier, built, hints.hint_for(pier, built))
    == "The mason would take the 3 × 1 slab of weight 5, and lay it at footstep 12."
}

test "a slab that's turned just when a hint says so is the mason's way up, however it lay" {
  ford = village.fords[each(0..village.fords.size)]
  wanted = ford.plan[each(0..ford.plan.size)]
  bare = Layout(ford.site)
  aside = [false, true].map(is_turned => bare.landing(Placement { ..wanted, left: 0, is_turned }))
  built = bare.moving(wanted.slab, each(none, aside[0], aside[1]))
  says_to_turn = describe_hint(ford, built, :lay(wanted)).starts_with("The mason would turn ")
  is_turned = Hand(built, wanted.slab).is_turned != says_to_turn
  expect ford.site.block_of(Placement { ..wanted, is_turned }) == ford.site.block_of(wanted)
}
