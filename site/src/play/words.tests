import ../rules/fords

test "a hint doesn't say to turn a slab that's already on its end" {
  pier = fords.all[2]
  built = Layout(pier.site).moving(3, Placement { slab: 3, left: 0, bottom: 3, is_turned: true })
  expect describe_hint(built, pier.hint(built))
    == "The mason would take the 3 × 1 slab of weight 5, and lay it at footstep 12."
}
