import ./samples { outcome }
import ./stack { Stack }

test "the mason's plan stands after each slab, and then carries both travelers" {
  ford = fords[each(0..fords.size)]
  for count in 0..ford.plan.size {
    expect Stack.rebuild(ford.site, ford.plan[..count]) is not none
  }

  built = Stack.rebuild(ford.site, ford.plan) else panic("the plan doesn't stand")
  expect outcome(built.layout) == "over in {2 * (ford.site.width + 2)} steps"
}

test "stars go by how many more slabs than the mason were used" {
  expect [3, 4, 5, 6, 9].map(used => fords[0].stars(used)) == [3, 3, 2, 1, 1]
}

test "no two of the village's fords share a site" {
  expect fords.all(ford => fords.count(other => other.site == ford.site) == 1)
}

test "no two fords share a name, since that's what their progress is saved under" {
  expect Set.of(fords.map(ford => ford.name)).size == fords.size
}

test "the donkey has 4 on each pair of hooves, or 7 on Market Day" {
  for ford in fords {
    expect ford.site.hoof_weight == if ford.name == "Market Day" { 7 } else { 4 }
  }
}
