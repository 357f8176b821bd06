import ../rules/samples { at, brook, duck_ditch, propped, slab }

fn made(take site: Site, plan: [Placement]) -> Ford {
  Ford { name: "Ford", story: "", site, plan, origin: :made("a") }
}

// Lays what's hinted until there's no more, and returns the slabs in that order.
fn followed(ford: Ford, start: [Placement] = []) -> List<Int> {
  var built = Stack.rebuild(ford.site, start) else panic("it stands")
  while hint_for(ford, built.layout) is :lay(place) {
    expect built.layout.landing(place) == place
    built = Stack(built.layout.moving(place.slab, place))
  }

  built.layout.laid.map(it => it.slab)
}

test "the whole plan is outlined if neither slab stands alone in its place" {
  ford = made(duck_ditch.site(), propped)
  expect hint_for(ford, Layout(ford.site)).outlined(ford) == propped
}

test "a slab that was slid into place last may still be hinted first" {
  expect followed(made(duck_ditch.site(), [at(1, 3, 1), at(0, 3, 0)])) == [0, 1]
}

test "hints avoid an order that stands at first, but can't be finished" {
  site = brook([slab(1, 1, 1), slab(7, 1, 6)] + [1, 1, 1, 3].map(weight => slab(1, 1, weight)))
  weights = [at(2, 1, 2), at(3, 0, 2), at(4, 2, 2), at(5, 6, 2)]
  seesaw = made(site, [at(0, 3, 0), at(1, 0, 1)] + weights)

  // The seesaw bears slabs 2 and 4, but then either of the others would tip it.
  expect Stack.rebuild(site, seesaw.plan[..3] + [weights[2]]) is not none
  expect followed(seesaw) == [0, 1, 3, 4, 5, 2]
}

test "hints go on from the slabs that the player has put in place" {
  site = brook([slab(1, 1, 1), slab(7, 1, 6)] + List.filled(4, slab(1, 1, 1)))
  weights = [at(2, 0, 2), at(3, 6, 2), at(4, 1, 2), at(5, 5, 2)]
  seesaw = made(site, [at(0, 3, 0), at(1, 0, 1)] + weights)
  expect followed(seesaw) == [0, 1, 2, 3, 4, 5]

  // Slabs 2 and 4 together would tip the seesaw.
  expect followed(seesaw, start: seesaw.plan[..2] + [weights[2]]) == [0, 1, 4, 3, 2, 5]
}

test "a slab that's just like the maker's will do in its place" {
  site = brook([slab(2, 1, 5), slab(1, 2, 5), slab(2, 1, 6)])
  ford = made(site, [at(0, 0, 0), at(1, 4, 0)])
  twin = Layout(site).moving(1, Placement { ..at(1, 0, 0), is_turned: true })
  expect hint_for(ford, twin) == :lay(Placement { ..at(0, 4, 0), is_turned: true })
  expect hint_for(ford, Layout(site).moving(2, at(2, 0, 0))) == :lay(at(0, 0, 0))
}

test "a copy of one of the village's fords gets hints, in whatever order it was built" {
  original = fords.all[each(0..fords.all.size)]
  expect followed(made(original.site, original.plan.reversed())).size == original.plan.size
}

// The ticket's rule, tried on every order.
fn has_an_order(site: Site, plan: [Placement]) -> Bool {
  plan.is_empty()
    or (Stack.rebuild(site, plan) is not none
      and plan.any(last => has_an_order(site, plan.filter(it => it != last))))
}

type Length = Int where 1 <= it <= 5
type Weight = Int where 1 <= it <= 20
type Column = Int where 1 <= it <= 7

test "hints build a plan just if some order does" (
  first: Column,
  drops: [(Length, Weight, Column); 5],
) {
  site = brook([slab(7, 1, 4)] + drops.map(((length, weight, _)) => slab(length, 1, weight)))
  var heap = Layout(site).moving(0, at(0, min(first, 5), 0))
  for index, (_, _, column) in drops {
    heap = heap.moving(index + 1, heap.landing(at(index + 1, column, 9)))
    ford = made(copy site, heap.laid)
    if has_an_order(site, heap.laid) {
      expect followed(ford).size == heap.laid.size
    } else {
      expect hint_for(ford, Layout(copy site)) == :whole_plan
    }
  }
}
