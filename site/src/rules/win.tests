import ./samples { at, laid_out, slab, walked }
import ./stack { Stack }

test "the mason's plan wins three stars at its own ford, but not before the last footstep" {
  ford = fords.all[each(0..fords.all.size)]
  var trip = Crossing(Stack.rebuild(ford.site, ford.plan) else panic("the plan stands"))
  for _ in 0..2 * (ford.site.width + 2) {
    expect Win.of(trip) is none
    _ = trip.step()
  }

  expect Win.of(trip) is some(win) and win.ford.name == ford.name and win.stars() == 3
}

test "a crossing of somewhere that isn't a ford wins nothing" {
  trip = walked(Stack(laid_out([slab(8, 1, 4)], [at(0, 6, 0)])))
  expect trip.is_over() and Win.of(trip) is none
}
