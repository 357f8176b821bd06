import ./ford { Origin }
import ./samples { at, laid_out, slab, walked }
import ./stack { Stack }
import ./village

test "the mason's plan wins three stars at its own ford, but not before the last footstep" {
  ford = village.fords[each(0..village.fords.size)]
  var trip = Crossing(Stack.rebuild(ford.site, ford.plan) else panic("the plan stands"))
  for _ in 0..2 * (ford.site.width + 2) {
    expect Win.of(ford, trip) is none
    _ = trip.step()
  }

  expect Win.of(ford, trip) is some(win) and win.ford.name == ford.name and win.stars() == 3
}

test "a crossing of somewhere that isn't a ford wins nothing" {
  trip = walked(Stack(laid_out([slab(8, 1, 4)], [at(0, 6, 0)])))
  expect trip.is_over() and village.fords.all(ford => Win.of(ford, trip) is none)
  expect Win.of(Ford { ..village.fords[0], site: trip.layout.site }, trip) is none
}

test "a crossing sets the plan just at the player's own ford, if it's the first or a better one" {
  brook = village.fords[0]
  trip = walked(Stack.rebuild(brook.site, brook.plan) else panic("the plan stands"))
  origin = each(Origin.made("a"), Origin.received("a"))
  for (plan_size, is_better, stars) in [(0, true, 3), (3, false, 2), (4, false, 3), (5, true, 3)] {
    ford = Ford { ..brook, origin, plan: List.filled(plan_size, at(0, 0, 0)) }
    won = Win.of(ford, trip) else panic("it's crossed")
    expect won.sets_plan() == (is_better and origin is :made(_)) and won.stars() == stars
  }
}
