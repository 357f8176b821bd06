import ../rules/layout { Layout }
import ../rules/loading { Foot }
import ../rules/samples { at, fall_of, laid_out, slab }

fn after_the_fall(layout: Layout, feet: [Foot]) -> Wreck {
  var wreck = Wreck(fall_of(layout, feet))
  wreck.advance(3.0)
  wreck
}

test "a plank that's laid too far out ends in the stream, with a splash" {
  wreck = after_the_fall(laid_out([slab(7, 1, 4)], [at(0, each(4, 9), 0)]), [])
  expect wreck.stones_now()[0].center.y < water_level
  expect wreck.splashes is [splash] and 7.0 < splash.x < 13.0
  expect wreck.traveler() is none
}

test "the narrowest fall still dunks the walker, and leaves the other bank's slabs alone" {
  pile = [slab(6, 1, 4), slab(3, 1, 4), slab(6, 1, 4), slab(2, 1, 6)]
  levers = laid_out(pile, [at(0, 4, 0), at(1, 4, 1), at(2, 10, 0), at(3, 14, 1)])
  wreck = after_the_fall(levers, [Foot { column: 9, weight: 3 }])
  expect wreck.stones_now()[0].center.y < water_level
  expect wreck.stones_now()[2..] == stones_of(levers)[2..]
  expect wreck.traveler() is some(feet) and feet.y < water_level
}

test "a slab that slips off over dry land comes to rest on the bank" {
  wreck = after_the_fall(laid_out([slab(2, 1, 4)], [at(0, 1, 2)]), [])
  expect wreck.stones_now()[0].center.y.is_near(0.5, 0.05) and wreck.splashes.is_empty()
}
