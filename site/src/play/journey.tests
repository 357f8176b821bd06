import ../rules/samples { at, laid_out, slab }

fn onto_a_lever(counterweight: Int) -> Journey {
  Journey(Stack(laid_out([slab(6, 1, 4), slab(2, 1, counterweight)], [at(0, 4, 0), at(1, 4, 1)])))
}

test "the walker halts on the last stone, and the bank's push has moved out to bear her" {
  var trip = onto_a_lever(9)
  expect (trip.position(:walker), trip.position(:donkey)) == (-1.0, -4.0)
  trip.advance(1000.0)
  expect trip.has_ended() and trip.position(:walker) == 9.0

  // That's 4 at 7, 9 at 5 and 3 at 9½.
  expect trip.arrows()[0].force == 16.0 and trip.arrows()[0].tip.x.is_near(101.5 / 16.0, 1e-9)
}

test "a slab doesn't fall until the foot has landed on it" {
  var trip = onto_a_lever(1)
  trip.advance(8.5)
  expect not trip.has_ended() and trip.position(:walker) == 7.5
  trip.advance(0.5)
  expect trip.has_ended() and trip.position(:walker) == 8.0 and trip.mishap is some(:fell(_))
}

test "the donkey's weight is where the donkey is" {
  var trip = Journey(Stack(laid_out([slab(8, 1, 4)], [at(0, 6, 0)])))
  while trip.position(:donkey) < 8.0 { trip.advance(0.25) }

  // Its hind hooves are over the near support, and its front ones 2 along a span of 7.
  expect trip.arrows()[1].force.is_near(2.0 + 4.0 * 2.0 / 7.0, 1e-9)
}
