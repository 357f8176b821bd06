import ../rules/crossing { Crossing }
import ../rules/ford { Ford }
import ../rules/heaps { FordIndex, dropped, from_above }
import ../rules/layout { Layout }
import ../rules/loading { Foot }
import ../rules/samples { at, fall_of, laid_out, slab }
import ../rules/site { Placement, Slab }
import ../rules/stack { Stack }
import ../rules/village

fn after_the_fall(layout: Layout, feet: [Foot]) -> Wreck {
  var wreck = Wreck(fall_of(layout, feet))
  wreck.advance(3.0)
  wreck
}

test "a plank that's laid too far out ends in the stream, with a splash" {
  wreck = after_the_fall(laid_out([slab(7, 1, 4)], [at(0, each(4, 9), 0)]), [])
  expect wreck.stones_now()[0].center.y < water_level
  expect wreck.splashes is [splash] and 7.0 < splash.x < 13.0
  expect wreck.traveler() is none
}

test "the narrowest fall still dunks the walker, and leaves the other bank's slabs alone" {
  pile = [slab(6, 1, 4), slab(3, 1, 4), slab(6, 1, 4), slab(2, 1, 6)]
  levers = laid_out(pile, [at(0, 4, 0), at(1, 4, 1), at(2, 10, 0), at(3, 14, 1)])
  wreck = after_the_fall(levers, [Foot { column: 9, weight: 3 }])
  expect wreck.stones_now()[0].center.y < water_level
  expect wreck.stones_now()[2..] == stones_of(levers)[2..]
  expect wreck.traveler() is some(feet) and feet.y < water_level
}

test "a slab that slips off over dry land comes to rest on the bank" {
  wreck = after_the_fall(laid_out([slab(2, 1, 4)], [at(0, 1, 2)]), [])
  expect wreck.stones_now()[0].center.y.is_near(0.5, 0.05) and wreck.splashes.is_empty()
}

type Shift = Int where -1 <= it <= 1
type Column = Int where 0 <= it < 32

// A careless copy of the mason's plan, with the spare slabs thrown on anywhere. Each slab that
// won't stand is left out, and then the travelers are sent.
fn falls_of_a_botched_plan(ford: Ford, errors: [(Shift, Column, Bool)]) -> List<Fall> {
  spares = List.filled_by(ford.site.pile.size, index => {
    Placement { slab: index, left: errors[index].1, bottom: 0, is_turned: errors[index].2 }
  })

  var built = Stack(Layout(ford.site)), falls = List<Fall>()
  for wanted in ford.plan + spares {
    if built.layout.placement_of(wanted.slab) is not none { continue }
    held = from_above(wanted.slab, wanted.left + errors[wanted.slab].0, is_turned: wanted.is_turned)
    built = Stack(dropped(built.layout, held)) catch fall {
      falls.push(fall)
      continue
    }
  }

  var trip = Crossing(built)
  while not trip.is_over() {
    if (trip.step() else continue) is :fell(blame) { falls.push(blame.fall) }
    break
  }

  falls
}

fn is_seen_to_go(fall: Fall, place: Placement) -> Bool {
  index = fall.layout.laid.find(place) else panic("it was laid")
  var wreck = Wreck(fall)
  start = wreck.stones_now()[index]
  while wreck.seconds < 3.0 {
    wreck.advance(0.1)
    now = wreck.stones_now()[index]
    moved = (now.center - start.center).length() + now.angle.abs() * now.size.x / 2.0
    if moved >= 0.3 { return true }
  }

  false
}

test "at the real fords, the slab that's blamed for a fall is seen to go" (
  index: FordIndex,
  errors: [(Shift, Column, Bool); 12],
) {
  set_time_limit(120s)
  for fall in falls_of_a_botched_plan(village.fords[index], errors) {
    expect fall.feet.is_empty() or fall.sinking_foot() is not none
    expect is_seen_to_go(fall, fall.first_slab())
  }
}

test "a stocky slab goes right over, though it could shrug off its load" {
  pile = [slab(3, 2, 20), slab(3, 2, 16), slab(2, 2, 11)]
  wreck = after_the_fall(laid_out(pile, [at(0, 3, 0), at(1, 2, 2), at(2, 1, 4)]), [])
  expect wreck.stones_now()[1].center.x < 3.0
}

test "a slab that's hemmed in by standing neighbors still tips" {
  pile = [slab(1, 1, 9), slab(2, 2, 11), slab(2, 3, 20), slab(2, 3, 16)]
  hemmed_in = laid_out(pile, [at(0, 3, 0), at(1, 2, 1), at(2, 0, 0), at(3, 4, 0)])
  var wreck = Wreck(fall_of(hemmed_in, [Foot { column: 2, weight: 3 }]))
  wreck.advance(1.0)
  expect wreck.stones_now()[1].angle > 0.5
}

test "two slabs that the donkey tips at once are both seen to go" {
  pile = [slab(8, 1, 4), slab(2, 1, 9), slab(3, 1, 3), slab(3, 1, 3)]
  ledges = each([at(2, 12, 1), at(3, 16, 1)], [at(3, 16, 1), at(2, 12, 1)])
  hooves = [Foot { column: 16, weight: 4 }, Foot { column: 14, weight: 4 }]
  var wreck = Wreck(fall_of(laid_out(pile, [at(0, 6, 0), at(1, 17, 0)] + ledges), hooves))
  wreck.advance(1.0)
  expect wreck.stones_now().map(it => it.angle.abs() > 0.5) == [false, false, true, true]
}

test "a stocky slab goes over even if it's another part's fall that is named" {
  pile = [slab(3, 2, 20), slab(3, 2, 16), slab(2, 2, 11), slab(1, 1, 9)]
  tower = [at(0, 3, 0), at(1, 2, 2), at(2, 1, 4)]
  both = laid_out(pile, tower + [at(3, 10, 0)])
  expect fall_of(both, []).first_slab().slab == 3
  expect after_the_fall(both, []).stones_now()[1].center.x < 3.0
}

type Side = Int where 2 <= it <= 3
type Weight = Int where 1 <= it <= 20

test "if the towers on both banks fall, the first slab of each is seen to go" (
  towers: [[(Side, Weight, Shift); 3]; 2],
) {
  set_time_limit(120s)
  var pile = List<Slab>(), laid = List<Placement>()
  for bank, courses in towers {
    var left = [3, 14][bank]
    for level, (width, weight, shift) in courses {
      left += shift
      laid.push(at(pile.size, left, 2 * level))
      pile.push(slab(width, 2, weight))
    }
  }

  _ = Stack(laid_out(pile, laid)) catch whole {
    var fall = whole
    expect is_seen_to_go(whole, fall.first_slab())
    while fall.first_slab().slab / 3 == whole.first_slab().slab / 3 {
      fall = fall.sequel() else return
    }

    expect is_seen_to_go(whole, fall.first_slab())
    return
  }
}
