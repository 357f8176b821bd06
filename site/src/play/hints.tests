import ../rules/heaps { FordIndex, dropped, from_above, heaps, last_stack, over_columns }
import ../rules/samples { at, brook, duck_ditch, has_an_order, outcome, propped, slab }
import ../rules/site { Site }
import ../rules/village

fn made(take site: Site, plan: [Placement]) -> Ford {
  Ford { name: "Ford", story: "", site, plan, origin: :made("a") }
}

// Lays what's hinted until there's no more, and returns the slabs in that order.
fn followed(ford: Ford, start: [Placement] = []) -> List<Int> {
  var built = Stack.rebuild(ford.site, start) else panic("it stands")
  while hint_for(ford, built.layout) is :lay(place) {
    expect built.layout.landing(place) == place
    built = Stack(built.layout.moving(place.slab, place))
  }

  built.layout.laid.map(it => it.slab)
}

test "following the mason's hints from bare banks, and dropping each slab from above, builds her plan" {
  ford = village.fords[each(0..village.fords.size)]
  var built = Layout(ford.site)
  while hint_for(ford, built) is :lay(wanted) {
    built = dropped(built, from_above(wanted.slab, wanted.left, is_turned: wanted.is_turned))
    expect built.laid.last() == wanted
  }

  expect built.laid == ford.plan and hint_for(ford, built) == :all_in_place
}

test "the whole plan is outlined if neither slab stands alone in its place" {
  ford = made(duck_ditch.site(), propped)
  expect hint_for(ford, Layout(ford.site)).outlined(ford) == propped
}

test "a slab that was slid into place last may still be hinted first" {
  expect followed(made(duck_ditch.site(), [at(1, 3, 1), at(0, 3, 0)])) == [0, 1]
}

test "hints avoid an order that stands at first, but can't be finished" {
  site = brook([slab(1, 1, 1), slab(7, 1, 6)] + [1, 1, 1, 3].map(weight => slab(1, 1, weight)))
  weights = [at(2, 1, 2), at(3, 0, 2), at(4, 2, 2), at(5, 6, 2)]
  seesaw = made(site, [at(0, 3, 0), at(1, 0, 1)] + weights)

  // The seesaw bears slabs 2 and 4, but then either of the others would tip it.
  expect Stack.rebuild(site, seesaw.plan[..3] + [weights[2]]) is not none
  expect followed(seesaw) == [0, 1, 3, 4, 5, 2]
}

test "hints go on from the slabs that the player has put in place" {
  site = brook([slab(1, 1, 1), slab(7, 1, 6)] + List.filled(4, slab(1, 1, 1)))
  weights = [at(2, 0, 2), at(3, 6, 2), at(4, 1, 2), at(5, 5, 2)]
  seesaw = made(site, [at(0, 3, 0), at(1, 0, 1)] + weights)
  expect followed(seesaw) == [0, 1, 2, 3, 4, 5]

  // Slabs 2 and 4 together would tip the seesaw.
  expect followed(seesaw, start: seesaw.plan[..2] + [weights[2]]) == [0, 1, 4, 3, 2, 5]
}

test "a slab that's just like the maker's will do in its place" {
  site = brook([slab(2, 1, 5), slab(1, 2, 5), slab(2, 1, 6)])
  ford = made(site, [at(0, 0, 0), at(1, 4, 0)])
  twin = Layout(site).moving(1, Placement { ..at(1, 0, 0), is_turned: true })
  expect hint_for(ford, twin) == :lay(Placement { ..at(0, 4, 0), is_turned: true })
  expect hint_for(ford, Layout(site).moving(2, at(2, 0, 0))) == :put_back(at(2, 0, 0))
}

test "strays go from the highest top down, and then from the left, unless one holds another up" {
  pile = [slab(8, 1, 4), slab(1, 3, 1), slab(1, 1, 1), slab(3, 1, 2), slab(1, 2, 1), slab(1, 1, 3)]
  ford = made(brook(pile), [at(0, 6, 0)])

  // Slab 3 is a seesaw on slab 2. Slab 4 is the highest, but it balances slab 5.
  strays = [at(1, 19, 0), at(2, 16, 0), at(3, 15, 1), at(4, 15, 2), at(5, 17, 2)]
  var built = Layout.of(ford.site, ford.plan + strays) else panic("they fit")
  var gone = List<Int>()
  while hint_for(ford, built) is :put_back(stray) {
    expect hint_for(ford, built).outlined(ford) == [stray]
    built = built.without(stray.slab)
    gone.push(stray.slab)
  }

  expect gone == [5, 4, 1, 3, 2]
}

test "the plan's next move is given while it can be made, though there are strays" {
  ford = made(duck_ditch.site(), [at(0, 3, 0)])
  expect hint_for(ford, Layout(ford.site).moving(1, at(1, 0, 0))) == :lay(at(0, 3, 0))
}

test "a part of the plan that can't be finished is started over, though it has no stray" {
  site = brook([slab(1, 1, 1), slab(7, 1, 6)] + [1, 1, 1, 3].map(weight => slab(1, 1, weight)))
  plan = [at(0, 3, 0), at(1, 0, 1), at(2, 1, 2), at(4, 2, 2), at(3, 0, 2), at(5, 6, 2)]
  expect Layout.of(site, plan[..4]) is some(part)
    and hint_for(made(site, plan), part) == :start_over
}

test "a copy of one of the village's fords gets hints, in whatever order it was built" {
  original = village.fords[each(0..village.fords.size)]
  expect followed(made(original.site, original.plan.reversed())).size == original.plan.size
}

type Length = Int where 1 <= it <= 5
type Weight = Int where 1 <= it <= 20
type Column = Int where 1 <= it <= 7

test "hints build a plan just if some order does" (
  first: Column,
  drops: [(Length, Weight, Column); 5],
) {
  site = brook([slab(7, 1, 4)] + drops.map(((length, weight, _)) => slab(length, 1, weight)))
  columns: List<Int> = [min(first, 5)] + drops.map(((_, _, column)) => Int(column))
  for heap in heaps(Layout(site), over_columns(columns))[1..] {
    ford = made(copy site, heap.laid)
    if has_an_order(site, heap.laid) {
      expect followed(ford).size == heap.laid.size
    } else {
      expect hint_for(ford, Layout(copy site)) == :whole_plan
    }
  }
}

// A move lays a slab at a column, or else near its place in the plan. One that topples is left out.
data Move { slab: u8, column: u8, is_near_plan: Bool, is_turned: Bool }

fn after_moves(ford: Ford, moves: [Move]) -> Stack {
  last_stack(ford.site, moves.map(it => held_for(ford, it)))
}

fn held_for(ford: Ford, move: Move) -> Placement {
  which = Int(move.slab) % ford.site.pile.size
  if not move.is_near_plan {
    return from_above(which, Int(move.column) % ford.site.width, is_turned: move.is_turned)
  }

  wanted = ford.plan[which % ford.plan.size]
  like = (which + 1) % ford.site.pile.size
  Placement {
    ..wanted,
    slab: if move.is_turned { like } else { wanted.slab },
    left: wanted.left + [0, 0, 1, -1][move.column % 4],
  }
}

// Does as the hints say. Each slab needs at most two, and then as many again after starting over.
fn expect_hints_to_get_them_over(ford: Ford, take start: Stack) {
  var built = start
  for _ in 0..=4 * ford.site.pile.size {
    match hint_for(ford, built.layout) {
      :lay(place) => {
        expect built.layout.without(place.slab).landing(place) == place
        built = Stack(built.layout.moving(place.slab, place))
      }
      :put_back(stray) => built = Stack(built.layout.without(stray.slab))
      :start_over => built = ford.opening_stack()
      else => break
    }
  }

  expect hint_for(ford, built.layout) == :all_in_place
  expect built.layout.laid.size == ford.plan.size and outcome(built.layout).starts_with("over")
}

test "from any stack in the village, the hints topple nothing and end in a crossing" (
  index: FordIndex,
  moves: [Move; 16],
) {
  set_time_limit(120s)
  ford = village.fords[index]
  expect_hints_to_get_them_over(ford, after_moves(ford, moves))
}

test "so do a maker's hints, with slabs that are alike, and whichever way up they were cut" (
  moves: [Move; 16],
) {
  set_time_limit(120s)
  site = brook([slab(6, 1, 3), slab(6, 1, 3), slab(2, 1, 9), slab(1, 2, 9), slab(2, 1, 9)])
  ford = made(site, [at(4, 14, 1), at(2, 4, 1), at(0, 4, 0), at(1, 10, 0)])
  expect_hints_to_get_them_over(ford, after_moves(ford, moves))
}
