import ../rules/design { Bank, Cut, Design, Rock }
import ../rules/heaps { Drop, design_from, held_over, last_stack, over_columns, stacks }
import ../rules/samples { at, duck_ditch, laid_out, slab, walked }
import ../rules/site { Placement, Site }
import ../rules/stack { Fall }
import ../rules/village
import ./stone { Stone, stones_of }
import ./wreck { Wreck }

fn onto_a_lever(counterweight: Int) -> Journey {
  Journey(Stack(laid_out([slab(6, 1, 4), slab(2, 1, counterweight)], [at(0, 4, 0), at(1, 4, 1)])))
}

test "the walker halts on the last stone, and the bank's push has moved out to bear her" {
  var trip = onto_a_lever(9)
  expect (trip.position(:walker), trip.position(:donkey)) == (-1.0, -4.0)
  trip.advance(1000.0)
  expect trip.has_ended() and trip.position(:walker) == 9.0

  // That's 4 at 7, 9 at 5 and 3 at 9½.
  expect trip.arrows()[0].force == 16.0 and trip.arrows()[0].tip.x.is_near(101.5 / 16.0, 1e-9)
}

test "a slab doesn't fall until the foot has landed on it" {
  var trip = onto_a_lever(1)
  trip.advance(8.5)
  expect not trip.has_ended() and trip.position(:walker) == 7.5
  trip.advance(0.5)
  expect trip.has_ended() and trip.position(:walker) == 8.0 and trip.mishap is some(:fell(_))
}

test "the donkey's weight is where the donkey is" {
  var trip = Journey(Stack(laid_out([slab(8, 1, 4)], [at(0, 6, 0)])))
  while trip.position(:donkey) < 8.0 { trip.advance(0.25) }

  // Its hind hooves are over the near support, and its front ones 2 along a span of 7.
  expect trip.arrows()[1].force.is_near(2.0 + 4.0 * 2.0 / 7.0, 1e-9)
}

// Goes only by what's in the picture. Each foot is its `x` and its weight.
fn expect_balanced(stones: [Stone], feet: [(F64, F64)], shown: [Arrow]) {
  for it in stones {
    var forces: List<(F64, F64)> = [(it.center.x, -F64(it.weight))]
    for (x, weight) in feet {
      below = stones.filter(other => (x - other.center.x).abs() < other.size.x / 2.0)
      if below.max_by(other => other.center.y)?.slab == it.slab { forces.push((x, -weight)) }
    }

    for arrow in shown {
      if arrow.upper == it.slab { forces.push((arrow.tip.x, arrow.force)) }
      if arrow.lower == it.slab { forces.push((arrow.tip.x, -arrow.force)) }
    }

    expect forces.sum(((_, force)) => force).abs() < 1e-9
    expect forces.sum(((x, force)) => x * force).abs() < 1e-9
  }
}

test "at each footstep of each ford, the arrows balance the travelers where they're seen" {
  ford = village.fords[each(0..village.fords.size)]
  built = Stack.rebuild(ford.site, ford.plan) else panic("the plan stands")
  hooves = F64(ford.site.hoof_weight)
  var trip = Journey(built)
  expect_balanced(stones_of(built.layout), [], trip.arrows())
  while not trip.has_ended() {
    trip.advance(1.0)
    (walker, donkey) = (trip.position(:walker) + 0.5, trip.position(:donkey) + 0.5)
    feet = [(walker, 3.0), (donkey, hooves), (donkey - 2.0, hooves)]
    expect_balanced(stones_of(built.layout), feet, trip.arrows())
  }

  expect trip.position(:donkey) == F64(ford.site.width + 1)
}

fn bridge() -> Stack { Stack(laid_out([slab(8, 1, 4)], [at(0, 6, 0)])) }

fn places(trip: Journey) -> (F64, F64) { (trip.position(:walker), trip.position(:donkey)) }

test "a walk is picked up three footsteps early, or else from the traveler's usual place" {
  starts: List<(Traveler, Int, (F64, F64))> = [
    (:walker, 10, (7.0, -4.0)),
    (:walker, 3, (0.0, -4.0)),
    (:walker, 2, (-1.0, -4.0)),
    (:walker, 0, (-1.0, -4.0)),
    (:donkey, 10, (24.0, 7.0)),
    (:donkey, 3, (22.0, 0.0)),
    (:donkey, 2, (21.0, -4.0)),
    (:donkey, 0, (21.0, -4.0)),
  ]
  for (traveler, column, expected) in starts {
    trip = Journey.leading_to(bridge(), Trouble { traveler, column })
    expect places(trip) == expected and trip.is_walker_over() == (traveler == :donkey)
  }
}

test "a donkey that starts from its usual place walks up at the usual pace" {
  var trip = Journey.leading_to(bridge(), Trouble { traveler: :donkey, column: 2 })
  for half in 1..=12 {
    trip.advance(0.5)
    expect trip.position(:donkey) == F64(half) / 2.0 - 4.0 and trip.is_walker_over()
  }
}

test "a walk that's picked up has the places and the arrows of one that got there by itself" {
  traveler = each(Traveler.walker, Traveler.donkey)
  var resumed = Journey.leading_to(bridge(), Trouble { traveler, column: 10 })
  var whole = Journey(bridge())
  while whole.position(traveler) < 7.0 { whole.advance(1.0) }
  while not whole.has_ended() {
    whole.advance(0.25)
    resumed.advance(0.25)
    expect places(resumed) == places(whole) and resumed.arrows() == whole.arrows()
  }

  expect resumed.has_ended()
}

test "if a footstep that's left out now fails, the walk leads up to that one instead" {
  // The light counterweight lets the walker fall in column 8. Column 10 is in the water.
  (counterweight, column) = each((1, 8), (9, 10))
  lever = Stack(onto_a_lever(counterweight).crossing.layout)
  var trip = Journey.leading_to(lever, Trouble { traveler: :donkey, column: each(1, 15) })
  expect places(trip) == (F64(column - 3), -4.0) and not trip.has_ended()
  trip.advance(1000.0)
  expect trip.trouble() == Trouble { traveler: :walker, column }
}

fn walked_to_the_end(take site: Site, laid: [Placement]) -> Journey {
  var trip = Journey(Stack.rebuild(site, laid) else panic("it stands"))
  trip.advance(1000.0)
  trip
}

// The columns whose feet go down, in a fall and in those that follow it.
fn sunk_columns(fall: Fall) -> List<Int> {
  later = fall.sequel().map(sunk_columns) else []
  later + (if fall.sinking_foot() is some(foot) { [foot.column] } else { [] })
}

type Length = Int where 3 <= it <= 5
type Weight = Int where 2 <= it <= 6
type Hooves = Int where 4 <= it <= 9
type Column = Int where 0 <= it <= 9

// Two ledges reach toward a rock, two footsteps apart, and two more slabs are dropped anywhere.
test "in whatever order a stack was laid, the foremost footstep that sinks is blamed" (
  cuts: [(Length, Weight); 4],
  columns: [Column; 2],
  hoof_weight: Hooves,
) {
  set_time_limit(120s)
  site = Design {
    ..duck_ditch,
    far: Bank { length: 5, height: 0 },
    rocks: [Rock { footstep: 6, width: 1 }],
    slabs: cuts.map(((width, weight)) => Cut { width, height: 1, weight }),
    hoof_weight,
  }.site()

  for built in stacks(site, over_columns([5 - cuts[0].0, 6, columns[0], columns[1]])) {
    laid = built.layout.laid
    first = walked_to_the_end(copy site, laid)
    if first.blame() is none { continue }
    for order in [laid, laid.reversed(), laid[1..] + laid[..1]] {
      trip = walked_to_the_end(copy site, order)
      expect trip.trouble() == first.trouble()
      expect trip.blame().map(it => sunk_columns(it.fall))?.max() == trip.trouble()?.column
    }
  }
}

test "a walk on a heap at any ford ends as its crossing does, and a mishap can be shown" (
  numbers: [u8; 7],
  drops: [Drop; 12],
) {
  design = design_from(numbers, drops)
  for built in stacks(design.site(), held_over(design, drops)) {
    var trip = Journey(built)
    trip.advance(1000.0)
    expect (trip.mishap is none) == walked(built).is_over()
    if trip.trouble() is some(it) { expect 0 <= it.column <= design.footsteps }
    if trip.blame() is some(it) {
      expect Wreck(it.fall).stones_now().size == built.layout.laid.size
    }
  }
}

test "wherever a walk is picked up on a heap, it ends as the whole walk does" (
  numbers: [u8; 7],
  drops: [Drop; 12],
  column: u8,
) {
  design = design_from(numbers, drops)
  built = last_stack(design.site(), held_over(design, drops))
  var whole = Journey(built)
  whole.advance(1000.0)
  for traveler in Traveler.all {
    trouble = Trouble { traveler, column: Int(column) % design.footsteps }
    var resumed = Journey.leading_to(built, trouble)
    expect not resumed.has_ended()
    resumed.advance(1000.0)
    expect resumed.crossing == whole.crossing and resumed.mishap == whole.mishap
  }
}
