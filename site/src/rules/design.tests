import ./footsteps { surface }
import ./ground { is_bank }
import ./samples { duck_ditch }
import ./village

fn with_rocks(rocks: [(Int, Int)], footsteps: Int = 12) -> Design {
  Design {
    ..duck_ditch,
    footsteps,
    rocks: rocks.map(((footstep, width)) => Rock { footstep, width }),
  }
}

test "Duck Ditch needs a name, a slab and some water" {
  long = Bank { length: 6, height: 0 }
  expect duck_ditch.flaw() is none and Design { ..duck_ditch, near: long }.flaw() is none
  expect Design { ..duck_ditch, near: long, far: long }.flaw() == :no_water
  expect Design { ..duck_ditch, slabs: [] }.flaw() == :slab_count
  expect Design { ..duck_ditch, name: "🦆".repeat(30) }.flaw() is none
  expect Design { ..duck_ditch, name: each("", "   ", "W".repeat(31)) }.flaw() == :bad_name
}

test "a rock needs water on both sides" {
  expect with_rocks([(6, 2)]).flaw() is none
  expect with_rocks([(9, 1), (6, 2)], footsteps: 14).flaw() is none
  for dry in [(5, 1), (8, 1), (6, 3), (2, 1), (20, 1)] {
    expect with_rocks([dry]).flaw() == :dry_rock
  }

  for other in [(8, 1), (7, 1), (6, 2)] {
    expect with_rocks([other, (6, 2)], footsteps: 14).flaw() == :dry_rock
  }
}

test "the largest numbers are refused before they're added up" {
  huge = each(Int.max_value(), Int.min_value())
  expect with_rocks([(huge, 1)]).flaw() == :bad_number(:rock_footstep)
  expect Design { ..duck_ditch, far: Bank { length: huge, height: 0 } }.flaw()
    == :bad_number(:bank_length)
}

test "the ground is where the design puts it" {
  banks = Design {
    ..with_rocks([(9, 1), (4, 3)]),
    near: Bank { length: 2, height: 3 },
    far: Bank { length: 2, height: 1 },
  }

  heights =
    List.filled_by(12, column => surface(banks.site().ground, column).map(it => "{it}") else "~")
  expect heights.join("") == "33~000~~0~11"
}

test "the shortest banks are told from the widest rock" {
  short = Bank { length: 2, height: 0 }
  design = Design { ..with_rocks([(5, 3)]), near: short, far: short }
  expect design.site().ground.map(is_bank) == [true, false, true]
}

test "a copy of each of the village's fords can be kept, and is the same place" {
  ford = village.fords[each(0..village.fords.size)]
  expect Design(ford).flaw() is none and Design(ford).site() == ford.site
}
