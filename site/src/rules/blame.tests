import ./design { Bank, Cut, Design }
import ./samples { at, duck_ditch }
import ./site { Placement }

// Each slab is 1 high, and is given as its width and its weight.
fn laid_between(near: Int, far: Int, slabs: [(Int, Int)], laid: [Placement]) -> Layout {
  design = Design {
    ..duck_ditch,
    near: Bank { length: near, height: 0 },
    far: Bank { length: far, height: 0 },
    slabs: slabs.map(((width, weight)) => Cut { width, height: 1, weight }),
  }

  Layout.of(design.site(), laid) else panic("they fit")
}

fn hooves(front: Int, weight: Int) -> List<Foot> {
  [Foot { column: front, weight }, Foot { column: front - 2, weight }]
}

test "a span that goes down with the ledge under the hind hooves is blamed for the front ones" {
  span = laid_between(5, 3, [(5, 5), (3, 2), (6, 1)], [at(0, 2, 0), at(1, 8, 0), at(2, 6, 1)])
  blame = Blame(span, hooves(7, 7))
  expect blame.fall.first_slab().slab == 0
  expect (blame.column, blame.part.first_slab().slab) == (7, 2)
}

test "the hind hooves are blamed if the slab under the front ones stays up" {
  ledges = laid_between(4, 6, [(3, 3), (3, 3)], [at(0, 2, 0), at(1, 6, 0)])
  blame = Blame(ledges, hooves(6, 5))
  expect (blame.column, blame.part.first_slab().slab) == (4, 0)
}

// Left to itself, the solver sinks the front hooves here in one of these orders, but not the other.
test "a stack that could fall in two ways is blamed alike in either order" {
  slabs = [(5, 7), (6, 5), (3, 1), (6, 5)]
  laid = [at(0, 0, 0), at(1, 6, 0), at(2, 4, 1), at(3, 3, 2)]
  expect Blame(laid_between(3, 4, slabs, laid), hooves(6, 8))
    == Blame(laid_between(3, 4, slabs, laid.reversed()), hooves(6, 8))
}
