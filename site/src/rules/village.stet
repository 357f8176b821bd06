// The village's fords, from the easiest to the hardest.
import ./ford { Ford }
import ./ground { far_bank, near_bank, rock }
import ./site { Placement, Positive, Site, Slab }

pub const fords: List<Ford> = [
  Ford {
    name: "The Brook",
    story: "The mason has made a start: a long slab, with a heavy one on its tail. Do the same "
      + "from the far bank.",
    site: Site {
      width: 20,
      ground: [near_bank(7), far_bank(13)],
      pile: [slab(6, 1, 4), slab(2, 1, 8), slab(6, 1, 3), slab(3, 1, 9), slab(2, 1, 4)],
    },
    plan: [lay(0, 4, 0), lay(1, 4, 1), lay(2, 10, 0), lay(3, 13, 1)],
    head_start: 2,
  },
  Ford {
    name: "Mill Race",
    story: "No two slabs will meet in the middle here. A third can lie across their tips, if they "
      + "can bear it.",
    site: Site {
      width: 22,
      ground: [near_bank(7), far_bank(15)],
      pile: [
        slab(6, 1, 4), slab(6, 1, 3), slab(5, 1, 3), slab(2, 2, 9), slab(1, 3, 10), slab(2, 1, 4),
      ],
    },
    plan: [lay(0, 4, 0), turn(4, 4, 1), lay(2, 13, 0), lay(5, 16, 1), lay(1, 9, 1)],
  },
  Ford {
    name: "Drowned Pier",
    story: "The flood has left just a stump of the old bridge. A slab can stand on its end, too.",
    site: Site {
      width: 24,
      ground: [near_bank(5, top: 3), rock(11, 12), far_bank(19, top: 3)],
      pile: [
        slab(8, 1, 6), slab(7, 1, 4), slab(4, 1, 3), slab(3, 1, 5),
        slab(1, 2, 8), slab(2, 1, 3), slab(2, 2, 6),
      ],
    },
    plan: [turn(3, 11, 0), lay(0, 4, 3), lay(2, 17, 3), turn(4, 19, 4), lay(1, 11, 4)],
  },
  Ford {
    name: "The Narrows",
    story: "There's little room on these banks, and the long slabs are light. Weight that rests "
      + "right over an edge needs no counterweight.",
    site: Site {
      width: 20,
      ground: [near_bank(5), far_bank(15)],
      pile: [
        slab(8, 1, 3), slab(7, 1, 3), slab(5, 1, 2), slab(1, 3, 9),
        slab(3, 2, 10), slab(2, 1, 2), slab(1, 2, 3),
      ],
    },
    plan: [lay(1, 1, 0), turn(3, 0, 1), lay(5, 14, 0), lay(0, 7, 1)],
  },
  Ford {
    name: "Heron Rock",
    story: "A slab on the rock is a seesaw. Whatever rests on one end holds the other end up.",
    site: Site {
      width: 30,
      ground: [near_bank(6), rock(14, 16), far_bank(24)],
      pile: [
        slab(7, 1, 5), slab(7, 1, 4), slab(6, 1, 4), slab(6, 1, 3), slab(5, 1, 2),
        slab(2, 2, 14), slab(3, 2, 12), slab(2, 2, 9), slab(1, 2, 6),
      ],
    },
    plan: [lay(4, 3, 0), lay(1, 12, 0), lay(0, 6, 1), lay(2, 22, 0), lay(3, 18, 1)],
  },
  Ford {
    name: "Market Day",
    story: "The donkey's panniers are full of apples, and it's nearly twice its usual weight.",
    site: Site {
      width: 25,
      ground: [near_bank(7), far_bank(18)],
      pile: [
        slab(8, 1, 6), slab(7, 1, 5), slab(6, 1, 3), slab(3, 2, 15), slab(2, 2, 12),
        slab(2, 2, 9), slab(3, 1, 6), slab(1, 2, 5), slab(4, 1, 3),
      ],
      hoof_weight: 7,
    },
    plan: [lay(1, 2, 0), lay(4, 5, 1), lay(2, 15, 0), lay(6, 21, 0), lay(3, 20, 1), lay(0, 8, 1)],
  },
  Ford {
    name: "High Bank",
    story: "One bank stands well above the other, and nobody steps up or down by more than two.",
    site: Site {
      width: 24,
      ground: [near_bank(7, top: 3), far_bank(17)],
      pile: [
        slab(7, 1, 5), slab(7, 1, 4), slab(6, 1, 3), slab(4, 2, 8),
        slab(2, 2, 12), slab(2, 3, 10), slab(3, 1, 5), slab(2, 1, 3),
      ],
    },
    plan: [
      lay(0, 15, 0), lay(4, 19, 1), lay(6, 15, 1), lay(2, 12, 2), turn(5, 17, 3), lay(1, 6, 3),
    ],
  },
  Ford {
    name: "The Great Flood",
    story: "Sixteen paces of water. You'll have to reach out from each bank, and then reach again.",
    site: Site {
      width: 32,
      ground: [near_bank(8), far_bank(24)],
      pile: [
        slab(9, 1, 7), slab(9, 1, 6), slab(8, 1, 4), slab(7, 1, 3), slab(6, 1, 2), slab(3, 2, 20),
        slab(2, 3, 16), slab(2, 2, 15), slab(2, 2, 11), slab(3, 1, 9), slab(1, 2, 7), slab(4, 1, 5),
      ],
    },
    plan: [
      lay(1, 3, 0), lay(9, 2, 1), lay(4, 7, 1), lay(0, 20, 0),
      lay(7, 26, 1), lay(3, 19, 1), lay(2, 12, 2),
    ],
  },
]

fn slab(width: Positive, height: Positive, weight: Positive) -> Slab {
  Slab { width, height, weight }
}

fn lay(index: Int, left: Int, bottom: Int) -> Placement { Placement { slab: index, left, bottom } }

fn turn(index: Int, left: Int, bottom: Int) -> Placement {
  Placement { slab: index, left, bottom, is_turned: true }
}
