import json
import ../rules/design { Cut }
import ../rules/heaps { heaps, over_columns }
import ../rules/samples { at, duck_ditch, has_an_order, plank_alone, propped, walked }
import ../rules/stack { Stack }

fn ford_on(shelf: Shelf, id: Str) -> Ford { shelf.ford(id) else panic("it's kept") }

fn win_on(shelf: Shelf, id: Str, laid: [Placement]) -> Win {
  ford = ford_on(shelf, id)
  built = Stack.rebuild(ford.site, laid) else panic("it stands")
  Win.of(ford, walked(built)) else panic("it's crossed")
}

fn cross(edit shelf: Shelf, id: Str, laid: [Placement]) {
  won = win_on(shelf, id, laid)
  shelf.keep_stack(id, won.crossing.layout)
  shelf.record_win(won)
}

fn summary(shelf: Shelf, id: Str) -> Text {
  ford = ford_on(shelf, id)
  laid = shelf.at(ford).stack().layout.laid
  "{laid.size} laid, plan of {ford.plan.size}, {shelf.at(ford).stars()} stars"
}

// Duck Ditch is "a", and has been crossed on the plank and the block.
fn tried() -> Shelf {
  var shelf = Shelf()
  shelf.make("a", duck_ditch)
  cross(edit shelf, "a", propped)
  shelf
}

test "the first crossing is the plan, and only one on fewer slabs replaces it" {
  var shelf = tried()
  cross(edit shelf, "a", plank_alone + [at(1, 0, 0)])
  expect ford_on(shelf, "a").plan == propped
  cross(edit shelf, "a", plank_alone)
  cross(edit shelf, "a", propped)
  expect ford_on(shelf, "a").plan == plank_alone
  expect summary(shelf, "a") == "2 laid, plan of 1, 3 stars"
}

test "fords that are just alike each have their own stack and stars, and keep their order" {
  var shelf = tried()
  for id in ["b", "c"] { shelf.make(id, duck_ditch) }
  cross(edit shelf, "c", plank_alone)
  expect summary(shelf, "a") == "2 laid, plan of 2, 3 stars"
  shelf.delete("a")
  expect shelf.fords().map(it => summary(shelf, it.id()))
    == ["0 laid, plan of 0, 0 stars", "1 laid, plan of 1, 3 stars"]
}

test "a late move or win doesn't bring a deleted ford back" {
  var shelf = tried()
  won = win_on(shelf, "a", plank_alone)
  shelf.delete("a")
  shelf.keep_stack("a", won.crossing.layout)
  shelf.record_win(won)
  expect shelf == Shelf()
}

test "a saved ford that breaks a limit, or has a plan that doesn't fit, is set aside alone" {
  (from, to) = each((`"weight":20`, `"weight":0`), (`"slab":1`, `"slab":2`))
  var shelf = json.decode<Shelf>(json.encode(tried()).replace(from, to))
  shelf.make("b", duck_ditch)
  expect shelf.fords().map(it => it.id()) == ["b"]
}

fn with_block_of(weight: Int) -> Design {
  var design = duck_ditch
  design.slabs[1].weight = weight
  design
}

test "renaming loses nothing, and any other change loses the plan and the stars" {
  var shelf = tried()
  for (design, outcome, expected) in [
    (Design { ..duck_ditch, name: "The Brook" }, Change.renamed, "2 laid, plan of 2, 3 stars"),
    (Design { ..duck_ditch, hoof_weight: 4 }, Change.slabs_stay, "2 laid, plan of 0, 0 stars"),
    (with_block_of(2), Change.slabs_returned(:no_order), "0 laid, plan of 0, 0 stars"),
    (duck_ditch, Change.slabs_stay, "0 laid, plan of 0, 0 stars"),
  ] {
    expect shelf.change(ford_on(shelf, "a"), design, [0, 1]) == outcome
    expect summary(shelf, "a") == expected and ford_on(shelf, "a").name == design.name
  }
}

test "slabs that no longer stand go back to the pile for that reason" {
  var shelf = tried()
  expect shelf.change(ford_on(shelf, "a"), with_block_of(1), [0, 1]) == :slabs_returned(:no_stack)
  expect summary(shelf, "a") == "0 laid, plan of 0, 0 stars"
}

test "swapping a laid slab for a new one just like it is more than a change of the donkey" {
  design = Design { ..duck_ditch, slabs: duck_ditch.slabs + [duck_ditch.slabs[1]] }
  var shelf = Shelf()
  shelf.make("a", design)
  built = Layout.of(design.site(), propped + [at(2, 10, 0)]) else panic("it fits")
  shelf.keep_stack("a", built)
  expect shelf.change(ford_on(shelf, "a"), Design { ..design, hoof_weight: 4 }, [0, 1, none])
    == :slabs_returned(:no_order)
}

type Length = Int where 1 <= it <= 5
type Weight = Int where 1 <= it <= 20
type Column = Int where 0 <= it <= 4
type Edit = bank(Length) | weight(Weight) | width(Length) | remove_last | more_footsteps

// The slabs are heaped on a plank, which may need them to stay on its bank.
test "a stack outlasts a change of the ground or the pile just if some order lays it" (
  first: Column,
  drops: [(Length, Weight, Column); 3],
  edited: Edit,
) {
  cuts = drops.map(((width, weight, _)) => Cut { width, height: 1, weight })
  before = Design { ..duck_ditch, slabs: [duck_ditch.slabs[0]] + cuts }
  var after = copy before
  match edited {
    :bank(length) => after.near.length = length + 1
    :weight(weight) => after.slabs[1].weight = weight
    :width(width) => after.slabs[1].width = width
    :remove_last => after.slabs.truncate(3)
    :more_footsteps => after.footsteps += 1
  }

  if after == before { return }
  columns: List<Int> = [Int(first)] + drops.map(((_, _, column)) => Int(column))
  for heap in heaps(Layout(before.site()), over_columns(columns))[1..] {
    if Stack.rebuild(before.site(), heap.laid) is none { continue }
    var shelf = Shelf()
    shelf.make("a", before)
    shelf.keep_stack("a", heap)
    _ = shelf.change(ford_on(shelf, "a"), after, List.filled_by(after.slabs.size, it => Int(it)))
    remaining = heap.laid.filter(it => it.slab < after.slabs.size)
    expect shelf.at(ford_on(shelf, "a")).stack().layout.laid
      == if has_an_order(after.site(), remaining) { remaining } else { [] }
  }
}

test "a late move, win or change does nothing to a ford that has been changed" {
  var shelf = tried()
  won = win_on(shelf, "a", plank_alone)
  _ = shelf.change(won.ford, with_block_of(2), [0, 1])
  changed = copy shelf
  shelf.keep_stack("a", won.crossing.layout)
  shelf.record_win(won)
  expect shelf.change(won.ford, with_block_of(3), [0, 1]) == :refused and shelf == changed
}

test "a change that leaves the name alone keeps another tab's renaming" {
  var shelf = tried()
  seen = ford_on(shelf, "a")
  _ = shelf.change(seen, Design { ..duck_ditch, name: "Goose Gap" }, [0, 1])
  expect shelf.change(seen, with_block_of(2), [0, 1]) == :slabs_returned(:no_order)
  expect ford_on(shelf, "a").name == "Goose Gap"
}

const parcel = Parcel { design: duck_ditch, plan: propped }

test "a received ford keeps its design and its plan, and its stars go by that plan" {
  var shelf = Shelf()
  expect shelf.receive("r", parcel) == "r" and summary(shelf, "r") == "0 laid, plan of 2, 0 stars"
  cross(edit shelf, "r", plank_alone)
  expect shelf.change(ford_on(shelf, "r"), with_block_of(2), [0, 1]) == :refused
  expect summary(shelf, "r") == "1 laid, plan of 2, 3 stars"
}

test "a link goes to a ford that matches in everything, in whatever order its plan was laid" {
  var shelf = tried()
  expect shelf.receive("r", Parcel { ..parcel, plan: propped.reversed() }) == "a"
  expect shelf == tried()
  different = each(
    Parcel { ..parcel, design: Design { ..duck_ditch, name: "Duck ditch" } },
    Parcel { ..parcel, design: Design { ..duck_ditch, hoof_weight: 2 } },
    Parcel { ..parcel, plan: [at(0, 3, 0), at(1, 3, 1)] },
  )
  expect shelf.receive("r", different) == "r"
}
