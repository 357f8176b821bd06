import ../rules/heaps { from_above }
import ../rules/samples { at }
import ../rules/village

test "lifting a plank from under its load changes nothing, and what was undone can be redone" {
  var lever = Building(village.fords[0].opening_stack())
  expect lever.move_slab(2, at(2, 10, 0)) and lever.undo()
  expect lever.move_slab(0, none) fails _
  expect lever.built.layout.laid == [at(0, 4, 0), at(1, 4, 1)] and not lever.history.can_undo()
  expect lever.redo() and lever.built.layout.laid.size == 3
}

type SlabIndex = Int where 0 <= it < 5
type Column = Int where 0 <= it < 10
type Move = drop(SlabIndex, Column) | lift(SlabIndex) | back | forward

fn in_order(laid: [Placement]) -> List<Placement> { laid.sorted_by(it => it.slab) }

test "moves, undo and redo agree with a plain list of the stacks that stood" (moves: List<Move>) {
  brook = village.fords[0]
  var real = Building(brook.opening_stack())
  var versions: List<List<Placement>> = [in_order(brook.plan[..2])], now = 0
  for move in moves {
    var wanted = versions[now]
    match move {
      :drop(slab, left) => {
        place = real.built.layout.without(slab).landing(from_above(slab, left)) else continue
        _ = real.move_slab(slab, place) catch _ { false }
        wanted = in_order(wanted.filter(it => it.slab != slab) + [place])
      }
      :lift(slab) => {
        _ = real.move_slab(slab, none) catch _ { false }
        wanted.retain(it => it.slab != slab)
      }
      :back => {
        expect real.undo() == (now > 0)
        now = max(now - 1, 0)
      }
      :forward => {
        expect real.redo() == (now + 1 < versions.size)
        now = min(now + 1, versions.size - 1)
      }
    }

    stands = Stack.rebuild(brook.site, wanted) is not none
    if move is :drop(_, _) | :lift(_) and stands and wanted != versions[now] {
      now += 1
      versions = versions[..now] + [wanted]
    }

    expect in_order(real.built.layout.laid) == versions[now]
  }
}
