import ../rules/heaps { FordIndex, from_above, heaps }
import ../rules/village

// Every place that the slab can be brought to by nudging and turning it.
fn reached_by_keys(layout: Layout, slab: Int) -> Set<Placement> {
  var places = Set<Placement>(), tried = Set<Text>(), waiting: List<Hand> = [Hand(layout, slab)]
  while waiting.pop() is some(held) {
    center = held.center else panic("a key never takes it out of the picture")
    pose = "{center.x} {center.y} {held.is_turned}"
    if tried.has(pose) { continue }
    tried.add(pose)
    if held.landing(layout) is some(place) { places.add(place) }
    waiting.push(Hand { ..held, is_turned: not held.is_turned })
    for way in Way.all {
      var moved = held
      moved.nudge(layout, way)
      waiting.push(moved)
    }
  }

  places
}

type Column = Int where 0 <= it < 12

test "the keys reach just the places where a slab fits and can sink no further" (
  index: FordIndex,
  drops: [(Column, Bool); 12],
  choice: u8,
) {
  set_time_limit(120s)
  site = village.fords[index].site
  held = List.filled_by(site.pile.size, it => from_above(it, drops[it].0, is_turned: drops[it].1))
  heap = heaps(Layout(site), held)[held.size]
  slab = Int(choice) % site.pile.size
  (reached, rest) = (reached_by_keys(heap, slab), heap.without(slab))
  for left in 0..site.width {
    for bottom in 0..8 {
      for is_turned in [false, true] {
        place = Placement { slab, left, bottom, is_turned }
        can_sink = rest.has_room_for(Placement { ..place, bottom: bottom - 1 })
        expect reached.has(place) == (rest.has_room_for(place) and not can_sink)
      }
    }
  }
}
