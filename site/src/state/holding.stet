// The slab in the player's hand, and what would happen if they let go.
import ../play/hand { Hand, Way }
import ../play/vector { Vector }
import ../play/words
import ../rules/stack { Stack }
import ./hinting
import ./news
import ./sound
import ./trial
import ./works

pub var held: Hand? = none

pub live slab = @held?.slab
pub live landing = if @held is some(it) { it.landing(works.built.layout) } else { none }

// The layout that letting go would make, and the part of that which would stay up.
pub live proposal = if @slab is some(index) {
  works.built.layout.moving(index, @landing)
} else {
  works.built.layout
}

pub live standing = Stack(@proposal) catch fall { fall.survivors() }

pub fn pick_up(index: Int) {
  @held = Hand(works.built.layout, index)
  trial.call_back()
  news.clear()
}

pub fn move_to(center: Vector?) {
  if edit @held is some(it) { it.center = center }
}

pub fn nudge(way: Way) {
  if edit @held is some(it) { it.nudge(works.built.layout, way) }
}

pub fn turn() {
  if edit @held is some(it) { it.is_turned = not it.is_turned }
}

// Leaves the slab where it was before it was picked up.
pub fn cancel() { @held = none }

pub fn put_back() {
  move_to(none)
  let_go()
}

// A slab that has no room where it's held stays in the hand.
pub fn let_go() {
  Hand { slab: index, center, .. } = @held else return
  if center is not none and @landing is none { return }
  (place, weight) = (@landing, works.ford.site.pile[index].weight)
  @held = none
  is_changed = works.move_slab(index, place) catch fall {
    trial.topple(fall)
    news.tell(words.describe_slip(fall), tone: :bad)
    return
  }

  if is_changed { hinting.put_away() }
  sound.thud(weight)
}
