// The marked footsteps, and how a pair of legs gets from one to the next.
import math { pi }
import ../rules/block { Block }
import ../rules/footsteps { obstacle, surface }
import ../rules/layout { Layout }
import ./journey { Journey }
import ./stone { water_level }
import ./vector { Vector }

pub type Footing = untried | wet | steep | bore_walker | bore_both | gave_way

pub data Mark { place: Vector, footing: Footing }

// `ground` is the point that the body is carried over.
pub data Legs { ground: Vector, feet: [Vector; 2] }

pub fn marks(layout: Layout, journey: Journey?) -> List<Mark> {
  blocks = layout.blocks()
  List.filled_by(layout.site.width, column => Mark {
    place: foothold(blocks, column),
    footing: trouble(blocks, column) else journey.map(trip => tried(trip, column)) else :untried,
  })
}

// Both ends of a steep step are marked.
fn trouble(blocks: [Block], column: Int) -> Footing? {
  if obstacle(blocks, column) == :open_water { return :wet }
  if [column, column + 1].any(end => obstacle(blocks, end) == :too_steep) { :steep } else { none }
}

fn tried(journey: Journey, column: Int) -> Footing {
  if journey.blame()?.column == column { return :gave_way }
  if journey.position(:donkey) >= F64(column) { return :bore_both }
  if journey.position(:walker) >= F64(column) { :bore_walker } else { :untried }
}

// One foot swings forward in the first half of a stride, and the other catches up in the second.
pub fn legs_at(blocks: [Block], position: F64) -> Legs {
  column = position.floor().to_int_clamped()
  progress = position - F64(column)
  (from, to) = (foothold(blocks, column), foothold(blocks, column + 1))
  (first, second) = (swing(from, to, 2.0 * progress), swing(from, to, 2.0 * progress - 1.0))
  Legs {
    ground: from + (to - from) * progress,
    feet: if column % 2 == 0 { [first, second] } else { [second, first] },
  }
}

fn swing(from: Vector, to: Vector, progress: F64) -> Vector {
  part = progress.clamp(0.0, 1.0)
  from + (to - from) * part + Vector(0.0, 0.22 * (pi * part).sin())
}

fn foothold(blocks: [Block], column: Int) -> Vector {
  Vector(F64(column) + 0.5, surface(blocks, column).map(height => F64(height)) else water_level)
}
