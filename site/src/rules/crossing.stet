// The test of a stack: the walker and then the donkey go over it, a footstep at a time.
import ./blame { Blame }
import ./block { Block }
import ./footsteps { Footstep, Obstacle, footstep, is_gentle, obstacle, steps_each }
import ./layout { Layout }
import ./loading { Foot, loaded }
import ./solver { judge }
import ./stack { Stack, bear }
import ./statics { Balance, is_balance }
import ./virtual_work { nothing_holds_a_collapse }

pub type Mishap = blocked(Obstacle) | fell(Blame)

// `held` has the pushes that bore each footstep so far.
pub type Crossing { pub readonly layout: Layout, pub readonly held: List<Balance> }
  claim every number, balance in @held { is_safe(@layout, footstep(@layout.site, number), balance) }
  // Nothing was in the way of any footstep.
  claim every number in 0..@held.size {
    is_passable(@layout.blocks(), footstep(@layout.site, number).column)
  }
  // The walker has made no steep step, even onto the first footstep or off the last.
  claim every column in 0..min(@held.size, @layout.site.width + 1) {
    is_gentle(@layout.blocks(), column)
  }

spec fn is_safe(layout: Layout, step: Footstep, balance: Balance) -> Bool {
  obstacle(layout.blocks(), step.column) is none
    and is_balance(loaded(layout, step.feet(layout.site)), balance)
}

spec fn is_passable(blocks: [Block], column: Int) -> Bool {
  is_gentle(blocks, column) and any block in blocks { block.left <= column < block.right }
}

pub fn Crossing.new(stack: Stack) -> Crossing {
  claim result.layout == stack.layout and result.held.is_empty()

  Crossing { layout: stack.layout, held: [] }
}

pub fn Crossing.next_step(self) -> Footstep { footstep(@layout.site, @held.size) }

pub fn Crossing.is_over(self) -> Bool { @held.size >= 2 * steps_each(@layout.site) }

// Takes the next footstep, unless something goes wrong.
pub fn Crossing.step(edit self) -> Mishap? {
  spec tried = old @next_step()
  claim @layout == old @layout
  claim @held.size == old @held.size + (if result is none { 1 } else { 0 })
  claim (result is none)
    == (obstacle(@layout.blocks(), tried.column) is none
      and judge(loaded(@layout, tried.feet(@layout.site))) is :stands(_))

  // The mishap that's reported is the one that this footstep met, on this stack.
  claim if result is some(:blocked(found)) { obstacle(@layout.blocks(), tried.column) == found }
  claim if result is some(:fell(blame)) { blame == Blame(@layout, tried.feet(@layout.site)) }

  // A footstep that has been taken on this stack before is never refused.
  claim every other: Crossing {
    if other.layout == @layout and other.held.size > old @held.size { result is none }
  }

  step = @next_step()
  if obstacle(@layout.blocks(), step.column) is some(found) { return :blocked(found) }
  balance = bear(@layout, step.feet(@layout.site)) catch fall {
    prove every other: Crossing { other.layout != @layout or other.held.size <= @held.size } by {
      if other.held.get(@held.size) is some(pushes)
          and loaded(fall.layout, fall.feet) returns structure {
        nothing_holds_a_collapse(structure, fall.collapse, pushes)
      }
    }

    return :fell(Blame(@layout, fall.feet))
  }

  @held.push(balance)
  none
}

// Takes all the footsteps that are left, unless something goes wrong.
pub fn Crossing.finish(edit self) -> Mishap? {
  claim @layout == old @layout and (result is none) == @is_over()

  // A stack that has been crossed once is always crossed again.
  claim every other: Crossing {
    if other.layout == @layout and other.is_over() { result is none }
  }

  while not @is_over() {
    if @step() is some(mishap) { return mishap }
  }

  none
}

// A crossing isn't over until each traveler has had stone underfoot, and been held up, in every
// column.
pub proof fn feet_stay_dry(crossing: Crossing, step: Footstep) {
  require crossing.is_over(), 0 <= step.column < crossing.layout.site.width

  spec earlier = if step.traveler == :walker { 0 } else { steps_each(crossing.layout.site) }
  claim is_safe(crossing.layout, step, crossing.held[earlier + step.column])
  claim any block in crossing.layout.blocks() { block.left <= step.column < block.right }
}

// Each marked footstep has borne the walker, the donkey's front hooves and its hind ones. The
// weights and distances are written out, so that this doesn't depend on how the code gets them.
pub proof fn every_foot_treads_every_footstep(crossing: Crossing, column: Size) {
  require crossing.is_over(), column < crossing.layout.site.width

  spec weight = crossing.layout.site.hoof_weight
  spec later = steps_each(crossing.layout.site) + column
  claim bore(crossing, column, [Foot { column, weight: 3 }])
  claim bore(crossing, later, [Foot { column, weight }, Foot { column: column - 2, weight }])
  claim bore(crossing, later + 2, [Foot { column: column + 2, weight }, Foot { column, weight }])
}

spec fn bore(crossing: Crossing, number: Int, feet: [Foot]) -> Bool {
  crossing.held.get(number) is some(balance) and is_balance(loaded(crossing.layout, feet), balance)
}
