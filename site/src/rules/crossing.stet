// The test of a stack: the walker and then the donkey go over it, a footstep at a time.
import ./footsteps { Footstep, Obstacle, footstep, obstacle, steps_each }
import ./layout { Layout }
import ./loading { loaded }
import ./solver { judge }
import ./stack { Fall, Stack, bear }
import ./statics { Balance, is_balance }

pub type Mishap = blocked(Obstacle) | fell(Fall)

// `held` has the pushes that bore each footstep so far.
pub type Crossing { pub readonly layout: Layout, pub readonly held: List<Balance> }
  claim every number, balance in @held { is_safe(@layout, footstep(@layout.site, number), balance) }

spec fn is_safe(layout: Layout, step: Footstep, balance: Balance) -> Bool {
  obstacle(layout.blocks(), step.column) is none
    and is_balance(loaded(layout, step.feet(layout.site)), balance)
}

pub fn Crossing.new(stack: Stack) -> Crossing { Crossing { layout: stack.layout, held: [] } }

pub fn Crossing.next_step(self) -> Footstep { footstep(@layout.site, @held.size) }

pub fn Crossing.is_over(self) -> Bool { @held.size >= 2 * steps_each(@layout.site) }

// Takes the next footstep, unless something goes wrong.
pub fn Crossing.step(edit self) -> Mishap? {
  spec tried = old @next_step()
  claim @layout == old @layout
  claim @held.size == old @held.size + (if result is none { 1 } else { 0 })
  claim (result is none)
    == (obstacle(@layout.blocks(), tried.column) is none
      and judge(loaded(@layout, tried.feet(@layout.site))) is :stands(_))

  step = @next_step()
  if obstacle(@layout.blocks(), step.column) is some(found) { return :blocked(found) }
  balance = bear(@layout, step.feet(@layout.site)) catch fall { return :fell(fall) }
  @held.push(balance)
  none
}

// A crossing isn't over until each traveler has had stone underfoot, and been held up, in every
// column.
pub proof fn feet_stay_dry(crossing: Crossing, step: Footstep) {
  require crossing.is_over(), 0 <= step.column < crossing.layout.site.width

  spec earlier = if step.traveler == :walker { 0 } else { steps_each(crossing.layout.site) }
  claim is_safe(crossing.layout, step, crossing.held[earlier + step.column])
  claim any block in crossing.layout.blocks() { block.covers(step.column) }
}
