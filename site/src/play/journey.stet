// Plays a crossing out in time. Each footstep is judged as its stride begins, and what comes of it
// is shown when the foot lands.
import ../rules/blame { Blame }
import ../rules/crossing { Crossing, Mishap }
import ../rules/footsteps { Footstep, Traveler, footstep, steps_each }
import ../rules/ford { Ford }
import ../rules/stack { Stack }
import ../rules/win { Win }
import ./arrows { Arrow, arrows_at_rest, arrows_of }

// A walk is picked up this many footsteps before the one that went wrong.
const lead = 3

// Who met a mishap, and the footstep that the news names for it. Unlike a Footstep's, this column
// may be under the donkey's hind hooves.
pub data Trouble { traveler: Traveler, column: Int }

pub type Journey {
  pub readonly crossing: Crossing,
  // What the stride that's under way will end in.
  pub readonly mishap: Mishap? = none,
  // How many strides have been begun, and how much of the last has been made.
  strides: Int = 0,
  progress: F64 = 1.0,
  // How many strides the donkey has to catch up, if the walker was over before it set out.
  donkey_lag: F64 = 0.0,
  arrows_before: List<Arrow>,
  arrows_after: List<Arrow>,
}
  // A journey that has met a mishap is never also won.
  claim @mishap is none or not @crossing.is_over()
  // The arrows glide toward the pushes that bore the latest footstep.
  claim if @crossing.held.last() is some(balance) {
    site = @crossing.layout.site
    feet = footstep(site, @crossing.held.size - 1).feet(site)
    identical(@arrows_after, arrows_of(@crossing.layout, feet, balance))
  }

pub fn Journey.new(stack: Stack) -> Journey {
  claim result.crossing.layout == stack.layout

  at_rest = arrows_at_rest(stack)
  Journey { crossing: Crossing(stack), arrows_before: at_rest, arrows_after: at_rest }
}

// Picks the walk up just before a footstep that went wrong. The footsteps that are left out are
// still judged, since the stack may have changed, and if one fails the walk leads up to that one.
pub fn Journey.leading_to(stack: Stack, trouble: Trouble) -> Journey {
  spec wanted = steps_behind(stack.layout.site.width, trouble)
  claim result.crossing.layout == stack.layout and result.mishap is none

  // It never starts late, and only starts early if no crossing of this stack could get that far.
  claim result.crossing.held.size <= wanted
  claim every other: Crossing {
    if other.layout == stack.layout
        and other.held.size >= wanted
        and trouble.column < stack.layout.site.width {
      result.crossing.held.size == wanted
    }
  }

  site = stack.layout.site
  start = trouble.column - lead
  earlier = if trouble.traveler == :donkey { steps_each(site) } else { 0 }
  left_out = if start < 0 { earlier } else { earlier + start + 1 }
  var trip = Journey(stack)
  while trip.crossing.held.size < left_out and not trip.crossing.is_over() {
    trip.begin_stride()
    if trip.trouble() is some(sooner) { return Journey.leading_to(stack, sooner) }
    trip.progress = 1.0
  }

  if trouble.traveler == :donkey and start < 0 {
    trip.donkey_lag = trip.position(:donkey) - waiting_place(:donkey)
  }

  trip
}

// How many footsteps have been taken once a traveler stands three before this one, or is at their
// usual place. The numbers are written out, so that this doesn't depend on how the code gets them.
spec fn steps_behind(width: Int, trouble: Trouble) -> Int {
  (if trouble.traveler == :donkey { width + 2 } else { 0 }) + max(0, trouble.column - 2)
}

pub fn Journey.has_ended(self) -> Bool {
  @progress >= 1.0 and (@mishap is not none or @crossing.is_over())
}

pub fn Journey.blame(self) -> Blame? {
  if @has_ended() and @mishap is some(:fell(it)) { it } else { none }
}

pub fn Journey.won(self, ford: Ford) -> Win? {
  claim if result is some(it) {
    it.ford == ford and it.crossing == @crossing and @mishap is none
  }

  if @has_ended() { Win.of(ford, @crossing) } else { none }
}

// However far this goes at once, it skips no footstep.
pub fn Journey.advance(edit self, strides: F64) {
  claim @crossing.layout == old @crossing.layout

  caught_up = min(strides, @donkey_lag)
  @donkey_lag -= caught_up
  @progress += strides - caught_up
  while @progress >= 1.0 and not @has_ended() { @begin_stride() }
  @progress = min(@progress, 1.0)
}

fn Journey.begin_stride(edit self) {
  proved require @mishap is none and not @crossing.is_over()

  feet = @crossing.next_step().feet(@crossing.layout.site)
  @mishap = @crossing.step()

  // Nobody steps into open water, or off a ledge.
  if @mishap is some(:blocked(_)) { return }
  @strides += 1
  @progress -= 1.0
  @arrows_before = @arrows_after
  if @mishap is none and @crossing.held.last() is some(balance) {
    @arrows_after = arrows_of(@crossing.layout, feet, balance)
  }
}

// A fall is at the footstep that's blamed for it, and any other mishap at the one that was tried.
pub fn Journey.trouble(self) -> Trouble? {
  spec tried = @crossing.next_step()
  claim (result is none) == (@mishap is none)
  claim if result is some(it) {
    it.traveler == tried.traveler
      and it.column == if @mishap is some(:fell(blame)) { blame.column } else { tried.column }
  }

  Footstep { traveler, column } = @crossing.next_step()
  match try @mishap {
    :fell(blame) => Trouble { traveler, column: blame.column }
    :blocked(_) => Trouble { traveler, column }
  }
}

// The column that a traveler has got to. It's a fraction in the middle of a stride.
pub fn Journey.position(self, traveler: Traveler) -> F64 {
  site = @crossing.layout.site
  walked = F64(@strides) + @progress - 2.0
  match traveler {
    :walker => min(walked, F64(site.width + 4))
    :donkey => max(walked - F64(steps_each(site)) - @donkey_lag, waiting_place(:donkey))
  }
}

pub fn Journey.is_walker_over(self) -> Bool {
  @position(:walker) >= F64(steps_each(@crossing.layout.site) - 1)
}

pub table waiting_place(traveler: Traveler) -> F64 {
  :walker => -1.0
  :donkey => -4.0
}

// Between two footsteps, the arrows glide from one balance to the next.
pub fn Journey.arrows(self) -> List<Arrow> {
  List.filled_by(@arrows_after.size, index => {
    (from, to) = (@arrows_before[index], @arrows_after[index])
    Arrow {
      ..to,
      tip: from.tip + (to.tip - from.tip) * @progress,
      force: from.force + (to.force - from.force) * @progress,
    }
  })
}
