// Plays a crossing out in time. Each footstep is judged as its stride begins, and what comes of it
// is shown when the foot lands.
import ../rules/blame { Blame }
import ../rules/crossing { Crossing, Mishap }
import ../rules/footsteps { Footstep, Traveler, footstep, steps_each }
import ../rules/ford { Ford }
import ../rules/site { Site }
import ../rules/stack { Stack }
import ../rules/win { Win }
import ./arrows { Arrow, arrows_at_rest, arrows_of }

// A walk is picked up this many footsteps before the one that went wrong.
const lead = 3

// The walker waits on the road just short of the first footstep, and the donkey this far behind
// her. Once she's over, she walks on far enough to leave it the same room.
const walkers_place = -1.0
const donkeys_room = 3.0

// Who met a mishap, and the footstep that the news names for it. Unlike a Footstep's, this column
// may be under the donkey's hind hooves.
pub data Trouble { traveler: Traveler, column: Int }

pub type Journey {
  pub readonly crossing: Crossing,
  // What the stride that's under way will end in.
  pub readonly mishap: Mishap? = none,
  // How many strides have been begun, and how many of those were left out, and never shown.
  begun: Int = 0,
  left_out: Int = 0,
  // The time that a whole walk would have taken to get here, in strides.
  clock: F64 = 0.0,
  arrows_before: List<Arrow>,
  arrows_after: List<Arrow>,
}
  // A journey that has met a mishap is never also won.
  claim @mishap is none or not @crossing.is_over()
  // The arrows glide toward the pushes that bore the latest footstep.
  claim if @crossing.held.last() is some(balance) {
    site = @crossing.layout.site
    feet = footstep(site, @crossing.held.size - 1).feet(site)
    identical(@arrows_after, arrows_of(@crossing.layout, feet, balance))
  }

pub fn Journey.new(stack: Stack) -> Journey {
  claim result.crossing.layout == stack.layout

  at_rest = arrows_at_rest(stack)
  Journey { crossing: Crossing(stack), arrows_before: at_rest, arrows_after: at_rest }
}

// Picks the walk up just before a footstep that went wrong. The footsteps that are left out are
// still judged, since the stack may have changed, and if one fails the walk leads up to that one.
pub fn Journey.leading_to(stack: Stack, trouble: Trouble) -> Journey {
  spec wanted = steps_behind(stack.layout.site.width, trouble)
  claim result.crossing.layout == stack.layout and result.mishap is none

  // It never starts late, and only starts early if no crossing of this stack could get that far.
  claim result.crossing.held.size <= wanted
  claim every other: Crossing {
    if other.layout == stack.layout
        and other.held.size >= wanted
        and trouble.column < stack.layout.site.width {
      result.crossing.held.size == wanted
    }
  }

  Trouble { traveler, column } = trouble
  (earlier, start) = (strides_before(stack.layout.site, traveler), column - lead)
  left_out = if start < 0 { earlier } else { earlier + start + 1 }
  var trip = Journey(stack)
  while trip.crossing.held.size < left_out and not trip.crossing.is_over() {
    trip.begin_stride()
    if trip.trouble() is some(sooner) { return Journey.leading_to(stack, sooner) }
  }

  // The clock is set to when a whole walk would have the traveler leave this place.
  place = if start < 0 { waiting_place(traveler) } else { F64(start) }
  trip.clock = F64(earlier) + place - walkers_place
  trip.left_out = trip.begun
  trip
}

// How many footsteps have been taken once a traveler stands three before this one, or is at their
// usual place. The numbers are written out, so that this doesn't depend on how the code gets them.
spec fn steps_behind(width: Int, trouble: Trouble) -> Int {
  (if trouble.traveler == :donkey { width + 2 } else { 0 }) + max(0, trouble.column - 2)
}

fn strides_before(site: Site, traveler: Traveler) -> Int {
  if traveler == :donkey { steps_each(site) } else { 0 }
}

// The strides that were left out count as made, even if the clock was set back to before them.
fn Journey.strides_made(self) -> F64 { max(@clock, F64(@left_out)) }

fn Journey.has_landed(self) -> Bool { @strides_made() >= F64(@begun) }

pub fn Journey.has_ended(self) -> Bool {
  @has_landed() and (@mishap is not none or @crossing.is_over())
}

pub fn Journey.blame(self) -> Blame? {
  if @has_ended() and @mishap is some(:fell(it)) { it } else { none }
}

pub fn Journey.won(self, ford: Ford) -> Win? {
  claim if result is some(it) {
    it.ford == ford and it.crossing == @crossing and @mishap is none
  }

  if @has_ended() { Win.of(ford, @crossing) } else { none }
}

// However far this goes at once, it skips no footstep.
pub fn Journey.advance(edit self, strides: F64) {
  claim @crossing.layout == old @crossing.layout

  @clock += strides
  while @has_landed() and not @has_ended() { @begin_stride() }
  @clock = min(@clock, F64(@begun))
}

fn Journey.begin_stride(edit self) {
  proved require @mishap is none and not @crossing.is_over()

  feet = @crossing.next_step().feet(@crossing.layout.site)
  @mishap = @crossing.step()

  // Nobody steps into open water, or off a ledge.
  if @mishap is some(:blocked(_)) { return }
  @begun += 1
  @arrows_before = @arrows_after
  if @mishap is none and @crossing.held.last() is some(balance) {
    @arrows_after = arrows_of(@crossing.layout, feet, balance)
  }
}

// A fall is at the footstep that's blamed for it, and any other mishap at the one that was tried.
pub fn Journey.trouble(self) -> Trouble? {
  spec tried = @crossing.next_step()
  claim (result is none) == (@mishap is none)
  claim if result is some(it) {
    it.traveler == tried.traveler
      and it.column == if @mishap is some(:fell(blame)) { blame.column } else { tried.column }
  }

  Footstep { traveler, column } = @crossing.next_step()
  match try @mishap {
    :fell(blame) => Trouble { traveler, column: blame.column }
    :blocked(_) => Trouble { traveler, column }
  }
}

// The column that a traveler has got to. It's a fraction in the middle of a stride.
pub fn Journey.position(self, traveler: Traveler) -> F64 {
  her_strides = F64(steps_each(@crossing.layout.site))
  match traveler {
    :walker => walkers_place + min(@strides_made(), her_strides + donkeys_room)
    // It walks up during her last strides, and so passes her waiting place just as she's over.
    :donkey => max(walkers_place + @clock - her_strides, waiting_place(:donkey))
  }
}

pub fn Journey.is_walker_over(self) -> Bool {
  @strides_made() >= F64(steps_each(@crossing.layout.site))
}

pub table waiting_place(traveler: Traveler) -> F64 {
  :walker => walkers_place
  :donkey => walkers_place - donkeys_room
}

// Between two footsteps, the arrows glide from one balance to the next.
pub fn Journey.arrows(self) -> List<Arrow> {
  progress = @strides_made() - F64(@begun - 1)
  List.filled_by(@arrows_after.size, index => {
    (from, to) = (@arrows_before[index], @arrows_after[index])
    Arrow {
      ..to,
      tip: from.tip + (to.tip - from.tip) * progress,
      force: from.force + (to.force - from.force) * progress,
    }
  })
}
