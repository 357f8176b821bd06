// Plays a fall out in time: the slabs that the rules have doomed tumble, and the rest stay put.
import ../rules/block { Block }
import ../rules/footsteps { surface }
import ../rules/layout { Layout }
import ../rules/loading { underfoot }
import ../rules/solver { moving_slabs }
import ../rules/stack { Fall }
import ./bodies { Body, Touch, rebound, touches }
import ./stone { Stone, stones_of, water_level }
import ./vector { Vector }

const gravity = 26.0
const tick_seconds = 0.005
const passes = 4

// The first slab is kept turning at least this fast until it has tipped this far. Left to itself,
// it might creep, or shrug off its load and settle back.
const tipping_spin = 1.0
const tipping_angle = 0.9

// A slab that's on the move is treated as a little shorter, so it can't jam against its neighbor.
const slack = 0.36

pub data Splash { x: F64, size: F64, age: F64 = 0.0 }

// A body that's first to go in a fall, and which way it turns. It slips past the bystanders, which
// are standing slabs that never bore it, so that they can't wedge it in place.
type Tipper { body: Int, turning: F64, bystanders: List<Int> }

// There's a body for each stone, then for each piece of ground, and last for a traveler who falls.
pub type Wreck {
  stones: List<Stone>,
  bodies: List<Body>,
  has_traveler: Bool,
  tippers: List<Tipper>,
  pub readonly splashes: List<Splash> = [],
  pub readonly seconds: F64 = 0.0,
}

pub fn Wreck.new(fall: Fall) -> Wreck {
  stones = stones_of(fall.layout)
  survivors = fall.survivors().layout
  var all = fall.layout.blocks().map(fixed_body)
  for index, it in stones {
    if survivors.placement_of(it.slab) is not none { continue }
    all[index].mobility = 1.0 / F64(it.weight)
    all[index].size.x -= slack
  }

  lost_foot = fall.feet.first_where(foot => {
    underfoot(fall.layout.blocks(), foot.column) is some(index) and all[index].mobility > 0.0
  })

  if lost_foot is some(foot) { all.push(traveler_body(fall, foot.column)) }
  var tippers: List<Tipper> = [Tipper(fall, fall.layout, all)]

  // Another part may fall by itself, or under the donkey's other hooves. One that only follows an
  // earlier fall is left to gravity.
  for next in fall.parts()[1..] {
    if next.sinking_foot() is not none or is_apart(next, fall.layout) {
      tippers.push(Tipper(next, fall.layout, all))
    }
  }

  Wreck { stones, bodies: all, has_traveler: lost_foot is not none, tippers }
}

// Whether none of the slabs that move in a fall touched one that has already gone from the whole.
fn is_apart(fall: Fall, whole: Layout) -> Bool {
  gone = whole.laid.filter(it => not fall.layout.laid.has(it)).map(it => whole.site.block_of(it))
  blocks = fall.layout.blocks()
  moving_slabs(fall.collapse).all(slab => {
    gone.all(other => not other.rests_on(blocks[slab]) and not blocks[slab].rests_on(other))
  })
}

// The bodies are those of `whole`, and the fall may be of just a part of that.
fn Tipper.new(fall: Fall, whole: Layout, all: [Body]) -> Tipper {
  first = fall.layout.laid.find(fall.first_slab()) else panic("it's one of the layout's")
  body = whole.laid.find(fall.first_slab()) else panic("a fall adds no slab")
  blocks = whole.blocks()
  bystanders = List.filled_by(whole.laid.size, index => index).filter(index => {
    all[index].mobility == 0.0 and not blocks[index].shares_a_column(blocks[body])
  })

  Tipper { body, turning: F64(fall.collapse.motions[first].tilt.sign()), bystanders }
}

pub fn Wreck.stones_now(self) -> List<Stone> {
  List.filled_by(@stones.size, index => {
    Stone { ..@stones[index], center: @bodies[index].center, angle: @bodies[index].angle }
  })
}

// The point between the feet of the traveler who's falling, if there is one.
pub fn Wreck.traveler(self) -> Vector? {
  if not @has_traveler { return none }
  body = try @bodies.last()
  body.center - Vector(0.0, body.size.y / 2.0)
}

pub fn Wreck.advance(edit self, seconds: F64) {
  ticks = (seconds / tick_seconds).ceil()
  for _ in 0..ticks.to_int_clamped() { @tick(seconds / ticks) }
}

fn Wreck.tick(edit self, seconds: F64) {
  @seconds += seconds
  for edit splash in @splashes { splash.age += seconds }
  @weigh_down(seconds)
  @keep_tipping()
  @collide()
  for edit body in @bodies {
    was_dry = body.center.y > water_level
    body.center += body.velocity * seconds
    body.angle += body.spin * seconds
    if was_dry and body.center.y <= water_level {
      @splashes.push(Splash { x: body.center.x, size: (body.size.x * body.size.y).sqrt() })
    }
  }
}

fn Wreck.weigh_down(edit self, seconds: F64) {
  for edit body in @bodies {
    if body.mobility > 0.0 { body.velocity.y -= gravity * seconds }
    if body.center.y > water_level { continue }
    body.velocity *= 1.0 - 5.0 * seconds
    body.spin *= 1.0 - 3.0 * seconds
  }

  // Stones sink, but a traveler bobs up again.
  if @traveler() is some(feet) and feet.y < water_level {
    @bodies[@bodies.size - 1].velocity.y += 0.75 * gravity * (water_level - feet.y) * seconds
  }
}

fn Wreck.keep_tipping(edit self) {
  for tipper in @tippers {
    edit body = @bodies[tipper.body]
    if body.angle.abs() < tipping_angle {
      body.spin = tipper.turning * max(tipping_spin, tipper.turning * body.spin)
    }
  }
}

fn Wreck.collide(edit self) {
  var found = List<(Int, Int, Touch)>()
  for second, other in @bodies {
    for first, one in @bodies[..second] {
      if one.mobility + other.mobility == 0.0 or @slips_past(first, second) { continue }
      for touch in touches(one, other) { found.push((first, second, touch)) }
    }
  }

  for _ in 0..passes {
    for (first, second, touch) in found {
      impulse = rebound(@bodies[first], @bodies[second], touch)
      @bodies[first].shove(touch.point, -impulse)
      @bodies[second].shove(touch.point, impulse)
    }
  }
}

fn Wreck.slips_past(self, one: Int, other: Int) -> Bool {
  @tippers.any(it => {
    (one == it.body and it.bystanders.has(other)) or (other == it.body and it.bystanders.has(one))
  })
}

fn fixed_body(block: Block) -> Body {
  size = Vector(F64(block.width()), F64(block.height()))
  Body { center: Vector(F64(block.left), F64(block.bottom)) + size / 2.0, size }
}

// A traveler collides as a light box around the feet, and pitches toward the foot that has lost
// its hold.
fn traveler_body(fall: Fall, lost_column: Int) -> Body {
  columns = fall.feet.map(foot => foot.column).sorted()
  (left, right) = (columns[0], columns[columns.size - 1] + 1)
  var bottom = 0
  for column in left..right {
    bottom = max(bottom, surface(fall.layout.blocks(), column) else bottom)
  }

  box = fixed_body(Block { left, right, bottom, top: bottom + 1 })
  velocity = Vector(3.5 * (F64(lost_column) + 0.5 - box.center.x), 0.0)
  Body { ..box, size: box.size - Vector(slack, 0.0), velocity, mobility: 0.5 }
}
