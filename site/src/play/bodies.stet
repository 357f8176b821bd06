// Rigid rectangles that bump into each other. This is only for show, since the rules have already
// decided what falls.
import ./vector { Vector }

const friction = 0.2

// An overlap is worked out at this many times its depth each second, up to a limit.
const stiffness = 30.0
const fastest_parting = 3.0

// `mobility` is one over the mass, so it's zero for a body that never moves.
pub data Body {
  center: Vector,
  size: Vector,
  angle: F64 = 0.0,
  velocity: Vector = Vector {},
  spin: F64 = 0.0,
  mobility: F64 = 0.0,
}

// The normal points from the first body to the second.
pub data Touch { point: Vector, normal: Vector, depth: F64 }

// How far the body extends from its center in a direction.
pub fn Body.reach(self, direction: Vector) -> F64 {
  own = direction.turned(-@angle)
  (own.x.abs() * @size.x + own.y.abs() * @size.y) / 2.0
}

pub fn Body.shove(edit self, point: Vector, impulse: Vector) {
  @velocity += impulse * @mobility
  @spin += (point - @center).across().dot(impulse) * @spin_mobility()
}

pub fn touches(one: Body, other: Body) -> List<Touch> {
  (normal, depth) = nearest_face(one, other)
  (other_normal, other_depth) = nearest_face(other, one)
  if min(depth, other_depth) <= 0.0 { return [] }
  if depth <= other_depth { return touches_on_face(one, normal, other) }
  touches_on_face(other, other_normal, one).map(touch => Touch { ..touch, normal: -touch.normal })
}

// The impulse on the second body that stops the two from closing in on each other.
pub fn rebound(one: Body, other: Body, touch: Touch) -> Vector {
  Touch { point, normal, depth } = touch
  relative = other.velocity_at(point) - one.velocity_at(point)
  parting = min(stiffness * depth, fastest_parting) - relative.dot(normal)
  push = max(0.0, parting / (one.give(point, normal) + other.give(point, normal)))
  tangent = normal.across()
  grip = -relative.dot(tangent) / (one.give(point, tangent) + other.give(point, tangent))
  normal * push + tangent * grip.clamp(-friction * push, friction * push)
}

// The direction of the face that the other body is least far past, and how far past it is.
fn nearest_face(owner: Body, other: Body) -> (Vector, F64) {
  along = Vector(1.0, 0.0).turned(owner.angle)
  [first, second] = [along, along.across()].map(axis => {
    apart = axis.dot(other.center - owner.center)
    (if apart < 0.0 { -axis } else { axis }, owner.reach(axis) + other.reach(axis) - apart.abs())
  }) else panic("there are two axes")

  if first.1 < second.1 { first } else { second }
}

// Trims the other body's nearest edge to the width of the face, and keeps the ends that are in it.
fn touches_on_face(owner: Body, normal: Vector, other: Body) -> List<Touch> {
  corners = other.corners().map(it => it - owner.center).sorted_by(it => it.dot(normal))
  (edge, tangent) = (corners[1] - corners[0], normal.across())
  half = owner.reach(tangent)
  ends = corners[..2].map(corner => {
    beyond = corner.dot(tangent) - corner.dot(tangent).clamp(-half, half)
    end = if beyond == 0.0 {
      corner
    } else {
      corner - edge * (beyond / edge.dot(tangent)).clamp(-1.0, 1.0)
    }

    Touch { point: owner.center + end, normal, depth: owner.reach(normal) - end.dot(normal) }
  })

  ends.filter(touch => touch.depth > 0.0)
}

fn Body.corners(self) -> List<Vector> {
  [(-0.5, -0.5), (0.5, -0.5), (0.5, 0.5), (-0.5, 0.5)].map(
    ((x, y)) => @center + Vector(x * @size.x, y * @size.y).turned(@angle)
  )
}

fn Body.velocity_at(self, point: Vector) -> Vector {
  @velocity + (point - @center).across() * @spin
}

fn Body.spin_mobility(self) -> F64 { 12.0 * @mobility / @size.dot(@size) }

// How much speed a point gains in a direction, for each unit of impulse there.
fn Body.give(self, point: Vector, direction: Vector) -> F64 {
  @mobility + (point - @center).across().dot(direction).powi(2) * @spin_mobility()
}
