// The shape and motion of something solid. A body is a row of discs along its own x axis.
import ./firebox { Point, mix, point }

// `jolt` is how hard the body has just been knocked, from 0.0 to 1.0.
pub data Pose {
  at: Point,
  angle: F64 = 0.0,
  velocity: Point = point(0.0, 0.0),
  spin: F64 = 0.0,
  jolt: F64 = 0.0,
}

pub fn Pose.axis(self) -> Point { point(@angle.cos(), @angle.sin()) }

pub fn Pose.to_world(self, local: Point) -> Point { @at + local.rotate(@axis()) }

pub fn Pose.to_local(self, world: Point) -> Point { unrotate(world - @at, @axis()) }

pub fn unrotate(offset: Point, axis: Point) -> Point { offset.rotate(point(axis.x, -axis.y)) }

// The velocity of the point that's `arm` from the center.
pub fn Pose.velocity_at(self, arm: Point) -> Point {
  point(@velocity.x - arm.y * @spin, @velocity.y + arm.x * @spin)
}

pub data Disc { center: Point, radius: F64 }

pub fn Disc.gap_to(self, other: Disc) -> F64 {
  (@center - other.center).length() - @radius - other.radius
}

// One of the equal parts of a body's length. `offset` is how far its middle is from the axis.
pub data Knot { offset: F64, radius: F64 }

// `roughness` is 1.0 for wood. Smooth iron has less, so it slides where wood would jam.
pub data Body {
  id: Int,
  pose: Pose,
  length: F64,
  knots: List<Knot> where it.size > 0,
  roughness: F64 = 1.0,
}

pub fn Body.ball(id: Int, pose: Pose, radius: F64) -> Body {
  Body { id, pose, length: radius * 2.0, knots: [Knot { offset: 0.0, radius }] }
}

// The disc that's nearest to a place along the axis, in the body's own coordinates. The discs stop
// short of the ends, so that they don't stick out past them.
pub fn Body.disc_near(self, along: F64) -> Disc {
  (half, last) = (@length / 2.0, @knots.size - 1)
  x = along.clamp(min(@knots[0].radius - half, 0.0), max(half - @knots[last].radius, 0.0))
  place = (x + half) / @length * F64(@knots.size) - 0.5
  k = place.to_int_clamped(0, last)
  (before, after, share) = (@knots[k], @knots[min(k + 1, last)], (place - F64(k)).clamp(0.0, 1.0))
  Disc {
    center: point(x, mix(before.offset, after.offset, share)),
    radius: min(mix(before.radius, after.radius, share), half * 1.25),
  }
}

// A disc for each knot, in the firebox's coordinates.
pub fn Body.discs(self) -> List<Disc> {
  (axis, spacing) = (@pose.axis(), @length / F64(max(@knots.size - 1, 1)))
  List.filled_by(@knots.size, k => {
    disc = @disc_near(F64(k) * spacing - @length / 2.0)
    Disc { center: @pose.at + disc.center.rotate(axis), radius: disc.radius }
  })
}

// The top left and bottom right corners of the box around it, measured from its center.
pub fn Body.corners(self) -> (Point, Point) {
  var low = point(0.0, 0.0), high = point(0.0, 0.0)
  for disc in @discs() {
    low = low.min(disc.center - @pose.at - disc.radius)
    high = high.max(disc.center - @pose.at + disc.radius)
  }

  (low, high)
}

// The disc that's nearest to a point, in the firebox's coordinates. `axis` is the pose's.
pub fn Body.disc_facing(self, at: Point, axis: Point) -> Disc {
  disc = @disc_near((at - @pose.at).dot(axis))
  Disc { center: @pose.at + disc.center.rotate(axis), radius: disc.radius }
}

// The distance from the body's surface to a disc's, which is negative if they overlap.
pub fn Body.gap_to(self, disc: Disc) -> F64 { @disc_facing(disc.center, @pose.axis()).gap_to(disc) }

pub fn Body.area(self) -> F64 {
  @knots.sum(knot => knot.radius) * 2.0 * @length / F64(@knots.size)
}
