// Finds where bodies touch each other, the grate, the walls, the floor and the top.
import ./body { Body, Disc }
import ./firebox { Point, point }

// The grate's bars are seen end on. It turns up at each side, to keep the logs in.
pub const grate_y = 45.0
pub const bar_spacing = 4.2
pub const bars: List<Disc> = make_bars()

fn make_bars() -> List<Disc> {
  var places = List.filled_by(11, k => point(firebox.middle + F64(k - 5) * bar_spacing, grate_y))
  for side in [-1.0, 1.0] {
    places.push(point(firebox.middle + side * 23.6, grate_y - 2.2))
    places.push(point(firebox.middle + side * 24.8, grate_y - 5.4))
  }

  places.map(center => Disc { center, radius: 0.7 })
}

// `first` and `second` are places in the list of bodies, and there's no second if the first touches
// the fireplace. `normal` points toward the first. `key` is the same from one step to the next.
pub data Contact { key: Int, first: Int, second: Int?, at: Point, normal: Point, gap: F64 }

// What's needed of a body for each test against it. `margin` is how far it might move in a step.
data Outline { discs: List<Disc>, axis: Point, low: Point, high: Point, margin: F64 }

fn Outline.of(body: Body, seconds: F64) -> Outline {
  discs = body.discs()
  margin = 0.1 + (body.pose.velocity.length() + body.pose.spin.abs() * body.length / 2.0) * seconds
  var low = discs[0].center, high = discs[0].center
  for disc in discs {
    low = low.min(disc.center - (disc.radius + margin))
    high = high.max(disc.center + (disc.radius + margin))
  }

  Outline { discs, axis: body.pose.axis(), low, high, margin }
}

fn Outline.reaches(self, low: Point, high: Point) -> Bool {
  low.x <= @high.x and low.y <= @high.y and @low.x <= high.x and @low.y <= high.y
}

// Two sticks that have been forced across each other can't be pushed apart, and trying would shake
// the whole stack. So one is left to pass behind the other.
fn Outline.crosses(self, other: Body, axis: Point) -> Bool {
  var last_side = 0.0
  for disc in @discs {
    offset = disc.center - other.disc_facing(disc.center, axis).center
    side = if offset.dot(axis).abs() < 0.01 { axis.cross(offset) } else { 0.0 }
    if side * last_side < 0.0 { return true }
    last_side = side
  }

  false
}

// Every place that touches now, or might within `seconds`. `ground` is the floor's y in each
// column.
pub fn find(bodies: [Body], ground: [F64], seconds: F64) -> List<Contact> {
  outlines = bodies.map(body => Outline.of(body, seconds))
  var found = List<Contact>()
  for first, outline in outlines {
    add_walls(edit found, first, bodies[first].id, outline, ground)
    add_bars(edit found, first, bodies[first], outline)
    for second, other in outlines {
      if second == first or not outline.reaches(other.low, other.high) { continue }
      if outline.crosses(bodies[second], other.axis) or other.crosses(bodies[first], outline.axis) {
        continue
      }

      for k, disc in outline.discs {
        if not other.reaches(disc.center - disc.radius, disc.center + disc.radius) { continue }
        facing = bodies[second].disc_facing(disc.center, other.axis)
        if disc.gap_to(facing) > outline.margin + other.margin { continue }
        found.push(
          between(key_of(bodies[first].id, k, bodies[second].id), first, second, disc, facing)
        )
      }
    }
  }

  found
}

// Whether a body is above the grate, and touches neither that nor any of the others. Two thin
// sticks can cross between their discs.
pub fn is_clear(body: Body, others: [Body]) -> Bool {
  outline = Outline.of(body, 0.0)
  discs = outline.discs
  discs.all(disc => disc.center.y < grate_y)
    and bars.all(bar => body.gap_to(bar) > 0.0)
    and others.all(
      other => discs.all(disc => other.gap_to(disc) > 0.0)
        and other.discs().all(disc => body.gap_to(disc) > 0.0)
        and not outline.crosses(other, other.pose.axis())
    )
}

fn add_walls(edit found: List<Contact>, first: Int, id: Int, outline: Outline, ground: [F64]) {
  for k, disc in outline.discs {
    (x, y) = (disc.center.x, disc.center.y)
    walls = [
      (point(0.0, -1.0), ground[x.to_int_clamped(0, ground.size - 1)] - y),
      (point(1.0, 0.0), x - firebox.left),
      (point(-1.0, 0.0), firebox.right - x),
      (point(0.0, 1.0), y - firebox.top),
    ]
    for wall, (normal, distance) in walls {
      gap = distance - disc.radius
      if gap > outline.margin { continue }
      at = disc.center - normal * disc.radius
      found.push(Contact { key: key_of(id, k, -1 - wall), first, second: none, at, normal, gap })
    }
  }
}

fn add_bars(edit found: List<Contact>, first: Int, body: Body, outline: Outline) {
  for k, bar in bars {
    if not outline.reaches(bar.center - bar.radius, bar.center + bar.radius) { continue }
    facing = body.disc_facing(bar.center, outline.axis)
    if facing.gap_to(bar) > outline.margin { continue }
    found.push(between(key_of(body.id, k, -5), first, none, facing, bar))
  }
}

fn between(key: Int, first: Int, second: Int?, disc: Disc, other: Disc) -> Contact {
  normal = (disc.center - other.center).normalize() else point(0.0, -1.0)
  Contact {
    key,
    first,
    second,
    at: disc.center - normal * disc.radius,
    normal,
    gap: disc.gap_to(other),
  }
}

// Two contacts with the same key would only start the solver from a worse guess.
fn key_of(id: Int, part: Int, other: Int) -> Int {
  (id % 2048 * 64 + part % 64) * 4096 + other % 2048 + 5
}
