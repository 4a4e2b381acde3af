// Makes bodies fall, tumble and come to rest on each other. Each contact pushes its two bodies
// apart in turn, until they all agree. The pushes are kept as the next step's first guess, which is
// what lets a tall stack stand still.
import ./body { Body }
import ./contacts { Contact }
import ./firebox { Point, point }

const gravity = 260.0
const friction = 0.85
const top_speed = 150.0
const rounds = 10

// Bodies may overlap by this much, so that their contacts last.
const slack = 0.06

// A hold on a body, which pulls the point `local` of it toward `goal`, and turns it to `angle`.
pub data Grip { id: Int, local: Point, goal: Point, angle: F64 = 0.0 }

data Impulse { push: F64, rub: F64, roll: F64 }

pub type Stack { impulses: Map<Int, Impulse> = Map() }

pub fn Stack.new() -> Stack { Stack {} }

// A body as the solver sees it. `give` and `turn` are one over its mass and its moment of inertia.
data Mover { x: F64, y: F64, spin: F64, give: F64, turn: F64 }

// A log can weigh a thousand times as much as a coal, and the solver would let it crush one. So
// masses are evened out.
fn Mover.of(body: Body) -> Mover {
  mass = 2.0 + body.area().sqrt()
  Mover {
    x: body.pose.velocity.x,
    y: body.pose.velocity.y,
    spin: body.pose.spin,
    give: 1.0 / mass,
    turn: 1.0 / (mass * (0.5 + body.length * body.length / 12.0)),
  }
}

// One direction in which a point of a mover can be pushed. `lever` is how much that turns it.
data Line { mover: Int, x: F64, y: F64, lever: F64 }

fn Line.new(mover: Int, arm: Point, direction: Point) -> Line {
  Line { mover, x: direction.x, y: direction.y, lever: arm.cross(direction) }
}

fn Line.speed(self, movers: [Mover]) -> F64 {
  mover = movers[@mover]
  mover.x * @x + mover.y * @y + mover.spin * @lever
}

fn Line.give(self, movers: [Mover]) -> F64 {
  movers[@mover].give * (@x * @x + @y * @y) + movers[@mover].turn * @lever * @lever
}

fn Line.push(self, edit movers: [Mover], impulse: F64) {
  edit mover = movers[@mover]
  mover.x += @x * impulse * mover.give
  mover.y += @y * impulse * mover.give
  mover.spin += @lever * impulse * mover.turn
}

// Two movers that push on each other along a line. `total` is the impulse so far in this step.
data Link { first: Line, second: Line, total: F64 = 0.0 }

fn Link.apply(edit self, edit movers: [Mover], total: F64) {
  @first.push(edit movers, total - @total)
  @second.push(edit movers, @total - total)
  @total = total
}

// Brings the two to this relative speed, as far as an impulse from `least` to `most` can.
fn Link.solve(edit self, edit movers: [Mover], speed: F64, least: F64, most: F64) {
  error = speed - @first.speed(movers) + @second.speed(movers)
  wanted = @total + error / (@first.give(movers) + @second.give(movers))
  @apply(edit movers, min(max(wanted, least), most))
}

// The movers end with one for the fireplace, which nothing can move.
fn link(bodies: [Body], first: Int, second: Int?, at: Point, direction: Point) -> Link {
  Link {
    first: Line(first, at - bodies[first].pose.at, direction),
    second: match second {
      some(other) => Line(other, at - bodies[other].pose.at, direction)
      none => Line(bodies.size, point(0.0, 0.0), direction)
    },
  }
}

// The same, for two movers that twist against each other.
fn twist(bodies: [Body], first: Int, second: Int?) -> Link {
  Link {
    first: Line { mover: first, x: 0.0, y: 0.0, lever: 1.0 },
    second: Line { mover: second else bodies.size, x: 0.0, y: 0.0, lever: 1.0 },
  }
}

// Wood is never quite round, so a short piece resists rolling. `flat` is the width of its flats.
data Touch {
  key: Int,
  push: Link,
  rub: Link,
  roll: Link,
  friction: F64,
  flat: F64,
  parting_speed: F64,
}

// `lifted` is the body that a hand is pulling up. If it's wedged, it's squeezed harder than any
// hand could pull against, so it slides freely on the fireplace.
fn Touch.of(contact: Contact, bodies: [Body], lifted: Int?, seconds: F64) -> Touch {
  (first, second, at) = (contact.first, contact.second, contact.at)
  roughness = bodies[first].roughness * (second.map(other => bodies[other].roughness) else 1.0)
  Touch {
    key: contact.key,
    push: link(bodies, first, second, at, contact.normal),
    rub: link(bodies, first, second, at, contact.normal.perpendicular()),
    roll: twist(bodies, first, second),
    friction: if lifted == first and second is none { 0.0 } else { friction * roughness },
    flat: roughness
      * max(flat_of(bodies[first]), second.map(other => flat_of(bodies[other])) else 0.0),
    // A gap may close within the step, and an overlap is undone gently.
    parting_speed: if contact.gap > 0.0 {
      -contact.gap / seconds
    } else {
      (-(contact.gap + slack) * 0.15 / seconds).clamp(0.0, 18.0)
    },
  }
}

fn flat_of(body: Body) -> F64 {
  if body.knots.size <= 2 { body.knots[0].radius * 0.25 } else { 0.0 }
}

fn Touch.solve(edit self, edit movers: [Mover]) {
  @push.solve(edit movers, @parting_speed, 0.0, F64.max_value())
  most = @push.total * @friction
  @rub.solve(edit movers, 0.0, -most, most)
  if @flat > 0.0 {
    @roll.solve(edit movers, 0.0, -@push.total * @flat, @push.total * @flat)
  }
}

// One of the ways in which a grip moves its body. It has only so much strength.
data Pull { link: Link, speed: F64, most: F64 }

// The hand pulls across and down, and twists. So a log that's held near its middle stays
// level, and one that's held by an end hangs from it.
fn Grip.pulls(self, bodies: [Body], seconds: F64) -> List<Pull> {
  held = bodies.find_where(body => body.id == @id) else return []
  at = bodies[held].pose.to_world(@local)
  velocity = limited((@goal - at) * 16.0, 110.0)
  strength = 110.0 * gravity * seconds
  wrist = bodies[held].length * 0.22 / Mover.of(bodies[held]).give * gravity * seconds
  [
    Pull { link: link(bodies, held, none, at, point(1.0, 0.0)), speed: velocity.x, most: strength },
    Pull { link: link(bodies, held, none, at, point(0.0, 1.0)), speed: velocity.y, most: strength },
    Pull {
      link: twist(bodies, held, none),
      speed: (@angle - bodies[held].pose.angle) * 8.0,
      most: wrist,
    },
  ]
}

// The held body's place in the list, if it's being pulled upward.
fn Grip.lifted(self, bodies: [Body]) -> Int? {
  bodies.find_where(body => body.id == @id and @goal.y < body.pose.to_world(@local).y - 1.0)
}

fn limited(velocity: Point, most: F64) -> Point { velocity * (most / max(velocity.length(), most)) }

// Moves the bodies on by one short step. `ground` is the floor's y in each column.
pub fn Stack.step(edit self, edit bodies: [Body], ground: [F64], grip: Grip?, seconds: F64) {
  for edit body in bodies { body.pose.velocity.y += gravity * seconds }
  var movers = bodies.map(Mover.of)
  movers.push(Mover { x: 0.0, y: 0.0, spin: 0.0, give: 0.0, turn: 0.0 })
  var pulls = grip.map(held => held.pulls(bodies, seconds)) else []
  lifted = grip?.lifted(bodies)
  var touches =
    contacts.find(bodies, ground, seconds).map(found => Touch.of(found, bodies, lifted, seconds))

  for edit touch in touches {
    last = @impulses.get(touch.key) else continue
    touch.push.apply(edit movers, last.push)
    touch.rub.apply(edit movers, last.rub)
    touch.roll.apply(edit movers, last.roll)
  }

  for _ in 0..rounds {
    for edit pull in pulls {
      pull.link.solve(edit movers, pull.speed, -pull.most, pull.most)
    }

    for edit touch in touches { touch.solve(edit movers) }
  }

  @impulses = Map.of(
    touches,
    touch => (
      touch.key,
      Impulse { push: touch.push.total, rub: touch.rub.total, roll: touch.roll.total },
    ),
  )
  for k, edit body in bodies { movers[k].move(edit body, seconds) }
}

fn Mover.move(self, edit body: Body, seconds: F64) {
  edit pose = body.pose
  velocity = limited(point(@x, @y), top_speed)
  pose.jolt =
    max(pose.jolt - seconds * 4.0, firebox.ramp(14.0, 70.0, (velocity - pose.velocity).length()))
  pose.velocity = velocity

  pose.spin = (@spin * (1.0 - seconds)).clamp(-20.0, 20.0)
  pose.at += velocity * seconds
  pose.angle += pose.spin * seconds
}
