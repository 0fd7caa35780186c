// The forces on the ants and the pebbles, and where those take them.
import ./ant { Ant }
import ./colony { Colony, Grip }
import ./gripping
import ./neighbors { Pair }
import ./pebble { Pebble, find }
import ./pinch { Pinch }
import ./point { Point }
import ./pond { Pond, twig_radius, water_level }
import ./setting_down
import ./survey { Survey }
import ./tumbling

// Every ant has a mass of 1, so a force is an acceleration. Gravity is gentle, as in slow motion.
pub const gravity = 250.0
pub const air_drag = 0.5
const firmness = 16_000.0
const leg_damping = 14.0
const buoyancy = 500.0
const meniscus = 5.0
const water_drag = 30.0
const finger_stiffness = 2000.0
const finger_damping = 40.0

// This is the most that fingers speed a pebble up, whatever it weighs.
const strongest_heft = 20_000.0

// An ant's load adds up each force on it, times the distance that it acts over. This much is a
// strain of 1, and it's averaged over about this many seconds.
const full_load = 500_000.0
const strain_memory = 0.4

pub const top_speed = 1200.0

// The springs are too stiff to follow in one step a tick.
const steps_per_tick = 4

data Body {
  place: Point,
  velocity: Point,
  radius: F64,
  is_linked: Bool,
  is_walking: Bool,
  is_held: Bool,
  load: F64 = 0.0,
  burden: F64 = 0.0,
  line_of_pull: Point = Point {},
}

// Updates each ant's velocity, and returns where the ants and the pebbles would move to, while the
// gap widens at this speed.
pub fn advance(
  edit ants: [Ant],
  colony: Colony,
  survey: Survey,
  pinches: [Pinch],
  widening: F64,
  seconds: F64,
) -> (List<Point>, List<Pebble>) {
  var pebbles = copy colony.pebbles
  var bodies = List.filled_by(ants.size, index => Body {
    place: colony.places[index],
    velocity: ants[index].velocity,
    radius: ants[index].bulk(),
    is_linked: ants[index].role == :linked,
    is_walking: ants[index].role != :linked and ants[index].has_footing,
    is_held: ants[index].is_held,
  })

  // Only these pairs are near enough to touch during the tick.
  close_pairs = survey.pairs.filter(pair => pair.distance < 18.0)
  step = seconds / F64(steps_per_tick)
  for _ in 0..steps_per_tick {
    for grip in colony.grips {
      pull_together(edit bodies, edit pebbles, grip, colony.pond, step)
    }

    for pair in close_pairs { push_apart(edit bodies, pair, step) }
    for edit pebble in pebbles { press_on(edit bodies, edit pebble, step) }
    setting_down.ease(edit pebbles, pebble => bodies.any(body => body.is_pressed_by(pebble)), step)
    for pinch in pinches {
      carry(edit bodies, pinch, step)
      for edit pebble in pebbles { carry_pebble(edit pebble, pinch, step) }
    }

    for edit body in bodies { body.drift(colony.pond, step) }
    tumbling.advance(edit pebbles, colony.pond, pinches, widening, step)
  }

  for index, body in bodies { ants[index].velocity = body.velocity }
  feel_strain(edit ants, bodies, survey, seconds)
  (bodies.map(body => body.place), pebbles)
}

// An ant feels how much more it's pulled than pushed. It feels that in the ants around it too,
// which evens out the little tugs of war that go on even in a clump at rest.
fn feel_strain(edit ants: [Ant], bodies: [Body], survey: Survey, seconds: F64) {
  for index, around in survey.around {
    if ants[index].role != :linked { continue }
    var load = bodies[index].load, line = bodies[index].line_of_pull
    for other in around.near {
      load += bodies[other].load
      line += bodies[other].line_of_pull
    }

    scale = full_load * F64((around.near.size + 1) * steps_per_tick)
    edit ant = ants[index]
    ant.strain += (load / scale - ant.strain) * (seconds / strain_memory)
    ant.burden += (bodies[index].burden - ant.burden) * (seconds / strain_memory)
    ant.line_of_pull += (line / scale - ant.line_of_pull) * (seconds / strain_memory)
  }
}

fn Body.bear(edit self, offset: Point, force: F64, length: F64, step: F64) {
  @velocity += offset * (force * step / length)
  @load += force * length
  @line_of_pull += offset.line() * (force * length)
}

fn pull_together(edit bodies: [Body], edit pebbles: [Pebble], grip: Grip, pond: Pond, step: F64) {
  (end, end_velocity) = match grip.hold {
    :ant(other) => (bodies[other].place, bodies[other].velocity)
    :twig(spot) => (pond.place_of(spot), Point {})
    :pebble(id) => {
      pebble = find(id, pebbles) else panic("only a pebble that's out can be gripped")
      (pebble.place, pebble.velocity)
    }
  }

  offset = end - bodies[grip.ant].place
  length = max(offset.length(), 0.01)
  parting = (end_velocity - bodies[grip.ant].velocity).dot(offset) / length
  force = min(gripping.tension(grip, length), gripping.overload) + leg_damping * parting
  bodies[grip.ant].bear(offset, force, length, step)
  if grip.hold is :ant(other) { bodies[other].bear(-offset, force, length, step) }
  if grip.hold is :pebble(id) {
    for edit pebble in pebbles {
      if pebble.id == id { pebble.push(offset * (-force * step / length)) }
    }
  }
}

// An ant that isn't linked only walks over a pebble's face.
fn Body.is_pressed_by(self, pebble: Pebble) -> Bool {
  @is_linked and @place.distance_to(pebble.place) < @radius + pebble.radius()
}

fn press_on(edit bodies: [Body], edit pebble: Pebble, step: F64) {
  for edit body in bodies {
    if not body.is_pressed_by(pebble) { continue }
    offset = pebble.place - body.place
    length = max(offset.length(), 0.01)
    force = firmness * (body.radius + pebble.radius() - length)
    body.bear(offset, -force, length, step)
    body.burden += force / F64(steps_per_tick)
    pebble.push(offset * (force * step / length))
  }
}

fn push_apart(edit bodies: [Body], pair: Pair, step: F64) {
  offset = bodies[pair.other].place - bodies[pair.one].place
  length = max(offset.length(), 0.01)
  overlap = bodies[pair.one].radius + bodies[pair.other].radius - length
  if overlap <= 0.0 { return }
  bodies[pair.one].bear(offset, -firmness * overlap, length, step)
  bodies[pair.other].bear(-offset, -firmness * overlap, length, step)
}

// Fingers are soft, so they lead an ant as a spring would, and can't squash it.
fn carry(edit bodies: [Body], pinch: Pinch, step: F64) {
  for held in pinch.held {
    edit body = bodies[held.ant]
    lag = pinch.place + held.offset - body.place
    force = lag * finger_stiffness + (pinch.velocity - body.velocity) * finger_damping
    body.velocity += force.limited_to(gripping.overload) * step
  }
}

fn carry_pebble(edit pebble: Pebble, pinch: Pinch, step: F64) {
  held = pinch.pebble else return
  if held.id != pebble.id { return }
  lag = pinch.place_for(held) - pebble.place
  heft = lag * finger_stiffness + (pinch.velocity - pebble.velocity) * finger_damping
  pebble.velocity += heft.limited_to(strongest_heft) * step
}

fn Body.drift(edit self, pond: Pond, step: F64) {
  if not @is_walking {
    force = Point { y: gravity } - @velocity * air_drag + @twig_force(pond) + @water_force()
    @velocity += force * step
  }

  @velocity = @velocity.limited_to(top_speed)
  wanted = @place + @velocity * step
  @place = pond.nearest_safe_place(wanted)
  if @place.x != wanted.x { @velocity.x = 0.0 }
  if @place.y != wanted.y { @velocity.y = 0.0 }
}

// A twig bears only so much, and an ant that's carried passes in front of it.
fn Body.twig_force(self, pond: Pond) -> Point {
  if @is_held { return Point {} }
  offset = @place - pond.nearest_twig_place(@place)
  length = max(offset.length(), 0.01)
  offset * (firmness * (@radius + twig_radius - length).clamp(0.0, 3.0) / length)
}

// Ants repel water, so it bears them like a soft floor. It clings to their feet a little too, and a
// slow current keeps a raft under the twigs.
fn Body.water_force(self) -> Point {
  depth = @place.y + @radius - water_level
  if depth <= -meniscus { return Point {} }
  Point {
    x: -0.05 * water_drag * @velocity.x - 0.04 * @place.x,
    y: -buoyancy * depth - 3.0 * water_drag * @velocity.y,
  }
}
