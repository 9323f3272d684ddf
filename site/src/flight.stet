// The flight of a thrown weight. It's worked out in full at the moment of the throw, in fixed
// steps, so the same aim gives the same result on any screen.
import ./game { Landing }
import ./rig { Pose, Rig }
import ./room
import ./vector { Vector }

pub const steps_a_second = 120.0
const step_time = 1.0 / steps_a_second
const gravity = 1300.0

// The share of its speed that a weight keeps when it bounces.
const springiness = 0.45

// How near the middle of a weight comes to an arm or a cup before they touch.
const touching = room.weight_radius

// The player aims by choosing the top of the arc, which has to be within these limits.
const highest_peak = room.weight_radius + 5.0
const lowest_peak = room.throwing_line - 90.0

pub fn nearest_allowed(peak: Vector) -> Vector {
  Vector { x: peak.x.clamp(0.0, room.width), y: peak.y.clamp(highest_peak, lowest_peak) }
}

// What a weight can hit. A full cup has a top and a knob. Cords are too fine to stop it.
type Obstacle =
  | arm(left: Vector, right: Vector)
  | top(left: Vector, right: Vector)
  | bowl(mouth: Vector, is_empty: Bool)
  | knob(center: Vector)

// A quick test that rules out most obstacles, since finding shelter takes thousands of flights.
fn Obstacle.is_near(self, position: Vector) -> Bool {
  reach = room.cup_radius + touching
  match self {
    :arm(left, right) | :top(left, right) => {
      left.x - touching < position.x < right.x + touching
        and min(left.y, right.y) - touching < position.y < max(left.y, right.y) + touching
    }
    :bowl(center, _) | :knob(center) =>
      (position.x - center.x).abs() < reach and (position.y - center.y).abs() < reach
  }
}

fn Obstacle.nearest_point(self, to: Vector) -> Vector {
  match self {
    :arm(left, right) | :top(left, right) => to.nearest_between(left, right)
    :knob(center) => center.toward(to, room.weight_radius / center.distance_to(to))
    :bowl(mouth, _) if to.y > mouth.y => mouth.toward(to, room.cup_radius / mouth.distance_to(to))
    :bowl(mouth, _) => Vector { x: mouth.x + room.cup_radius.copysign(to.x - mouth.x), y: mouth.y }
  }
}

// Where a weight touches something. If that's an empty cup's rim, `open_rim` is the cup's mouth.
data Contact { part: Part, point: Vector, open_rim: Vector? = none }

fn Obstacle.contact(self, position: Vector) -> Contact? {
  point = @nearest_point(position)
  if point.distance_to(position) >= touching { return none }
  match self {
    :arm(_, _) => Contact { part: :arm, point }
    :bowl(mouth, true) if position.y <= mouth.y => Contact { part: :cup, point, open_rim: mouth }
    :bowl(_, _) | :top(_, _) | :knob(_) => Contact { part: :cup, point }
  }
}

// A mobile at rest, as a thrown weight meets it.
pub type Course {
  pub readonly origin: Vector,
  obstacles: List<Obstacle>,
  empty_cups: List<(Size, Vector)>,
}

pub spec fn Course.has_empty(self, cup: Size) -> Bool { @empty_cups.any(empty => empty.0 == cup) }

pub fn Course.new(origin: Vector, pose: Pose, loads: [Int]) -> Course {
  claim every cup: Size {
    if result.has_empty(cup) { loads.get(cup) == 0 }
  }

  var obstacles: List<Obstacle> = pose.beams.map(beam => Obstacle.arm(beam.left, beam.right))
  var empty_cups = List<(Size, Vector)>()
  half_mouth = Vector { x: room.cup_radius }
  for i, cup in pose.cups {
    obstacles.push(:bowl(cup.mouth, loads[i] == 0))
    if loads[i] == 0 {
      empty_cups.push((i, cup.mouth))
    } else {
      obstacles.push(:top(cup.mouth - half_mouth, cup.mouth + half_mouth))
      obstacles.push(:knob(cup.mouth.lowered(-room.weight_lift)))
    }
  }

  Course { origin, obstacles, empty_cups }
}

// The course through a mobile that has come to rest with these weights in its cups.
pub fn Course.through(rig: Rig, loads: [Int]) -> Course {
  Course(rig.origin(), rig.at_rest(loads), loads)
}

// The cup that a weight has dropped into from above, in a step between these two points, if any.
fn Course.cup_entered(self, from: Vector, to: Vector) -> Size? {
  for (cup, mouth) in @empty_cups {
    if from.y < mouth.y <= to.y and to.distance_to(mouth) < room.cup_radius { return cup }
  }

  none
}

// What a weight at `position` is touching, if anything.
fn Course.contact(self, position: Vector) -> Contact? {
  for obstacle in @obstacles {
    if obstacle.is_near(position) and obstacle.contact(position) is some(found) { return found }
  }

  none
}

fn rise_time(origin: Vector, peak: Vector) -> F64 { (2.0 * (origin.y - peak.y) / gravity).sqrt() }

// How many steps a throw takes to reach its peak, if nothing is in the way.
pub fn Course.steps_to(self, peak: Vector) -> Int {
  (rise_time(@origin, peak) * steps_a_second).to_int_clamped()
}

data Body { position: Vector, velocity: Vector }

// A weight that leaves `origin` so as to be at its highest at `peak`.
fn Body.new(origin: Vector, peak: Vector) -> Body {
  seconds = rise_time(origin, peak)
  Body {
    position: origin,
    velocity: Vector { x: (peak.x - origin.x) / seconds, y: -gravity * seconds },
  }
}

fn Body.advance(edit self) {
  @position = (@position + @velocity * step_time).lowered(gravity * step_time * step_time / 2.0)
  @velocity.y += gravity * step_time
}

fn Body.bounce_off(edit self, point: Vector) {
  outward = (@position - point) / point.distance_to(@position)
  @position = point + outward * touching
  @velocity -= outward * (min(@velocity.dot(outward), 0.0) * (1.0 + springiness))
}

fn Body.is_on_floor(self) -> Bool { @position.y >= room.floor - room.weight_radius }

// Lets a weight that's out of play fall through everything, and adds each step to `path`.
fn Body.fall_to_floor(self, edit path: List<Vector>) {
  var body = self
  while not body.is_on_floor() {
    body.advance()
    path.push(body.position)
  }
}

pub type Part = arm | cup | lid(cup: Size)

// The knock that put a weight out of play.
pub data Knockout { step: Size, by: Part }

// `path` has the weight's position at each step, and `knocks` has the steps at which it bounced.
pub data Flight {
  path: List<Vector>,
  knocks: List<Size>,
  landing: Landing,
  knockout: Knockout? = none,
}

// Whether it's caught, and doesn't strike the inside of the bowl as it comes in.
pub fn Flight.settles_in(self, cup: Size) -> Bool {
  @landing == :caught(cup) and @knocks.last() != @path.size - 1
}

// A weight can rattle in off the rim of an empty cup, and once it's inside, it stays. Anything else
// that it hits knocks it clear of the mobile, since lucky rebounds would otherwise make nonsense of
// a cup's shelter. So does a fifth knock, even on a rim. This leaves the lids off, since it's how
// shelter is judged.
pub fn Course.throw(self, peak: Vector) -> Flight {
  claim if result.landing is :caught(cup) { @has_empty(cup) and result.knockout is none }

  var body = Body(@origin, nearest_allowed(peak))
  var path: List<Vector> = [body.position], knocks = List<Size>(), knockout: Knockout? = none
  while knockout is none and not body.is_on_floor() {
    from = body.position
    body.advance()
    if @contact(body.position) is some(contact) {
      knocks.push(path.size)
      stays_in_play = @rebound(edit body, contact, knocks.size)
      if not stays_in_play { knockout = Knockout { step: path.size, by: contact.part } }
    }

    path.push(body.position)

    // If it struck anything in this same step, that was on its way in.
    if @cup_entered(from, body.position) is some(cup) {
      return Flight { path, knocks, landing: :caught(cup) }
    }
  }

  body.fall_to_floor(edit path)
  Flight { path, knocks, landing: :missed, knockout }
}

// A weight that rattles more often than this leaps off, so that none can stay perched on a rim.
const most_rattles = 4

// Bounces a weight that has now had so many knocks, and returns whether it's still in play.
fn Course.rebound(self, edit body: Body, contact: Contact, knocks: Int) -> Bool {
  body.bounce_off(contact.point)
  mouth = contact.open_rim else return false
  if knocks <= most_rattles { return true }
  body.velocity = @leap_off(mouth, body.position)
  false
}

// A leap has one of these speeds and one of these directions. A positive x is away from the cup's
// middle.
const leap_speeds = [300.0, 380.0, 460.0, 540.0, 620.0, 700.0]

const leap_directions = [
  Vector { x: 0.45, y: -0.9 },
  Vector { x: 0.7, y: -0.7 },
  Vector { x: -0.45, y: -0.9 },
  Vector { x: -0.7, y: -0.7 },
]

// The gentlest leap from this cup's rim that comes down outside every empty cup, since its
// neighbors may hang close. If there's none, the first at least clears this one.
fn Course.leap_off(self, mouth: Vector, position: Vector) -> Vector {
  outward = 1.0.copysign(position.x - mouth.x)
  leaps = leap_speeds.flat_map(
    speed => leap_directions.map(way => Vector { x: way.x * outward, y: way.y } * speed)
  )
  leaps.first_where(velocity => @falls_clear(Body { position, velocity })) else leaps[0]
}

// How near the middle of a leaping weight may come to the outside of an empty bowl. Two cups can
// hang too close for a whole weight to pass between them, so it may graze one. With its middle this
// far out, it's still seen to fall outside.
const grazing = touching / 2.0

// Whether a weight that's out of play reaches the floor without sinking into an empty cup.
fn Course.falls_clear(self, body: Body) -> Bool {
  var path = List<Vector>()
  body.fall_to_floor(edit path)
  not @empty_cups.any(((_, mouth)) => path.any(at => sinks_into(mouth, at)))
}

fn sinks_into(mouth: Vector, position: Vector) -> Bool {
  position.y >= mouth.y and position.distance_to(mouth) < room.cup_radius + grazing
}

// A throw as it's played. A lid turns away just the weights that its cup would have caught, so one
// that only glances off that rim still lands where it would have.
pub fn Course.throw_with_lids(self, peak: Vector, has_lid: fn(Size) -> Bool) -> Flight {
  flight = @throw(peak)
  :caught(cup) = flight.landing else return flight
  if has_lid(cup) { @turned_away(flight, cup) } else { flight }
}

// The same flight until it first reaches this cup's lid, which knocks it out of play.
fn Course.turned_away(self, caught: Flight, cup: Size) -> Flight {
  (_, mouth) = @empty_cups.first_where(empty => empty.0 == cup) else panic("it caught a weight")

  // A knock on the rim leaves a weight exactly touching, so this allows for rounding.
  step = caught.path.find_where(at => at.distance_to(nearest_on_lid(mouth, at)) < touching + 0.01)
    else panic("a weight gets in by the mouth")
  position = caught.path[step]
  var body = Body { position, velocity: (position - caught.path[step - 1]) * steps_a_second }
  body.bounce_off_lid(mouth)

  var path = caught.path[..step] + [body.position]
  body.fall_to_floor(edit path)
  knocks = caught.knocks.filter(knock => knock < step) + [step]
  Flight { path, knocks, landing: :missed, knockout: Knockout { step, by: :lid(cup) } }
}

// The point of a lid that's nearest to `position`. A lid lies right across its cup's mouth.
fn nearest_on_lid(mouth: Vector, position: Vector) -> Vector {
  Vector { x: position.x.clamp(mouth.x - room.cup_radius, mouth.x + room.cup_radius), y: mouth.y }
}

// However gently a weight meets a lid, it springs up at this speed, and comes down this far from
// the cup's middle, or more. So it's seen to bounce away, and not to sink through.
const least_lid_speed = 260.0
const least_lid_distance = room.cup_radius + 2.0 * touching

fn Body.bounce_off_lid(edit self, mouth: Vector) {
  @bounce_off(nearest_on_lid(mouth, @position))
  @velocity.y = min(@velocity.y, -least_lid_speed)
  seconds = -2.0 * @velocity.y / gravity
  offset = @position.x + @velocity.x * seconds - mouth.x
  if offset.abs() < least_lid_distance {
    @velocity.x += (least_lid_distance.copysign(offset) - offset) / seconds
  }
}
