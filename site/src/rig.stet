// The things that can be ridden, where their wheels are, and how far they can be steered.
import ./trailing { are_apart, rolled_straight, trail }
import ./vector { Vector }

// The handlebars turn this many degrees each way.
pub const steering_limit = 60
const steering_limit_cosine = 0.5

// A trailer has one wheel, and is hitched to the back axle.
const tow_bar_length = 90.0

pub type Wheel = front | back | trailer
pub type Gear = forward | backward

pub table Rig         | frame_length: F64 | has_trailer: Bool {
  bicycle             | 110.0             | false
  tandem              | 170.0             | false
  bicycle_and_trailer | 110.0             | true
}

// Where each wheel touches the ground.
pub data Pose { front: Vector, back: Vector, trailer: Vector? = none }

pub fn Pose.place_of(self, wheel: Wheel) -> Vector? {
  match wheel {
    :front => @front
    :back => @back
    :trailer => @trailer
  }
}

// The frame, from the back wheel to the front one.
pub fn Pose.frame(self) -> Vector { @front - @back }

// Which way the front wheel has to roll to reach `target`. It's none if the handlebars would have
// to turn beyond the steering limit.
pub fn Pose.gear_toward(self, target: Vector) -> Gear? {
  move = target - @front
  along = move.dot(@frame())
  least = steering_limit_cosine * move.length() * @frame().length()
  if along >= least { return :forward }
  if along <= -least { return :backward }
  none
}

// Whether the trailer has folded past a right angle with the frame.
pub fn Pose.is_jackknifed(self) -> Bool {
  trailer = @trailer else return false
  (@back - trailer).dot(@frame()) < 0.0
}

// The rig standing straight and facing right, with its last wheel at `tail`.
pub fn Rig.parked(self, tail: Vector) -> Pose {
  require trailing.is_in_range(tail)
  claim @holds_together(result)

  back = if @has_trailer { Vector(tail.x + tow_bar_length, tail.y) } else { tail }
  front = Vector(back.x + @frame_length, back.y)
  Pose { front, back, trailer: if @has_trailer { tail } else { none } }
}

// Where the wheels are once the front one has made a short move to `front`.
pub fn Rig.moved(self, pose: Pose, front: Vector) -> Pose {
  claim identical(result.front, front)
  claim if @holds_together(pose) { @holds_together(result) }
  claim never_slides(pose, result)

  back = trail(pose.back, front, @frame_length)
  trailer = pose.trailer else return Pose { front, back }
  Pose { front, back, trailer: trail(trailer, back, tow_bar_length) }
}

// The wheels are one frame length apart, and a trailer's is one tow bar behind the back one.
pub fn Rig.holds_together(self, pose: Pose) -> Bool {
  are_apart(pose.back, pose.front, @frame_length) and match pose.trailer {
    some(trailer) => @has_trailer and are_apart(trailer, pose.back, tow_bar_length)
    none => not @has_trailer
  }
}

// From one pose to the next, each trailing wheel moved only the way that it then points.
pub fn never_slides(before: Pose, after: Pose) -> Bool {
  rolled_straight(before.back, after.back, after.front) and match (before.trailer, after.trailer) {
    (some(from), some(to)) => rolled_straight(from, to, after.back)
    (none, none) => true
    else => false
  }
}
