// The things that can be ridden, where their wheels are, and how far they can be steered.
import json { Json }
import ./rules { distance, holds_together, never_jumps, never_slides }
import ./trailing { follows_closely, is_well_in_range, stays_in_range, trail }
import ./vector { Vector }

// The handlebars turn this many degrees each way.
pub const steering_limit = 60
const steering_limit_cosine = 0.5

// A trailer has one wheel, and is hitched to the back axle.
const tow_bar_length = 90.0

pub type Wheel = front | back | trailer
pub type Gear = forward | backward

pub table Rig         | frame_length: F64 | has_trailer: Bool {
  bicycle             | 110.0             | false
  tandem              | 170.0             | false
  bicycle_and_trailer | 110.0             | true
}

pub Rig is Json

// Where each wheel touches the ground.
pub data Pose { front: Vector, back: Vector, trailer: Vector? = none }

pub fn Pose.place_of(self, wheel: Wheel) -> Vector? {
  match wheel {
    :front => @front
    :back => @back
    :trailer => @trailer
  }
}

// The frame, from the back wheel to the front one.
pub fn Pose.frame(self) -> Vector { @front - @back }

// Which way the front wheel has to roll to reach `target`. It's none if the handlebars would have
// to turn beyond the steering limit.
pub fn Pose.gear_toward(self, target: Vector) -> Gear? {
  move = target - @front
  along = move.dot(@frame())
  least = steering_limit_cosine * move.length() * @frame().length()
  if along >= least { return :forward }
  if along <= -least { return :backward }
  none
}

// Whether the trailer has folded past a right angle with the frame.
pub fn Pose.is_jackknifed(self) -> Bool {
  trailer = @trailer else return false
  (@back - trailer).dot(@frame()) < 0.0
}

// The rig standing straight and facing right, with its last wheel at `tail`.
pub fn Rig.parked(self, tail: Vector) -> Pose {
  require trailing.is_in_range(tail)
  claim holds_together(self, result)

  back = if @has_trailer { Vector(tail.x + tow_bar_length, tail.y) } else { tail }
  front = Vector(back.x + @frame_length, back.y)
  Pose { front, back, trailer: if @has_trailer { tail } else { none } }
}

// Where the wheels are once the front one has made a short move to `front`.
pub fn Rig.moved(self, pose: Pose, front: Vector) -> Pose {
  proved require holds_together(self, pose), distance(pose.front, front) <= 2.001
  proved require is_well_in_range(pose.front),
    is_well_in_range(pose.back),
    is_well_in_range(pose.trailer else pose.back)
  claim never panics
  claim identical(result.front, front)
  claim holds_together(self, result)
  claim never_slides(pose, result)
  claim never_jumps(pose, result)

  proof stays_in_range(pose.front, front)
  proof follows_closely(pose.back, pose.front, front, @frame_length)
  back = trail(pose.back, front, @frame_length)
  trailer = pose.trailer else return Pose { front, back }
  proof stays_in_range(pose.back, back)
  proof follows_closely(trailer, pose.back, back, tow_bar_length)
  Pose { front, back, trailer: trail(trailer, back, tow_bar_length) }
}
