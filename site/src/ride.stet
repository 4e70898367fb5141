// A ride across a yard, which the front wheel leads one short step at a time.
import ./rig { Pose, Wheel }
import ./rules {
  are_all_pressed, are_apart, can_steer, contact, has_wheel, holds_together, is_at_gate, is_folded,
  is_in_yard, is_right_outcome, misses_bowls, misses_walls, never_jumps, never_slides, was_pressed,
  was_smudged,
}
import ./vector { Vector }
import ./yard { Bowl, Lump, Yard, is_inside_walls }

// Each step is this many centimeters.
pub const step_length = 2

// After 150 meters the clay has dried. That keeps a ride small enough to draw and to save.
pub const max_steps = 7500

pub type Stop =
  | too_sharp
  | no_reversing
  | jackknifed
  | hit_bowl(wheel: Wheel, bowl: Bowl)
  | hit_wall(Wheel)
  | gate_shut
  | clay_dried

pub type Status = rolling | stopped(Stop) | finished

// `poses` has where the wheels began, and where they were after each step. What has been pressed is
// always worked out from those, so there's no tally that could count a lump twice.
pub type Ride {
  pub readonly yard: Yard,
  pub readonly poses: List<Pose>,
  // Where each step was headed, including one that ended the ride. Rolling these repeats it
  // exactly.
  pub readonly headings: List<F64> = [],
  pub readonly status: Status = :rolling,
}
  claim 1 <= @poses.size <= max_steps + 1
  claim identical(@poses[0], @yard.start())
  claim @headings.size == if @status is :rolling { @poses.size - 1 } else { @poses.size }
  claim every pose in @poses { holds_together(@yard.rig, pose) }
  claim every i in 1..@poses.size { never_slides(@poses[i - 1], @poses[i]) }
  claim every i in 1..@poses.size { are_apart(@poses[i - 1].front, @poses[i].front, 2.0) }
  claim every i in 1..@poses.size { never_jumps(@poses[i - 1], @poses[i]) }
  claim every i in 1..@poses.size { can_steer(@yard, @poses[i - 1], @poses[i].front) }
  claim every i in 1..@poses.size { misses_bowls(@yard, @poses[i]) }
  claim every pose in @poses { misses_walls(pose) }
  claim every i in 1..@poses.size { not is_folded(@poses[i]) }
  claim if @status is :finished { are_all_pressed(@yard, @poses) }
  claim if @status is :finished { is_at_gate(@yard, @poses[@poses.size - 1].front) }
  claim if @status is :stopped(:hit_bowl(wheel, _)) { has_wheel(@yard.rig, wheel) }
  claim every method { identical(@yard, old @yard) }

pub fn Ride.new(yard: Yard) -> Ride {
  claim never panics
  claim identical(result.yard, yard) and result.steps() == 0 and result.status is :rolling

  Ride { yard, poses: [yard.start()] }
}

pub fn Ride.steps(self) -> Int { @poses.size - 1 }

pub fn Ride.pose(self) -> Pose {
  claim identical(some(result), @poses.last())

  @poses[@steps()]
}

pub fn Ride.centimeters(self) -> Int { @steps() * step_length }

pub fn Ride.track(self, wheel: Wheel) -> List<Vector> {
  claim result.size == if has_wheel(@yard.rig, wheel) { @poses.size } else { 0 }
  claim every i, place in result { identical(some(place), contact(wheel, @poses[i])) }

  @poses.filter_map(pose => pose.place_of(wheel))
}

// How far the handlebars were turned for the last step, in degrees clockwise.
pub fn Ride.last_steering(self) -> F64 {
  if @steps() == 0 { return 0.0 }
  before = @poses[@steps() - 1]
  move = @pose().front - before.front
  (before.frame().cross(move) / before.frame().dot(move)).atan().to_degrees()
}

pub fn Ride.has_pressed(self, lump: Lump) -> Bool {
  claim result == was_pressed(lump, @poses)

  @poses.any(pose => lump.is_under(lump.wheel, pose))
}

pub fn Ride.pressed_count(self) -> Int {
  claim result == @yard.lumps.count(lump => was_pressed(lump, @poses))
  claim result <= @yard.lumps.size

  @yard.lumps.count(lump => @has_pressed(lump))
}

// How many lumps are marked for one wheel, and how many of those it has pressed.
pub data Tally { pressed: Int, marked: Int }

pub fn Tally.is_done(self) -> Bool { @pressed == @marked }

pub fn Ride.tally(self, wheel: Wheel) -> Tally {
  claim result.marked == @yard.lumps.count(lump => lump.wheel == wheel)
  claim result.pressed
    == @yard.lumps.count(lump => lump.wheel == wheel and was_pressed(lump, @poses))
  claim result.pressed <= result.marked

  // The scorecard never shows a wheel as done while one of its lumps keeps the gate shut.
  claim result.is_done()
    == every lump in @yard.lumps { lump.wheel != wheel or was_pressed(lump, @poses) }

  Tally {
    pressed: @yard.lumps.count(lump => lump.wheel == wheel and @has_pressed(lump)),
    marked: @yard.lumps.count(lump => lump.wheel == wheel),
  }
}

pub fn Ride.is_gate_open(self) -> Bool {
  claim result == are_all_pressed(@yard, @poses)

  @yard.lumps.all(lump => @has_pressed(lump))
}

// Whether a wheel has been over a lump that's marked for another. It can still be pressed.
pub fn Ride.has_smudged(self, lump: Lump) -> Bool {
  claim result == was_smudged(lump, @poses)

  Wheel.all.any(wheel => wheel != lump.wheel and @poses.any(pose => lump.is_under(wheel, pose)))
}

// A vector of length 1.
type Direction = Vector
  where it.x.abs() <= 1.0 and it.y.abs() <= 1.0 and (it.x * it.x + it.y * it.y - 1.0).abs() <= 1e-9

// The prover can't follow a sine, so the result's length is checked on every call.
fn direction_of(heading: F64) -> Direction { Vector.at_angle(heading) }

// Where a step takes the front wheel.
fn step_from(front: Vector, direction: Direction) -> Vector {
  proved require is_in_yard(front)
  claim are_apart(front, result, 2.0)

  front + direction * F64(step_length)
}

proof fn is_a_step_from_gateway(yard: Yard, from: Vector, to: Vector) {
  require is_in_yard(from), are_apart(from, to, 2.0)
  claim if rules.is_in_gateway(yard, to) { is_at_gate(yard, from) }

  (across, down) = (to.x - from.x, to.y - from.y)
  prove across.abs() <= 2.05 and down.abs() <= 2.05
}

// Takes one step, or else ends the ride where it stands. `heading` is in radians, clockwise from
// the right.
pub fn Ride.roll(edit self, heading: F64) {
  spec target = step_from((old @pose()).front, direction_of(heading))
  spec tried = (old @yard).rig.moved(old @pose(), target)
  claim never panics except [direction_of]
  claim if old @status is not :rolling { identical(self, old self) }
  claim if old @status is :rolling { is_right_outcome(@status, @yard, old @poses, tried) }
  claim if old @status is :rolling { identical(@headings, old @headings + [heading]) }
  claim if @status is not :rolling { identical(@poses, old @poses) }
  claim if @status is :rolling {
    identical(@poses, old @poses + [tried]) and identical(tried.front, target)
  }

  if @status is not :rolling { return }
  next = @yard.rig.moved(@pose(), step_from(@pose().front, direction_of(heading)))
  proof is_a_step_from_gateway(@yard, @pose().front, next.front)
  status = @status_at(next)
  if status is :rolling { @poses.push(next) }
  @headings.push(heading)
  @status = status
}

// What would become of the ride if it went on to `next`.
fn Ride.status_at(self, next: Pose) -> Status {
  claim is_right_outcome(result, @yard, @poses, next)

  gear = @pose().gear_toward(next.front) else return :stopped(:too_sharp)
  if gear == :backward and not @yard.allows_reversing { return :stopped(:no_reversing) }
  if @yard.is_through_gate(next.front) {
    return if @is_gate_open() { :finished } else { :stopped(:gate_shut) }
  }

  if next.is_jackknifed() { return :stopped(:jackknifed) }
  if collision(@yard, next) is some(stop) { return :stopped(stop) }
  if @steps() == max_steps { :stopped(:clay_dried) } else { :rolling }
}

fn collision(yard: Yard, pose: Pose) -> Stop? {
  claim (result is none) == (misses_bowls(yard, pose) and misses_walls(pose))

  for wheel in Wheel.all {
    place = pose.place_of(wheel) else continue
    if not is_inside_walls(place) { return :hit_wall(wheel) }
    if yard.bowls.first_where(bowl => bowl.is_hit_by(wheel, pose)) is some(bowl) {
      return :hit_bowl(wheel, bowl)
    }
  }

  none
}

// Rubs out all but the first `steps` steps, so that the ride can go on from there.
pub fn Ride.wind_back(edit self, steps: Int) {
  require 0 <= steps <= @steps()
  claim never panics
  claim identical(@poses, (old @poses)[..steps + 1]) and @status is :rolling
  claim identical(@headings, (old @headings)[..steps])

  @poses.truncate(steps + 1)
  @headings.truncate(steps)
  @status = :rolling
}
