// The ride that's under way, and the moves that a player makes on it.
import ./design { Design }
import ./level { Level }
import ./levels
import ./line { Line, steps_kept }
import ./ride { Ride }
import ./rig { Gear, Rig, steering_limit }
import ./saved_drafts
import ./saved_wall
import ./tiles
import ./undoing { Move }
import ./vector { Vector }
import ./yard { Yard }

// What one press of a key does.
const steps_per_key = 5
const degrees_per_key = 5

pub var level = saved_wall.first_unwon
pub var ride = saved_drafts.last_synced

// The design that the workshop shows, while that's open. The ride is then its test ride.
pub var design: Design? = none
pub live is_in_workshop = @design is not none

// A tile takes its par and its rack from the level, so the ride has to be in that yard.
tested claim Yard { ..@ride.yard, rig: @level.yard.rig } == @level.yard
tested claim @ride.yard.rig == @level.yard.rig or @level.is_open_yard()

// The test ride that's shown is exactly the one that would be saved, kept and shared.
tested claim if @design is some(shown) { shown.ride() == @ride }

// How far the handlebars are turned, in degrees clockwise.
pub var bars = 0.0

// Whether the last press was on neither the front wheel nor its track.
pub var has_missed = false

pub var line: Line? = none

// The pointer that's drawing the line. Any other finger is ignored until it lifts.
var drawing_pointer: Int? = none

pub live has_begun = @ride.steps() > 0 or @ride.status is not :rolling
pub live is_drawing = @drawing_pointer is not none
live has_line_to_ride = @ride.status is :rolling and (@line?.ahead.size else 0) > 0
pub live is_between_moves = not @is_drawing and not @has_line_to_ride

pub fn press(pointer: Int, place: Vector) {
  if @is_drawing and @drawing_pointer != pointer { return }
  catch_up()
  if @ride.status is :finished { return }

  steps = steps_kept(@ride, place) else {
    @has_missed = true
    return
  }

  begin_move(:single)
  @ride.wind_back(steps)
  after_riding()
  @line = Line(@ride.pose().front, place)
  @drawing_pointer = pointer
}

pub fn drag(pointer: Int, place: Vector) {
  if @drawing_pointer != pointer { return }
  if edit @line is some(line) { line.draw_to(place) }
}

pub fn release(pointer: Int) {
  if @drawing_pointer == pointer { @drawing_pointer = none }
}

// The further behind the wheel is, the faster it rolls.
task chase_line {
  run while @has_line_to_ride

  loop {
    _ = await Window.next_frame()
    follow_line(6 + (@line?.ahead.size else 0) / 4)
  }
}

// Every key and press begins with this, so that what it does can't cut a line short. It may finish
// the ride.
pub fn catch_up() { follow_line(Int.max_value()) }

fn follow_line(count: Int) {
  if not @has_line_to_ride { return }
  if edit @line is some(line) { line.lead(edit @ride, count: count) }
  after_riding()
}

// The keys stop a notch short of the steering limit.
pub fn steer(notches: Int) {
  most = steering_limit / degrees_per_key - 1
  notch = (@bars / F64(degrees_per_key)).round().to_int_clamped() + notches
  @bars = F64(notch.clamp(-most, most) * degrees_per_key)
}

pub fn pedal(gear: Gear) {
  begin_move(:riding_key)
  turn = (@bars + if gear == :backward { 180.0 } else { 0.0 }).to_radians()
  for _ in 0..steps_per_key {
    @ride.roll(@ride.yard.heading_for(@ride.pose().frame().angle() + turn))
  }

  after_riding()
}

pub fn rub_out() {
  begin_move(:riding_key)
  @ride.wind_back(max(@ride.steps() - steps_per_key, 0))
  after_riding()
}

pub fn start_over() {
  tiles.put_away()
  begin_move(:single)
  @ride.wind_back(0)
  after_riding()
}

pub fn choose_rig(rig: Rig) {
  if rig == @ride.yard.rig { return }
  begin_move(:single)
  @ride = Ride(Yard { ..@ride.yard, rig })
  after_riding()
}

fn begin_move(move: Move) {
  if undoing.begin_move(move) { let_go() }
}

fn after_riding() {
  @bars = @ride.last_steering()

  // A move that changes nothing doesn't cost a test ride its steps beyond a stop.
  has_changed = undoing.record_move()
  if has_changed and @design is some(shown) { @design = shown.with_ride(@ride) }
  if @ride.status is :finished { finish() }
}

fn finish() {
  let_go()
  tiles.hang_and_show_ridden()
}

// Forgets the last press on the yard, and any of its line that's still to be ridden.
fn let_go() {
  @line = none
  @drawing_pointer = none
  @has_missed = false
}

// All that a move can change.
pub data Snapshot { ride: Ride, design: Design? }

pub fn snapshot() -> Snapshot { Snapshot { ride: @ride, design: @design } }

// Swaps the ride for another, which isn't a move.
pub fn show(take wanted: Snapshot) {
  let_go()
  @ride = take wanted.ride
  @design = take wanted.design
  @bars = @ride.last_steering()
  if @design is some(shown) { @level = levels.workshop(shown) }
}

pub fn show_yard(level: Level, take ride: Ride) {
  @level = level
  show(Snapshot { ride, design: none })
}

pub fn show_design(design: Design) { show(Snapshot { ride: design.ride(), design }) }
