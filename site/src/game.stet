// The ride that's under way, and everything that a player can do to it.
import extra/undo { History }
import ./design { Design }
import ./level { Level }
import ./levels
import ./line { Line, steps_kept }
import ./ride { Ride }
import ./rig { Gear, Rig, steering_limit }
import ./saved_drafts
import ./saved_wall
import ./tiles
import ./vector { Vector }
import ./yard { Yard }

// What one press of a key does.
const steps_per_key = 5
const degrees_per_key = 5

pub var level = saved_wall.first_unwon
pub var ride = saved_drafts.last_synced
pub var line: Line? = none

// The design that the workshop shows, while that's open. The ride is then its test ride.
pub var design: Design? = none
pub live is_in_workshop = @design is not none

// A tile takes its par and its place on the wall from the level, so the ride has to be in that
// yard.
tested claim Yard { ..@ride.yard, rig: @level.yard.rig } == @level.yard
tested claim @ride.yard.rig == @level.yard.rig or @level.is_open_yard()

// The test ride that's shown is exactly the one that would be saved, kept and shared.
tested claim if @design is some(shown) { shown.ride() == @ride }

// How far the handlebars are turned, in degrees clockwise.
pub var bars = 0.0

// Whether the last press was on neither the front wheel nor its track.
pub var has_missed = false

// The pointer that's drawing. Any other finger is ignored until it lifts.
var drawing_pointer: Int? = none

data Snapshot { ride: Ride, design: Design? }

var history = History<Snapshot>.new(max_steps: 100)

// The ride as it was when this move began. It goes into the history once the move changes
// something, so that Undo never seems to do nothing.
var before_move: Ride? = none
var is_key_move = false

pub type Edit = single | typed

// The last move, if that was an edit which the next may carry on.
var last_edit: Edit? = none
var is_arrow_repeating = false

pub live can_undo = @history.can_undo()
pub live can_redo = @history.can_redo()
pub live has_begun = @ride.steps() > 0 or @ride.status is not :rolling
pub live is_drawing = @drawing_pointer is not none
live has_line_to_ride = @ride.status is :rolling and (@line?.ahead.size else 0) > 0
pub live is_between_moves = not @is_drawing and not @has_line_to_ride

pub fn press(pointer: Int, place: Vector) {
  if @is_drawing and @drawing_pointer != pointer { return }
  catch_up()
  if @ride.status is :finished { return }

  kept = steps_kept(@ride, place) else {
    @has_missed = true
    return
  }

  begin_move()
  @ride.wind_back(kept)
  note_change()
  @line = Line(@ride.pose().front, place)
  @drawing_pointer = pointer
}

pub fn drag(pointer: Int, place: Vector) {
  if @drawing_pointer != pointer { return }
  if edit @line is some(line) { line.draw_to(place) }
}

pub fn release(pointer: Int) {
  if @drawing_pointer == pointer { @drawing_pointer = none }
}

// The further behind the wheel is, the faster it rolls.
task chase_line {
  run while @has_line_to_ride

  loop {
    _ = await Window.next_frame()
    follow_line(6 + (@line?.ahead.size else 0) / 4)
  }
}

// Every key and press begins with this, so that what it does can't cut a line short. It may finish
// the ride.
pub fn catch_up() { follow_line(Int.max_value()) }

fn follow_line(count: Int) {
  if not @has_line_to_ride { return }
  if edit @line is some(line) { line.lead(edit @ride, count: count) }
  note_change()
}

// The keys stop a notch short of the steering limit.
pub fn steer(notches: Int) {
  most = steering_limit / degrees_per_key - 1
  notch = (@bars / F64(degrees_per_key)).round().to_int_clamped() + notches
  @bars = F64(notch.clamp(-most, most) * degrees_per_key)
}

pub fn pedal(gear: Gear, is_repeat: Bool) {
  begin_key_move(is_repeat)
  turn = (@bars + if gear == :backward { 180.0 } else { 0.0 }).to_radians()
  for _ in 0..steps_per_key {
    @ride.roll(@ride.yard.heading_for(@ride.pose().frame().angle() + turn))
  }

  note_change()
}

pub fn rub_out(is_repeat: Bool) {
  begin_key_move(is_repeat)
  @ride.wind_back(max(@ride.steps() - steps_per_key, 0))
  note_change()
}

pub fn start_over() {
  tiles.put_away()
  begin_move()
  @ride.wind_back(0)
  note_change()
}

pub fn choose_rig(rig: Rig) {
  if rig == @ride.yard.rig { return }
  begin_move()
  @ride = Ride(Yard { ..@ride.yard, rig })
  note_change()
}

// The page reports every key before it acts, so no control has to know whether its key is held.
pub fn note_key(event: KeyEvent) {
  is_arrow = event.key.starts_with("Arrow")
  @is_arrow_repeating = is_arrow and event.repeat
  if is_arrow and not event.repeat and @last_edit == :single { @last_edit = none }
}

pub fn end_key_repeat() { @is_arrow_repeating = false }

// An edit in the workshop. A run of typing makes one move, and so does a held key.
pub fn redesign(edited: Design, kind: Edit) {
  if @design == edited { return }
  carries_on = @last_edit == kind and (kind == :typed or @is_arrow_repeating)
  if not carries_on { @history.record(snapshot()) }
  show_design(edited)
  @last_edit = kind
}

pub fn undo() {
  var now = snapshot()
  @history.undo(edit now)
  restore(now)
}

pub fn redo() {
  var now = snapshot()
  @history.redo(edit now)
  restore(now)
}

fn snapshot() -> Snapshot { Snapshot { ride: @ride, design: @design } }

fn restore(take wanted: Snapshot) {
  @ride = take wanted.ride
  @design = take wanted.design
  if @design is some(edited) { @level = levels.workshop(edited) }
  settle()
}

pub fn show_yard(chosen: Level, take resumed: Ride) {
  @level = chosen
  restore(Snapshot { ride: resumed, design: none })
}

pub fn show_design(design: Design) { restore(Snapshot { ride: design.ride(), design }) }

pub fn forget_moves() { @history.clear() }

fn begin_move() {
  end_move()
  @before_move = @ride
}

// A key that's held down makes one move, however often it repeats.
fn begin_key_move(is_repeat: Bool) {
  if not (is_repeat and @is_key_move) { begin_move() }
  @is_key_move = true
}

fn note_change() {
  if @before_move != @ride and @before_move.take() is some(before) {
    @history.record(Snapshot { ride: before, design: @design })
  }

  @bars = @ride.last_steering()
  if @design is some(shown) {
    // A move that changes nothing doesn't cost the steps beyond a stop.
    if @before_move is none { @design = shown.with_ride(@ride) }
  }

  if @ride.status is :finished {
    end_move()
    if not @is_in_workshop { tiles.hang_and_show_ridden() }
  }
}

// Ends whatever move was under way, after the ride has been swapped for another.
fn settle() {
  end_move()
  @before_move = none
  @bars = @ride.last_steering()
}

fn end_move() {
  @line = none
  @drawing_pointer = none
  @is_key_move = false
  @last_edit = none
  @has_missed = false
}
