// The ride that's under way, and everything that a player can do to it.
import ./levels
import ./line { Line, steps_kept }
import ./ride { Ride }
import ./vector { Vector }

pub var level = levels.all[0]
pub var ride = Ride(@level.yard)
pub var line: Line? = none

// How far the handlebars are turned, in degrees clockwise.
pub var bars = 0.0

// Whether the last press was on neither the front wheel nor its track.
pub var has_missed = false

// The pointer that's drawing. Any other finger is ignored until it lifts.
var drawing_pointer: Int? = none

pub live is_drawing = @drawing_pointer is not none
live has_line_to_ride = @ride.status is :rolling and (@line?.ahead.size else 0) > 0

pub fn press(pointer: Int, place: Vector) {
  if @is_drawing and @drawing_pointer != pointer { return }
  follow_line()
  if @ride.status is :finished { return }

  kept = steps_kept(@ride, place)
  @has_missed = kept is none
  @ride.wind_back(kept else return)
  @bars = @ride.last_steering()
  @line = Line(@ride.pose().front, place)
  @drawing_pointer = pointer
}

pub fn drag(pointer: Int, place: Vector) {
  if @drawing_pointer != pointer { return }
  if edit @line is some(line) { line.draw_to(place) }
}

pub fn release(pointer: Int) {
  if @drawing_pointer == pointer { @drawing_pointer = none }
}

// The further behind the wheel is, the faster it rolls.
task chase_line {
  run while @has_line_to_ride

  loop {
    _ = await Window.next_frame()
    follow_line(count: 6 + (@line?.ahead.size else 0) / 4)
  }
}

fn follow_line(count: Int = Int.max_value()) {
  if not @has_line_to_ride { return }
  if edit @line is some(line) { line.lead(edit @ride, count: count) }
  @bars = @ride.last_steering()
}
