// What the ride has to do, and how it's going.
import icons { Icon }
import ./level { Level, Marks }
import ./paint/brush
import ./ride { Ride }
import ./rig { Wheel }
import ./words { meters, wheel_name }

pub view Scorecard(level: Level, ride: Ride) {
  <ul class="scorecard" aria-label="This ride">
    for wheel in Wheel.all { <Lumps ride={ride} wheel={wheel}/> }
    <Stars level={level} marks={level.marks_for(ride)} centimeters={ride.centimeters()}/>
  </ul>
}

pub view Stars(level: Level, marks: Marks, centimeters: Int) {
  par = level.par_meters else return

  <Star is_kept={marks.is_clean} goal="No wheel on another’s lump">
    if marks.is_clean { "Clean" } else { "Smudged" }
  </Star>
  <Star is_kept={marks.is_short} goal="No longer than {par} m">{meters(centimeters)}</Star>
}

view Lumps(ride: Ride, wheel: Wheel) {
  live tally = ride.tally(wheel)

  if @tally.marked > 0 {
    <li>
      <span class="swatch" style.background-color={brush.wheel_color(wheel)}></span>
      <span>"Lumps for the {wheel_name(wheel)} "</span>
      <b class.done={@tally.is_done()}>"{@tally.pressed} of {@tally.marked}"</b>
    </li>
  }
}

view Star(is_kept: Bool, goal: Str, children: view()) {
  <li class="mark" class.lost={not is_kept}>
    <Icon name={icons.star}/>
    <span>"{goal} "</span>
    <b>children()</b>
  </li>
}
