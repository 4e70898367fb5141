import ./levels
import ./ride_helpers { pedal }
import ./route { ride_along }

type Degrees = Int where -70 <= it <= 70
type Move = forward(Degrees) | backward(Degrees) | rub_out(u8)

test "an unfinished ride comes back from its save exactly as it was" (rig: Rig, moves: List<Move>) {
  level = levels.all[11]
  var ride = Ride(Yard { ..level.yard, rig })
  for move in moves {
    degrees = match move {
      :forward(bars) => F64(bars)
      :backward(bars) => F64(bars + 180)
      :rub_out(steps) => {
        ride.wind_back(max(ride.steps() - steps % 16, 0))
        continue
      }
    }

    pedal(edit ride, 15, degrees: degrees)
  }

  resumed = json.decode<Draft>(json.encode(draft_of(ride))).resumed_in(level)
  expect resumed == if ride.status is :finished { Ride(ride.yard) } else { ride }
}

test "each hint's ride comes back at the gate, unless it went through" {
  level = levels.all[each(0..levels.all.size)]
  var ride = ride_along(level.route, level.yard)
  expect draft_of(ride).resumed_in(level) == Ride(level.yard)

  overrun = Draft { rig: level.yard.rig, headings: ride.headings }
  ride.wind_back(ride.steps())
  expect draft_of(ride).resumed_in(level) == ride and overrun.resumed_in(level) == ride
}

test "a save can't bring another rig into a puzzle" {
  level = levels.all[0]
  expect Draft { rig: :tandem, headings: [] }.resumed_in(level) == Ride(level.yard)
}

test "any heading that can be read from a save can be ridden" (heading: F64) {
  draft = json.try_decode<Draft>(`{"rig":"bicycle","headings":[` + "{heading}]\}")
  expect (draft is not none) == (heading.abs() <= 13.0)
  if draft is some(read) { expect read.resumed_in(levels.all[0]).headings == [heading] }
}

expect json.try_decode<Draft>(`{"rig":"bicycle","headings":[1e999]}`) is none
expect json.try_decode<Draft>(`{"rig":"bicycle","headings":[-17704458512441950]}`) is none
