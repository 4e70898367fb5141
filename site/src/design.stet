// The work in the workshop, which is a name, a layout, a test ride and perhaps a par.
import json { Json }
import ./fault { Fault }
import ./layout { Layout }
import ./layout_rules { is_lawful }
import ./notch { Notch, heading_of, notch_of }
import ./ride { Ride }

pub const max_name_length = 30
pub const min_par = 1
pub const max_par = 99

// In whole meters.
pub type Par = Int where min_par <= it <= max_par

// Reads what's typed for a par, where a blank means the usual one.
pub fn par_in(typed: Str) -> Par? {
  if typed.is_blank() { return none }
  number = typed.trim().to_int() else fail Fault.bad_par
  Par.of(number) else fail Fault.bad_par
}

// Reads what's typed in the field of centimeters that has this label.
pub fn centimeters_in(typed: Str, field: Str) -> Int {
  typed.to_int() else fail Fault.not_centimeters(field)
}

// A text field can't hold a line break, so a link can't either.
fn is_short_line(name: Str) -> Bool {
  name.char_count() <= max_name_length and not name.has('\n') and not name.has('\r')
}

pub type Design {
  pub readonly name: Text = "",
  pub readonly layout: Layout = Layout {},
  // Every step of the test ride, including any beyond where the layout now stops it.
  pub readonly notches: List<Notch> = [],
  // This is as it was typed, even if the test ride is longer. None means the usual par.
  pub readonly par: Par? = none,
}
  claim is_short_line(@name)
  claim @layout.fault() is none

pub Design is Json

pub fn Design.new() -> Design { Design {} }

pub fn Design.from_parts(name: Str, layout: Layout, notches: [Notch], par: Par? = none) -> Design {
  claim succeeds == (is_short_line(name) and is_lawful(layout))
  claim if succeeds { result.name == name and result.name.char_count() <= 30 }
  claim if succeeds {
    result.layout == layout and result.notches == notches and result.par == par
  }

  if not is_short_line(name) { fail Fault.long_name }
  if layout.fault() is some(fault) { fail fault }
  Design { name, layout, notches, par }
}

pub fn Design.with_name(self, name: Str) -> Design {
  claim if succeeds { result.par == @par }

  Design.from_parts(name, @layout, @notches, par: @par)
}

pub fn Design.with_par(self, par: Par?) -> Design {
  claim result.par == par
  claim result.name == @name and result.layout == @layout and result.notches == @notches

  Design { ..self, par }
}

pub fn Design.with_layout(self, layout: Layout) -> Design {
  claim succeeds == is_lawful(layout)
  claim if succeeds {
    result.name == @name and result.layout == layout and result.par == @par
  }

  // Only a new rig or entrance costs any of the test ride.
  spec starts_alike = layout.rig == @layout.rig and layout.entrance == @layout.entrance
  claim if succeeds and starts_alike { result.notches == @notches }
  claim if succeeds and not starts_alike { result.notches.is_empty() }

  has_new_start = layout.rig != @layout.rig or layout.entrance != @layout.entrance
  Design.from_parts(@name, layout, if has_new_start { [] } else { @notches }, par: @par)
}

pub fn Design.with_ride(self, ride: Ride) -> Design {
  claim result.par == @par

  Design { ..self, notches: ride.headings.map(notch_of) }
}

// The test ride, as it's judged from its start in the layout as it stands.
pub fn Design.ride(self) -> Ride {
  claim identical(result.yard, @layout.yard())

  var ride = Ride(@layout.yard())
  for notch in @notches { ride.roll(heading_of(notch)) }
  ride
}
