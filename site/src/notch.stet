// A link has room for only two bytes of each step. Rounding a ride afterward could change how it
// ends, since reversing magnifies the least error. So in a made yard, each heading is rounded
// before it's ridden, to one of 65,536 notches around the compass.
import math { tau }

pub type Notch = u16

const notch_count = 65536.0
const radians_per_notch = tau / notch_count

pub fn on_nearest_notch(heading: F64) -> F64 {
  (heading / radians_per_notch).round().floor_mod(notch_count) * radians_per_notch
}

pub fn notch_of(heading: F64) -> Notch {
  u16.wrap((heading / radians_per_notch).round().to_int() else panic("a heading is a small number"))
}

pub fn heading_of(notch: Notch) -> F64 { F64(notch) * radians_per_notch }

test "a heading is rounded by under 0.003°, and then comes back exactly from its notch" {
  for i in -260_000..=260_000 {
    angle = F64(i) / 20_000.0
    heading = on_nearest_notch(angle)
    expect (heading - angle).cos() > 0.003.to_radians().cos()
    expect heading_of(notch_of(heading)) == heading
  }
}
