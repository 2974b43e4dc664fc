// How far the evening has got. Each of these goes from 0 to 1, and back again at dawn.
import ../crayon/curves { ramp }
import ../rules/calendar { Hour, day_length, dusk, nightfall, noon }

pub fn sunset(hour: Hour) -> F64 {
  ramp(F64(hour), F64(dusk - 30), F64(dusk + 40)) + ramp(F64(hour), 100, 20)
}

pub fn darkness(hour: Hour) -> F64 {
  ramp(F64(hour), F64(dusk + 45), F64(nightfall + 30)) + ramp(F64(hour), 40, 0)
}

expect darkness(noon) == 0.0 and sunset(noon) == 0.0
expect darkness(day_length) == 1.0 and darkness(0) == 1.0
