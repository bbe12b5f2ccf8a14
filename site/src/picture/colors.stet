// The color of each paint at each tone, from deep shade at 0 to a glint at 1.
import vectors { Vec3, vec3 }

pub data Stop { tone: F64, color: Vec3<F64> }

pub const red: List<Stop> = [
  stop(0.0, 0x4d040c),
  stop(0.25, 0x8f0b18),
  stop(0.5, 0xd31e25),
  stop(0.7, 0xf0452b),
  stop(0.87, 0xff7f45),
  stop(1.0, 0xffc288),
]

// While the fish lies flat, its loose pieces are still in their places, but pale.
pub const pale: List<Stop> = [stop(0.0, 0xc9705f), stop(0.5, 0xf4a993), stop(1.0, 0xffe6d4)]

pub const gold: List<Stop> = [stop(0.0, 0x7a4310), stop(0.5, 0xf6c453), stop(1.0, 0xfff7d6)]

fn stop(tone: F64, color: Int) -> Stop {
  Stop { tone, color: vec3(F64(color >> 16), F64((color >> 8) & 255), F64(color & 255)) }
}

// The color as CSS writes it.
pub fn at(stops: [Stop], tone: F64) -> Text {
  next = max(stops.find_where(it => it.tone >= tone) else (stops.size - 1), 1)
  (low, high) = (stops[next - 1], stops[next])
  color = low.color.mix(high.color, (tone - low.tone) / (high.tone - low.tone))
  "rgb({color.x.round()} {color.y.round()} {color.z.round()})"
}

expect at(red, 0.0) == "rgb(77 4 12)" and at(red, 0.5) == "rgb(211 30 37)"
expect at(gold, 0.25) == "rgb(184 132 50)" and at(gold, 1.0) == "rgb(255 247 214)"
