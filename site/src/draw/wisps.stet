// Streaks that show the wind. Each follows the same air that the seeds fly in.
import math { pi }
import shading { random, saturate, sin, srgb, white }
import vectors { vec2 }
import ../rules/flight { Vector }
import ../rules/forest
import ../rules/wind { Air }
import ./scene { project }
import ./strokes { Stroke }

const roaming_count = 36
const per_clearing = 8
const lifetime = 3.2
const segments = 20
const warm_color = srgb(0xffe9a0)

pub fn streaks(air: Air, time: F64) -> List<Stroke> {
  var all = List<Stroke>()
  for number in 0..roaming_count + per_clearing * forest.clearings.size {
    // Each time that a wisp fades, it starts again somewhere else.
    lives = time / lifetime + F64(random(number))
    luck = (lives.floor().to_int_clamped(0, 1_000_000) * 100 + number) * 2
    start = start_of(number, F64(random(luck)), F64(random(luck + 1)))
    add_wisp(edit all, air, start, F32(lives - lives.floor()))
  }

  all
}

// Some start low in each clearing, to show the warm air rising.
fn start_of(number: Int, across: F64, up: F64) -> Vector {
  if number < roaming_count {
    return vec2(across * F64(forest.width) - 10.0, 8.0 + up * 44.0)
  }

  clearing = forest.clearings[(number - roaming_count) / per_clearing]
  vec2(F64(clearing.from) + across * 0.55 * F64(clearing.to - clearing.from), 4.0 + up * 18.0)
}

// As `age` goes from 0.0 to 1.0, the bright part of a wisp slides from its start to its end.
fn add_wisp(edit all: List<Stroke>, air: Air, start: Vector, age: F32) {
  var at = start
  for k in 0..segments {
    next = at + air.at(at) * (2.0 * lifetime / F64(segments))
    strength = saturate(1 - (F32(k) / F32(segments) - age).abs() * 3.5) * sin(age * pi)
    if strength > 0 {
      warmth = saturate(F32(air.updraft(at)))
      all.push(Stroke {
        from: project(at.to_f32(), 10),
        to: project(next.to_f32(), 10),
        radius: (0.06 + 0.05 * warmth) * strength,
        color: white.mix(warm_color, warmth).with_alpha(strength * (0.3 + 0.4 * warmth)),
      })
    }

    at = next
  }
}
