// The recorded gusts. Nothing here is random and nothing is remembered, so the air depends only on
// which recording is playing, and how far it has got.
import math { tau }
import vectors { vec2 }
import ./flight { Vector, tick_seconds }
import ./forest

// A tape has a digit for each second, which is the wind's speed above the trees in meters a second.
// `warmth` is how fast air rises over a wide clearing, and `swirl` is the speed of the eddies.
pub table Recording | title: Str       | warmth: F64 | swirl: F64 | tape: Str {
  morning           | "Breezy morning" | 1.9         | 0.55       | "333455432222234543211123356653222112344322122233"
  noon              | "Warm noon"      | 3.4         | 0.4        | "222332221112233221111222344322111122332211112222"
  evening           | "Gusty evening"  | 0.9         | 1.1        | "456898654345799865433457865434689975433456754334"
}

// A gust takes time to cross the forest, so the far trees feel it later.
const gust_travel_speed = 14.0

// The air everywhere at one tick of a recording.
pub data Air { recording: Recording, tick: Int }

pub fn Air.seconds(self) -> F64 { F64(@tick) * tick_seconds }

// The wind at a place, in meters a second. The trees and the ground slow the lowest air.
pub fn Air.at(self, place: Vector) -> Vector {
  openness = 0.35 + 0.65 * ease(place.y / 30.0)
  vec2(@gust(place.x) * openness, @updraft(place)) + @eddies(place) * ease(place.y / 8.0)
}

// The speed above the trees, which is read from the tape. That plays in a loop.
pub fn Air.gust(self, x: F64) -> F64 {
  tape = @recording.tape
  seconds = @seconds() - (x - F64(forest.mother.x)) / gust_travel_speed
  index = seconds.floor().to_int_clamped().floor_mod(tape.size)
  (before, after) = (F64(tape[index] - '0'), F64(tape[(index + 1) % tape.size] - '0'))
  before + (after - before) * ease(seconds - seconds.floor())
}

// Sunlit ground warms the air above it, which rises in a column that leans with the wind.
pub fn Air.updraft(self, place: Vector) -> F64 {
  source = place.x - 0.15 * place.y
  for clearing in forest.clearings {
    breadth = F64(clearing.to - clearing.from)
    across = (source - F64(clearing.from)) / breadth
    if 0.0 < across < 1.0 {
      strength = @recording.warmth * min(breadth / 18.0, 1.0) * 4.0 * across * (1.0 - across)
      return strength * ease(place.y / 12.0) * ease((60.0 - place.y) / 25.0)
    }
  }

  0.0
}

// Each wave blows at right angles to the way that it travels, so that it stirs the air and doesn't
// pile it up.
fn Air.eddies(self, place: Vector) -> Vector {
  seconds = @seconds()
  broad = vec2(0.5, -0.9) * wave(place.x * 0.135 + place.y * 0.075 - seconds * 0.7)
  middling = vec2(0.8, 0.6) * wave(place.x * 0.18 - place.y * 0.24 - seconds * 0.9)
  fine = vec2(-0.4, 0.5) * wave(place.x * 0.45 + place.y * 0.36 - seconds * 1.7)
  (broad + middling + fine) * @recording.swirl
}

// Two parabolas that are close to a sine, and several times quicker.
fn wave(angle: F64) -> F64 {
  turns = angle / tau
  phase = 1.0 - 2.0 * (turns - turns.floor())
  4.0 * phase * (1.0 - phase.abs())
}

// Goes smoothly from 0.0 to 1.0 as `part` does, and no farther.
fn ease(part: F64) -> F64 {
  kept = part.clamp(0.0, 1.0)
  kept * kept * (3.0 - 2.0 * kept)
}
