// What all the shaders share: the light, the time, and the way that lanes are laid out.
import shading { Rgb, Vec2, fract, saturate, smoothstep, srgb, vec2 }
import ../rules/forest
import ../rules/wind { Recording }

// `sun` and `shade` are the light that falls on things, and the others are colors of the air.
pub data Light { zenith: Rgb, horizon: Rgb, mist: Rgb, cloud: Rgb, sun: Rgb, shade: Rgb }
pub Light is vector

pub table light_of(recording: Recording) -> Light {
  :morning => Light(0x1f5c9c, 0x84bcc4, 0x2a6670, 0xfff0dc, 0xfff0c0, 0x8fb4cc)
  :noon    => Light(0x1458c0, 0x72b8e8, 0x2c7466, 0xffffff, 0xfffbe0, 0x9cc0c8)
  :evening => Light(0x2b2c63, 0xf09a72, 0x463a6a, 0xf2a58e, 0xffbf80, 0x8580b8)
}

fn Light.new(zenith: u32, horizon: u32, mist: u32, cloud: u32, sun: u32, shade: u32) -> Light {
  Light {
    zenith: srgb(zenith),
    horizon: srgb(horizon),
    mist: srgb(mist),
    cloud: srgb(cloud),
    sun: srgb(sun),
    shade: srgb(shade),
  }
}

// `pixel` is the size of one in meters, and `drift` is how many meters the wind has blown so far.
pub data Scene { light: Light, time: F32, drift: F32, pixel: F32 }

// How much of a pixel a shape covers, if the pixel is this far outside its edge.
pub fn Scene.cover(self, outside: F32) -> F32 { saturate(0.5 - outside / @pixel) }

// How a color looks when `exposure` of the sun reaches it.
pub fn Scene.lit(self, color: Rgb, exposure: F32) -> Rgb {
  color * @light.shade.mix(@light.sun * 1.25, exposure)
}

pub const lane_depth: F32 = 0.45
pub const ground_depth: F32 = lane_depth * F32(forest.lane_count)
const eye_level: F32 = 50

// The ground is seen from a little to one side, so its back edge is drawn farther left.
const skew: F32 = 0.35

// Nearer lanes are drawn lower down, and less so toward the level of the viewer's eye.
pub fn project(at: Vec2, lane: F32) -> Vec2 {
  nearness = (lane + 0.5) * lane_depth
  vec2(at.x - (ground_depth - nearness) * skew, at.y - nearness * (1 - at.y / eye_level))
}

// The x in the forest of the ground that's drawn at this place.
pub fn ground_x(at: Vec2) -> F32 { at.x + (ground_depth + at.y) * skew }

const sunny_spans = forest.clearings.map(it => vec2(F32(it.from), F32(it.to)))

// This is 1.0 on the ground that scores and 0.0 in the shade, with `blur` meters between them.
pub fn sunlight(x: F32, blur: F32) -> F32 {
  var inside: F32 = -99
  for span in sunny_spans { inside = max(inside, min(x - span.x, span.y - x)) }
  smoothstep(-blur / 2, blur / 2, inside)
}

// Like shading's `random`, but with no 64-bit numbers, which are slow on a GPU.
pub fn scatter(number: F32) -> F32 {
  once = fract(number * 0.1031)
  twice = once * (once + 33.33)
  fract(twice * twice * 2)
}
