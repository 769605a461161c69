// The flowers that come up where the carpet lies in the sun.
import shading {
  Quad, Rgba, Vec2, abs, cos, log2, random, sin, smoothstep, sqrt, srgb, vec2, white,
}
import ../rules/carpet
import ../rules/forest
import ./fleck { Eased, Fleck }
import ./scene { Scene }
import ./shares { Portion }

const stem_color = srgb(0x2a6428)

// A flower for every fleck would hide the carpet.
const flowering_share: F32 = 0.05

// A flower takes a couple of seconds to grow, so a child can watch it come up.
const growing_rate: F32 = 0.6

pub data Flower { fleck: Fleck, height: Eased = Eased {} }

pub fn can_flower(fleck: Fleck) -> Bool {
  random(Int(fleck.index) * 3 + 2) < flowering_share
    and forest.is_sunlit(carpet.spot_of(fleck.index).column)
}

// A deep carpet's flowers would hide thin paint. So the flowers on a spot share just one landing
// for each coat that the thinnest color has.
pub fn Flower.grow(edit self, portion: Portion, fewest_coats: F32, seconds: F32, is_swapped: Bool) {
  allowed = portion.part * max(fewest_coats, 1)
  @height.approach(height_for(min(portion.landings, allowed)), seconds * growing_rate, is_swapped)
}

// A part of one landing grows a flower with that part of the area.
fn height_for(landings: F32) -> F32 {
  if landings < 1 { 3 * sqrt(landings) } else { min(3 + 0.5 * log2(landings), 4.8) }
}

// A `height` of 0 hides it.
pub fn Flower.quad(self, scene: Scene, height: F32) -> Quad {
  upward = vec2(0.06 + 0.07 * sin(scene.drift * 0.7 - @fleck.at.x * 0.6), 0.5) * height
  Quad { center: @fleck.at + upward, across: vec2(0.3 * height, 0), down: upward }
}

pub fn Flower.color_at(self, scene: Scene, uv: Vec2) -> Rgba {
  // This is measured from the foot of the stem, in flower heights.
  place = vec2((uv.x - 0.5) * 0.6, uv.y)
  stem = scene.cover(max(abs(place.x) - 0.018, place.y - 0.8) * @height.now)
  on_leaf = vec2(abs(place.x) - 0.12, place.y - 0.32).rotate(vec2(0.8, -0.6))
  leaves = scene.cover(((on_leaf * vec2(0.35, 1)).length() - 0.05) * @height.now)

  on_head = place - vec2(0, 0.78)
  petal_length = 0.14 + 0.08 * abs(cos(2.5 * on_head.y.atan2(on_head.x) + @fleck.lane))
  petals = scene.cover((on_head.length() - petal_length) * @height.now)
  heart = scene.cover((on_head.length() - 0.055) * @height.now)

  // A dark rim and a pale heart set a flower off from a carpet of its own color.
  rim = smoothstep(-0.045, -0.015, on_head.length() - petal_length)
  head = (@fleck.color * (1 - 0.85 * rim)).mix(white, heart)
  stem_color.mix(head, petals).with_alpha(max(max(stem, leaves), petals))
}
