// The carpet's paint, as a dab for each color on each spot.
import shading { Quad, Rgba, Vec2, log2, sin, sqrt, vec2, white }
import ./fleck { Eased, Fleck }
import ./scene { Scene }
import ./shares { Portion }

// A dab takes about a seventh of a second to spread, so the paint keeps up with the landings.
const spreading_rate: F32 = 7

pub data Dab { fleck: Fleck, radius: Eased = Eased {} }

pub fn Dab.spread(edit self, portion: Portion, seconds: F32, is_swapped: Bool) {
  @radius.approach(radius_for(portion), seconds * spreading_rate, is_swapped)
}

// A spot's paint widens slowly with all of its landings, and each color has its part of that area.
fn radius_for(portion: Portion) -> F32 {
  if portion.landings == 0 { return 0 }
  min(0.25 + 0.045 * log2(portion.all_landings), 0.5) * sqrt(portion.part)
}

pub fn Dab.quad(self) -> Quad {
  Quad.rectangle(@fleck.at, vec2(2.6, 1.6) * @radius.now, sin(@fleck.at.x * 5 + @fleck.lane) * 0.4)
}

pub fn Dab.color_at(self, scene: Scene, uv: Vec2) -> Rgba {
  outside = ((uv * 2 - 1).length() - 0.85) * @radius.now

  // Fresh paint sparkles.
  @fleck.color.mix(white, max(@radius.to_go, 0) * 2).with_alpha(scene.cover(outside))
}
