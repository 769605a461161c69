// What a dab of paint and a flower have in common: the count of the carpet that each stands for,
// and the way that it grows.
import shading { Rgb, Vec2, random, vec2 }
import ../rules/carpet
import ../rules/forest
import ./palette { hue_colors }
import ./scene { project }

// One of the carpet's counts, with where it's drawn and in what color.
pub data Fleck { index: u32, at: Vec2, lane: F32, color: Rgb }

pub fn Fleck.new(index: Size) -> Fleck {
  spot = carpet.spot_of(index)
  x = (F32(spot.column) + random(index * 3)) / F32(forest.columns_per_meter)
  lane = F32(spot.lane)
  brightness: F32 = if forest.is_sunlit(spot.column) { 1 } else { 0.42 }
  Fleck {
    index: u32(index),
    at: project(vec2(x, 0), lane + random(index * 3 + 1) - 0.5),
    lane,
    color: hue_colors[carpet.layer_of(u32(index))] * brightness,
  }
}

// A length that eases toward what a count calls for. It's `now` this long, and had `to_go` before
// its latest step.
pub data Eased { now: F32 = 0, to_go: F32 = 0 }

// Goes this `part` of the way. Another recording's carpet, or a color that's been raked, would
// mislead while it faded, so those go at once.
pub fn Eased.approach(edit self, wanted: F32, part: F32, is_swapped: Bool) {
  if is_swapped or wanted == 0 { @now = wanted }
  @to_go = wanted - @now
  @now += @to_go * min(part, 1)
}
