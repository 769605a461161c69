// A chart in the soil, with a seam for each design of this round that's thickest under the ground
// where most of its seeds landed. A reliable design makes one lump, and a lucky one a long thread.
import shading { Rgb, Vec2, sqrt, srgb, vec2, white }
import ../rules/flock { Flock }
import ../rules/forest { columns_per_meter }
import ./strokes { Stroke }

const first_seam_y: F32 = -11.3
const seam_spacing: F32 = 2.3

// A bar is as tall as it can be once this share of a design's seeds has landed on its meter.
const full_share: F32 = 0.035

pub fn chart(flocks: [Flock]) -> List<Stroke> {
  var marks = List<Stroke>()
  for row, flock in flocks {
    (y, color) = (first_seam_y - seam_spacing * F32(row), srgb(flock.entry.hue.hex))
    marks.push(Stroke {
      from: vec2(0, y),
      to: vec2(F32(forest.width), y),
      radius: 0.04,
      color: white.with_alpha(0.03),
    })

    landings = flock.distances.landings
    for meter in 0..forest.width {
      count = landings[meter * columns_per_meter..(meter + 1) * columns_per_meter].sum()
      if count == 0 { continue }
      marks.push(bar(vec2(F32(meter) + 0.5, y), F32(count) / F32(flock.tally.released), color))
    }
  }

  marks
}

// Even a single seed leaves a dot.
fn bar(middle: Vec2, share: F32, color: Rgb) -> Stroke {
  fullness = min(share / full_share, 1)
  half = vec2(0, 0.01 + 0.7 * fullness)
  Stroke {
    from: middle - half,
    to: middle + half,
    radius: 0.2 + 0.22 * sqrt(fullness),
    color: color.opaque(),
    is_rounded: true,
  }
}
