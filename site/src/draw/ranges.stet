// A chart in the soil, with a seam for each design of this round that's thickest under the ground
// where most of its seeds landed. A reliable design makes one lump, and a lucky one a long thread.
import shading { sqrt, srgb, vec2, white }
import ../rules/flock { Flock }
import ../rules/forest { columns_per_meter }
import ./strokes { Stroke }

const first_seam_y: F32 = -11.3
const seam_spacing: F32 = 2.3

pub fn chart(flocks: [Flock]) -> List<Stroke> {
  seams = flocks.map(flock => by_meter(flock.landings))
  peak = seams.flat_map(counts => counts).max() else return []

  var bars = List<Stroke>()
  for row, counts in seams {
    (y, color) = (first_seam_y - seam_spacing * F32(row), srgb(flocks[row].entry.hue.hex))
    bars.push(Stroke {
      from: vec2(0, y),
      to: vec2(F32(forest.width), y),
      radius: 0.04,
      color: white.with_alpha(0.04),
    })

    for meter, count in counts {
      if count == 0 { continue }

      // The square root lets a handful of seeds show beside hundreds.
      (middle, half) =
        (vec2(F32(meter) + 0.5, y), vec2(0, 0.85 * sqrt(F32(count - 1) / F32(peak)) + 0.01))
      bars.push(Stroke {
        from: middle - half,
        to: middle + half,
        radius: 0.3,
        color: color.opaque(),
      })
    }
  }

  bars
}

fn by_meter(landings: [Int]) -> List<Int> {
  List.filled_by(
    forest.width,
    meter => landings[meter * columns_per_meter..(meter + 1) * columns_per_meter].sum(),
  )
}
