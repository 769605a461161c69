// How the colors share out each spot of a carpet. It goes by weight, so the color that's likeliest
// to land there shows the most, however often the others have been shaken.
import gpu
import shading { mix, saturate }
import ../rules/carpet { layer_count }
import ../rules/entry { Hue }

// A coat of paint is about as many landings as one full shake leaves.
const landings_per_coat: F32 = 1000

// Wet paint weighs this many times as much as dry, so it outweighs all seven other colors.
const wet_weight: F32 = 20

// All the paint of one color, and the `weight` that each of its landings has.
data Layer { coats: F32, weight: F32 }

// However many coats there are, together they weigh as much as one. The first coat of a design
// that's in the round is wet, and dries over the next half coat.
fn Layer.new(landings: Int, is_in_round: Bool) -> Layer {
  coats = F32(landings) / landings_per_coat
  wetness = if is_in_round { saturate(3 - 2 * coats) } else { 0 }
  Layer { coats, weight: mix(1, wet_weight, wetness) / max(coats, 1) }
}

// One recording's counts, weighed. `fewest_coats` is how many the thinnest color has, or 0 if
// there's no paint.
pub type Shares {
  counts: gpu.Buffer<u32>,
  layers: gpu.Buffer<Layer>,
  pub readonly fewest_coats: F32,
}

// `in_round` has the colors of the designs that are being compared.
pub fn Shares.new(counts: [u32], in_round: [Hue]) -> Shares {
  layers = Hue.all.map(hue => Layer(carpet.landings_of(hue, counts), in_round.has(hue)))
  Shares {
    counts: gpu.Buffer.of(counts),
    layers: gpu.Buffer.of(layers),
    fewest_coats: layers.map(layer => layer.coats).filter(coats => coats > 0).min() else 0,
  }
}

// What one color has of one spot: its own `landings`, out of `all_landings`, and a `part` of the
// spot from 0.0 to 1.0.
pub data Portion { landings: F32, all_landings: F32, part: F32 }

// Most counts are 0, and those get all zeros, without a look at the rest of their spot.
pub fn Shares.portion_of(self, index: u32) -> Portion {
  (counts, layers) = (@counts.items(), @layers.items())
  if counts[index] == 0 { return Portion { landings: 0, all_landings: 0, part: 0 } }

  var all_landings: F32 = 0, all_weight: F32 = 0
  for layer in 0..layer_count {
    count = F32(counts[carpet.index_beside(index, u32(layer))])
    all_landings += count
    all_weight += count * layers[layer].weight
  }

  landings = F32(counts[index])
  part = landings * layers[carpet.layer_of(index)].weight / all_weight
  Portion { landings, all_landings, part }
}
