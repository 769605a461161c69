// The carpet's flecks of paint, and the flowers that come up where it lies in the sun.
import gpu
import graphics { RenderPass }
import shading {
  Quad, Rgb, Rgba, Vec2, abs, cos, log2, mix, random, saturate, sin, smoothstep, sqrt, srgb, vec2,
  white,
}
import ../rules/carpet { Carpet, layer_count }
import ../rules/entry { Hue }
import ../rules/forest
import ../rules/wind { Recording }
import ./palette { hue_colors }
import ./scene { Scene, project }

const stem_color = srgb(0x2a6428)

// A flower for every fleck would hide the carpet.
const flowering_share: F32 = 0.05

// A coat of paint is about as many landings as one full shake leaves.
const landings_per_coat: F32 = 1000

// Wet paint weighs this many times as much as dry, so it outweighs all seven other colors.
const wet_weight: F32 = 20

// All the paint of one color, and the `weight` that each of its landings has.
data Layer { coats: F32, weight: F32 }

// However many coats there are, together they weigh as much as one. The first coat of a design
// that's in the round is wet, and dries over the next half coat.
fn Layer.new(counts: [u32], hue: Hue, is_in_round: Bool) -> Layer {
  var landings = 0
  for index in Int(hue)..counts.size by layer_count { landings += counts[index] }
  coats = F32(landings) / landings_per_coat
  wetness = if is_in_round { saturate(3 - 2 * coats) } else { 0 }
  Layer { coats, weight: mix(1, wet_weight, wetness) / max(coats, 1) }
}

// One of the carpet's counts. `size` eases toward what that count calls for, and is still growing
// by `growth`.
data Fleck { index: u32, at: Vec2, lane: F32, color: Rgb, size: F32 = 0, growth: F32 = 0 }

fn Fleck.new(index: Size) -> Fleck {
  spot = carpet.spot_of(index)
  x = (F32(spot.column) + random(index * 3)) / F32(forest.columns_per_meter)
  lane = F32(spot.lane)
  brightness: F32 = if forest.is_sunlit(spot.column) { 1 } else { 0.42 }
  Fleck {
    index: u32(index),
    at: project(vec2(x, 0), lane + random(index * 3 + 1) - 0.5),
    lane,
    color: hue_colors[index % layer_count] * brightness,
  }
}

// It shows the carpet of one `recording`.
pub type Meadow { flecks: gpu.Buffer<Fleck>, flowers: gpu.Buffer<Fleck>, recording: Recording }

pub fn Meadow.new(recording: Recording) -> Meadow {
  flecks = List.filled_by(carpet.fleck_count, index => Fleck(index))
  flowers = flecks.filter(fleck => {
    random(Int(fleck.index) * 3 + 2) < flowering_share
      and forest.is_sunlit(carpet.spot_of(fleck.index).column)
  })

  Meadow { flecks: gpu.Buffer.of(flecks), flowers: gpu.Buffer.of(flowers), recording }
}

// `round` has the colors of the designs that are being compared.
pub fn Meadow.grow(edit self, painted: Carpet, recording: Recording, round: [Hue], seconds: F32) {
  shown = painted.counts_in(recording)
  by_hue = Hue.all.map(hue => Layer(shown, hue, round.has(hue)))
  (counts, layers) = (gpu.Buffer.of(shown), gpu.Buffer.of(by_hue))
  is_swapped = replace(edit @recording, recording) != recording
  @flecks.each((_, edit fleck) => {
    fleck.ease_to(radius_for(fleck.index, counts.items(), layers.items()), seconds * 7, is_swapped)
  })

  // A deep carpet's flowers would hide thin paint. So the flowers on a spot share just one landing
  // for each coat that the thinnest color has.
  thinnest = by_hue.map(layer => layer.coats).filter(coats => coats > 0).min() else 0
  @flowers.each((_, edit flower) => {
    allowed = share_of(flower.index, counts.items(), layers.items()) * max(thinnest, 1)
    height = height_for(min(F32(counts.items()[flower.index]), allowed))
    flower.ease_to(height, seconds * 0.6, is_swapped)
  })
}

// Another recording's carpet, or a color that's been raked, would mislead while it faded. So those
// go at once.
fn Fleck.ease_to(edit self, size: F32, rate: F32, is_swapped: Bool) {
  if is_swapped or size == 0 { @size = size }
  @growth = size - @size
  @size += @growth * min(rate, 1)
}

// The colors on a spot share it out by weight. So the one that's likeliest to land there shows the
// most, however often the others have been shaken.
fn share_of(index: u32, counts: [u32], layers: [Layer]) -> F32 {
  if counts[index] == 0 { return 0 }
  own = index % u32(layer_count)
  var total: F32 = 0
  for layer in 0..layer_count {
    total += F32(counts[index - own + u32(layer)]) * layers[layer].weight
  }

  F32(counts[index]) * layers[own].weight / total
}

fn radius_for(index: u32, counts: [u32], layers: [Layer]) -> F32 {
  if counts[index] == 0 { return 0 }
  first = index - index % u32(layer_count)
  var total: F32 = 0
  for layer in 0..layer_count { total += F32(counts[first + u32(layer)]) }
  min(0.25 + 0.045 * log2(total), 0.5) * sqrt(share_of(index, counts, layers))
}

// A part of one landing grows a flower with that part of the area.
fn height_for(landings: F32) -> F32 {
  if landings < 1 { 3 * sqrt(landings) } else { min(3 + 0.5 * log2(landings), 4.8) }
}

pub fn Meadow.draw_carpet(self, edit pass: RenderPass, scene: Scene) {
  pass.draw_quads(
    @flecks,
    :alpha,
    fleck => fleck.dab(),
    (pixel, fleck) => fleck.paint_at(scene, pixel.uv),
  )
}

fn Fleck.dab(self) -> Quad {
  Quad.rectangle(@at, vec2(2.6, 1.6) * @size, sin(@at.x * 5 + @lane) * 0.4)
}

fn Fleck.paint_at(self, scene: Scene, uv: Vec2) -> Rgba {
  outside = ((uv * 2 - 1).length() - 0.85) * @size

  // Fresh paint sparkles.
  @color.mix(white, max(@growth, 0) * 2).with_alpha(scene.cover(outside))
}

// Draws the flowers in the lanes from `from` up to `to`.
pub fn Meadow.draw_flowers(self, edit pass: RenderPass, scene: Scene, from: F32, to: F32) {
  pass.draw_quads(
    @flowers,
    :alpha,
    flower => flower.stalk(scene, if from <= flower.lane < to { flower.size } else { 0 }),
    (pixel, flower) => flower.bloom_at(scene, pixel.uv),
  )
}

fn Fleck.stalk(self, scene: Scene, height: F32) -> Quad {
  upward = vec2(0.06 + 0.07 * sin(scene.drift * 0.7 - @at.x * 0.6), 0.5) * height
  Quad { center: @at + upward, across: vec2(0.3 * height, 0), down: upward }
}

fn Fleck.bloom_at(self, scene: Scene, uv: Vec2) -> Rgba {
  // This is measured from the foot of the stem, in flower heights.
  place = vec2((uv.x - 0.5) * 0.6, uv.y)
  stem = scene.cover(max(abs(place.x) - 0.018, place.y - 0.8) * @size)
  on_leaf = vec2(abs(place.x) - 0.12, place.y - 0.32).rotate(vec2(0.8, -0.6))
  leaves = scene.cover(((on_leaf * vec2(0.35, 1)).length() - 0.05) * @size)

  on_head = place - vec2(0, 0.78)
  petal_length = 0.14 + 0.08 * abs(cos(2.5 * on_head.y.atan2(on_head.x) + @lane))
  petals = scene.cover((on_head.length() - petal_length) * @size)
  heart = scene.cover((on_head.length() - 0.055) * @size)

  // A dark rim and a pale heart set a flower off from a carpet of its own color.
  rim = smoothstep(-0.045, -0.015, on_head.length() - petal_length)
  head = (@color * (1 - 0.85 * rim)).mix(white, heart)
  stem_color.mix(head, petals).with_alpha(max(max(stem, leaves), petals))
}
