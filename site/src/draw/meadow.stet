// The ground's paint and flowers, which keep up with the game's carpet.
import gpu
import graphics { RenderPass }
import ../rules/carpet { Carpet }
import ../rules/entry { Hue }
import ../rules/wind { Recording }
import ./dabs { Dab }
import ./fleck { Fleck }
import ./flowers { Flower, can_flower }
import ./scene { Scene }
import ./shares { Shares }

// It shows the carpet of one `recording`.
pub type Meadow { dabs: gpu.Buffer<Dab>, flowers: gpu.Buffer<Flower>, recording: Recording }

pub fn Meadow.new(recording: Recording) -> Meadow {
  flecks = List.filled_by(carpet.fleck_count, index => Fleck(index))
  Meadow {
    dabs: gpu.Buffer.of(flecks.map(fleck => Dab { fleck })),
    flowers: gpu.Buffer.of(flecks.filter(can_flower).map(fleck => Flower { fleck })),
    recording,
  }
}

// `in_round` has the colors of the designs that are being compared.
pub fn Meadow.grow(
  edit self,
  painted: Carpet,
  recording: Recording,
  in_round: [Hue],
  seconds: F32,
) {
  weighed = Shares(painted.counts_in(recording), in_round)
  is_swapped = replace(edit @recording, recording) != recording
  @dabs.each((_, edit dab) => dab.spread(weighed.portion_of(dab.fleck.index), seconds, is_swapped))
  @flowers.each((_, edit flower) => {
    flower.grow(weighed.portion_of(flower.fleck.index), weighed.fewest_coats, seconds, is_swapped)
  })
}

pub fn Meadow.draw_carpet(self, edit pass: RenderPass, scene: Scene) {
  pass.draw_quads(@dabs, :alpha, dab => dab.quad(), (pixel, dab) => dab.color_at(scene, pixel.uv))
}

// Draws the flowers in the lanes from `from` up to `to`.
pub fn Meadow.draw_flowers(self, edit pass: RenderPass, scene: Scene, from: F32, to: F32) {
  pass.draw_quads(
    @flowers,
    :alpha,
    flower => flower.quad(
      scene,
      if from <= flower.fleck.lane < to { flower.height.now } else { 0 },
    ),
    (pixel, flower) => flower.color_at(scene, pixel.uv),
  )
}
