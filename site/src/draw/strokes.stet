// Short lines, from which the charts, the trails and the wind are drawn.
import gpu
import graphics { RenderPass }
import shading { Quad, Rgba, Vec2, saturate }
import ./scene { Scene }

// Strokes that are laid end to end have flat ends, since round ones would overlap and look like
// beads.
pub data Stroke { from: Vec2, to: Vec2, radius: F32, color: Rgba, is_rounded: Bool = false }

pub fn draw(edit pass: RenderPass, scene: Scene, strokes: [Stroke]) {
  pass.draw_quads(
    gpu.Buffer.of(strokes),
    :alpha,
    stroke => Quad.stroke(stroke.from, stroke.to, stroke.radius + scene.pixel),
    (pixel, stroke) => {
      coverage = scene.cover(stroke.distance_to(pixel.position_2d()))
      stroke.color.rgb().with_alpha(stroke.color.a * coverage)
    },
  )
}

fn Stroke.distance_to(self, at: Vec2) -> F32 {
  span = @to - @from
  along = (at - @from).dot(span) / max(span.length_squared(), 1e-6)
  if not (@is_rounded or 0 <= along < 1) { return 99 }
  (at - @from - span * saturate(along)).length() - @radius
}
