// The forest floor, and the slice of soil under it.
import shading { Rgb, Vec2, noise, smoothstep, srgb, vec2 }
import ./scene { Scene, ground_depth, ground_x, sunlight }

const moss = srgb(0x427046)
const grass = srgb(0x6f9444)
const topsoil = srgb(0x3a2a20)
const subsoil = srgb(0x1f1815)

// The y where the grass meets the far woods.
pub fn back_edge(x: F32) -> F32 { 0.7 * noise(vec2(x * 0.3, 0)) + 0.5 * noise(vec2(x * 3, 0)) }

pub fn color_at(scene: Scene, at: Vec2) -> Rgb {
  turf_edge = -ground_depth - 0.15 - 0.6 * noise(vec2(at.x * 1.7, 0))
  soil(at).mix(turf(scene, at), scene.cover(turf_edge - at.y))
}

fn turf(scene: Scene, at: Vec2) -> Rgb {
  blades = noise(at * vec2(5, 1.6))
  sun = sunlight(ground_x(at) + (noise(at * vec2(0.8, 2.2)) - 0.5) * 0.9, 0.9)
  patches = 0.62 + 0.36 * noise(at * vec2(0.2, 0.8)) + 0.24 * blades
  scene.lit(moss.mix(grass, sun) * patches, sun)
    .mix(scene.light.mist * 0.42, smoothstep(-2, 1, at.y) * 0.7)
}

fn soil(at: Vec2) -> Rgb {
  grit = 0.82 + 0.22 * noise(at * vec2(0.08, 0.9)) + 0.14 * noise(at * 3)
  topsoil.mix(subsoil, smoothstep(-ground_depth, -20, at.y)) * grit
}
