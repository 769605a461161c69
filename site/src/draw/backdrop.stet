// Everything behind the trees: the sky, the hills, the far woods and the sunbeams.
import shading { Rgb, Vec2, abs, exp, floor, fract, noise, rgb, smoothstep, vec2 }
import ./scene { Scene, ground_x, scatter, sunlight }

pub fn color_at(scene: Scene, at: Vec2) -> Rgb {
  light = scene.light
  var color = clouds(scene, at, sky(scene, at), 33, 5.5)
  color = hills(scene, at, clouds(scene, at, color, 38, 10))
  if at.y < 26 {
    color = woods(scene, at, color, 17, 1.5, light.mist.mix(light.horizon, 0.12))
    color = woods(scene, at, color, 10, 2.5, light.mist * 0.85)
    color = woods(scene, at, color, 1, 4.1, light.mist * 0.42)
  }

  color + (color * 1.6 + 0.3) * light.sun * rgb(1, 1.05, 0.4) * sunbeams(scene, at)
}

fn sky(scene: Scene, at: Vec2) -> Rgb {
  glare = exp(-(at - vec2(84, 68)).length() / 13)
  scene.light.horizon.mix(scene.light.zenith, 1 - exp(-max(at.y - 20, 0) / 13))
    + (scene.light.sun + scene.light.horizon) * glare * 0.4
}

// A row of clouds whose flat bases are about `level` meters up. Larger ones are nearer, and so pass
// more quickly.
fn clouds(scene: Scene, at: Vec2, behind: Rgb, level: F32, size: F32) -> Rgb {
  along = (at.x / size - scene.drift * 0.03) / 7
  number = floor(along) + level * 7
  place = vec2(
    (fract(along) - 0.3 - 0.4 * scatter(number)) * 7,
    (at.y - level) / size - scatter(number + 50),
  )
  if abs(place.x) > 1.7 or abs(place.y - 0.4) > 0.5 { return behind }

  var outside: F32 = 9
  for puff in -3..=3 {
    radius = (0.5 - 0.1 * abs(F32(puff))) * (0.7 + 0.5 * scatter(number * 7 + F32(puff)))
    outside = min(outside, (place - vec2(F32(puff) * 0.3, radius * 0.45)).length() - radius)
  }

  color =
    scene.light.horizon.mix(scene.light.cloud, smoothstep(-0.1, 0.55, place.y - place.x * 0.12))
  behind.mix(color, scene.cover(max(outside, -place.y) * size * 0.5) * size * 0.075)
}

fn crags(at: Vec2) -> F32 {
  noise(at) * 0.62 + noise(at * vec2(3.1, 2.1) + 7) * 0.26 + noise(at * vec2(9, 5) + 3) * 0.12
}

fn hills(scene: Scene, at: Vec2, behind: Rgb) -> Rgb {
  ridge = 19 + 19 * crags(vec2(at.x * 0.021, 4.5))
  rock = scene.light.zenith.mix(scene.light.mist, 0.4)
  behind.mix(
    rock.mix(scene.light.horizon, smoothstep(42, 0, at.y) * 0.6),
    scene.cover(at.y - ridge),
  )
}

// A row of firs, `spacing` meters apart, on a rolling slope that's about `level` meters high.
fn woods(scene: Scene, at: Vec2, behind: Rgb, level: F32, spacing: F32, color: Rgb) -> Rgb {
  above_slope = at.y - level * (0.65 + 0.6 * noise(vec2(at.x * 0.035, level)))
  var outside = above_slope
  for neighbor in -1..=1 {
    place = floor(at.x / spacing) + F32(neighbor)
    x = (place + 0.2 + 0.6 * scatter(place + level * 31)) * spacing
    below_tip = spacing * (1.2 + 1.7 * scatter(place * 3 + level)) - above_slope
    boughs = 0.8 + 0.4 * fract(below_tip / spacing * 3.2)
    outside = min(outside, abs(at.x - x) - below_tip * 0.3 * boughs)
  }

  // Mist pools at the foot of each row, which sets it off from the next.
  misty = color.mix(scene.light.horizon, smoothstep(spacing, -9, above_slope) * 0.2)
  behind.mix(misty, scene.cover(outside * 0.7))
}

// The beams slant down to just the ground that scores.
fn sunbeams(scene: Scene, at: Vec2) -> F32 {
  foot = ground_x(vec2(at.x, 0)) + at.y * 0.16
  shafts = 0.45 + 0.55 * noise(vec2(foot * 0.55, scene.time * 0.25))
  sunlight(foot, 2 + at.y * 0.1) * shafts * 0.55 * exp(-at.y / 24)
}
