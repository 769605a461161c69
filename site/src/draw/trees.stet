// The trees, which are built from the trunks and clumps that the seeds run into.
import gpu
import graphics { RenderPass }
import math { tau }
import shading {
  Quad, Rgb, Rgba, Vec2, abs, direction, mix, noise, random, saturate, sin, smoothstep, sqrt, srgb,
  vec2,
}
import ../rules/crowns { Clump }
import ../rules/forest { Kind, Tree }
import ./scene { Scene, project }

data Limb { from: Vec2, to: Vec2, from_radius: F32, to_radius: F32 }

// `exposure` is how much sun reaches the leaf, from 0.0 to 1.0.
data Leaf { at: Vec2, size: Vec2, angle: F32, color: Rgb, exposure: F32 }

pub type DrawnTree { pub readonly tree: Tree, limbs: gpu.Buffer<Limb>, leaves: gpu.Buffer<Leaf> }

pub fn DrawnTree.new(tree: Tree) -> DrawnTree {
  clumps = crowns.clumps_of(tree)
  var limbs = List<Limb>(), leaves = List<Leaf>()
  for clump in clumps {
    if tree.kind != :pine { limbs.append(bough(tree, clump.center.to_f32())) }
    count = (clump.radii.x * clump.radii.y * 24.0).to_int_clamped(0, 999)
    for _ in 0..count {
      leaves.push(Leaf(tree, clump, tree.x * 50_000 + leaves.size * 4))
    }
  }

  // The brightest leaves are drawn last, as they're on the outside.
  leaves.sort_by(leaf => leaf.exposure)
  DrawnTree { tree, limbs: gpu.Buffer.of(limbs + [trunk(tree)]), leaves: gpu.Buffer.of(leaves) }
}

fn trunk(tree: Tree) -> Limb {
  height = crowns.trunk_height(tree)
  Limb {
    from: vec2(F32(tree.x), 0),
    to: vec2(F32(tree.x), F32(height)),
    from_radius: F32(crowns.trunk_radius(tree, 0.0)),
    to_radius: F32(crowns.trunk_radius(tree, height)),
  }
}

// A bough leaves the trunk below its clump, and curves up into it.
fn bough(tree: Tree, tip: Vec2) -> List<Limb> {
  reach = tip.x - F32(tree.x)
  fork = vec2(F32(tree.x), min(tip.y - abs(reach) * 0.8 - 2, F32(tree.height) * 0.8))
  elbow = vec2(fork.x + reach * 0.75, mix(fork.y, tip.y, 0.35))
  joints =
    List.filled_by(6, k => fork.mix(elbow, F32(k) / 5).mix(elbow.mix(tip, F32(k) / 5), F32(k) / 5))
  taper = (0.1 + abs(reach) * 0.035) / 6
  List.filled_by(5, k => Limb {
    from: joints[k],
    to: joints[k + 1],
    from_radius: taper * F32(6 - k),
    to_radius: taper * F32(5 - k),
  })
}

// The colors of a leaf in the shade, and of one in the sun.
table greens(kind: Kind) -> (u32, u32) {
  :oak   => (0x2c5c38, 0x7fae45)
  :birch => (0x447a44, 0x92bc62)
  :pine  => (0x1c4838, 0x4b8a58)
}

fn Leaf.new(tree: Tree, clump: Clump, luck: Int) -> Leaf {
  offset = direction(random(luck) * tau) * sqrt(random(luck + 1))
  at = clump.center.to_f32() + offset * clump.radii.to_f32()
  loftiness = at.y / F32(tree.height) - 0.75
  exposure =
    saturate(0.25 + offset.dot(vec2(-0.2, 0.42)) + loftiness * 0.7 + random(luck + 2) * 0.25)
  (dark, bright) = greens(tree.kind)
  color = srgb(dark).mix(srgb(bright), exposure)
  if tree.kind != :pine {
    return Leaf { at, size: vec2(1.25, 0.7), angle: random(luck + 3) * tau, color, exposure }
  }

  // A pine's sprays droop away from its trunk.
  angle = -offset.x * 0.7 + random(luck + 3) * 0.7 - 0.35
  Leaf {
    at: at + vec2(0, 0.7 - abs(offset.x) * 1.4),
    size: vec2(1.8, 0.45),
    angle,
    color,
    exposure,
  }
}

// `bend` is how many meters the top of the tree leans to the right.
pub fn DrawnTree.draw(self, edit pass: RenderPass, scene: Scene, bend: F32) {
  pose = Pose { lane: F32(@tree.lane), slope: bend / F32(@tree.height) }
  is_birch = @tree.kind == :birch
  pass.draw_quads(
    @limbs,
    :alpha,
    limb => limb.posed(pose).quad(),
    (pixel, limb) => limb.posed(pose).color_at(scene, pixel.position_2d(), is_birch),
  )
  pass.draw_quads(
    @leaves,
    :alpha,
    leaf => leaf.quad(scene, pose),
    (pixel, leaf) => leaf.color_at(scene, pixel.uv * 2 - 1),
  )
}

data Pose { lane: F32, slope: F32 }

fn Pose.place(self, at: Vec2) -> Vec2 { project(at + vec2(at.y * @slope, 0), @lane) }

fn Limb.posed(self, pose: Pose) -> Limb {
  Limb { ..self, from: pose.place(@from), to: pose.place(@to) }
}

fn Limb.quad(self) -> Quad { Quad.stroke(@from, @to, @from_radius * 2.2 + 0.2) }

fn Limb.color_at(self, scene: Scene, at: Vec2, is_birch: Bool) -> Rgba {
  (span, from_foot) = (@to - @from, at - @from)
  along = saturate(from_foot.dot(span) / span.length_squared())
  aside = from_foot - span * along

  // Only a trunk is this long. It flares into its roots, and meets the ground in a flat curve.
  is_trunk = span.y > 8
  flare = if is_trunk { 0.9 * smoothstep(4.5, 0, from_foot.y).powi(3) } else { 0 }
  radius = mix(@from_radius, @to_radius, along) * (1 + flare)
  outside = (aside * vec2(1, if is_trunk { 4 } else { 1 })).length() - radius

  sunward = smoothstep(-0.2, 1, aside.dot(vec2(-1, 0.4)) / radius)
  color = bark(vec2(aside.x / radius, from_foot.y), is_birch)
  scene.lit(color * (0.75 + sunward * 0.4), 0.1 + sunward * 0.55).with_alpha(scene.cover(outside))
}

const brown_bark = srgb(0x7a563c)
const white_bark = srgb(0xe6dfcf)

fn bark(at: Vec2, is_birch: Bool) -> Rgb {
  if is_birch {
    return white_bark * (1 - 0.9 * smoothstep(0.66, 0.74, noise(at * vec2(0.9, 2.4))))
  }

  brown_bark * (0.55 + 0.6 * noise(at * vec2(5, 0.45)))
}

fn Leaf.quad(self, scene: Scene, pose: Pose) -> Quad {
  rustle = sin(scene.drift * 1.3 - @at.x * 0.5 + @angle * 9)
  Quad.rectangle(pose.place(@at) + vec2(rustle * 0.07, 0), @size, @angle + rustle * 0.16)
}

// `place` runs from -1.0 to 1.0 along the leaf, and across it.
fn Leaf.color_at(self, scene: Scene, place: Vec2) -> Rgba {
  outside = (abs(place.y) - 0.9 * (1 - place.x * place.x)) * @size.y / 2
  fold: F32 = if place.y > 0 { 1 } else { 0.85 }
  scene.lit(@color * fold, @exposure).with_alpha(scene.cover(outside))
}
