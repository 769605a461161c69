// The seeds that are off the ground: ripening, flying, or caught in a tree.
import gpu
import graphics { RenderPass }
import shading {
  Quad, Rgb, Rgba, Vec2, abs, direction, saturate, sin, smoothstep, sqrt, srgb, vec2,
}
import ../quarry { Quarry, ring_radius }
import ../rules/design { Design, farthest_notch }
import ../rules/entry { Hue }
import ../rules/flock { Flock }
import ../rules/forest
import ../rules/game { Game }
import ../rules/seed
import ./camera { Camera }
import ./palette { color_or_gray }
import ./scene { Scene, project }

const ripe_per_design = 22
const shadow_color = srgb(0x0c1c30)

// A seed is drawn about twice the size that it flies at, so that it shows from across the forest.
// `half_length` is in meters, and the kernel's place and radius are parts of that.
data Look { color: Rgb, half_length: F32, kernel_at: F32, kernel_radius: F32 }

fn Look.new(shape: Design, hue: Hue?) -> Look {
  half_length = 0.32 + 0.025 * F32(shape.wing)
  Look {
    color: color_or_gray(hue),
    half_length,
    kernel_at: 0.75 * F32(shape.balance) / F32(farthest_notch),
    kernel_radius: 0.048 * sqrt(F32(shape.kernel)) / half_length,
  }
}

// A shorter `heading` draws a smaller seed. `look` is an index into the swarm's looks.
data Sprite { at: Vec2, heading: Vec2, lane: F32, look: u32 }

pub type Swarm { looks: gpu.Buffer<Look>, sprites: gpu.Buffer<Sprite> }

pub fn Swarm.new(game: Game, scene: Scene) -> Swarm {
  var kinds = List<Kind>(), sprites = List<Sprite>()
  for slot, entry in game.bench.entries {
    look = find_or_add(edit kinds, (entry.design, entry.hue))
    for k in 0..ripe_per_design {
      sprites.push(ripening(slot * ripe_per_design + k, look, scene))
    }
  }

  for snag in game.snags.hung_in(game.contest.air.recording) {
    (at, look) = (snag.at.to_f32(), find_or_add(edit kinds, (snag.entry.design, snag.entry.hue)))
    sprites.push(Sprite { at, heading: direction(at.x * 40) * 0.7, lane: F32(snag.lane), look })
  }

  for flock in game.contest.stragglers { add_flying(edit sprites, edit kinds, flock, game) }
  for flock in game.contest.flocks { add_flying(edit sprites, edit kinds, flock, game) }

  looks = kinds.map(((shape, hue)) => Look(shape, hue))
  Swarm { looks: gpu.Buffer.of(looks), sprites: gpu.Buffer.of(sprites) }
}

// Seeds of one shape and color share a look.
type Kind = (Design, Hue?)

fn find_or_add(edit kinds: List<Kind>, kind: Kind) -> u32 {
  if kinds.find(kind) is some(index) { return u32(index) }
  kinds.push(kind)
  u32(kinds.size - 1)
}

// A few of each design on the bench dangle from the mother tree, to show what a shake would
// release.
fn ripening(number: Int, look: u32, scene: Scene) -> Sprite {
  heading = direction(0.4 * sin(scene.drift * 0.8 + F32(number)) - 1.3) * 1.3
  Sprite { at: seed.twig(number).to_f32(), heading, lane: F32(forest.mother.lane), look }
}

fn add_flying(edit sprites: List<Sprite>, edit kinds: List<Kind>, flock: Flock, game: Game) {
  hue = game.hue_aloft(flock.entry, flock.air.recording)
  look = find_or_add(edit kinds, (flock.entry.design, hue))
  for flying in flock.seeds {
    // A seed swells into view as it works loose, and dwindles as it leaves the forest.
    at = flying.motion.at.to_f32()
    size =
      saturate(1 - F32(flying.clinging) / 30) * saturate(min(at.x, F32(forest.width) - at.x) / 3)
    sprites.push(Sprite {
      at,
      heading: flying.motion.heading.to_f32() * size,
      lane: F32(flying.lane),
      look,
    })
  }
}

// Draws the seeds in the lanes from `from` up to `to`, so that trees can go between them.
pub fn Swarm.draw(self, edit pass: RenderPass, scene: Scene, from: F32, to: F32) {
  pass.draw_quads(
    @sprites,
    :alpha,
    sprite => if from <= sprite.lane < to {
      sprite.quad(@looks.items()[sprite.look])
    } else {
      Quad.square(sprite.at, 0)
    },
    (pixel, sprite) => sprite.color_at(
      @looks.items()[sprite.look],
      scene,
      (pixel.uv * 2 - 1) * margins,
    ),
  )
}

// The seed that's being followed is drawn again over everything, on a shadow that fills its ring.
// It keeps its size in the ring, however far off the camera is.
pub fn draw_followed(edit pass: RenderPass, scene: Scene, quarry: Quarry, camera: Camera) {
  radius = ring_radius * camera.size().y
  pass.draw_quads(
    gpu.Buffer.of([quarry.place()]),
    :alpha,
    middle => Quad.square(middle, radius),
    (pixel, middle) => {
      outside = (pixel.position_2d() - middle).length() - radius
      shadow_color.with_alpha(0.95 * scene.cover(outside))
    },
  )

  (look, motion) = (Look(quarry.entry.design, quarry.entry.hue), quarry.seed.motion)
  lane = F32(quarry.seed.lane)
  alone = Swarm {
    looks: gpu.Buffer.of([Look { ..look, half_length: look.half_length * radius }]),
    sprites: gpu.Buffer.of([
      Sprite { at: motion.at.to_f32(), heading: motion.heading.to_f32(), lane, look: 0 },
    ]),
  }

  alone.draw(edit pass, scene, lane, lane + 1)
}

// How far a seed's quad reaches along it and across it, in half lengths.
const margins = vec2(1.4, 0.8)

fn Sprite.quad(self, look: Look) -> Quad {
  along = @heading * look.half_length * (0.85 + @lane * 0.016)
  Quad {
    center: project(@at, @lane) - along * look.kernel_at,
    across: along * margins.x,
    down: along.perpendicular() * margins.y,
  }
}

fn Sprite.color_at(self, look: Look, scene: Scene, place: Vec2) -> Rgba {
  // The wing is broadest at the end that's far from the kernel, and its veins fan out from there.
  from_kernel = place - vec2(look.kernel_at, 0)
  breadth = 0.26 * sqrt(saturate(1 - place.x * place.x)) * (1 - 0.6 * place.x * look.kernel_at)
  wing = scene.cover(max(abs(place.y) - breadth, abs(place.x) - 1) * look.half_length)
  veins = sin(from_kernel.y / (abs(from_kernel.x) + 0.3) * 60) * smoothstep(0.06, 0.02, scene.pixel)
  kernel = scene.cover((from_kernel.length() - look.kernel_radius) * look.half_length)

  // A wing flashes as it turns its face to the sun.
  glint = abs(@heading.normalize_or_zero().dot(direction(0.6))).powi(4)
  membrane = look.color * (0.8 + 0.15 * veins + 0.5 * glint)
  membrane.mix(look.color * 0.4, kernel).with_alpha(max(wing, kernel))
}
