// Draws a game, from back to front. All of this can be made again if the GPU is lost.
import browser
import graphics { Frame, RenderPass }
import shading { black }
import ../quarry { Quarry }
import ../rules/forest { Tree }
import ../rules/game { Game }
import ../rules/seed
import ./backdrop
import ./camera { Camera }
import ./ground
import ./meadow { Meadow }
import ./ranges
import ./scene { Light, Scene, light_of }
import ./seeds { Swarm }
import ./strokes
import ./trails { Trails }
import ./trees { DrawnTree }
import ./wisps

// An F32 would get too coarse to animate with after some hours, so the shaders' clock starts over.
const clock_period = 3600.0

pub type Picture {
  drawn_trees: List<DrawnTree>,
  meadow: Meadow,
  trails: Trails = Trails(),
  light: Light,
  time: F64 = 0.0,
  drift: F64 = 0.0,
}

pub fn Picture.new(game: Game) -> Picture {
  drawn_trees = forest.trees.sorted_by(tree => tree.lane).map(tree => DrawnTree(tree))
  recording = game.contest.air.recording
  Picture { drawn_trees, meadow: Meadow(recording), light: light_of(recording) }
}

// Keeps up with the game, which has just moved on by this long.
pub fn Picture.step(edit self, game: Game, seconds: F64) {
  air = game.contest.air
  @light += (light_of(air.recording) - @light) * F32(seconds * 2.5)
  @meadow.grow(game.carpet, air.recording, game.contest.lineup().map(it => it.hue), F32(seconds))
  @trails.follow(game.contest)
  @time += seconds
  @drift += air.gust(F64(forest.mother.x)) * seconds
  if @time > clock_period { (@time, @drift) = (0.0, 0.0) }
}

pub fn Picture.draw(
  self,
  canvas: HTMLCanvasElement,
  game: Game,
  camera: Camera,
  followed: Quarry?,
) {
  frame = Frame(canvas)
  scene = Scene {
    light: @light,
    time: F32(@time),
    drift: F32(@drift),
    pixel: camera.size().y / F32(frame.height),
  }

  frame.render_to_screen(black, (edit pass) => {
    pass.camera = camera.for_pass()
    pass.fill(pixel => {
      at = pixel.position_2d()
      if at.y > ground.back_edge(at.x) {
        backdrop.color_at(scene, at)
      } else {
        ground.color_at(scene, at)
      }
    })

    strokes.draw(edit pass, scene, ranges.chart(game.contest.flocks))
    @meadow.draw_carpet(edit pass, scene)
    strokes.draw(edit pass, scene, wisps.streaks(game.contest.air, @time))
    strokes.draw(edit pass, scene, @trails.ribbons(game))
    @draw_lanes(edit pass, scene, game)
    if followed is some(quarry) { seeds.draw_followed(edit pass, scene, quarry, camera) }
  })
}

// Each tree hides what's in the lanes behind it.
fn Picture.draw_lanes(self, edit pass: RenderPass, scene: Scene, game: Game) {
  swarm = Swarm(game, scene)
  var drawn_to: F32 = 0
  for drawn in @drawn_trees {
    lane = F32(drawn.tree.lane)
    if lane > drawn_to { @draw_slice(edit pass, scene, swarm, drawn_to, lane) }
    drawn_to = lane
    drawn.draw(edit pass, scene, bend_of(drawn.tree, game))
  }

  @draw_slice(edit pass, scene, swarm, drawn_to, F32(forest.lane_count))
}

fn Picture.draw_slice(self, edit pass: RenderPass, scene: Scene, swarm: Swarm, from: F32, to: F32) {
  @meadow.draw_flowers(edit pass, scene, from, to)
  swarm.draw(edit pass, scene, from, to)
}

// A tree leans with the gusts, and the mother tree also rocks while it's shaken.
fn bend_of(tree: Tree, game: Game) -> F32 {
  leaning = F32(game.contest.air.gust(F64(tree.x))) * 0.11
  ticks = game.ticks_since_shake() else return leaning
  if tree != forest.mother or ticks > seed.shaking_ticks { return leaning }
  leaning + (F32(ticks) * 0.3).sin() * 1.6 * (1 - F32(ticks) / F32(seed.shaking_ticks))
}
