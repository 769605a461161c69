// Draws a game, from back to front. All of this can be made again if the GPU is lost.
import browser
import graphics { Frame }
import shading { black }
import ../rules/forest
import ../rules/game { Game }
import ./backdrop
import ./camera { Camera }
import ./ground
import ./scene { Light, Scene, light_of }

// An F32 would get too coarse to animate with after some hours, so the shaders' clock starts over.
const clock_period = 3600.0

pub type Picture { light: Light, time: F64 = 0.0, drift: F64 = 0.0 }

pub fn Picture.new(game: Game) -> Picture {
  Picture { light: light_of(game.contest.air.recording) }
}

// Keeps up with the game, which has just moved on by this long.
pub fn Picture.step(edit self, game: Game, seconds: F64) {
  air = game.contest.air
  @light += (light_of(air.recording) - @light) * F32(seconds * 2.5)
  @time += seconds
  @drift += air.gust(F64(forest.mother.x)) * seconds
  if @time > clock_period { (@time, @drift) = (0.0, 0.0) }
}

pub fn Picture.draw(self, canvas: HTMLCanvasElement, camera: Camera) {
  frame = Frame(canvas)
  scene = Scene {
    light: @light,
    time: F32(@time),
    drift: F32(@drift),
    pixel: camera.size().y / F32(frame.height),
  }

  frame.render_to_screen(black, (edit pass) => {
    pass.camera = camera.for_pass()
    pass.fill(pixel => {
      at = pixel.position_2d()
      if at.y > ground.back_edge(at.x) {
        backdrop.color_at(scene, at)
      } else {
        ground.color_at(scene, at)
      }
    })
  })
}
