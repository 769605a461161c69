// Where the viewer is looking: wherever they've dragged the picture, or along with one seed.
import vectors { vec2 }
import extra/gestures { Motion }
import ./draw/camera { Camera }
import ./quarry { Quarry }
import ./rules/contest { Contest }

const following_height: F32 = 20

type Gaze = free | following(Quarry) | returning

pub var lens = Camera {}
var gaze = Gaze.free

pub live followed: Quarry? = if @gaze is :following(quarry) { quarry } else { none }
pub live is_close = @lens.size().y < overview(@lens).size().y - 1

fn overview(current: Camera) -> Camera { Camera { height: 9999, aspect: current.aspect } }

// `width` and `height` are the canvas's, in the same pixels as the motion.
pub fn drag(motion: Motion, width: F64, height: F64) {
  size = vec2(max(width, 1.0), max(height, 1.0))
  to = vec2(motion.x, motion.y) / size
  @lens.drag((to - vec2(motion.dx, motion.dy) / size).to_f32(), to.to_f32(), F32(motion.scale))
  @gaze = :free
}

pub fn pull_back() { @gaze = :returning }

pub fn follow(quarry: Quarry) { @gaze = :following(quarry) }

// Finds the seed that's being followed, unless it has come down or a new round has begun. This is
// apart from `keep_up`, since a function that changes a var would get a copy of every seed.
pub fn sighting(latest: Contest) -> Quarry? {
  :following(quarry) = @gaze else return none
  if latest.round_number != quarry.round_number { return none }
  copies = try latest.flocks.first_where(it => it.entry == quarry.entry)
  seed = try copies.seeds.first_where(it => it.number == quarry.seed.number)
  Quarry { ..quarry, seed }
}

pub fn keep_up(seen: Quarry?, aspect: F32, seconds: F32) {
  @lens.aspect = aspect
  if seen is some(quarry) {
    @gaze = :following(quarry)
    @lens.approach(
      Camera { center: quarry.place(), height: following_height, aspect },
      seconds * 2.5,
    )
  } else if @gaze != :free {
    @gaze = :returning
    @lens.approach(overview(@lens), seconds * 2.5)
  }
}
