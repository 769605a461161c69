// A few seeds of each design draw a ribbon behind them, which shows the shape of their flight.
import shading { Vec2, srgb, white }
import ../rules/contest { Contest }
import ../rules/entry { Hue }
import ../rules/seed { Seed }
import ./scene { project }
import ./strokes { Stroke }

const seeds_per_tracer = 125
const ticks_per_stroke = 3
const strokes_per_ribbon: F32 = 70

pub fn is_tracer(flying: Seed) -> Bool {
  flying.number % seeds_per_tracer == 0 and flying.clinging == 0
}

pub fn place_of(flying: Seed) -> Vec2 { project(flying.motion.at.to_f32(), F32(flying.lane)) }

// `tips` has where each tracer was at `tick`, by its hue and number.
pub type Trails {
  pub readonly ribbons: List<Stroke> = [],
  tips: Map<(Hue, Int), Vec2> = Map(),
  tick: Int = 0,
}

pub fn Trails.new() -> Trails { Trails {} }

pub fn Trails.follow(edit self, latest: Contest) {
  // A new round rewinds the clock, and uses the seeds' numbers again.
  if latest.air.tick < @tick { (@tips, @tick) = (Map(), 0) }
  if latest.air.tick < @tick + ticks_per_stroke { return }
  @tick = latest.air.tick

  for edit stroke in @ribbons { stroke.color.a -= 1 / strokes_per_ribbon }
  @ribbons.retain(stroke => stroke.color.a > 0)

  earlier = replace(edit @tips, Map())
  for flock in latest.flocks {
    hue = flock.entry.hue
    color = srgb(hue.hex).mix(white, 0.12).opaque()
    for flying in flock.seeds {
      if not is_tracer(flying) { continue }
      to = place_of(flying)
      @tips[(hue, flying.number)] = to
      if earlier.get((hue, flying.number)) is some(from) {
        @ribbons.push(Stroke { from, to, radius: 0.055, color })
      }
    }
  }
}
