// A few seeds of each design draw a ribbon behind them, which shows the shape of their flight.
import shading { Vec2, white }
import ../rules/contest { Contest }
import ../rules/entry { Entry, Hue }
import ../rules/flock { Flock }
import ../rules/game { Game }
import ../rules/seed { Seed }
import ../rules/wind { Recording }
import ./palette { color_or_gray }
import ./scene { project }
import ./strokes { Stroke }

const seeds_per_tracer = 125
const ticks_per_stroke = 3
const strokes_per_ribbon: F32 = 70

pub fn is_tracer(flock: Flock, flying: Seed) -> Bool {
  claim if flock.is_in_latest_handful(flying.number) {
    result == (flying.clinging == 0)
  } else {
    result == (flying.clinging == 0 and flying.number % 125 == 0)
  }

  flying.clinging == 0
    and (flying.number % seeds_per_tracer == 0 or flock.is_in_latest_handful(flying.number))
}

pub fn place_of(flying: Seed) -> Vec2 { project(flying.motion.at.to_f32(), F32(flying.lane)) }

// A short piece of a ribbon. It has no color of its own, since its seed may turn gray.
data Link { entry: Entry, recording: Recording, from: Vec2, to: Vec2, opacity: F32 = 1 }

// `tips` has where each tracer was when that round had this `age`, by its hue and number.
pub type Trails {
  links: List<Link> = [],
  tips: Map<(Hue, Int), Vec2> = Map(),
  round_number: Int = 0,
  age: Int = 0,
}

pub fn Trails.new() -> Trails { Trails {} }

pub fn Trails.follow(edit self, latest: Contest) {
  // A new round uses the seeds' numbers again.
  if latest.round_number != @round_number {
    (@tips, @round_number, @age) = (Map(), latest.round_number, 0)
  }

  if latest.age < @age + ticks_per_stroke { return }
  @age = latest.age

  for edit link in @links { link.opacity -= 1 / strokes_per_ribbon }
  @links.retain(link => link.opacity > 0)

  earlier = replace(edit @tips, Map())
  for flock in latest.flocks {
    hue = flock.entry.hue
    for flying in flock.seeds {
      if not is_tracer(flock, flying) { continue }
      to = place_of(flying)
      @tips[(hue, flying.number)] = to
      if earlier.get((hue, flying.number)) is some(from) {
        @links.push(Link { entry: flock.entry, recording: flock.air.recording, from, to })
      }
    }
  }
}

pub fn Trails.ribbons(self, game: Game) -> List<Stroke> {
  @links.map(link => {
    color = color_or_gray(game.hue_aloft(link.entry, link.recording)).mix(white, 0.12)
    Stroke { from: link.from, to: link.to, radius: 0.055, color: color.with_alpha(link.opacity) }
  })
}
