// Finds out how a design falls, by dropping one in still air and watching it.
import math { tau }
import vectors { vec2 }
import ./design { Design }
import ./flight { Build, Motion, tick_seconds, ticks_per_second }

pub table Habit | verb: Str {
  glide         | "Glides"
  flutter       | "Flutters"
  spin          | "Spins"
  drop          | "Drops"
}

pub const settling_ticks = 4 * ticks_per_second
const watched_seconds = 8

// `path` has the seed at each tick, and `sink` is in meters a second.
pub data TestDrop { path: List<Motion>, habit: Habit, sink: F64 }

pub fn TestDrop.new(design: Design) -> TestDrop {
  build = Build(design)
  var motion = Motion.flicked(build, vec2(0.0, 0.0), 0.5), path = List<Motion>()
  for _ in 0..settling_ticks + watched_seconds * ticks_per_second {
    path.push(motion)
    motion = motion.after_tick(build, vec2(0.0, 0.0))
  }

  watched = path[settling_ticks..]
  travel = (motion.at - watched[0].at) / F64(watched_seconds)
  turns = watched.sum(seen => seen.spin).abs() * tick_seconds / tau
  rocking = watched.sum(seen => seen.spin.abs()) / F64(watched.size)
  habit = name_habit(-travel.y, travel.x.abs(), turns, rocking)
  TestDrop { path, habit, sink: -travel.y }
}

fn name_habit(sink: F64, drift: F64, turns: F64, rocking: F64) -> Habit {
  if sink > 4.2 { return :drop }
  if turns > 1.5 { return :spin }
  if drift > sink { return :glide }
  if rocking > 0.5 { :flutter } else { :drop }
}
