// A strobe picture of how a design falls in still air.
import ../rules/design { Design }
import ../rules/flight { Vector, tick_seconds }
import ../rules/habit { TestDrop }

// These are in meters.
const window = 4.4
const spacing = 0.33

data Flash { key tick: Int, at: Vector, heading: Vector }

// Takes flashes at even distances until the window is full, and centers them in it.
fn flashes_of(drop: TestDrop) -> List<Flash> {
  settled = drop.path[habit.settling_ticks..]
  start = settled[0].at
  var flashes = List<Flash>(), last = start
  for tick, motion in settled {
    if (motion.at - start).max_abs_component() > window { break }
    if tick > 0 and (motion.at - last).length() < spacing { continue }
    flashes.push(Flash { tick, at: motion.at, heading: motion.heading })
    last = motion.at
  }

  flashes.map(flash => Flash { ..flash, at: flash.at - start.mix(last, 0.5) })
}

pub view Preview(shape: Design) {
  live drop = TestDrop(shape)

  <figure>
    <svg viewBox="-2.6 -2.6 5.2 5.2" role="img" aria-label="How it falls in still air">
      for flash in flashes_of(@drop) {
        reach = flash.heading * (0.06 + 0.013 * F64(shape.wing))
        (tail, nose) = (flash.at - reach, flash.at + reach)
        <line
          key={shape}
          x1={tail.x}
          y1={-tail.y}
          x2={nose.x}
          y2={-nose.y}
          style.animation-delay="{F64(flash.tick) * tick_seconds}s"
        />
      }
    </svg>
    <figcaption>
      <strong>{@drop.habit.verb}</strong><small>"sinks {@drop.sink.to_fixed(1)} m/s"</small>
    </figcaption>
  </figure>
}
