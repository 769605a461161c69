// How one seed moves through the air. It's a flat plate with a weight on it, after the model of
// Li, Goodwill, Wang and Ristroph (2022). Nothing here says to glide, flutter, spin or drop. Those
// all come from where the air pushes on the wing, and where the weight is.
//
// Lengths are in meters, with y pointing up, and the air's density is 1. Seeds are far larger than
// life, so that they turn slowly enough to watch.
import vectors { vec2 }
import ./design { Design }

pub type Vector = vectors.Vec2<F64>

pub const ticks_per_second = 60
pub const tick_seconds = 1.0 / 60.0

// A fast wing swings into the wind so sharply that a whole tick would overshoot.
const steps_per_tick = 3
const gravity = 9.8
const flick_speed = 3.6

// `balance` is how far the center of mass is ahead of the wing's middle, as a part of its length.
pub data Build { length: F64, mass: F64, inertia: F64, balance: F64, kernel_drag: F64 }

// How one copy differs from its design. Each runs from -1.0 to 1.0.
pub data Quirks { length: F64 = 0.0, mass: F64 = 0.0, balance: F64 = 0.0 }

pub fn Build.new(design: Design, quirks: Quirks = Quirks {}) -> Build {
  length = 0.034 * F64(design.wing) * (1.0 + 0.08 * quirks.length)
  wing_mass = 0.009 * F64(design.wing)
  kernel_mass = 0.022 * F64(design.kernel) * (1.0 + 0.12 * quirks.mass)
  Build {
    length,
    mass: wing_mass + kernel_mass,
    kernel_drag: 0.13 * kernel_mass,
    inertia: wing_mass * length * length / 30.0 + kernel_mass * 0.014,
    balance: F64(design.balance) * (0.02 + 0.0014 * F64(design.balance.abs()))
      + 0.015 * quirks.balance,
  }
}

// `heading` is a unit vector from tail to nose, and `spin` is in radians a second, anticlockwise.
pub data Motion {
  at: Vector,
  heading: Vector,
  velocity: Vector = Vector { x: 0.0, y: 0.0 },
  spin: F64 = 0.0,
}

// A seed hangs with its nose to the right. A shake flicks it off with its heavier end first, `dip`
// radians below level.
pub fn Motion.flicked(build: Build, at: Vector, dip: F64) -> Motion {
  lead = if build.balance < 0.0 { -1.0 } else { 1.0 }
  heading = vec2(dip.cos(), -dip.sin() * lead)
  Motion { at, heading, velocity: heading * (flick_speed * lead) }
}

pub fn Motion.after_tick(self, build: Build, wind: Vector) -> Motion {
  seconds = tick_seconds / F64(steps_per_tick)

  var at = @at, heading = @heading, velocity = @velocity, spin = @spin
  for _ in 0..steps_per_tick {
    through_air = velocity - wind
    push = push_of_air(build, through_air.dot(heading), heading.cross(through_air), spin)
    force = vec2(push.along, push.across).rotate(heading)
    velocity += (force / build.mass - vec2(0.0, gravity)) * seconds
    spin += push.torque / build.inertia * seconds
    spin /= 1.0 + spin_drag(build) * spin.abs() / build.inertia * seconds
    at += velocity * seconds

    turned = heading.rotate(vec2(1.0, spin * seconds))
    heading = turned / turned.length_squared().sqrt()
  }

  Motion { at, heading, velocity, spin }
}

// The force along the wing and across it, and the torque about the center of mass.
data Push { along: F64, across: F64, torque: F64 }

// `forward` and `upward` are the speeds of the center of mass through the air, as the wing sees
// them.
fn push_of_air(build: Build, forward: F64, upward: F64, spin: F64) -> Push {
  sideways = upward - spin * build.balance * build.length
  speed = (forward * forward + sideways * sideways + 1e-9).sqrt()
  wing = wing_at(sideways.abs() / speed, forward.abs() / speed)
  pressure = 0.5 * build.length * speed

  // Lift is at right angles to the flow. A spinning wing gets some more, as a sliced ball does.
  lift = pressure * (if forward * sideways > 0.0 { wing.lift } else { -wing.lift })
  spin_lift = -0.42 * build.length * build.length * spin
  drag = pressure * wing.drag + build.kernel_drag * speed
  across = -lift * forward - drag * sideways
  lever = (if forward > 0.0 { wing.center } else { -wing.center }) - build.balance
  Push {
    along: (lift + spin_lift) * sideways - drag * forward,
    across: across - spin_lift * forward,
    torque: across * lever * build.length,
  }
}

// `center` is how far toward the leading edge the air pushes, as a part of the wing's length.
data Coefficients { lift: F64, drag: F64, center: F64 }

// Takes the sine and cosine of the angle of attack. At a shallow angle the air clings to the wing,
// and by about 25 degrees it has broken away, which is a stall.
fn wing_at(sine: F64, cosine: F64) -> Coefficients {
  steepness = ((sine - 0.08) / 0.34).clamp(0.0, 1.0)
  stalled = steepness * steepness * (3.0 - 2.0 * steepness)
  (clinging, square) = (1.0 - stalled, sine * sine)
  Coefficients {
    lift: clinging * 5.2 * sine + stalled * 1.9 * sine * cosine,
    drag: clinging * (0.24 + 5.0 * square) + stalled * (0.1 + 1.8 * square),
    center: clinging * (0.3 - 3.5 * square) + stalled * 0.17 * cosine,
  }
}

// How strongly the air resists turning, added up along the wing on both sides of the weight.
fn spin_drag(build: Build) -> F64 {
  (area, offset) = (build.length * build.length, 4.0 * build.balance * build.balance)
  0.03 * area * area * (1.0 + 6.0 * offset + offset * offset)
}
