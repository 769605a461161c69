// A large drawing of a seed, whose wing tips and kernel can be dragged.
import math { tau }
import ../rules/design { Design, Notch, Share, farthest_notch, largest_share, smallest_share }

// These are in the drawing's units, which are measured from the middle of the wing.
const drawing_width = 300.0
const stub = 26.0
const per_share = 6.2

type Grip = tip | kernel

fn tip_of(shape: Design) -> F64 { stub + per_share * F64(shape.wing) }

fn per_notch(shape: Design) -> F64 { 0.72 * tip_of(shape) / F64(farthest_notch) }

fn kernel_of(shape: Design) -> F64 { per_notch(shape) * F64(shape.balance) }

fn radius_of(shape: Design) -> F64 { 4.6 * F64(shape.kernel).sqrt() }

fn x_of(event: PointerEvent) -> F64 { (event.x / max(event.width, 1.0) - 0.5) * drawing_width }

pub view Specimen(shape: Design, on.stretch: Share, on.slide: Notch) {
  // What each finger holds, by its pointer's id.
  var grips = Map<Int, Grip>()
  live tip = tip_of(shape)
  live kernel = kernel_of(shape)
  live radius = radius_of(shape)

  fn grab(pointer: Int, x: F64) {
    @grips[pointer] = if (x - @kernel).abs() < (x.abs() - @tip).abs() { :kernel } else { :tip }
  }

  fn drag_to(pointer: Int, x: F64) {
    held = @grips.get(pointer) else return
    match held {
      :tip => on.stretch(
        ((x.abs() - stub) / per_share).round().to_int_clamped(smallest_share, largest_share)
      )
      :kernel =>
        on.slide((x / per_notch(shape)).round().to_int_clamped(-farthest_notch, farthest_notch))
    }
  }

  <svg
    class="specimen"
    viewBox="-150 -42 300 96"
    role="img"
    aria-label="The seed that you're shaping"
    on.pointerdown={if event.button == 0 { grab(event.id, x_of(event)) }}
    on.pointermove={drag_to(event.id, x_of(event))}
    on.pointerup={_ = @grips.swap_remove(event.id)}
    on.pointercancel={_ = @grips.swap_remove(event.id)}
  >
    <Wing tip={@tip} kernel={@kernel}/>
    <circle class="kernel" cx={@kernel} r={@radius}/>
    <circle class="shine" cx={@kernel - @radius * 0.35} cy={-@radius * 0.35} r={@radius * 0.25}/>
    <circle class="handle" cx={-@tip} r="6"/>
    <circle class="handle" cx={@tip} r="6"/>
    <text y="48">"Pull the tips. Slide the kernel."</text>
  </svg>
}

// The same seed, too small for veins. It's stretched upward so that its kernel shows.
pub view Thumbnail(shape: Design) {
  <svg viewBox="-140 -70 280 140" aria-hidden="true">
    <Wing tip={tip_of(shape)} kernel={kernel_of(shape)} has_veins={false} transform="scale(1 1.7)"/>
    <circle class="kernel tiny" cx={kernel_of(shape)} r={radius_of(shape) * 1.7}/>
  </svg>
}

// The wing is broadest at the end that's far from the kernel, and its veins fan out from there.
view Wing(tip: F64, kernel: F64, has_veins: Bool = true, ...polygon) {
  live edge = List.filled_by(48, k => {
    angle = F64(k) * tau / 48.0
    (tip * angle.cos(), (8.0 + tip * 0.15) * angle.sin() * (1.0 - 0.8 * angle.cos() * kernel / tip))
  })

  <polygon class="wing" points={@edge.map(((x, y)) => "{x},{y}").join(" ")} .../>
  if has_veins {
    for k, (x, y) in @edge key k {
      <path class="vein" d="M {kernel} 0 Q {(kernel + x) / 2.0} {y * 0.15} {x} {y}"/>
    }
  }
}
