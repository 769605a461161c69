// The forest's canvas, with the signs and buttons that lie over it.
import browser
import icons { Icon }
import shading { vec2 }
import extra/gestures
import ../exhibit
import ../lookout
import ../rules/forest { mother }
import ./signs { Signs }

fn is_on_mother(event: PointerEvent) -> Bool {
  at = lookout.lens.point_at(vec2(F32(event.x / event.width), F32(event.y / event.height)))
  (at.x - F32(mother.x - 2)).abs() < F32(mother.spread) and -2 < at.y < F32(mother.height)
}

pub view Stage() {
  var pointers = gestures.Pointers.new()
  var is_over_mother = false

  <section class="stage">
    <canvas
      role="img"
      aria-label="Seeds blow from a tall tree across a forest with four sunlit clearings. Touch the tree to shake it. Drag, pinch or use the arrow, plus and minus keys to look around."
      tabindex="0"
      class.shakable={@is_over_mother}
      on.mount={exhibit.draw_on(element)}
      on.pointerdown={if event.button == 0 { @pointers.press(event) }}
      on.pointermove={
        @is_over_mother = is_on_mother(event)
        if @pointers.move(event) is some(motion) { lookout.drag(motion, event.width, event.height) }
      }
      on.pointerup={if @pointers.lift(event) and is_on_mother(event) { exhibit.shake() }}
      on.pointercancel={@pointers.cancel(event)}
      on.wheel.prevent={lookout.drag(
        gestures.wheel(event, always_zooms: true),
        event.width,
        event.height,
      )}
      on.keydown={
        if gestures.key(event, 100.0, 100.0) is some(motion) { lookout.drag(motion, 100.0, 100.0) }
      }
    ></canvas>
    if exhibit.has_gpu == false {
      <p class="alert" role="alert">"This page needs WebGPU."</p>
    } else {
      <Signs/>
    }
    <h1>"Wings for a Seed"</h1>
    <Buttons/>
  </section>
}

view Buttons() {
  live can_follow = exhibit.summary.can_follow[exhibit.slot]

  <div class="buttons">
    if lookout.is_close {
      <button on.click={lookout.pull_back()}><Icon name={icons.trees}/>"Whole forest"</button>
    }
    <button disabled={not @can_follow} on.click={exhibit.follow_a_seed()}>
      <Icon name={icons.binoculars}/>"Follow a seed"
    </button>
  </div>
}
