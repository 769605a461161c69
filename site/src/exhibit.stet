// The page's state, and the loop that moves it on and draws it.
import browser
import gpu
import graphics
import ./draw/picture { Picture }
import ./lookout
import ./quarry
import ./report { Report }
import ./rules/bench { Slot }
import ./rules/design { Design, Notch, Share }
import ./rules/flight { tick_seconds }
import ./rules/game { Game }
import ./rules/shake { Amount }
import ./rules/wind { Recording }

var game = Game()
pub var has_gpu: Bool? = none
var screen: HTMLCanvasElement? = none

pub fn draw_on(canvas: HTMLCanvasElement) { @screen = canvas }

// A browser may take its GPU away, as after a long sleep, and then have none for a while.
task find_gpu {
  loop {
    @has_gpu = await gpu.start()
    if @has_gpu == true {
      await gpu.lost()
      @has_gpu = none
    }

    await sleep(2s)
  }
}

task animate {
  run while @has_gpu == true and @screen is some(canvas)

  var picture = Picture(@game)
  var last_frame = await Window.next_frame(), unspent = tick_seconds / 4.0
  loop {
    now = await Window.next_frame()

    // Ticks are all the same length, so a slow machine shows the same flights. A hidden tab gets no
    // frames, so the gap is limited.
    unspent += min((now - last_frame) / 1000.0, 2.25 * tick_seconds)
    last_frame = now
    ticks = (unspent / tick_seconds).floor().to_int_clamped()
    seconds = F64(ticks) * tick_seconds
    unspent -= seconds
    for _ in 0..ticks { @game.step() }
    picture.step(@game, seconds)

    graphics.resize_to_display(canvas)
    aspect = F32(max(canvas.width, 1)) / F32(max(canvas.height, 1))
    lookout.keep_up(lookout.sighting(@game.contest), aspect, F32(seconds))
    picture.draw(canvas, @game, lookout.lens, lookout.followed)
  }
}

// ## The controls

pub var summary = Report(@game)
pub var slot: Slot = 0
pub live chosen = @summary.on_bench[@slot]

fn publish() { @summary = Report(@game) }

// Figures that changed on every frame would be too quick to read.
task publish_often {
  run while @has_gpu == true

  loop {
    await sleep(125ms)
    publish()
  }
}

pub fn choose(wanted: Slot) { @slot = wanted }

pub fn stretch_wing(wing: Share) { reshape(Design(wing, @chosen.design.balance)) }

pub fn slide_weight(balance: Notch) { reshape(Design(@chosen.design.wing, balance)) }

pub fn reshape(shape: Design) {
  @game.reshape(@slot, shape)
  publish()
}

pub fn shake(amount: Amount = :full) {
  @game.shake(amount: amount)
  publish()
}

pub fn play(recording: Recording) {
  @game.play(recording)
  publish()
}

pub fn keep_shaking(is_on: Bool) {
  @game.keeps_shaking = is_on
  publish()
}

pub fn follow_a_seed() {
  if quarry.pick(@game, @slot) is some(seed) { lookout.follow(seed) }
}
