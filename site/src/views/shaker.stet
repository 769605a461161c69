// The buttons that shake the tree, and the recording that the seeds will fly in.
import icons { Icon }
import ../exhibit
import ../rules/entry { Hue }
import ../rules/wind { Recording }

pub view Shaker() {
  live recording = exhibit.summary.recording
  live can_shake = exhibit.summary.can_shake

  <section class="shaker" aria-label="Release the seeds">
    <div class="buttons">
      <button class="primary" disabled={not @can_shake} on.click={exhibit.shake()}>
        <Icon name={icons.tree_deciduous}/>"Shake the tree"
      </button>
      <button disabled={not @can_shake} on.click={exhibit.shake(amount: :handful)}>
        "Just a handful"
      </button>
    </div>
    <small role="status">
      {hint(@can_shake, exhibit.summary.has_new_designs, exhibit.summary.hues_to_rake)}
    </small>
    <select aria-label="Recorded gusts" value={@recording} on.change={exhibit.play(value)}>
      for choice in Recording.all {
        <option value={choice.name}>{choice.title}</option>
      }
    </select>
    <Tape recording={@recording}/>
    <label>
      <input
        type="checkbox"
        role="switch"
        checked={exhibit.summary.keeps_shaking}
        on.change={exhibit.keep_shaking(checked)}
      />
      "Keep shaking"
    </label>
  </section>
}

fn hint(can_shake: Bool, has_new_designs: Bool, hues_to_rake: [Hue]) -> Text {
  if not can_shake { return "The air is full. Let some land." }
  if not has_new_designs { return "All four ride the same gusts." }
  if hues_to_rake.is_empty() { return "Shake to try your new seed!" }
  "Shake to try your new seed! Old {in_words(hues_to_rake)} paint will go."
}

fn in_words(hues: [Hue]) -> Text {
  (others, last) = (hues[..hues.size - 1], hues[hues.size - 1])
  if others.is_empty() { return last.title }
  "{others.map(hue => hue.title).join(", ")} and {last.title}"
}

// There's a bar for each second of the recording, and the one that's playing is lit.
view Tape(recording: Recording) {
  live playing = exhibit.summary.seconds_played % recording.tape.size

  <div class="tape" role="img" aria-label="The wind's speed, second by second">
    for second, digit in recording.tape.bytes key second {
      <span class.playing={second == @playing} style.height="{Int(digit - '0') * 11}%"></span>
    }
  </div>
}
