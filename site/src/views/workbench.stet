// Where a child picks one of the four designs, and reshapes it.
import icons { Icon }
import widgets/tabs
import ../exhibit
import ../rules/bench
import ../rules/design { Notch, budget, farthest_notch, largest_share, smallest_share }
import ./preview { Preview }
import ./specimen { Specimen }
import ./words { balance_in_words }

const slots = List.filled_by(bench.slot_count, slot => slot)

pub view Workbench(edit shows_notebook: Bool) {
  live shape = exhibit.chosen.design

  <section class="workbench" aria-label="Shape a seed" style.--hue={exhibit.chosen.hue.css}>
    <tabs.Tabs
      id="designs"
      aria-label="Designs"
      items={slots}
      selected={exhibit.slot}
      on.select={exhibit.choose(value)}
    >
      view label(slot) {
        hue = exhibit.summary.on_bench[slot].hue
        <span class="swatch" style.background-color={hue.css}></span>
        {hue.title}
      }
    </tabs.Tabs>
    <tabs.Panel id="designs" class="shaping">
      <div class="tools">
        <Specimen
          shape={@shape}
          on.stretch={exhibit.stretch_wing(value)}
          on.slide={exhibit.slide_weight(value)}
        />
        <label for="wing">"Wing"</label>
        <input
          id="wing"
          type="range"
          min={smallest_share}
          max={largest_share}
          value={@shape.wing}
          on.input={exhibit.stretch_wing(value)}
        />
        <output for="wing">"{@shape.wing} + kernel {@shape.kernel} = {budget}"</output>
        <label for="weight">"Weight"</label>
        <input
          id="weight"
          type="range"
          min={-farthest_notch}
          max={farthest_notch}
          value={@shape.balance}
          on.input={exhibit.slide_weight(value)}
        />
        <output for="weight">{balance_in_words(@shape.balance)}</output>
      </div>
      <Preview shape={@shape}/>
    </tabs.Panel>
    <footer>
      <p class="verdict">{exhibit.summary.verdicts[exhibit.slot].in_words()}</p>
      <button aria-pressed={@shows_notebook} on.click={@shows_notebook = not @shows_notebook}>
        <Icon name={icons.notebook_text}/>"Notebook"
      </button>
    </footer>
  </section>
}
