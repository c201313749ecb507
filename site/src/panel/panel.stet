// The panel beside the wall, which is either the studio's controls or the guide.
import icons { Icon }
import widgets/tabs
import ../guide
import ../harp
import ../shelf
import ./by_hand { ByHand }
import ./choices { Frames, Pictures, Threads }
import ./progress { Progress }
import ./tools { Tools }

table Mode | label: Str {
  studio   | "Studio"
  by_hand  | "Make it by hand"
}

live mode = if guide.step() is none { Mode.studio } else { Mode.by_hand }

fn choose(chosen: Mode) {
  if chosen == @mode { return }
  if chosen == :by_hand { guide.open() } else { guide.close() }
}

pub view Panel() {
  <aside>
    <header>
      <h1>"One Thread, Many Pegs"</h1>
      <button
        class="icon ghost"
        aria-label="Sound"
        aria-pressed={harp.is_on}
        data-tip="Hear each chord plucked"
        data-tip-side="left"
        on.click={harp.toggle()}
      >
        <Icon name={if harp.is_on { icons.volume_2 } else { icons.volume_x }}/>
      </button>
    </header>
    <div class="modes">
      <tabs.Tabs
        id="modes"
        aria-label="Modes"
        items={Mode.all}
        selected={@mode}
        on.select={choose(value)}
      >
        view label(tab) { {tab.label} }
      </tabs.Tabs>
      <button class="small" aria-haspopup="dialog" on.click={shelf.show()}>
        <Icon name={icons.library}/>"Shelf"
      </button>
    </div>
    <tabs.Panel id="modes">
      if guide.step() is some(step) {
        <ByHand step={step}/>
      } else {
        <Progress/>
        <Tools/>
        <Pictures/>
        <Frames/>
        <Threads/>
      }
    </tabs.Panel>
  </aside>
}
