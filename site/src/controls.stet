// The buttons and keys, and the dialog that explains them.
import icons { Icon }
import widgets/dialog
import widgets/shortcuts { Command }
import widgets/tooltips
import ./arrows { Way }
import ./input
import ./ride

type Control = next_nest | whistle | stop_watching | later | pause | help
type Shortcut = ride(Way) | operate(Control)

const commands: List<Command<Shortcut>> = [
  Command { id: :ride(:left), label: "Ride left", keys: "left" },
  Command { id: :ride(:right), label: "Ride right", keys: "right" },
  Command { id: :ride(:away), label: "Ride away", keys: "up" },
  Command { id: :ride(:nearer), label: "Ride nearer", keys: "down" },
  Command { id: :operate(:next_nest), label: "Watch the next nest", keys: "n" },
  Command { id: :operate(:whistle), label: "Whistle for the watched pair", keys: "w" },
  Command { id: :operate(:stop_watching), label: "Stop watching", keys: "escape" },
  Command { id: :operate(:later), label: "Later in the day", keys: "l" },
  Command { id: :operate(:pause), label: "Pause", keys: "p" },
  Command { id: :operate(:help), label: "Help", keys: "?" },
]

var listener = shortcuts.Listener()
var shows_help = false

pub fn press_key(key: KeyEvent) {
  // An arrow may repeat once more before the help has taken the focus.
  if @shows_help { return }

  // Shift only sets the pace, so it makes no other shortcut of a key.
  input.note_shift(key)
  shortcut = @listener.press(KeyEvent { ..key, shift: false }, commands) else return
  match shortcut {
    :ride(way) => input.press_arrow(key, way)

    // If the rest repeated, a held key would flicker the pause, or flash between day and night.
    :operate(control) => if not key.repeat or control == :next_nest { operate(control) }
  }
}

pub fn lift_key(key: KeyEvent) {
  input.note_shift(key)
  input.lift_key(key)
}

fn operate(control: Control) {
  match control {
    :next_nest => input.ask(:watch_next)
    :whistle => input.ask(:whistle)
    :stop_watching => input.ask(:stop_watching)
    :later => input.ask(:later)
    :pause => ride.toggle_pause()
    :help => {
      @shows_help = true
      input.drop_arrows()
    }
  }
}

pub view Buttons() {
  <div class="buttons">
    <Button control={:later} label="Later in the day"><Icon name={icons.sunset}/></Button>
    <Button control={:pause} label={if ride.is_paused { "Resume" } else { "Pause" }}>
      <Icon name={if ride.is_paused { icons.play } else { icons.pause }}/>
    </Button>
    <Button control={:help} label="Help"><Icon name={icons.info}/></Button>
  </div>
  <tooltips.Tooltips/>
}

view Button(control: Control, label: Str, children: view()) {
  <TouchButton
    class="ghost icon small"
    aria-label={label}
    data-tip={label}
    on.press={operate(control)}
  >
    children()
  </TouchButton>
}

// A browser may make no click of a tap while another finger is down, so such a tap acts at once.
// `on.press` is given the mouse's id, if it was a mouse that clicked.
pub view TouchButton(children: view(), on.press: Int?, ...button) {
  var has_acted = false
  var mouse: Int? = none

  <button
    ...
    on.pointerdown={
      // Not every browser's click says what made it.
      @mouse = if event.touch or event.pen { none } else { event.id }
      @has_acted = event.touch and input.is_any_pointer_down()
      if @has_acted { on.press(none) }
    }
    on.click={
      is_by_key = event.click_count == 0
      if is_by_key { on.press(none) } else if not @has_acted { on.press(@mouse) }
    }
  >
    children()
  </button>
}

pub view Help() {
  if @shows_help {
    <dialog.Dialog aria-label="How to ride" on.close={@shows_help = false}>
      <h2>"How to ride"</h2>
      <p>
        "The horse follows your pointer, and canters while you hold it down. With the arrow keys, hold Shift to canter. Fresh grass has more insects than trodden grass, which takes a minute or two to recover. Leave the reins alone, and the rider finds her own way."
      </p>
      <p>
        "The farther a swallow is from its barn, the more it gathers before it flies home. Ride near a barn and its chicks are fed sooner. Fledglings gather on the wires, and go south when those are full."
      </p>
      <p>
        "Twice a day it rains. Insects then only rise at the hooves, so keep the horse moving through fresh grass, while mothers go home to keep eggs and unfeathered chicks dry. The rainbow brings a tally of the catch."
      </p>
      <p>
        "Press a nest to watch its parents, who are marked She and He. The white rings are a bird's tightest turns, and the red one is where it expects its insect to be. Whistle to call them to the horse for 20 seconds. A trip home comes first, and so do roosting and keeping the young dry."
      </p>
      <shortcuts.Sheet commands={commands}/>
      <footer>
        <TouchButton class="primary" on.press={@shows_help = false}>"Ride on"</TouchButton>
      </footer>
    </dialog.Dialog>
  }
}
