// The bar of buttons, and their keys.
import icons { Icon }
import shading { vec2 }
import widgets/shortcuts { Command }
import ../sim/world { Serving }
import ./ending
import ./following
import ./help
import ./new_game
import ./orders
import ./play
import ./readings
import ./steering

// x and y are steps across and down the window, whichever way the square is shown.
pub type Action =
  | choose(Serving)
  | drop_in_shade
  | take_back
  | nudge(x: Int, y: Int)
  | send_cake
  | follow
  | zoom_in
  | zoom_out
  | look(x: Int, y: Int)
  | show_all
  | pause
  | hurry
  | new_game
  | show_result
  | explain

pub const commands: List<Command<Action>> = [
  Command { id: :choose(:crumbs), label: "Drop crumbs", keys: "1" },
  Command { id: :choose(:morsel), label: "Drop morsels", keys: "2" },
  Command { id: :choose(:slice), label: "Drop slices", keys: "3" },
  Command { id: :drop_in_shade, label: "Drop cake in the shade", keys: "d" },
  Command { id: :take_back, label: "Take back", keys: "z" },
  Command { id: :nudge(-1, 0), label: "Move the parasol left", keys: "left" },
  Command { id: :nudge(1, 0), label: "Move the parasol right", keys: "right" },
  Command { id: :nudge(0, -1), label: "Move the parasol up", keys: "up" },
  Command { id: :nudge(0, 1), label: "Move the parasol down", keys: "down" },
  Command { id: :send_cake, label: "Send another cake", keys: "c" },
  Command { id: :follow, label: "Follow a scout", keys: "s" },
  // Some keyboards need Shift for a plus sign, and a number pad doesn't.
  Command { id: :zoom_in, label: "Zoom in", keys: "plus" },
  Command { id: :zoom_in, label: "Zoom in", keys: "shift+plus" },
  Command { id: :zoom_out, label: "Zoom out", keys: "-" },
  Command { id: :look(-1, 0), label: "Look left", keys: "shift+left" },
  Command { id: :look(1, 0), label: "Look right", keys: "shift+right" },
  Command { id: :look(0, -1), label: "Look up", keys: "shift+up" },
  Command { id: :look(0, 1), label: "Look down", keys: "shift+down" },
  Command { id: :show_all, label: "Show the whole square", keys: "0" },
  Command { id: :pause, label: "Pause", keys: "p" },
  Command { id: :hurry, label: "Fast forward", keys: "f" },
  Command { id: :new_game, label: "New game", keys: "n" },
  Command { id: :show_result, label: "Show a match's result", keys: "r" },
  Command { id: :explain, label: "How it works", keys: "?" },
]

pub fn run(chosen: Action) {
  match chosen {
    :choose(serving) => orders.choose(serving)
    :drop_in_shade => orders.drop_in_shade()
    :take_back => orders.take_back()
    :nudge(x, y) => orders.nudge_parasol(steering.camera.turn(vec2(F32(x), F32(y))))
    :send_cake => orders.send_cake()
    :follow => steering.toggle_following()
    :zoom_in => steering.zoom(1)
    :zoom_out => steering.zoom(-1)
    :look(x, y) => steering.look(x, y)
    :show_all => steering.show_all()
    :pause => play.toggle_pace(:paused)
    :hurry => play.toggle_pace(:fast)
    :new_game => new_game.open()
    :show_result => ending.bring_back()
    :explain => help.open()
  }
}

pub view Toolbar() {
  <div class="toolbar panel">
    if readings.outcome is none {
      <Servings/>
    } else {
      <button class="primary" on.click={run(:show_result)}>"Result"</button>
    }
    <Tool label="Take back" disabled={not readings.can_take_back} on.click={run(:take_back)}>
      <Icon name={icons.undo_2}/>
    </Tool>
    <Tool
      label="Send another cake"
      disabled={not readings.can_send_cake}
      on.click={run(:send_cake)}
    >
      <Icon name={icons.cake}/>
    </Tool>
    <Tool
      label="Follow a scout"
      aria-pressed={following.species is not none}
      on.click={run(:follow)}
    >
      <Icon name={icons.scan_eye}/>
    </Tool>
    <Tool label="Pause" aria-pressed={play.pace == :paused} on.click={run(:pause)}>
      <Icon name={icons.pause}/>
    </Tool>
    <Tool label="Fast forward" aria-pressed={play.pace == :fast} on.click={run(:hurry)}>
      <Icon name={icons.fast_forward}/>
    </Tool>
    <Tool label="How it works" on.click={run(:explain)}><Icon name={icons.info}/></Tool>
  </div>
}

view Servings() {
  <div class="segmented" role="group" aria-label="What to drop">
    <button aria-pressed={orders.serving == :crumbs} on.click={run(:choose(:crumbs))}>
      "Crumbs"
    </button>
    <button aria-pressed={orders.serving == :morsel} on.click={run(:choose(:morsel))}>
      "Morsel"
    </button>
    <button aria-pressed={orders.serving == :slice} on.click={run(:choose(:slice))}>"Slice"</button>
  </div>
}

view Tool(label: Str, children: view(), ...button) {
  <button class="ghost icon" aria-label={label} data-tip={label} data-tip-side="top" ...>
    children()
  </button>
}
