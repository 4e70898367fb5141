// The buttons under the yard, and the keys.
import icons { Icon }
import widgets/shortcuts { Command }
import ./game
import ./help { Help }
import ./hints
import ./pieces
import ./rig { Rig }
import ./sounds
import ./undoing
import ./words { rig_name }

pub type Order =
  | pedal
  | reverse
  | steer_left
  | steer_right
  | rub_out
  | undo
  | redo
  | start_over
  | hint

// Only the commands that apply now are listed, so that the rest leave their keys to the browser.
live commands = every_command.filter(command => applies(command.id))

const every_command: List<Command<Order>> = [
  Command { id: :pedal, label: "Pedal", keys: "up" },
  Command { id: :reverse, label: "Reverse, where that’s allowed", keys: "down" },
  Command { id: :steer_left, label: "Steer left", keys: "left" },
  Command { id: :steer_right, label: "Steer right", keys: "right" },
  Command { id: :undo, label: "Undo", keys: "mod+z" },
  Command { id: :redo, label: "Redo", keys: "mod+shift+z" },
  Command { id: :rub_out, label: "Rub out a little track", keys: "backspace" },
  Command { id: :start_over, label: "Start over", keys: "r" },
  Command { id: :hint, label: "Show or hide the hint", keys: "h" },
]

var listener = shortcuts.Listener()

fn applies(order: Order) -> Bool {
  is_riding = game.ride.status is not :finished and not pieces.is_arranging
  match order {
    :undo | :redo | :start_over => true
    :hint => hints.is_offered
    :reverse => is_riding and game.ride.yard.allows_reversing
    else => is_riding
  }
}

pub fn press_key(event: KeyEvent) {
  pieces.press_key(event)
  match @listener.press(event, @commands) else return {
    :pedal => game.pedal(:forward)
    :reverse => game.pedal(:backward)
    :steer_left => game.steer(-1)
    :steer_right => game.steer(1)
    :rub_out => game.rub_out()
    :undo => undoing.undo()
    :redo => undoing.redo()
    :start_over => game.start_over()
    :hint => hints.toggle()
  }
}

pub view Toolbar() {
  var shows_help = false

  <div class="toolbar">
    <button class="ghost" disabled={not undoing.can_undo} on.click={undoing.undo()}>
      <Icon name={icons.undo_2}/>"Undo"
    </button>
    <button class="ghost" disabled={not undoing.can_redo} on.click={undoing.redo()}>
      <Icon name={icons.redo_2}/>"Redo"
    </button>
    <button class="ghost" disabled={not game.has_begun} on.click={game.start_over()}>
      <Icon name={icons.rotate_ccw}/>"Start over"
    </button>
    <button
      class="ghost"
      disabled={not hints.is_offered}
      aria-pressed={hints.is_shown}
      on.click={hints.toggle()}
    >
      <Icon name={icons.route}/>"Hint"
    </button>
    <button class="ghost end" aria-pressed={sounds.is_on} on.click={sounds.toggle()}>
      <Icon name={if sounds.is_on { icons.volume_2 } else { icons.volume_x }}/>"Sound"
    </button>
    <button class="ghost" on.click={@shows_help = true}>
      <Icon name={icons.book_open}/>"Help"
    </button>
  </div>
  if @shows_help {
    <Help on.close={@shows_help = false}><shortcuts.Sheet commands={every_command}/></Help>
  }
}

pub view RigChoice(chosen: Rig, on.choose: Rig) {
  <div class="segmented" role="group" aria-label="What to ride">
    for rig in Rig.all {
      <button aria-pressed={rig == chosen} on.click={on.choose(rig)}>{rig_name(rig)}</button>
    }
  </div>
}
