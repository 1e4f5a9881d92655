// Keyboard shortcuts, and the help that lists them.
import browser
import widgets/dialog
import widgets/shortcuts { Command, Keys }
import ./choice
import ./gestures
import ./playback
import ./rules/length { longest_length, shortest_length }
import ./rules/painting { Tool }
import ./studio
import ./toolbox
import ./transport

type Order = pick(Tool) | undo | redo | abandon | remove | play | fill_screen | help

live commands: List<Command<Order>> = [
  tool_command(:mountain, "1"),
  tool_command(:crags, "2"),
  tool_command(:carve, "3"),
  tool_command(:cloud, "4"),
  tool_command(:erase_cloud, "5"),
  tool_command(:wind, "6"),
  tool_command(:erase_wind, "7"),
  tool_command(:arrange, "8"),
  Command { id: :undo, label: "Undo", keys: "mod+z" },
  Command { id: :redo, label: "Redo", keys: "mod+shift+z" },
  Command { id: :abandon, label: "Give up a stroke, or let go", keys: "escape" },
  Command { id: :remove, label: "Remove a piece", keys: "delete" },
  Command { id: :remove, label: "Remove a piece", keys: "backspace" },
  Command { id: :play, label: "Play or pause", keys: "p" },
  Command { id: :fill_screen, label: "Full screen", keys: "f" },
  Command { id: :help, label: "Help", keys: "?" },
]

var listener = shortcuts.Listener()
var shows_help = false

fn tool_command(tool: Tool, keys: Keys) -> Command<Order> {
  Command { id: :pick(tool), label: toolbox.label_of(tool), keys }
}

pub fn show_help() { @shows_help = true }

pub fn press(event: KeyEvent) {
  order = @listener.press(event, @commands) else return
  match order {
    :pick(tool) => toolbox.pick(tool)
    :undo => studio.step_back()
    :redo => studio.step_forward()
    :abandon => {
      gestures.stop_all_quietly()
      choice.clear()
    }
    :remove => if not is_doing_something_else() { choice.change_piece(:remove) }
    :play => if not event.repeat { playback.toggle() }
    :fill_screen => transport.fill_screen()
    :help => show_help()
  }
}

// The full screen hides the chosen piece's mark, and a menu passes on the keys that it doesn't use.
fn is_doing_something_else() -> Bool {
  transport.fill_screen.running
    or document.query_selector(":fullscreen, [role=menu], dialog") is not none
}

pub view Help() {
  if @shows_help {
    <dialog.Dialog class="help" aria-label="How it works" on.close={@shows_help = false}>
      <h2>"How it works"</h2>
      <div class="columns">
        <div class="stack">
          <p>
            "Paint some rock, some cloud and a few arrows. The wind follows the arrows as closely as it can, goes around the rock, and hurries through the gaps."
          </p>
          <p>
            "Where arrows disagree, the stronger and the nearer count for more. An arrow blows only in the air where it starts, so a sealed hollow stays calm."
          </p>
          <p>
            "Arrange chooses an arrow or one stroke of rock. Drag it to move it, holes and all, or change it with the controls beside the tools."
          </p>
          <p>
            "The loop lasts eight seconds. Watch it on the full screen, or save it as a video with a length of {shortest_length} to {longest_length} seconds. That's rounded up to a whole number of loops, so the video repeats with no jump."
          </p>
          <p>
            "To paint or arrange with the keyboard, tab to the picture. The arrow keys move the brush, and Enter puts it down and lifts it."
          </p>
        </div>
        <shortcuts.Sheet commands={@commands}/>
      </div>
      <button on.click={@shows_help = false}>"Close"</button>
    </dialog.Dialog>
  }
}
