// What the keys do, and the buttons that move the focus. Where a key and its button are meant to
// differ, the reason is given here. The other buttons call the editor, and leave the focus alone.
import widgets/shortcuts { Command }
import ./board
import ./editor { Tool }

pub type Shortcut = undo | redo | turn | pin | remove | escape | pick(Tool)

pub const keys: List<Command<Shortcut>> = [
  Command { id: :pick(:move), label: "Move pieces", keys: "m" },
  Command { id: :pick(:partition), label: "Draw partitions", keys: "p" },
  Command { id: :pick(:plumbing), label: "Mark plumbing", keys: "w" },
  Command { id: :turn, label: "Turn the piece", keys: "r" },
  Command { id: :pin, label: "Pin or unpin the station", keys: "f" },
  Command { id: :remove, label: "Remove the piece", keys: "delete" },
  Command { id: :remove, label: "Remove the piece", keys: "backspace" },
  Command { id: :escape, label: "Let go", keys: "escape" },
  Command { id: :undo, label: "Undo", keys: "mod+z" },
  Command { id: :redo, label: "Redo", keys: "mod+shift+z" },
]

pub fn run(shortcut: Shortcut) {
  match shortcut {
    :pick(tool) => pick_by_key(tool)
    :turn => editor.turn()
    :pin => editor.toggle_pin()
    :remove => editor.remove()
    :escape => editor.escape()
    :undo => {
      editor.undo()
      select_focused_piece()
    }
    :redo => {
      editor.redo()
      select_focused_piece()
    }
  }
}

// A key always picks its tool, so it's safe to press without looking at what's in hand.
fn pick_by_key(tool: Tool) {
  editor.choose_tool(tool)

  // Move has nothing to aim, so M leaves the focus where it is. The other tools are aimed on the
  // floor, and if that has the focus already, the aim stays.
  if tool == :move or board.floor_has_focus() { return }

  // The aim starts afresh, and not from wherever the mouse was left. A click on a button needs no
  // such step, since the mouse has left the floor to make it.
  editor.point_at(none)
  board.focus_floor()
}

// A piece keeps the focus while a key changes the plan under it, and so hears no new focus event.
// The Undo and Redo buttons have the focus themselves, so they select nothing.
fn select_focused_piece() {
  if editor.tool == :move { editor.select(board.focused_piece()) }
}

// Each of these buttons has just taken the focus, and hands it to the floor so that the arrows and
// Enter work there at once. R and F don't take the focus, so they leave it where it is.

// A tool's button shows as pressed, so a second click puts the tool down.
pub fn pick_by_button(tool: Tool) {
  editor.choose_tool(if editor.tool == tool { :move } else { tool })
  board.focus_floor()
}

pub fn turn_by_button() {
  editor.turn()
  board.focus_floor()
}

pub fn pin_by_button() {
  editor.toggle_pin()
  board.focus_floor()
}
