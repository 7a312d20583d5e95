// The keyboard shortcuts.
import router
import widgets/shortcuts { Command }
import ./desk
import ./prompts

pub type Shortcut = new_case | search | undo | redo

pub live commands: List<Command<Shortcut>> = [
  Command { id: Shortcut.new_case, label: "Open a case", keys: "n" },
  Command { id: Shortcut.search, label: "Search the board", keys: "/" },
  Command { id: Shortcut.undo, label: "Undo the last change", keys: "mod+z" },
  Command { id: Shortcut.redo, label: "Redo what was undone", keys: "mod+shift+z" },
]

var listener = shortcuts.Listener()

pub fn press(key: KeyEvent) {
  match @listener.press(key, @commands) else return {
    :new_case => prompts.start_new_case()
    :search => {
      if not router.segments().is_empty() { router.push("/") }
      Window.focus("search")
    }
    :undo => desk.undo()
    :redo => desk.redo()
  }
}
