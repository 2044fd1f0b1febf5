// The keyboard's shortcuts. With these and the panel, a ring can be built without a pointer.
import widgets/shortcuts { Command }
import ./wishes { Wish }

pub const commands: List<Command<Wish>> = [
  Command { id: :build(:select_next(true)), label: "Select the next socket", keys: "d" },
  Command { id: :build(:select_next(false)), label: "Select the one before", keys: "a" },
  Command { id: :build(:place(:bend)), label: "Put a bend there", keys: "1" },
  Command { id: :build(:place(:focus)), label: "Put a focus there", keys: "2" },
  Command { id: :build(:place(:spread)), label: "Put a spread there", keys: "3" },
  Command { id: :build(:place(:twist)), label: "Put a twist there", keys: "4" },
  Command { id: :build(:place(:push)), label: "Put a push there", keys: "5" },
  Command { id: :build(:remove), label: "Remove the part", keys: "x" },
  Command { id: :build(:undo), label: "Undo", keys: "mod+z" },
  Command { id: :build(:redo), label: "Redo", keys: "mod+shift+z" },
  Command { id: :run(:nudge), label: "Nudge the bunch", keys: "n" },
  Command { id: :run(:inject), label: "Inject a bunch", keys: "i" },
  Command { id: :run(:wipe), label: "Wipe the walls and the counts", keys: "w" },
  Command { id: :toggle_pause, label: "Pause or carry on", keys: "p" },
  Command { id: :toggle_logbook, label: "Open or close the logbook", keys: "l" },
]

var listener = shortcuts.Listener()

pub fn press(key: KeyEvent) {
  // The list of challenges counts as a text field, but nothing on this page is typed into.
  wish = @listener.press(KeyEvent { ..key, in_text_field: false }, commands) else return
  wishes.make(wish)
}
