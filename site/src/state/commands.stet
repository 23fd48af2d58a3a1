// What the toolbar and the keyboard can do.
import widgets/shortcuts
import ./chimes
import ./hand
import ./host
import ./playback
import ./sharing

pub table Command | label: Str                  | keys: Str {
  pass            | "Pass the salt, or skip"    | "p"
  roll_on         | "Roll on"                   | "r"
  left            | "Turn left 1°"              | "left"
  right           | "Turn right 1°"             | "right"
  small_left      | "Turn left 0.1°"            | "shift+left"
  small_right     | "Turn right 0.1°"           | "shift+right"
  cancel          | "Put a drag back"           | "escape"
  undo            | "Undo"                      | "mod+z"
  redo            | "Redo"                      | "mod+shift+z"
  share           | "Copy a link to this table" | "l"
  save            | "Save the string drawing"   | "s"
  sound           | "Sound"                     | "m"
  help            | "How to play"               | "?"
}

pub var is_help_open = false
var listener = shortcuts.Listener()

pub live all = Command.all.map(id => shortcuts.Command { id, label: id.label, keys: id.keys })

pub fn is_available(command: Command) -> Bool {
  match command {
    :roll_on => playback.can_roll_on
    :undo => hand.can_undo
    :redo => host.history.can_redo()
    :cancel => hand.dragged is not none
    :save => playback.stage == :finished
    else => true
  }
}

pub fn hear(event: KeyEvent) {
  command = @listener.press(event, @all.filter(each => is_available(each.id))) else return
  if command is :left | :right | :small_left | :small_right { hand.hold_key(event) }
  run(command)
}

pub fn run(command: Command) {
  match command {
    :pass => playback.start_or_skip()
    :roll_on => playback.roll_on()
    :left => hand.turn(-10)
    :right => hand.turn(10)
    :small_left => hand.turn(-1)
    :small_right => hand.turn(1)
    :cancel => hand.put_back()
    :undo => hand.undo()
    :redo => hand.redo()
    :share => sharing.copy_link()
    :save => sharing.save_drawing()
    :sound => chimes.toggle()
    :help => @is_help_open = true
  }
}

pub fn close_help() { @is_help_open = false }
