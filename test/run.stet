// Plays the tallest tower to its end in the built program, PROGRAM, on a terminal of its own.
import exec
import net
import settings
import tasks
import extra/tui

const walkthrough = [
  ">w^w^w^a2$w^taw^w^a<3$w^w^w^ta1$w^w^w^d",
  "vvvvvv>vv2vavvs^s^s^s^^<^^^^^^2$>w^w^tw^a3",
  "vvv<vvvvvv>s<d^s^s^^^^>^^^w^w^d>w^w^m",
  "vwvw<dvwvwvvv<vvvvsvsvd>3s$<^^^^^^>^^^avwtvwvw",
  "<vvvvvv>vv2$svsvsvsv123$",
]

// Spells out the arrows and Enter.
fn typed(keys: Str) -> Text {
  keys
    .replace("^", "\x1b[A")
    .replace("v", "\x1b[B")
    .replace(">", "\x1b[C")
    .replace("<", "\x1b[D")
    .replace("$", "\r")
}

// Plays the program's output on `screen`, which is a terminal emulator, until that shows `text`.
fn wait_for(terminal: net.Conn, edit screen: tui.Pane, text: Str) {
  while not screen.frame(0).text().contains(text) {
    output = tasks.limit_waits(10s, () => terminal.next()) catch _ { none }
    _ = screen.push(output else panic("it didn't show {text}, but {screen.frame(0).text()}"))
  }
}

fn main() {
  program = settings.program("PROGRAM") else panic("PROGRAM isn't set")
  options = exec.Start {
    input: :terminal,
    output: :terminal,
    rows: 24,
    columns: 80,
    settings: [exec.EnvVar { name: "HOME", value: "." }],  // so that the book is this script's own
    input_permit: exec.any_input(),
  }

  :started(child) = exec.start(program, options) else panic("it didn't start")
  terminal = Exec.stream(child, :input) else panic("it has no terminal")
  var screen = tui.Pane.new(80, 24, 0)
  wait_for(terminal, edit screen, "Old Crooked")
  terminal.add(typed("vv$").bytes)
  wait_for(terminal, edit screen, "Old Crooked · turn 0")
  for leg in walkthrough { terminal.add(typed(leg).bytes) }
  wait_for(terminal, edit screen, "everyone is safely down")
  terminal.add("qq".bytes)

  // Read to the end, since it can't end while the terminal's buffer is full.
  while tasks.limit_waits(10s, () => terminal.next()) is not none {}
  if not exec.wait_for_end(child) is :exited(0) { panic("it didn't end cleanly") }
}
