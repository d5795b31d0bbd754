// A Session runs the view with no terminal.
import ./towers

const up = "\x1b[A"
const right = "\x1b[C"

// Returns the text on the screen after these keys are typed.
fn screen_after(keys: Str) -> Text {
  var app = App.new(towers.gatehouse), session = ui.Session.new((80, 24))
  session.send_keys(keys)
  frame = session.render((edit provider) => with ui.View = edit provider { show(edit app) })
  frame.text()
}

test "the screen shows the tower and the scaffolder" {
  screen = screen_after("")
  expect screen.contains("The Gatehouse · turn 0") and screen.contains("@")
}

test "a step takes a turn, and a step into the wall or the air doesn't" {
  expect screen_after(right).contains("turn 1")
  expect screen_after(right + right).contains("turn 1")
  expect screen_after(up).contains("turn 0")
}

test "each piece shows its load" {
  screen = screen_after("w{up}wa")
  expect screen.contains("@┃1") and screen.contains("╋═══1═══╋") and screen.contains("┃10")
}

test "a refused removal marks what would fall, until the next action" {
  refused = screen_after("w{up}ws")
  expect refused.contains("Unsupported! What's marked × weighs 7") and refused.contains("turn 3")
  expect refused.count("×") == 3
  expect not screen_after("w{up}ws{up}").contains("×")
}
