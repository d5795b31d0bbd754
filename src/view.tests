// A Session runs the view with no terminal.
import ./towers

const up = "\x1b[A"
const right = "\x1b[C"

// Returns the text on the screen after these keys are typed.
fn screen_after(keys: Str) -> Text {
  var app = App.new(towers.gatehouse), session = ui.Session.new((80, 24))
  session.send_keys(keys)
  frame = session.render((edit provider) => with ui.View = edit provider { show(edit app) })
  frame.text()
}

test "the screen shows the tower and the scaffolder" {
  screen = screen_after("")
  expect screen.contains("The Gatehouse · turn 0") and screen.contains("@")
}

test "a step takes a turn, and a step into the wall or the air doesn't" {
  expect screen_after(right).contains("turn 1")
  expect screen_after(right + right).contains("turn 1")
  expect screen_after(up).contains("turn 0")
}

test "each piece shows its load" {
  screen = screen_after("w{up}wa")
  expect screen.contains("@┃1") and screen.contains("╋═══1═══╋") and screen.contains("┃10")
}

test "a refused removal marks what would fall, until the next action" {
  refused = screen_after("w{up}ws")
  expect refused.contains("Unsupported! What's marked × weighs 7") and refused.contains("turn 3")
  expect refused.count("×") == 3
  expect not screen_after("w{up}ws{up}").contains("×")
}

test "the sidebar follows the crew and the stock" {
  called = screen_after("w{up}a2")
  expect called.contains("2 Ben on the ground") and called.contains("going to lift 1")
  expect called.contains("11 of 12 poles spare") and called.contains("5 of 6 boards spare")

  settled = screen_after("w{up}a2\r")
  expect settled.contains("2 Ben at lift 1") and settled.contains("4 poles, 2 boards")
  expect screen_after("p").contains("Holding") and screen_after("pp").contains("spares down")
}

test "the overview shows the scaffolding and the sound masonry" {
  screen = screen_after("w{up}aw{up}w{up}")
  expect screen.contains(" @ ◆██") and screen.contains(" │ ███") and screen.contains("─┤ ███")
}
