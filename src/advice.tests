// These tests type keys at a screen of 80 by 24, and read the message under the scene.
import extra/term_ui as ui
import ./app { App }
import ./helpers { typed }
import ./view

type Game { app: App, session: ui.Session, screen: Text = "" }

const gatehouse = 0

fn Game.new(tower: Size, keys: Str) -> Game {
  var game = Game { app: App.new(), session: ui.Session.new((80, 24)) }
  game.press("v".repeat(tower) + "${keys}")
  game
}

fn Game.press(edit self, keys: Str) {
  @session.send_keys(typed(keys))
  frame = @session.render((edit provider) => with ui.View = edit provider { view.show(edit @app) })
  @screen = frame.text()
}

fn Game.job(self) -> Job { @app.attempt().job }

fn Game.message(self) -> Text {
  @screen.lines()[21..23].map(row => row.trim()).join(" ").trim()
}

fn message_after(keys: Str) -> Text { Game.new(gatehouse, keys).message() }

test "a pass that's too heavy isn't blamed on the chain" {
  game = Game.new(gatehouse, "w^a<1$w^w^w^w")
  expect game.message()
    == "Ben can't pass a pole to Ada. Overloaded! What's marked × would put 25 on the board at "
      + "lift 1, which can take 24."
  expect game.job().turns == 17 and game.screen.contains("═!!═")
}

const col_is_stopped = "Col can't pass a pole to Ben. Overloaded! What's marked × would put 42 on "
  + "the pole under lift 1, which can take 40."

test "a pass that's too heavy is shown after Enter or Space" {
  game = Game.new(gatehouse, "w^d1$>2$" + each("", "$", "_", "<_", "<$"))
  expect game.message() == col_is_stopped and game.screen.contains("!!")
  expect Game.new(gatehouse, "w^d1$>2$" + each("", "$")).job().turns == 17
}

test "with poles in reach, a pass that's too heavy is shown only until the next key" {
  game = Game.new(gatehouse, "w^d1$>2$" + each("<", "ppp", "_u", "??", "q$", "x"))
  expect not game.message().contains("can't pass")
  expect not game.screen.contains("!!") and not game.screen.contains("×")
}
