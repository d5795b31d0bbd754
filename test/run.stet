// Plays the tallest tower to its end in the built program, and finds its best in the book
// afterward.
import ./console { Game }
import ./walkthroughs { walkthroughs }

fn main() {
  var game = Game.start()
  game.wait_for("Old Crooked")
  game.press("vv$")
  game.wait_for("Old Crooked · turn 0")
  for leg in walkthroughs[2].lines() { game.press(leg) }
  game.wait_for("everyone is safely down")
  game.quit()

  var reopened = Game.start()
  reopened.wait_for("▶ Old Crooked, 19 lifts, par 264, best 264 · done in 264")
  reopened.press("$")
  reopened.quit()
}
