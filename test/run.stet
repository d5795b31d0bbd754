// Plays the tallest tower to its end in the built program, and finds its best in the book
// afterward.
import ./console { Game }

const walkthrough = [
  ">w^w^w^a2$w^taw^w^a<3$w^w^w^ta1$w^w^w^d",
  "vvvvvv>vv2vavvs^s^s^s^^<^^^^^^2$>w^w^tw^a3",
  "vvv<vvvvvv>s<d^s^s^^^^>^^^w^w^d>w^w^m",
  "vwvw<dvwvwvvv<vvvvsvsvd>3s$<^^^^^^>^^^avwtvwvw",
  "<vvvvvv>vv2$svsvsvsv123$",
]

fn main() {
  var game = Game.start()
  game.wait_for("Old Crooked")
  game.press("vv$")
  game.wait_for("Old Crooked · turn 0")
  for leg in walkthrough { game.press(leg) }
  game.wait_for("everyone is safely down")
  game.quit()

  var reopened = Game.start()
  reopened.wait_for("▶ Old Crooked, 19 lifts, par 264, best 264 · done in 264")
  reopened.press("$")
  reopened.quit()
}
