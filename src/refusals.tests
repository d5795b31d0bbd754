// What the player is told when an action is refused.
import ./helpers { Player, gatehouse }

const reach = "A mate at a post reaches 3 lifts and 2 bays."

test "a refusal takes no turn, and gives its reason" {
  (keys, turn, reason) = each(
    ("d", 0, "Nothing can be fixed there."),
    ("m", 0, "The clock is mended from the spot marked ◎, right beside it."),
    ("<<", 1, "There's nothing there to walk on."),
    ("w^t", 2, "A tie needs sound masonry, marked [◆ ], right beside you."),
    ("w^1", 2, "A mate needs a platform: the ground, or either end of a board."),
    ("w^a1a", 4, "That platform is a mate's post, or has spares on it."),
    ("w^w^w^w^w", 8, "Nobody within reach has a pole. {reach}"),
    (">w^w^w^tas1", 10, "Ada has no way to get here."),
    (">w^w^w^a2$w^w$w", 19, "Nobody within reach has room for the pole. {reach}"),
    (
      ">w^w^w^a2t$ w^w^w^ta3$ w^w^w^at1$ w^w^w^d>t",
      70,
      "All 3 ties are in the wall. Take one out to use it again.",
    ),
  )

  player = Player.on(gatehouse, keys)
  expect player.job().turns == turn and player.message() == reason
}

test "mending the clock again is refused" {
  player = Player.on_low(">w^w^w^mm")
  expect player.job().turns == 8
  expect player.message() == "The clock is going. Now get everyone down."
}
