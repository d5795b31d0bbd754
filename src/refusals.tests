// What the player is told when an action is refused.
import /test/walkthroughs { walkthroughs }
import ./helpers { Player, after_action, gatehouse, message_after, old_crooked, screen_after }
import ./layout { Span }
import ./plain_model { too_heavy_to_stack }
import ./random_play { Choices, likely_steps, play, some_player }
import ./tower { Direction }

const reach = "A mate at a post reaches 3 lifts and 2 bays."

test "a refusal takes no turn, and gives its reason" {
  (keys, turn, reason) = each(
    ("d", 0, "Nothing can be fixed there."),
    ("m", 0, "The clock is mended from the spot marked ◎, right beside it."),
    ("<<", 1, "There's nothing there to walk on."),
    ("w^t", 2, "A tie needs sound masonry, marked [◆ ], right beside you."),
    ("w^1", 2, "A mate needs a platform: the ground, or either end of a board."),
    ("w^a1a", 4, "That platform is a mate's post, or has spares on it."),
    ("w^w^w^w^w", 8, "Nobody within reach has a pole. {reach}"),
    (">w^w^w^tas1", 10, "Ada has no way to get here."),
    (">w^w^w^a2$w^w$w", 19, "Nobody within reach has room for the pole. {reach}"),
    (
      ">w^w^w^a2t$ w^w^w^ta3$ w^w^w^at1$ w^w^w^d>t",
      70,
      "All 3 ties are in the wall. Take one out to use it again.",
    ),
  )

  player = Player.on(gatehouse, keys)
  expect player.job().turns == turn and player.message() == reason
}

test "mending the clock again is refused" {
  player = Player.on_low(">w^w^w^mm")
  expect player.job().turns == 8
  expect player.message() == "The clock is going. Now get everyone down."
}

// What would fall or give way

test "a refused removal marks what would fall, until the next action" {
  refused = screen_after("w^ws")
  expect refused.contains("Unsupported! What's marked × weighs 7") and refused.contains("turn 3")
  expect refused.count("×") == 3
  expect not screen_after("w^ws^").contains("×")
}

test "a removal that would drop what's at both of the piece's ends marks both" {
  // The pole below would fall, and so would the scaffolder, who'd be left with a bare tie.
  refused = screen_after(">w^w^w^t vvs ^^s")
  expect refused.contains("Unsupported! What's marked × weighs 7") and refused.count("×") == 4
}

test "an overload of two supports shows both, though they're far apart" {
  screen = screen_after(
    walkthroughs[0].lines()[0] + "v".repeat(11) + "s^s^ ^^^^^^^^^>t2$ 32wsv_aw2w3<wvv<>t"
  )
  expect screen.contains("the pole hanging from lift 12 and") and screen.contains("tie at lift 3")
  expect screen.contains("┃!!") and screen.contains("[!!]")
}

test "a piece that holds something up is refused with no stack named" {
  expect message_after(">w^w^w^tvvs^^s")
    == "Unsupported! What's marked × weighs 7, and would have no way to the ground or a tie."
}

// A piece that's only too heavy to stack

test "a piece that could come out is said to be too heavy to stack" {
  player = Player.on(gatehouse, "w^a<1$2$3$>w^ww")
  expect player.message()
    == "The pole could come out, but is too heavy for Ada's stack. Overloaded! What's marked × would "
      + "put 26 on the board at lift 1, which can take 24."
  expect player.job().turns == 18 and player.sees("═!!═")
}

test "of two stacks that are too heavy, the figures are for the one that's tried first" {
  // The other stack would put 25 on a board.
  message = message_after(">w^a<3$a<3$1$s>2$>s")
  expect message.contains("for Ada's stack.") and message.contains("41 on the pole under lift 1")
}

test "a stack that only the scaffolder is at is theirs" {
  message = Player.on(old_crooked, ">w^w^w^a2$ w^tvww^$ a<3$ 2ww>s").message()
  expect message.contains("for your stack.") and message.contains("31 on the tie at lift 4")
}

test "whatever the player does, they're told when a piece is only too heavy to stack" (
  choices: Choices,
) {
  set_time_limit(120s)
  play(some_player(), likely_steps(choices), (player, _) => {
    layout = player.job().site.layout
    for (key, direction) in [("w", Direction.up), ("s", :down), ("a", :left), ("d", :right)] {
      span = Span.between(layout.scaffolder, direction) else continue
      if player.job().is_finished() or not layout.has_piece(span) { continue }

      if too_heavy_to_stack(layout, span) is some((trouble, why)) {
        var tried = copy player
        tried.press(key)
        tried.expect_overload(trouble, why, is_lasting: false)
      } else {
        _ = after_action(player.job(), :fix_or_remove(direction)) catch refusal {
          expect refusal is not :too_heavy_to_stack(_)
        }
      }
    }
  })
}
