// With no pole in reach, the advice says what would bring one, or what weight is stopping it.
import /test/keys { Step }
import ./helpers { Player, gatehouse, message_after, st_botolphs }
import ./original_towers { originals }
import ./plain_model { Remedy, can_reach, remedy_for, stopped_by_weight }
import ./random_play { Choices, check_advice, likely_steps, play, some_player, stopped_above }
import ./scene { Highlight }
import ./walking

const wait_for_mates = "No pole is in reach yet. Press Enter to wait for your mates."

const pass_up =
  "No pole is in reach. Press p until your mates are passing up, and then wait with Enter."

const need_a_chain = "No pole is in reach. Spares need a mate at their stack, and a chain of mates "
  + "to you, each within 3 lifts and 2 bays of the next."

// Enter or p

test "holding isn't blamed on the chain" {
  var player = Player.on(gatehouse, ">w^w^w^a2p$w^")
  expect player.message() == pass_up
  player.press("p")
  expect player.job().passing == :downward and player.message() == pass_up
  player.press("p")
  expect player.message().contains("Press Enter to wait")
  player.press("$")
  expect player.job().turns == 18 and player.sees("4 poles, 2 boards")
}

test "passing down is named when the poles are above" {
  expect message_after(">w^w^w^a2$ w^w^w^a3$ vvvvvv1$") == pass_up.replace("up,", "down,")
}

test "Enter isn't offered while the mates carry the poles away, or would hold them" {
  var player = Player.on(gatehouse, ">w^w^w^a2t$ w^w^w^a3$ ppw^w^")
  expect player.job().turns == 41 and player.message() == pass_up
  player.press("p")
  expect player.message() == wait_for_mates
  player.press("$")
  expect player.job().turns == 46 and can_reach(player.job().site.layout, :pole)

  expect message_after(">w^w^w^a2w^p") == pass_up
}

test "holding is named when either way of passing would carry the poles off" {
  // Ben is going back to his stack, between two mates who are 3 bays from the scaffolder.
  var player = Player.on(st_botolphs, "w^a<s> w^d>d2$p <w^a<1$ >vv<23$ >^>2>")
  expect player.message() == wait_for_mates
  player.press(each("p", "pp"))
  expect player.message() == pass_up.replace("passing up", "holding spares")
}

test "Enter is offered when the wait would end with a mate stopped by weight" {
  keys = ">w^w^w^a2322w^w^w^w^"
  expect message_after(keys) == wait_for_mates
  expect message_after(keys + "$").starts_with("Ada can't pass a pole to Ben.")
}

// A chain of mates

test "a chain is asked for when no way of passing would help" {
  expect message_after(">w^w^w^w^" + each("", "p", "pp")) == need_a_chain
}

test "a chain is asked for when the mates are busy, but no pole will come" {
  expect message_after(">w^w^w^a231<").contains("a chain of mates")
}

test "asking for a chain says all that one needs" {
  expect Player.on(st_botolphs, ">w^d>").message() == need_a_chain
  expect message_after(">w123$") == need_a_chain
}

test "mates on the same lift don't pass to each other, and the advice doesn't say so" {
  player = Player.on(st_botolphs, "w1>>" + each("", "$"))
  layout = player.job().site.layout
  expect player.sees("St Botolph's · turn 4 ") and player.message() == need_a_chain
  expect layout.mates.all(mate => mate.at.lift == 0) and not can_reach(layout, :pole)
}

// A pass that's too heavy

test "a pass that's too heavy isn't blamed on the chain" {
  player = Player.on(gatehouse, "w^a<1$w^w^w^w")
  expect player.message()
    == "Ben can't pass a pole to Ada. Overloaded! What's marked × would put 25 on the board at "
      + "lift 1, which can take 24."
  expect player.job().turns == 17 and player.sees("═!!═")
}

const col_is_stopped = "Col can't pass a pole to Ben. Overloaded! What's marked × would put 42 on "
  + "the pole under lift 1, which can take 40."

test "a pass that's too heavy is shown after Enter or Space" {
  player = Player.on(gatehouse, "w^d1$>2$" + each("", "$", "_", "<_", "<$"))
  expect player.message() == col_is_stopped and player.sees("!!")
  expect Player.on(gatehouse, "w^d1$>2$" + each("", "$")).job().turns == 17
}

test "with poles in reach, a pass that's too heavy is shown only until the next key" {
  player = Player.on(gatehouse, "w^d1$>2$" + each("<", "ppp", "_u", "??", "q$", "x"))
  expect not player.message().contains("can't pass")
  expect not player.sees("!!") and not player.sees("×")
}

test "a setting that would help comes before a heavy pass, except just after Enter or Space" {
  expect message_after(stopped_above + each("", "_")).contains("can't pass")
  expect message_after(stopped_above + "ppp").contains("Press p until your mates are passing down")
}

// Random play, against the plain model

fn expect_remedy(message: Str, wanted: Remedy?) {
  for remedy in Remedy.all { expect message.contains(remedy.phrase) == (remedy == wanted) }
  if wanted == :chain { expect message == need_a_chain }
}

// Jobs with spares up the tower, and mates on the move.
const supply_lines: List<Text> = [
  ">w^w^w^a2t$w^w^w^a3$ppw^w^",
  ">w^w^w^a231<",
  ">w^w^w^a2322w^w^w^w^",
]

test "whatever the player does, Enter or p is offered just when it would help" (choices: Choices) {
  set_time_limit(120s)
  for opening in supply_lines {
    check_advice(originals[gatehouse].tower, opening, likely_steps(choices), (job, message) => {
      expect_remedy(message, remedy_for(job))
    })
  }
}

// The ending, a refusal and a mate who's held up come before all advice.
fn Player.has_news(self) -> Bool {
  @job().is_finished()
    or @app.attempt().refusal is not none
    or walking.first_holdup(@job().site.layout) is not none
}

fn expect_true_reason(player: Player, step: Step) {
  (job, message) = (player.job(), player.message())
  remedy = if player.has_news() { none } else { remedy_for(job) }
  is_asked =
    remedy == :lighten or (not player.has_news() and step is some(:wait_for_crew | :act(:wait)))
  if is_asked and stopped_by_weight(job) is some((trouble, why)) {
    return player.expect_overload(trouble, why, is_lasting: true)
  }

  expect_remedy(message, remedy)
  if not player.has_news() { player.expect_marks(Highlight {}) }
}

test "whatever the player does, they're told the true reason why no spares come" (
  choices: Choices,
) {
  set_time_limit(120s)
  play(some_player(), likely_steps(choices), (player, step) => expect_true_reason(player, step))
}
