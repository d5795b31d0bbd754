// These tests type keys at a screen of 80 by 24, and read the message under the scene.
import sim
import extra/tui { Frame }
import /test/keys { Step }
import /test/walkthroughs { walkthroughs }
import ./drawing { Drawing, Stroke }
import ./helpers {
  Player, after_action, gatehouse, is_accepted, job_after, message_after, old_crooked, screen_after,
  st_botolphs, stages,
}
import ./plain_model { Remedy, can_reach, remedy_for, stopped_by_weight, ways_to_clock }
import ./random_play {
  Choices, advice_for, check_advice, expect_to_fit, likely_steps, play, some_player, steps_of,
  stopped_above,
}
import ./scene { Highlight }
import ./tower { Tower }
import ./towers { contracts }

test "the advice follows the job" {
  expect screen_after("").contains("press w to fix a pole")
  expect screen_after(">w^w^w^").contains("This masonry is sound.")
  expect screen_after(">w^w^w^t").contains("Fix a board")
  expect screen_after(">w^w^w^ta").contains("Call a mate here")
  expect screen_after(">w^w^w^ta2w^").contains("wait for your mates")
  expect screen_after(">w^w^w^tw^").contains("a chain of mates")
  expect screen_after(walkthroughs[0].lines()[0]).contains("No poles are left.")
  expect screen_after(walkthroughs[0].cut('m').0).contains("Press m")
  expect screen_after(walkthroughs[0].cut('m').0 + "m").contains("Now get everyone down.")
}

test "a pass that's too heavy isn't blamed on the chain" {
  player = Player.on(gatehouse, "w^a<1$w^w^w^w")
  expect player.message()
    == "Ben can't pass a pole to Ada. Overloaded! What's marked × would put 25 on the board at "
      + "lift 1, which can take 24."
  expect player.job().turns == 17 and player.sees("═!!═")
}

const col_is_stopped = "Col can't pass a pole to Ben. Overloaded! What's marked × would put 42 on "
  + "the pole under lift 1, which can take 40."

test "a pass that's too heavy is shown after Enter or Space" {
  player = Player.on(gatehouse, "w^d1$>2$" + each("", "$", "_", "<_", "<$"))
  expect player.message() == col_is_stopped and player.sees("!!")
  expect Player.on(gatehouse, "w^d1$>2$" + each("", "$")).job().turns == 17
}

test "with poles in reach, a pass that's too heavy is shown only until the next key" {
  player = Player.on(gatehouse, "w^d1$>2$" + each("<", "ppp", "_u", "??", "q$", "x"))
  expect not player.message().contains("can't pass")
  expect not player.sees("!!") and not player.sees("×")
}

const pass_up =
  "No pole is in reach. Press p until your mates are passing up, and then wait with Enter."

test "holding isn't blamed on the chain" {
  var player = Player.on(gatehouse, ">w^w^w^a2p$w^")
  expect player.message() == pass_up
  player.press("p")
  expect player.job().passing == :downward and player.message() == pass_up
  player.press("p")
  expect player.message().contains("Press Enter to wait")
  player.press("$")
  expect player.job().turns == 18 and player.sees("4 poles, 2 boards")
}

test "passing down is named when the poles are above" {
  expect message_after(">w^w^w^a2$ w^w^w^a3$ vvvvvv1$") == pass_up.replace("up,", "down,")
}

const wait_for_mates = "No pole is in reach yet. Press Enter to wait for your mates."

test "Enter isn't offered while the mates carry the poles away, or would hold them" {
  var player = Player.on(gatehouse, ">w^w^w^a2t$ w^w^w^a3$ ppw^w^")
  expect player.job().turns == 41 and player.message() == pass_up
  player.press("p")
  expect player.message() == wait_for_mates
  player.press("$")
  expect player.job().turns == 46 and can_reach(player.job().site.layout, :pole)

  expect message_after(">w^w^w^a2w^p") == pass_up
}

test "holding is named when either way of passing would carry the poles off" {
  // Ben is going back to his stack, between two mates who are 3 bays from the scaffolder.
  var player = Player.on(st_botolphs, "w^a<s> w^d>d2$p <w^a<1$ >vv<23$ >^>2>")
  expect player.message() == wait_for_mates
  player.press(each("p", "pp"))
  expect player.message() == pass_up.replace("passing up", "holding spares")
}

const need_a_chain = "No pole is in reach. Spares need a mate at their stack, and a chain of mates "
  + "to you, each within 3 lifts and 2 bays of the next."

test "a chain is asked for when the mates are busy, but no pole will come" {
  expect message_after(">w^w^w^a231<").contains("a chain of mates")
}

test "Enter is offered when the wait would end with a mate stopped by weight" {
  keys = ">w^w^w^a2322w^w^w^w^"
  expect message_after(keys) == wait_for_mates
  expect message_after(keys + "$").starts_with("Ada can't pass a pole to Ben.")
}

test "a setting that would help comes before a heavy pass, except just after Enter or Space" {
  expect message_after(stopped_above + each("", "_")).contains("can't pass")
  expect message_after(stopped_above + "ppp").contains("Press p until your mates are passing down")
}

test "a chain is asked for when no way of passing would help" {
  expect message_after(">w^w^w^w^" + each("", "p", "pp")) == need_a_chain
}

test "asking for a chain says all that one needs" {
  expect Player.on(st_botolphs, ">w^d>").message() == need_a_chain
  expect message_after(">w123$") == need_a_chain
}

test "mates on the same lift don't pass to each other, and the advice doesn't say so" {
  player = Player.on(st_botolphs, "w1>>" + each("", "$"))
  layout = player.job().site.layout
  expect player.sees("St Botolph's · turn 4 ") and player.message() == need_a_chain
  expect layout.mates.all(mate => mate.at.lift == 0) and not can_reach(layout, :pole)
}

test "under a pole, the advice is to climb it" {
  expect message_after(">w") == "There's a pole above you. Press ↑ to climb it."
  expect message_after(">w^").starts_with("Press w to fix a pole")
}

test "with no poles left, a way that's already fixed is still followed to the clock" {
  var player = Player.on(gatehouse, walkthroughs[0].lines()[0] + "vvvvvvvvvvvs^s^^^^^^^^^^>t2$w^w")
  expect player.job().turns == 111 and player.message().ends_with("Climb to it with ↑.")
  player.press("v")
  expect player.message().ends_with("Climb to it with ↑.")
  player.press("<")
  expect player.message().ends_with("Walk to it with →.")
}

test "on the clock's lift, no mate is asked for to go higher" {
  expect Player.on_low("w^w^w^").message()
    == "The clock is on this lift. Press d to fix a board toward it."
  expect Player.on_low("w^w^w^d").message().ends_with("Walk to it with →.")
}

test "a way to the clock comes before a tie, unless its first step is too heavy" {
  expect Player.on_low(">w^w^w^q" + "e+$$" + "$w").message().ends_with("Climb to it with ↑.")
  step = "qn" + "-".repeat(13) + "$Step$"
  expect message_after(step + "$<w^d>2d<$").starts_with("A step toward the clock would overload")
}

test "under an overhang, the advice says that the masonry is in the way" {
  expect Player.on(old_crooked, ">w^w^w^d2$>").message()
    == "The masonry is in the way above you. Go on up from farther left."
}

test "a board is offered only on a side where it would go" {
  expect message_after("w^w^w^").contains("Fix a board with a or d,")
  expect message_after(">w^w^w^t").contains("Fix a board with a,")
  expect message_after("<w^w^w^").contains("Fix a board with d,")
}

test "where no board would go, the advice says why" {
  expect message_after("w^a<3w^w^dd$p$dw^").contains("but no spare one is in reach.")
  expect message_after("3$w^w^dd_a3$<1$w^w^w$d>dw^").contains("but one here would overload")
}

test "going up, only the mates who can come are offered" {
  expect message_after(">w^w^w^tas")
    == "Any higher is out of reach. Your mates have no way to get here. Rebuild it."
  expect message_after(">w^w^w^tass").contains("Call a mate here with 1, 2 or 3, and wait")
  expect message_after(">w^w^w^a2t$sw^w^w^at").contains("Call a mate here with 2, and wait")
  expect message_after(">w^w^w^ta13$sw^w^w^at").contains("Call a mate here with 1 or 3, and wait")
}

test "once down, the advice names the first mate who has no way down" {
  expect Player.on_low(">w^w^w^ta1$mvwvv").message()
    == "You're down, but Ada has no way down. Rebuild their way down, or undo with u."
  expect Player.on_low(">w^w^w^ta32$mvwvv").message().contains("Ben has no way down.")
  expect Player.on_low(">w^w^w^ta1$mvvv").message().contains("Call the others with 1, 2 and 3,")
}

test "with the only pole taken out again, w isn't offered out of reach of the spares" {
  expect Player.on(old_crooked, "ww>").message().contains("press w to fix a pole")
  expect Player.on(old_crooked, "ww>>").message()
    == "No pole is in reach. Walk to the spares with ← and →."
}

fn expect_remedy(message: Str, wanted: Remedy?) {
  for remedy in Remedy.all { expect message.contains(remedy.phrase) == (remedy == wanted) }
  if wanted == :chain { expect message == need_a_chain }
}

// The ending, a refusal and a mate who's held up come before all advice.
fn Player.has_news(self) -> Bool {
  @job().is_finished()
    or @app.attempt().refusal is not none
    or crew.first_holdup(@job().site.layout) is not none
}

fn expect_true_reason(player: Player, step: Step) {
  (job, message) = (player.job(), player.message())
  remedy = if player.has_news() { none } else { remedy_for(job) }
  is_asked =
    remedy == :lighten or (not player.has_news() and step is some(:wait_for_crew | :act(:wait)))
  if is_asked and stopped_by_weight(job) is some((trouble, why)) {
    return player.expect_overload(trouble, why, is_lasting: true)
  }

  expect_remedy(message, remedy)
  if not player.has_news() { player.expect_marks(Highlight {}) }
}

test "whatever the player does, they're told the true reason why no spares come" (
  choices: Choices,
) {
  set_time_limit(120s)
  play(some_player(), likely_steps(choices), (player, step) => expect_true_reason(player, step))
}

// Presses each key that the message offers, and expects it to do what was said.
fn expect_offers_kept(job: Job, message: Str) {
  layout = job.site.layout
  here = layout.scaffolder
  said = message.lower_ascii().replace(",", " ").replace(".", " ").words().list()
  offers = [
    (Direction.up, said.has("w")),
    (Direction.left, message.contains("with a,") or message.contains("with a or")),
    (Direction.right, said.has("d")),
  ]

  for (direction, is_offered) in offers {
    if not is_offered { continue }
    span = Span.between(here, direction) else panic("it offers a span that's off the grid")
    expect not layout.has_piece(span)
    expect after_action(job, :fix_or_remove(direction)).site.layout.has_piece(span)
  }

  if said.has("t") {
    expect after_action(job, :tie_or_untie).site.layout.ties == layout.ties + [here]
  }
}

// What the advice says in place of an offer, and the action that would show it to be true.
const overloads: List<(Text, Action)> = [
  ("Climbing the pole above you would overload", :move(:up)),
  ("Another pole here would overload", :fix_or_remove(:up)),
  ("get to it, but one here would overload", :fix_or_remove(:right)),
]

fn expect_obstacles_real(job: Job, message: Str) {
  here = job.site.layout.scaffolder
  for (phrase, action) in overloads {
    if message.contains(phrase) { expect after_action(job, action) fails :collapse(_) }
  }

  if message.contains("A step toward the clock would overload") {
    expect after_action(job, :move(ways_to_clock(job).first() else :right)) fails :collapse(_)
  }

  if message.contains("Press ↑") { expect after_action(job, :move(:up)) succeeds }
  if message.contains("with →") { expect after_action(job, :move(:right)) succeeds }
  if message.contains("on this lift") { expect here.lift == job.tower.clock().lift }
  if message.contains("masonry is in the way") {
    expect here.bay > job.tower.courses[here.lift + 1].face
  }

  if message.contains("no spare one") { expect not can_reach(job.site.layout, :board) }
  if message.contains("needs a board") {
    expect after_action(job, :fix_or_remove(:left)) fails _
    expect after_action(job, :fix_or_remove(:right)) fails _
    has_space = job.tower.courses[here.lift].face > 0
    expect message.contains("no space") == not has_space
    expect message.contains("overload") == (has_space and can_reach(job.site.layout, :board))
  }
}

fn expect_good_advice(job: Job) {
  if job.is_mended { return }
  :tip(message) = next_step(job) else return
  expect_offers_kept(job, message)
  expect_obstacles_real(job, message)
  expect_to_fit(message)
}

test "at every stage, and after any one action, a key that's offered does just what's said" {
  moves_and_fixes = Direction.all.flat_map(way => [Action.move(way), :fix_or_remove(way)])
  action = each(moves_and_fixes + [:tie_or_untie])
  for stage in stages {
    if stage.site.layout.pieces().is_empty() { continue }
    expect_good_advice(stage)
    expect_good_advice(after_action(stage, action) catch _ { continue })
  }
}

test "whatever the player does, a key that's offered does just what's said" (choices: Choices) {
  set_time_limit(120s)
  play(some_player(), likely_steps(choices), (player, _) => {
    if not player.job().site.layout.pieces().is_empty() { expect_good_advice(player.job()) }
  })
}

// Low towers, where the clock's lift and an overhang are only a step or two away.
const barn = Tower.from_drawing("....#\n....#\n....#")
const mushroom = Tower.from_drawing("..#\n..#\n...S")

fn advice_after(tower: Tower, keys: Str) -> Text {
  job = job_after(tower, keys)
  expect_good_advice(job)
  :tip(message) = next_step(job) else panic("a mate is stopped by weight")
  message
}

test "on the clock's lift, the advice is to cross to it, or says why not" {
  expect advice_after(barn, "w^w^").contains("Press d to fix a board toward it.")
  expect advice_after(barn, "w^w^d").contains("Walk to it with →.")
  expect advice_after(barn, "w^w^d>12<$").starts_with("A step toward the clock would overload")
  expect advice_after(barn, "p<w^d>12$dw^ad>").contains("but one here would overload something.")
}

test "that holds too once the first piece has come out again" (actions: List<Action>) {
  towers = contracts.map(contract => contract.tower) + [barn, mushroom]
  tower = towers[Sim.below(towers.size)]
  check_advice(tower, "ww", steps_of(actions), (job, _) => expect_good_advice(job))
}

test "the advice is good on any tower that the player can draw" (
  strokes: List<Stroke>,
  actions: List<Action>,
) {
  var drawing = Drawing.new(Tower.from_drawing("..#\n.S\n...#\n..#"))
  for stroke in strokes {
    drawing.draw(stroke) catch _ {}
  }

  check_advice(drawing.tower, "<w^", steps_of(actions), (job, _) => {
    expect_good_advice(job)

    var frame = Frame.new((scene.width, 20))
    scene.draw(edit frame, job, Highlight {})
    expect frame.text().contains("@")
  })
}

test "on a lift of one bay, the advice says that there's no space for a board" {
  chimney = Tower.from_drawing(".#\n.#\n.S\n...#\n..#")
  expect advice_after(chimney, "<w^w^w^").ends_with("but there's no space for one here.")
}

test "a way to the clock may begin by leading away from it" {
  expect advice_after(mushroom, "<w^d>w<v>").ends_with("Walk around to it with ←.")
  expect advice_after(mushroom, "<w^d>w<w^").ends_with("Climb down with ↓ to get around to it.")
}

test "where a step toward the clock is too heavy, a tie is offered if one would go in" {
  ledge = Tower.from_drawing(".#\n..S\n..#")
  expect advice_after(ledge, "w^a<w12>$").contains("Press t to tie")
  expect advice_after(ledge, "w^a<w12>$t").starts_with("A step toward the clock would overload")
}

test "of two shortest ways to the clock, one that isn't too heavy is named" {
  (tower, keys) = (Tower.from_drawing("..S\n...#\n...#"), "<w^w^d>tsvad>1<2$3<$")
  job = job_after(tower, keys)
  expect ways_to_clock(job) == [:up, :right] and not is_accepted(job, :move(:right))
  expect advice_for(job).ends_with("Climb to it with ↑.")
}

// Sound on every lift, so that a tie is often on offer.
const keep = Tower.from_drawing("...S\n...S\n...S\n...S\n...S\n...#")

// Jobs with a way to the clock, or two, or most of one.
const near_the_clock: List<(Tower, Text)> = [
  (barn, "w^w^d>d<"),
  (barn, "w^w^d>12<$"),
  (barn, ">>w^wa<s"),
  (barn, "<w^w^d>d>d<<vv"),
  (mushroom, "<w^d>w"),
  (keep, "w^w^d2$w^w^w^"),
  (keep, ">w^w^a<s^v2$>w^w^w"),
  (contracts[gatehouse].tower, ">w^w^w^a2t$w^w^w^a3$w^w^w^at1$w^w^w^dvvvvvvvvvvvs^s^^^^^^^^^^>t2$"),
]

const arrows: List<(Direction, Text)> = [(:up, "↑"), (:down, "↓"), (:left, "←"), (:right, "→")]

fn expect_sent_to_clock(job: Job, message: Str) {
  (layout, clock) = (job.site.layout, job.tower.clock())
  here = layout.scaffolder
  if job.is_mended or here == clock or layout.pieces().is_empty() { return }

  named = arrows.filter(((_, arrow)) => message.contains("with {arrow}")).map(((way, _)) => way)
  expect named.all(way => is_accepted(job, :move(way)))

  ways = ways_to_clock(job)
  can_tie = not layout.ties.has(here) and is_accepted(job, :tie_or_untie)
  if ways.is_empty() and here.lift < clock.lift {
    expect not message.contains("clock")
  } else if ways.any(way => is_accepted(job, :move(way))) {
    expect named.size == 1 and ways.has(named[0]) and message.contains("clock")
  } else if can_tie {
    expect message.contains("Press t to tie")
  } else if not ways.is_empty()
      or (has_piece(job, :right) and not is_accepted(job, :move(:right))) {
    expect message.starts_with("A step toward the clock would overload something.")
  } else {
    expect message.starts_with("The clock is on this lift.")
  }
}

test "at every stage, a way to the clock comes first, and then crossing to it" {
  for stage in stages { expect_sent_to_clock(stage, advice_for(stage)) }
}

test "whatever the player does, a way to the clock comes first, and then crossing to it" (
  choices: Choices,
) {
  set_time_limit(120s)
  for (tower, opening) in near_the_clock {
    check_advice(tower, opening, likely_steps(choices), (job, message) => {
      expect_sent_to_clock(job, message)
      if not job.site.layout.pieces().is_empty() { expect_good_advice(job) }
    })
  }
}

// Jobs with spares up the tower, and mates on the move.
const supply_lines: List<Text> = [
  ">w^w^w^a2t$w^w^w^a3$ppw^w^",
  ">w^w^w^a231<",
  ">w^w^w^a2322w^w^w^w^",
]

test "whatever the player does, Enter or p is offered just when it would help" (choices: Choices) {
  set_time_limit(120s)
  for opening in supply_lines {
    check_advice(contracts[gatehouse].tower, opening, likely_steps(choices), (job, message) => {
      expect_remedy(message, remedy_for(job))
    })
  }
}

fn expect_calls_answered(job: Job, message: Str) {
  layout = job.site.layout
  here = layout.scaffolder
  (_, call) = message.cut_text("Call ")
  offered = Mate.all.filter(mate => (call else "").contains("{Int(mate) + 1}"))
  able = Mate.all.filter(mate => is_accepted(job, :call(mate)))
  expect offered.all(mate => able.has(mate))

  is_calling_up = message.starts_with("Any higher is out of reach.") and layout.is_platform(here)
  if is_calling_up { expect offered == able }
  expect message.contains("no way to get here") == (is_calling_up and able.is_empty())

  if job.is_mended and here.is_on_ground() {
    match Mate.all.first_where(mate => not able.has(mate)) {
      some(mate) => expect message.contains("{mate.title} has no way down") and offered.is_empty()
      none => expect offered == able
    }
  }
}

// Jobs in which the way is taken out for all three mates, for two or for one.
const broken_ways: List<(Tower, Text)> = [
  (keep, ">w^w^w^tas"),
  (contracts[gatehouse].tower, ">w^w^w^a2t$sw^w^w^at"),
  (contracts[gatehouse].tower, ">w^w^w^ta13$sw^w^w^at"),
  (keep, ">w^w^ta3$w^w^w^ta2$mvwvvwvv"),
]

test "whatever the player does, they're offered just the calls that would be accepted" (
  choices: Choices,
) {
  set_time_limit(120s)
  for (tower, opening) in broken_ways {
    check_advice(
      tower,
      opening,
      likely_steps(choices),
      (job, message) => expect_calls_answered(job, message),
    )
  }
}
