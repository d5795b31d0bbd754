// These tests type keys at a screen of 80 by 24, and read the message under the scene.
import sim
import extra/tui { Frame }
import /test/walkthroughs { walkthroughs }
import ./drawing { Drawing, Stroke }
import ./helpers {
  Player, after_action, barn, gatehouse, is_accepted, job_after, message_after, mushroom,
  old_crooked, screen_after, sound_keep, stages,
}
import ./plain_model { can_reach, ways_to_clock }
import ./random_play {
  Choices, advice_for, check_advice, expect_to_fit, likely_steps, play, some_player, steps_of,
}
import ./scene { Highlight }
import ./tower { Tower }
import ./towers { contracts }

test "the advice follows the job" {
  expect screen_after("").contains("press w to fix a pole")
  expect screen_after(">w^w^w^").contains("This masonry is sound.")
  expect screen_after(">w^w^w^t").contains("Fix a board")
  expect screen_after(">w^w^w^ta").contains("Call a mate here")
  expect screen_after(">w^w^w^ta2w^").contains("wait for your mates")
  expect screen_after(">w^w^w^tw^").contains("a chain of mates")
  expect screen_after(walkthroughs[0].lines()[0]).contains("No poles are left.")
  expect screen_after(walkthroughs[0].cut('m').0).contains("Press m")
  expect screen_after(walkthroughs[0].cut('m').0 + "m").contains("Now get everyone down.")
}

test "under a pole, the advice is to climb it" {
  expect message_after(">w") == "There's a pole above you. Press ↑ to climb it."
  expect message_after(">w^").starts_with("Press w to fix a pole")
}

test "with no poles left, a way that's already fixed is still followed to the clock" {
  var player = Player.on(gatehouse, walkthroughs[0].lines()[0] + "vvvvvvvvvvvs^s^^^^^^^^^^>t2$w^w")
  expect player.job().turns == 111 and player.message().ends_with("Climb to it with ↑.")
  player.press("v")
  expect player.message().ends_with("Climb to it with ↑.")
  player.press("<")
  expect player.message().ends_with("Walk to it with →.")
}

test "on the clock's lift, no mate is asked for to go higher" {
  expect Player.on_low("w^w^w^").message()
    == "The clock is on this lift. Press d to fix a board toward it."
  expect Player.on_low("w^w^w^d").message().ends_with("Walk to it with →.")
}

test "a way to the clock comes before a tie, unless its first step is too heavy" {
  expect Player.on_low(">w^w^w^q" + "e+$$" + "$w").message().ends_with("Climb to it with ↑.")
  step = "qn" + "-".repeat(13) + "$Step$"
  expect message_after(step + "$<w^d>2d<$").starts_with("A step toward the clock would overload")
}

test "under an overhang, the advice says that the masonry is in the way" {
  expect Player.on(old_crooked, ">w^w^w^d2$>").message()
    == "The masonry is in the way above you. Go on up from farther left."
}

test "a board is offered only on a side where it would go" {
  expect message_after("w^w^w^").contains("Fix a board with a or d,")
  expect message_after(">w^w^w^t").contains("Fix a board with a,")
  expect message_after("<w^w^w^").contains("Fix a board with d,")
}

test "where no board would go, the advice says why" {
  expect message_after("w^a<3w^w^dd$p$dw^").contains("but no spare one is in reach.")
  expect message_after("3$w^w^dd_a3$<1$w^w^w$d>dw^").contains("but one here would overload")
}

test "with the only pole taken out again, w isn't offered out of reach of the spares" {
  expect Player.on(old_crooked, "ww>").message().contains("press w to fix a pole")
  expect Player.on(old_crooked, "ww>>").message()
    == "No pole is in reach. Walk to the spares with ← and →."
}

// Presses each key that the message offers, and expects it to do what was said.
fn expect_offers_kept(job: Job, message: Str) {
  layout = job.site.layout
  here = layout.scaffolder
  said = message.lower_ascii().replace(",", " ").replace(".", " ").words().list()
  offers = [
    (Direction.up, said.has("w")),
    (Direction.left, message.contains("with a,") or message.contains("with a or")),
    (Direction.right, said.has("d")),
  ]

  for (direction, is_offered) in offers {
    if not is_offered { continue }
    span = Span.between(here, direction) else panic("it offers a span that's off the grid")
    expect not layout.has_piece(span)
    expect after_action(job, :fix_or_remove(direction)).site.layout.has_piece(span)
  }

  if said.has("t") {
    expect after_action(job, :tie_or_untie).site.layout.ties == layout.ties + [here]
  }
}

// What the advice says in place of an offer, and the action that would show it to be true.
const overloads: List<(Text, Action)> = [
  ("Climbing the pole above you would overload", :move(:up)),
  ("Another pole here would overload", :fix_or_remove(:up)),
  ("get to it, but one here would overload", :fix_or_remove(:right)),
]

fn expect_obstacles_real(job: Job, message: Str) {
  here = job.site.layout.scaffolder
  for (phrase, action) in overloads {
    if message.contains(phrase) { expect after_action(job, action) fails :collapse(_) }
  }

  if message.contains("A step toward the clock would overload") {
    expect after_action(job, :move(ways_to_clock(job).first() else :right)) fails :collapse(_)
  }

  if message.contains("Press ↑") { expect after_action(job, :move(:up)) succeeds }
  if message.contains("with →") { expect after_action(job, :move(:right)) succeeds }
  if message.contains("on this lift") { expect here.lift == job.tower.clock().lift }
  if message.contains("masonry is in the way") {
    expect here.bay > job.tower.courses[here.lift + 1].face
  }

  if message.contains("no spare one") { expect not can_reach(job.site.layout, :board) }
  if message.contains("needs a board") {
    expect after_action(job, :fix_or_remove(:left)) fails _
    expect after_action(job, :fix_or_remove(:right)) fails _
    has_space = job.tower.courses[here.lift].face > 0
    expect message.contains("no space") == not has_space
    expect message.contains("overload") == (has_space and can_reach(job.site.layout, :board))
  }
}

fn expect_good_advice(job: Job) {
  if job.is_mended { return }
  :tip(message) = next_step(job) else return
  expect_offers_kept(job, message)
  expect_obstacles_real(job, message)
  expect_to_fit(message)
}

test "at every stage, and after any one action, a key that's offered does just what's said" {
  moves_and_fixes = Direction.all.flat_map(way => [Action.move(way), :fix_or_remove(way)])
  action = each(moves_and_fixes + [:tie_or_untie])
  for stage in stages {
    if stage.site.layout.pieces().is_empty() { continue }
    expect_good_advice(stage)
    expect_good_advice(after_action(stage, action) catch _ { continue })
  }
}

test "whatever the player does, a key that's offered does just what's said" (choices: Choices) {
  set_time_limit(120s)
  play(some_player(), likely_steps(choices), (player, _) => {
    if not player.job().site.layout.pieces().is_empty() { expect_good_advice(player.job()) }
  })
}

fn advice_after(tower: Tower, keys: Str) -> Text {
  job = job_after(tower, keys)
  expect_good_advice(job)
  :tip(message) = next_step(job) else panic("a mate is stopped by weight")
  message
}

test "on the clock's lift, the advice is to cross to it, or says why not" {
  expect advice_after(barn, "w^w^").contains("Press d to fix a board toward it.")
  expect advice_after(barn, "w^w^d").contains("Walk to it with →.")
  expect advice_after(barn, "w^w^d>12<$").starts_with("A step toward the clock would overload")
  expect advice_after(barn, "p<w^d>12$dw^ad>").contains("but one here would overload something.")
}

test "that holds too once the first piece has come out again" (actions: List<Action>) {
  towers = contracts.map(contract => contract.tower) + [barn, mushroom]
  tower = towers[Sim.below(towers.size)]
  check_advice(tower, "ww", steps_of(actions), (job, _) => expect_good_advice(job))
}

test "the advice is good on any tower that the player can draw" (
  strokes: List<Stroke>,
  actions: List<Action>,
) {
  var drawing = Drawing.new(Tower.from_drawing("..#\n.S\n...#\n..#"))
  for stroke in strokes {
    drawing.draw(stroke) catch _ {}
  }

  check_advice(drawing.tower, "<w^", steps_of(actions), (job, _) => {
    expect_good_advice(job)

    var frame = Frame.new((scene.width, 20))
    scene.draw(edit frame, job, Highlight {})
    expect frame.text().contains("@")
  })
}

test "on a lift of one bay, the advice says that there's no space for a board" {
  chimney = Tower.from_drawing(".#\n.#\n.S\n...#\n..#")
  expect advice_after(chimney, "<w^w^w^").ends_with("but there's no space for one here.")
}

test "a way to the clock may begin by leading away from it" {
  expect advice_after(mushroom, "<w^d>w<v>").ends_with("Walk around to it with ←.")
  expect advice_after(mushroom, "<w^d>w<w^").ends_with("Climb down with ↓ to get around to it.")
}

test "where a step toward the clock is too heavy, a tie is offered if one would go in" {
  ledge = Tower.from_drawing(".#\n..S\n..#")
  expect advice_after(ledge, "w^a<w12>$").contains("Press t to tie")
  expect advice_after(ledge, "w^a<w12>$t").starts_with("A step toward the clock would overload")
}

test "of two shortest ways to the clock, one that isn't too heavy is named" {
  (tower, keys) = (Tower.from_drawing("..S\n...#\n...#"), "<w^w^d>tsvad>1<2$3<$")
  job = job_after(tower, keys)
  expect ways_to_clock(job) == [:up, :right] and not is_accepted(job, :move(:right))
  expect advice_for(job).ends_with("Climb to it with ↑.")
}

// Jobs with a way to the clock, or two, or most of one.
const near_the_clock: List<(Tower, Text)> = [
  (barn, "w^w^d>d<"),
  (barn, "w^w^d>12<$"),
  (barn, ">>w^wa<s"),
  (barn, "<w^w^d>d>d<<vv"),
  (mushroom, "<w^d>w"),
  (sound_keep, "w^w^d2$w^w^w^"),
  (sound_keep, ">w^w^a<s^v2$>w^w^w"),
  (contracts[gatehouse].tower, ">w^w^w^a2t$w^w^w^a3$w^w^w^at1$w^w^w^dvvvvvvvvvvvs^s^^^^^^^^^^>t2$"),
]

const arrows: List<(Direction, Text)> = [(:up, "↑"), (:down, "↓"), (:left, "←"), (:right, "→")]

fn expect_sent_to_clock(job: Job, message: Str) {
  (layout, clock) = (job.site.layout, job.tower.clock())
  here = layout.scaffolder
  if job.is_mended or here == clock or layout.pieces().is_empty() { return }

  named = arrows.filter(((_, arrow)) => message.contains("with {arrow}")).map(((way, _)) => way)
  expect named.all(way => is_accepted(job, :move(way)))

  ways = ways_to_clock(job)
  can_tie = not layout.ties.has(here) and is_accepted(job, :tie_or_untie)
  if ways.is_empty() and here.lift < clock.lift {
    expect not message.contains("clock")
  } else if ways.any(way => is_accepted(job, :move(way))) {
    expect named.size == 1 and ways.has(named[0]) and message.contains("clock")
  } else if can_tie {
    expect message.contains("Press t to tie")
  } else if not ways.is_empty()
      or (has_piece(job, :right) and not is_accepted(job, :move(:right))) {
    expect message.starts_with("A step toward the clock would overload something.")
  } else {
    expect message.starts_with("The clock is on this lift.")
  }
}

test "at every stage, a way to the clock comes first, and then crossing to it" {
  for stage in stages { expect_sent_to_clock(stage, advice_for(stage)) }
}

test "whatever the player does, a way to the clock comes first, and then crossing to it" (
  choices: Choices,
) {
  set_time_limit(120s)
  for (tower, opening) in near_the_clock {
    check_advice(tower, opening, likely_steps(choices), (job, message) => {
      expect_sent_to_clock(job, message)
      if not job.site.layout.pieces().is_empty() { expect_good_advice(job) }
    })
  }
}
