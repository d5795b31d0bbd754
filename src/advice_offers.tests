// A key that the advice offers does what's said, and what it says is in the way really is.
import sim
import extra/tui { Frame }
import ./advice
import ./drawing { Drawing, Stroke }
import ./helpers {
  Player, after_action, barn, job_after, message_after, mushroom, old_crooked, stages,
}
import ./job { Action, Job }
import ./layout { Span }
import ./original_towers { originals }
import ./plain_model { can_reach, ways_to_clock }
import ./random_play {
  Choices, check_advice, expect_to_fit, likely_steps, play, some_player, steps_of,
}
import ./scene { Highlight }
import ./tower { Direction, Tower }

test "under a pole, the advice is to climb it" {
  expect message_after(">w") == "There's a pole above you. Press ↑ to climb it."
  expect message_after(">w^").starts_with("Press w to fix a pole")
}

test "under an overhang, the advice says that the masonry is in the way" {
  expect Player.on(old_crooked, ">w^w^w^d2$>").message()
    == "The masonry is in the way above you. Go on up from farther left."
}

test "a board is offered only on a side where it would go" {
  expect message_after("w^w^w^").contains("Fix a board with a or d,")
  expect message_after(">w^w^w^t").contains("Fix a board with a,")
  expect message_after("<w^w^w^").contains("Fix a board with d,")
}

test "where no board would go, the advice says why" {
  expect message_after("w^a<3w^w^dd$p$dw^").contains("but no spare one is in reach.")
  expect message_after("3$w^w^dd_a3$<1$w^w^w$d>dw^").contains("but one here would overload")
}

test "on a lift of one bay, the advice says that there's no space for a board" {
  chimney = Tower.from_drawing(".#\n.#\n.S\n...#\n..#")
  expect advice_after(chimney, "<w^w^w^").ends_with("but there's no space for one here.")
}

test "with the only pole taken out again, w isn't offered out of reach of the spares" {
  expect Player.on(old_crooked, "ww>").message().contains("press w to fix a pole")
  expect Player.on(old_crooked, "ww>>").message()
    == "No pole is in reach. Walk to the spares with ← and →."
}

// What's expected of any advice, from the first piece until the clock is mended

// Presses each key that the message offers, and expects it to do what was said.
fn expect_offers_kept(job: Job, message: Str) {
  layout = job.site.layout
  here = layout.scaffolder
  said = message.lower_ascii().replace(",", " ").replace(".", " ").words().list()
  offers = [
    (Direction.up, said.has("w")),
    (Direction.left, message.contains("with a,") or message.contains("with a or")),
    (Direction.right, said.has("d")),
  ]

  for (direction, is_offered) in offers {
    if not is_offered { continue }
    span = Span.between(here, direction) else panic("it offers a span that's off the grid")
    expect not layout.has_piece(span)
    expect after_action(job, :fix_or_remove(direction)).site.layout.has_piece(span)
  }

  if said.has("t") {
    expect after_action(job, :tie_or_untie).site.layout.ties == layout.ties + [here]
  }
}

// What the advice says in place of an offer, and the action that would show it to be true.
const overloads: List<(Text, Action)> = [
  ("Climbing the pole above you would overload", :move(:up)),
  ("Another pole here would overload", :fix_or_remove(:up)),
  ("get to it, but one here would overload", :fix_or_remove(:right)),
]

fn expect_obstacles_real(job: Job, message: Str) {
  here = job.site.layout.scaffolder
  for (phrase, action) in overloads {
    if message.contains(phrase) { expect after_action(job, action) fails :collapse(_) }
  }

  if message.contains("A step toward the clock would overload") {
    expect after_action(job, :move(ways_to_clock(job).first() else :right)) fails :collapse(_)
  }

  if message.contains("Press ↑") { expect after_action(job, :move(:up)) succeeds }
  if message.contains("with →") { expect after_action(job, :move(:right)) succeeds }
  if message.contains("on this lift") { expect here.lift == job.tower.clock().lift }
  if message.contains("masonry is in the way") {
    expect here.bay > job.tower.courses[here.lift + 1].face
  }

  if message.contains("no spare one") { expect not can_reach(job.site.layout, :board) }
  if message.contains("needs a board") {
    expect after_action(job, :fix_or_remove(:left)) fails _
    expect after_action(job, :fix_or_remove(:right)) fails _
    has_space = job.tower.courses[here.lift].face > 0
    expect message.contains("no space") == not has_space
    expect message.contains("overload") == (has_space and can_reach(job.site.layout, :board))
  }
}

pub fn expect_good_advice(job: Job) {
  if job.is_mended { return }
  :tip(message) = advice.next_step(job) else return
  expect_offers_kept(job, message)
  expect_obstacles_real(job, message)
  expect_to_fit(message)
}

// The advice after these keys, which has to be good.
pub fn advice_after(tower: Tower, keys: Str) -> Text {
  job = job_after(tower, keys)
  expect_good_advice(job)
  :tip(message) = advice.next_step(job) else panic("a mate is stopped by weight")
  message
}

// Every stage, and random play

test "at every stage, and after any one action, a key that's offered does just what's said" {
  moves_and_fixes = Direction.all.flat_map(way => [Action.move(way), :fix_or_remove(way)])
  action = each(moves_and_fixes + [:tie_or_untie])
  for stage in stages {
    if stage.site.layout.pieces().is_empty() { continue }
    expect_good_advice(stage)
    expect_good_advice(after_action(stage, action) catch _ { continue })
  }
}

test "whatever the player does, a key that's offered does just what's said" (choices: Choices) {
  set_time_limit(120s)
  play(some_player(), likely_steps(choices), (player, _) => {
    if not player.job().site.layout.pieces().is_empty() { expect_good_advice(player.job()) }
  })
}

test "once the first piece has come out again, a key that's offered still does just what's said" (
  actions: List<Action>,
) {
  towers = originals.map(original => original.tower) + [barn, mushroom]
  tower = towers[Sim.below(towers.size)]
  check_advice(tower, "ww", steps_of(actions), (job, _) => expect_good_advice(job))
}

test "the advice is good on any tower that the player can draw" (
  strokes: List<Stroke>,
  actions: List<Action>,
) {
  var drawing = Drawing.new(Tower.from_drawing("..#\n.S\n...#\n..#"))
  for stroke in strokes {
    drawing.draw(stroke) catch _ {}
  }

  check_advice(drawing.tower, "<w^", steps_of(actions), (job, _) => {
    expect_good_advice(job)

    var frame = Frame.new((scene.width, 20))
    scene.draw(edit frame, job, Highlight {})
    expect frame.text().contains("@")
  })
}
