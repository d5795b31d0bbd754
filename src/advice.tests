// These tests type keys at a screen of 80 by 24, and read the message under the scene.
import sim
import extra/term_ui as ui
import extra/tui { Frame }
import /test/keys { Step }
import /test/walkthroughs { walkthroughs }
import ./crew { Passing }
import ./drawing { Drawing, Stroke }
import ./helpers { Player, gatehouse, message_after, old_crooked, job_after, st_botolphs, stages }
import ./job { Action }
import ./layout { Kind, Mate, Part, Span, yard }
import ./random_play {
  Choices, advice_for, check_advice, expect_to_fit, likely_steps, play, some_player, steps_of,
  stopped_above,
}
import ./scene { Highlight }
import ./site { Collapse, Site }
import ./tower { Direction, Spot, Tower }
import ./towers { contracts }

test "a pass that's too heavy isn't blamed on the chain" {
  player = Player.on(gatehouse, "w^a<1$w^w^w^w")
  expect player.message()
    == "Ben can't pass a pole to Ada. Overloaded! What's marked × would put 25 on the board at "
      + "lift 1, which can take 24."
  expect player.job().turns == 17 and player.sees("═!!═")
}

const col_is_stopped = "Col can't pass a pole to Ben. Overloaded! What's marked × would put 42 on "
  + "the pole under lift 1, which can take 40."

test "a pass that's too heavy is shown after Enter or Space" {
  player = Player.on(gatehouse, "w^d1$>2$" + each("", "$", "_", "<_", "<$"))
  expect player.message() == col_is_stopped and player.sees("!!")
  expect Player.on(gatehouse, "w^d1$>2$" + each("", "$")).job().turns == 17
}

test "with poles in reach, a pass that's too heavy is shown only until the next key" {
  player = Player.on(gatehouse, "w^d1$>2$" + each("<", "ppp", "_u", "??", "q$", "x"))
  expect not player.message().contains("can't pass")
  expect not player.sees("!!") and not player.sees("×")
}

const pass_up =
  "No pole is in reach. Press p until your mates are passing up, and then wait with Enter."

test "holding isn't blamed on the chain" {
  var player = Player.on(gatehouse, ">w^w^w^a2p$w^")
  expect player.message() == pass_up
  player.press("p")
  expect player.job().passing == :downward and player.message() == pass_up
  player.press("p")
  expect player.message().contains("Press Enter to wait")
  player.press("$")
  expect player.job().turns == 18 and player.sees("4 poles, 2 boards")
}

test "passing down is named when the poles are above" {
  expect message_after(">w^w^w^a2$ w^w^w^a3$ vvvvvv1$") == pass_up.replace("up,", "down,")
}

const wait_for_mates = "No pole is in reach yet. Press Enter to wait for your mates."

test "Enter isn't offered while the mates carry the poles away, or would hold them" {
  var player = Player.on(gatehouse, ">w^w^w^a2t$ w^w^w^a3$ ppw^w^")
  expect player.job().turns == 41 and player.message() == pass_up
  player.press("p")
  expect player.message() == wait_for_mates
  player.press("$")
  expect player.job().turns == 46 and can_reach(player.job().site.layout, :pole)

  expect message_after(">w^w^w^a2w^p") == pass_up
}

test "holding is named when either way of passing would carry the poles off" {
  // Ben is going back to his stack, between two mates who are 3 bays from the scaffolder.
  var player = Player.on(st_botolphs, "w^a<s> w^d>d2$p <w^a<1$ >vv<23$ >^>2>")
  expect player.message() == wait_for_mates
  player.press(each("p", "pp"))
  expect player.message() == pass_up.replace("passing up", "holding spares")
}

const need_a_chain = "No pole is in reach. Spares need a mate at their stack, and a chain of mates "
  + "to you, each within 3 lifts and 2 bays of the next."

test "a chain is asked for when the mates are busy, but no pole will come" {
  expect message_after(">w^w^w^a231<").contains("a chain of mates")
}

test "Enter is offered when the wait would end with a mate stopped by weight" {
  keys = ">w^w^w^a2322w^w^w^w^"
  expect message_after(keys) == wait_for_mates
  expect message_after(keys + "$").starts_with("Ada can't pass a pole to Ben.")
}

test "a setting that would help comes before a heavy pass, except just after Enter or Space" {
  expect message_after(stopped_above + each("", "_")).contains("can't pass")
  expect message_after(stopped_above + "ppp").contains("Press p until your mates are passing down")
}

test "a chain is asked for when no way of passing would help" {
  expect message_after(">w^w^w^w^" + each("", "p", "pp")) == need_a_chain
}

test "asking for a chain says all that one needs" {
  expect Player.on(st_botolphs, ">w^d>").message() == need_a_chain
  expect message_after(">w123$") == need_a_chain
}

test "mates on the same lift don't pass to each other, and the advice doesn't say so" {
  player = Player.on(st_botolphs, "w1>>" + each("", "$"))
  layout = player.job().site.layout
  expect player.sees("St Botolph's · turn 4 ") and player.message() == need_a_chain
  expect layout.mates.all(mate => mate.at.lift == 0) and not can_reach(layout, :pole)
}

test "under a pole, the advice is to climb it" {
  expect message_after(">w") == "There's a pole above you. Press ↑ to climb it."
  expect message_after(">w^").starts_with("Press w to fix a pole")
}

test "with no poles left, a way that's already fixed is still followed to the clock" {
  var player = Player.on(gatehouse, walkthroughs[0].lines()[0] + "vvvvvvvvvvvs^s^^^^^^^^^^>t2$w^w")
  expect player.job().turns == 111 and player.message().ends_with("Climb to it with ↑.")
  player.press("v")
  expect player.message().ends_with("Climb to it with ↑.")
  player.press("<")
  expect player.message().ends_with("Walk to it with →.")
}

test "on the clock's lift, no mate is asked for to go higher" {
  expect Player.on_low("w^w^w^").message()
    == "The clock is on this lift. Press d to fix a board toward it."
  expect Player.on_low("w^w^w^d").message().ends_with("Walk to it with →.")
}

test "a way to the clock comes before a tie, unless its first step is too heavy" {
  expect Player.on_low(">w^w^w^q" + "e+$$" + "$w").message().ends_with("Climb to it with ↑.")
  step = "qn" + "-".repeat(13) + "$Step$"
  expect message_after(step + "$<w^d>2d<$").starts_with("A step toward the clock would overload")
}

test "under an overhang, the advice says that the masonry is in the way" {
  expect Player.on(old_crooked, ">w^w^w^d2$>").message()
    == "The masonry is in the way above you. Go on up from farther left."
}

test "a board is offered only on a side where it would go" {
  expect message_after("w^w^w^").contains("Fix a board with a or d,")
  expect message_after(">w^w^w^t").contains("Fix a board with a,")
  expect message_after("<w^w^w^").contains("Fix a board with d,")
}

test "where no board would go, the advice says why" {
  expect message_after("w^a<3w^w^dd$p$dw^").contains("but no spare one is in reach.")
  expect message_after("3$w^w^dd_a3$<1$w^w^w$d>dw^").contains("but one here would overload")
}

test "going up, only the mates who can come are offered" {
  expect message_after(">w^w^w^tas")
    == "Any higher is out of reach. Your mates have no way to get here. Rebuild it."
  expect message_after(">w^w^w^tass").contains("Call a mate here with 1, 2 or 3, and wait")
  expect message_after(">w^w^w^a2t$sw^w^w^at").contains("Call a mate here with 2, and wait")
  expect message_after(">w^w^w^ta13$sw^w^w^at").contains("Call a mate here with 1 or 3, and wait")
}

test "once down, the advice names the first mate who has no way down" {
  expect Player.on_low(">w^w^w^ta1$mvwvv").message()
    == "You're down, but Ada has no way down. Rebuild their way down, or undo with u."
  expect Player.on_low(">w^w^w^ta32$mvwvv").message().contains("Ben has no way down.")
  expect Player.on_low(">w^w^w^ta1$mvvv").message().contains("Call the others with 1, 2 and 3,")
}

test "with the only pole taken out again, w isn't offered out of reach of the spares" {
  expect Player.on(old_crooked, "ww>").message().contains("press w to fix a pole")
  expect Player.on(old_crooked, "ww>>").message()
    == "No pole is in reach. Walk to the spares with ← and →."
}

test "a piece that could come out is said to be too heavy to stack" {
  player = Player.on(gatehouse, "w^a<1$2$3$>w^ww")
  expect player.message()
    == "The pole could come out, but is too heavy for Ada's stack. Overloaded! What's marked × would "
      + "put 26 on the board at lift 1, which can take 24."
  expect player.job().turns == 18 and player.sees("═!!═")
}

test "of two stacks that are too heavy, the figures are for the one that's tried first" {
  // The other stack would put 25 on a board.
  message = message_after(">w^a<3$a<3$1$s>2$>s")
  expect message.contains("for Ada's stack.") and message.contains("41 on the pole under lift 1")
}

test "a stack that only the scaffolder is at is theirs" {
  message = Player.on(old_crooked, ">w^w^w^a2$ w^tvww^$ a<3$ 2ww>s").message()
  expect message.contains("for your stack.") and message.contains("31 on the tie at lift 4")
}

test "a piece that holds something up is refused with no stack named" {
  expect message_after(">w^w^w^tvvs^^s")
    == "Unsupported! What's marked × weighs 7, and would have no way to the ground or a tie."
}

// The rest is a plain model of what the player should be told.

fn is_near(a: Spot, b: Spot) -> Bool { (a.lift - b.lift).abs() <= 3 and (a.bay - b.bay).abs() <= 2 }

// The mates who are at their posts, in order.
fn workers(layout: Layout) -> List<(Mate, Spot)> {
  Mate.all
    .filter(mate => layout.posting(mate).at == layout.posting(mate).post)
    .map(mate => (mate, layout.posting(mate).at))
}

fn first_worker_at(layout: Layout, stack: Spot) -> Mate? {
  workers(layout).filter(((_, post)) => post == stack).map(((mate, _)) => mate).first()
}

fn has_room_on(layout: Layout, stack: Spot, kind: Kind) -> Bool {
  room = if kind == :pole { 4 } else { 2 }
  stack.lift == 0 or (layout.is_platform(stack) and layout.spares_at(stack, kind) < room)
}

fn collapse_of(layout: Layout) -> Collapse? {
  _ = Site.new(layout) catch why { return why }
  none
}

data Try { kind: Kind, to: Spot, collapse: Collapse? }

// Each pass that this stack's mate could make, weight aside, in the order that they'd try them.
fn tries_from(layout: Layout, from: Spot, passing: Passing) -> List<Try> {
  farthest_first = workers(layout).sorted_by(((mate, post)) => {
    (-(post.lift - from.lift).abs(), -(post.bay - from.bay).abs(), -Int(mate))
  })

  var tries = List<Try>()
  for (_, to) in farthest_first {
    is_called_for =
      (passing == :upward and to.lift > from.lift) or (passing == :downward and to.lift < from.lift)
    if not is_called_for or not is_near(from, to) { continue }

    needs_boards = layout.spares_at(to, :pole) > 2 * layout.spares_at(to, :board)
    for kind in if needs_boards { [Kind.board, :pole] } else { [Kind.pole, :board] } {
      index = layout.parts.find(Part { kind, place: :stacked(from) }) else continue
      if not has_room_on(layout, to, kind) { continue }
      tries.push(Try { kind, to, collapse: collapse_of(layout.with_part_at(index, :stacked(to))) })
    }
  }

  tries
}

// How the message should begin, and the overload that it should give.
fn stopped_by_weight(job: Job) -> (Text, Collapse)? {
  if job.is_crew_busy() { return none }

  layout = job.site.layout
  for (mate, post) in workers(layout) {
    tries = tries_from(layout, post, job.passing)
    if tries.is_empty() or tries.any(each => each.collapse is none) { continue }
    taker = try first_worker_at(layout, tries[0].to)
    return (
      "{mate.title} can't pass a {tries[0].kind.name} to {taker.title}",
      try tries[0].collapse,
    )
  }

  none
}

fn can_reach(layout: Layout, kind: Kind) -> Bool {
  layout.parts.any(
    part => part.kind == kind
      and part.place is :stacked(stack)
      and (stack == layout.scaffolder
        or (first_worker_at(layout, stack) is not none and is_near(stack, layout.scaffolder)))
  )
}

// There are spare poles, but none is in reach, and there's no better advice to give.
fn is_short_of_poles(job: Job) -> Bool {
  layout = job.site.layout
  here = layout.scaffolder
  can_tie = job.tower.is_sound_beside(here) and not layout.ties.has(here) and layout.ties.size < 3
  is_near_clock = here.lift == job.tower.clock().lift or not ways_to_clock(job).is_empty()
  not (job.is_mended or is_near_clock or layout.pieces().is_empty() or can_tie)
    and layout.pieces().count(span => span.kind() == :pole) < 12
    and not can_reach(layout, :pole)
}

// The job after p is pressed this many times, and then Enter.
fn Job.after_waiting(self, presses: Size) -> Job {
  var later = copy self
  for _ in 0..presses { later.change_passing() }
  later.wait_for_crew()
  later
}

table Remedy | phrase: Str {
  wait       | "Press Enter to wait"
  pass_up    | "Press p until your mates are passing up"
  pass_down  | "Press p until your mates are passing down"
  hold       | "Press p until your mates are holding"
  chain      | "chain"
  lighten    | "can't pass"
}

fn remedy_for(job: Job) -> Remedy? {
  if not is_short_of_poles(job) { return none }

  waits = [0, 1, 2].map(presses => job.after_waiting(presses))
  helpful = waits.filter(later => can_reach(later.site.layout, :pole)).map(later => later.passing)
  if helpful.has(job.passing) { return Remedy.wait }
  if helpful.has(:upward) { return Remedy.pass_up }
  if helpful.has(:downward) { return Remedy.pass_down }
  if helpful.has(:held) { return Remedy.hold }
  if stopped_by_weight(waits[0]) is none { return Remedy.chain }
  if waits[0].turns > job.turns { Remedy.wait } else { Remedy.lighten }
}

fn expect_remedy(message: Str, wanted: Remedy?) {
  for remedy in Remedy.all { expect message.contains(remedy.phrase) == (remedy == wanted) }
  if wanted == :chain { expect message == need_a_chain }
}

// The ending, a refusal and a mate who's held up come before all advice.
fn Player.has_news(self) -> Bool {
  @job().is_finished()
    or @app.attempt().refusal is not none
    or crew.first_holdup(@job().site.layout) is not none
}

fn Player.expect_marks(self, highlight: Highlight) {
  var frame = Frame.new((scene.width, 20))
  scene.draw(edit frame, @job(), highlight)
  rows = @screen.lines()
  for index, row in frame.text().lines() { expect rows[1 + index].starts_with(row) }
}

fn Player.expect_overload(self, trouble: Str, why: Collapse, is_lasting: Bool) {
  @expect_marks(Highlight { spots: why.spots, breaking: why.supports, is_lasting })
  message = @message()
  expect message.starts_with(trouble) and message.contains(" {why.weight} on the ")
  expect message.ends_with("which can take {why.limit}.")
}

fn expect_true_reason(player: Player, step: Step) {
  (job, message) = (player.job(), player.message())
  remedy = if player.has_news() { none } else { remedy_for(job) }
  is_asked =
    remedy == :lighten or (not player.has_news() and step is some(:wait_for_crew | :act(:wait)))
  if is_asked and stopped_by_weight(job) is some((trouble, why)) {
    return player.expect_overload(trouble, why, is_lasting: true)
  }

  expect_remedy(message, remedy)
  if not player.has_news() { player.expect_marks(Highlight {}) }
}

test "whatever the player does, they're told the true reason why no spares come" (
  choices: Choices,
) {
  set_time_limit(120s)
  play(some_player(), likely_steps(choices), (player, step) => expect_true_reason(player, step))
}

// How a refusal to take out this piece should begin, if the only trouble is where it would go.
fn too_heavy_to_stack(layout: Layout, span: Span) -> (Text, Collapse)? {
  index = try layout.parts.find_where(part => part.place == :fixed(span))
  (here, kind) = (layout.scaffolder, span.kind())
  without = layout.with_part_at(index, :stacked(yard))
  stranded = [span.first, span.second].filter(end => not without.is_platform(end))
  if collapse_of(without) is not none or stranded.any(end => layout.needs_platform(end)) {
    return none
  }

  nearest_first = workers(layout)
    .map(((_, post)) => post)
    .sorted_by(post => ((post.lift - here.lift).abs(), (post.bay - here.bay).abs()))
  stacks = (nearest_first + [here]).filter(
    stack => is_near(stack, here) and has_room_on(without, stack, kind)
  )
  collapses = stacks.filter_map(stack => collapse_of(layout.with_part_at(index, :stacked(stack))))
  if stacks.is_empty() or collapses.size < stacks.size { return none }

  whose = if first_worker_at(layout, stacks[0]) is some(mate) { "{mate.title}'s" } else { "your" }
  ("The {kind.name} could come out, but is too heavy for {whose} stack", collapses[0])
}

test "whatever the player does, they're told when a piece is only too heavy to stack" (
  choices: Choices,
) {
  set_time_limit(120s)
  play(some_player(), likely_steps(choices), (player, _) => {
    layout = player.job().site.layout
    for (key, direction) in [("w", Direction.up), ("s", :down), ("a", :left), ("d", :right)] {
      span = Span.between(layout.scaffolder, direction) else continue
      if player.job().is_finished() or not layout.has_piece(span) { continue }

      if too_heavy_to_stack(layout, span) is some((trouble, why)) {
        var tried = Player { app: copy player.app, session: ui.Session.new((80, 24)) }
        tried.press(key)
        tried.expect_overload(trouble, why, is_lasting: false)
      } else {
        expect refusal_of(player.job(), :fix_or_remove(direction))
          is not some(:too_heavy_to_stack(_))
      }
    }
  })
}

fn Job.after(self, action: Action) -> Job {
  var later = copy self
  later.act(action)
  later
}

// Presses each key that the message offers, and expects it to do what was said.
fn expect_offers_kept(job: Job, message: Str) {
  layout = job.site.layout
  here = layout.scaffolder
  said = message.lower_ascii().replace(",", " ").replace(".", " ").words().list()
  offers = [
    (Direction.up, said.has("w")),
    (Direction.left, message.contains("with a,") or message.contains("with a or")),
    (Direction.right, said.has("d")),
  ]

  for (direction, is_offered) in offers {
    if not is_offered { continue }
    span = Span.between(here, direction) else panic("it offers a span that's off the grid")
    expect not layout.has_piece(span)
    expect job.after(:fix_or_remove(direction)).site.layout.has_piece(span)
  }

  if said.has("t") {
    expect job.after(:tie_or_untie).site.layout.ties == layout.ties + [here]
  }
}

// What the advice says in place of an offer, and the action that would show it to be true.
const overloads: List<(Text, Action)> = [
  ("Climbing the pole above you would overload", :move(:up)),
  ("Another pole here would overload", :fix_or_remove(:up)),
  ("get to it, but one here would overload", :fix_or_remove(:right)),
]

fn expect_obstacles_real(job: Job, message: Str) {
  here = job.site.layout.scaffolder
  for (phrase, action) in overloads {
    if message.contains(phrase) { expect job.after(action) fails :collapse(_) }
  }

  if message.contains("A step toward the clock would overload") {
    expect job.after(:move(ways_to_clock(job).first() else :right)) fails :collapse(_)
  }

  if message.contains("Press ↑") { expect job.after(:move(:up)) succeeds }
  if message.contains("with →") { expect job.after(:move(:right)) succeeds }
  if message.contains("on this lift") { expect here.lift == job.tower.clock().lift }
  if message.contains("masonry is in the way") {
    expect here.bay > job.tower.courses[here.lift + 1].face
  }

  if message.contains("no spare one") { expect not can_reach(job.site.layout, :board) }
  if message.contains("needs a board") {
    expect job.after(:fix_or_remove(:left)) fails _
    expect job.after(:fix_or_remove(:right)) fails _
    has_space = job.tower.courses[here.lift].face > 0
    expect message.contains("no space") == not has_space
    expect message.contains("overload") == (has_space and can_reach(job.site.layout, :board))
  }
}

fn expect_good_advice(job: Job) {
  if job.is_mended { return }
  :tip(message) = next_step(job) else return
  expect_offers_kept(job, message)
  expect_obstacles_real(job, message)
  expect_to_fit(message)
}

test "at every stage, and after any one action, a key that's offered does just what's said" {
  moves_and_fixes = Direction.all.flat_map(way => [Action.move(way), :fix_or_remove(way)])
  action = each(moves_and_fixes + [:tie_or_untie])
  for stage in stages {
    if stage.site.layout.pieces().is_empty() { continue }
    expect_good_advice(stage)
    expect_good_advice(stage.after(action) catch _ { continue })
  }
}

test "whatever the player does, a key that's offered does just what's said" (choices: Choices) {
  set_time_limit(120s)
  play(some_player(), likely_steps(choices), (player, _) => {
    if not player.job().site.layout.pieces().is_empty() { expect_good_advice(player.job()) }
  })
}

// Low towers, where the clock's lift and an overhang are only a step or two away.
const barn = Tower.from_drawing("....#\n....#\n....#")
const mushroom = Tower.from_drawing("..#\n..#\n...S")

fn advice_after(tower: Tower, keys: Str) -> Text {
  job = job_after(tower, keys)
  expect_good_advice(job)
  :tip(message) = next_step(job) else panic("a mate is stopped by weight")
  message
}

test "on the clock's lift, the advice is to cross to it, or says why not" {
  expect advice_after(barn, "w^w^").contains("Press d to fix a board toward it.")
  expect advice_after(barn, "w^w^d").contains("Walk to it with →.")
  expect advice_after(barn, "w^w^d>12<$").starts_with("A step toward the clock would overload")
  expect advice_after(barn, "p<w^d>12$dw^ad>").contains("but one here would overload something.")
}

test "that holds too once the first piece has come out again" (actions: List<Action>) {
  towers = contracts.map(contract => contract.tower) + [barn, mushroom]
  tower = towers[Sim.below(towers.size)]
  check_advice(tower, "ww", steps_of(actions), (job, _) => expect_good_advice(job))
}

test "the advice is good on any tower that the player can draw" (
  strokes: List<Stroke>,
  actions: List<Action>,
) {
  var drawing = Drawing.new(Tower.from_drawing("..#\n.S\n...#\n..#"))
  for stroke in strokes {
    drawing.draw(stroke) catch _ {}
  }

  check_advice(drawing.tower, "<w^", steps_of(actions), (job, _) => {
    expect_good_advice(job)

    var frame = Frame.new((scene.width, 20))
    scene.draw(edit frame, job, Highlight {})
    expect frame.text().contains("@")
  })
}

test "on a lift of one bay, the advice says that there's no space for a board" {
  chimney = Tower.from_drawing(".#\n.#\n.S\n...#\n..#")
  expect advice_after(chimney, "<w^w^w^").ends_with("but there's no space for one here.")
}

test "a way to the clock may begin by leading away from it" {
  expect advice_after(mushroom, "<w^d>w<v>").ends_with("Walk around to it with ←.")
  expect advice_after(mushroom, "<w^d>w<w^").ends_with("Climb down with ↓ to get around to it.")
}

test "where a step toward the clock is too heavy, a tie is offered if one would go in" {
  ledge = Tower.from_drawing(".#\n..S\n..#")
  expect advice_after(ledge, "w^a<w12>$").contains("Press t to tie")
  expect advice_after(ledge, "w^a<w12>$t").starts_with("A step toward the clock would overload")
}

test "of two shortest ways to the clock, one that isn't too heavy is named" {
  (tower, keys) = (Tower.from_drawing("..S\n...#\n...#"), "<w^w^d>tsvad>1<2$3<$")
  job = job_after(tower, keys)
  expect ways_to_clock(job) == [:up, :right] and not job.accepts(:move(:right))
  expect advice_for(job).ends_with("Climb to it with ↑.")
}

// Sound on every lift, so that a tie is often on offer.
const keep = Tower.from_drawing("...S\n...S\n...S\n...S\n...S\n...#")

// Jobs with a way to the clock, or two, or most of one.
const near_the_clock: List<(Tower, Text)> = [
  (barn, "w^w^d>d<"),
  (barn, "w^w^d>12<$"),
  (barn, ">>w^wa<s"),
  (barn, "<w^w^d>d>d<<vv"),
  (mushroom, "<w^d>w"),
  (keep, "w^w^d2$w^w^w^"),
  (keep, ">w^w^a<s^v2$>w^w^w"),
  (contracts[gatehouse].tower, ">w^w^w^a2t$w^w^w^a3$w^w^w^at1$w^w^w^dvvvvvvvvvvvs^s^^^^^^^^^^>t2$"),
]

// Each arrow that begins a shortest way to the clock. It spreads out from there, a step at a time.
fn ways_to_clock(job: Job) -> List<Direction> {
  layout = job.site.layout
  var ring: List<Spot> = [job.tower.clock()], inside = List<Spot>()
  while not ring.is_empty() and not ring.has(layout.scaffolder) {
    inside.extend(ring)
    ring = ring
      .flat_map(spot => Direction.all.filter_map(way => layout.step_from(spot, way)))
      .filter(spot => job.tower.is_open(spot) and not inside.has(spot))
  }

  Direction.all.filter(
    way => layout.step_from(layout.scaffolder, way) is some(next) and inside.has(next)
  )
}

fn Job.accepts(self, action: Action) -> Bool {
  _ = @after(action) catch _ { return false }
  true
}

const arrows: List<(Direction, Text)> = [(:up, "↑"), (:down, "↓"), (:left, "←"), (:right, "→")]

fn expect_sent_to_clock(job: Job, message: Str) {
  (layout, clock) = (job.site.layout, job.tower.clock())
  here = layout.scaffolder
  if job.is_mended or here == clock or layout.pieces().is_empty() { return }

  named = arrows.filter(((_, arrow)) => message.contains("with {arrow}")).map(((way, _)) => way)
  expect named.all(way => job.accepts(:move(way)))

  ways = ways_to_clock(job)
  can_tie = not layout.ties.has(here) and job.accepts(:tie_or_untie)
  if ways.is_empty() and here.lift < clock.lift {
    expect not message.contains("clock")
  } else if ways.any(way => job.accepts(:move(way))) {
    expect named.size == 1 and ways.has(named[0]) and message.contains("clock")
  } else if can_tie {
    expect message.contains("Press t to tie")
  } else if not ways.is_empty() or (has_piece(job, :right) and not job.accepts(:move(:right))) {
    expect message.starts_with("A step toward the clock would overload something.")
  } else {
    expect message.starts_with("The clock is on this lift.")
  }
}

test "at every stage, a way to the clock comes first, and then crossing to it" {
  for stage in stages { expect_sent_to_clock(stage, advice_for(stage)) }
}

test "whatever the player does, a way to the clock comes first, and then crossing to it" (
  choices: Choices,
) {
  set_time_limit(120s)
  for (tower, opening) in near_the_clock {
    check_advice(tower, opening, likely_steps(choices), (job, message) => {
      expect_sent_to_clock(job, message)
      if not job.site.layout.pieces().is_empty() { expect_good_advice(job) }
    })
  }
}

// Jobs with spares up the tower, and mates on the move.
const supply_lines: List<Text> = [
  ">w^w^w^a2t$w^w^w^a3$ppw^w^",
  ">w^w^w^a231<",
  ">w^w^w^a2322w^w^w^w^",
]

test "whatever the player does, Enter or p is offered just when it would help" (choices: Choices) {
  set_time_limit(120s)
  for opening in supply_lines {
    check_advice(contracts[gatehouse].tower, opening, likely_steps(choices), (job, message) => {
      expect_remedy(message, remedy_for(job))
    })
  }
}

fn expect_calls_answered(job: Job, message: Str) {
  layout = job.site.layout
  here = layout.scaffolder
  (_, call) = message.cut_text("Call ")
  offered = Mate.all.filter(mate => (call else "").contains("{Int(mate) + 1}"))
  able = Mate.all.filter(mate => job.accepts(:call(mate)))
  expect offered.all(mate => able.has(mate))

  is_calling_up = message.starts_with("Any higher is out of reach.") and layout.is_platform(here)
  if is_calling_up { expect offered == able }
  expect message.contains("no way to get here") == (is_calling_up and able.is_empty())

  if job.is_mended and here.is_on_ground() {
    match Mate.all.first_where(mate => not able.has(mate)) {
      some(mate) => expect message.contains("{mate.title} has no way down") and offered.is_empty()
      none => expect offered == able
    }
  }
}

// Jobs in which the way is taken out for all three mates, for two or for one.
const broken_ways: List<(Tower, Text)> = [
  (keep, ">w^w^w^tas"),
  (contracts[gatehouse].tower, ">w^w^w^a2t$sw^w^w^at"),
  (contracts[gatehouse].tower, ">w^w^w^ta13$sw^w^w^at"),
  (keep, ">w^w^ta3$w^w^w^ta2$mvwvvwvv"),
]

test "whatever the player does, they're offered just the calls that would be accepted" (
  choices: Choices,
) {
  set_time_limit(120s)
  for (tower, opening) in broken_ways {
    check_advice(
      tower,
      opening,
      likely_steps(choices),
      (job, message) => expect_calls_answered(job, message),
    )
  }
}
