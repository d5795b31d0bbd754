// Ways for tests to set a scene.
import extra/term_ui as ui
import extra/tui { Frame }
import /test/keys { Playable, key_for, steps_for, typed }
import /test/walkthroughs { walkthroughs }
import ./app { App }
import ./attempt { Attempt, Move }
import ./job { Action, Job }
import ./layout { Layout, Part, Span, yard }
import ./original_towers { originals }
import ./scene { Highlight }
import ./site { Collapse, Site }
import ./tower { Spot, Tower }
import ./view

// A straight tower of three bays and twelve lifts, with sound masonry at every third.
pub const wall = Tower.from_drawing("...S\n...#\n...#\n".repeat(4) + "...S")

// A tower whose clock is one pole above where the scaffolder starts.
pub const stump = Tower.from_drawing("..#\n..#")

// Low towers, where the clock's lift and an overhang are only a step or two away.
pub const barn = Tower.from_drawing("....#\n....#\n....#")
pub const mushroom = Tower.from_drawing("..#\n..#\n...S")

// Sound on every lift, so that a tie is often on offer.
pub const sound_keep = Tower.from_drawing("...S\n...S\n...S\n...S\n...S\n...#")

pub fn at(bay: Int, lift: Int) -> Spot { Spot { bay, lift } }

// The pole that stands on this spot.
pub fn pole(bay: Int, lift: Int) -> Span {
  Span { first: at(bay, lift), second: at(bay, lift + 1) }
}

// The board that runs to the right from this spot.
pub fn board(bay: Int, lift: Int) -> Span {
  Span { first: at(bay, lift), second: at(bay + 1, lift) }
}

// The poles of one bay, from one lift to another.
pub fn poles(bay: Int, from: Int, to: Int) -> List<Span> {
  List.filled_by(to - from, index => pole(bay, from + index))
}

// The starting layout, with these pieces taken from the yard and fixed.
pub fn built(pieces: [Span], ties: [Spot] = []) -> Layout {
  var layout = Layout.new()
  for span in pieces {
    spare = Part { kind: span.kind(), place: :stacked(yard) }
    index = layout.parts.find(spare) else panic("the yard has run out")
    layout.parts[index].place = :fixed(span)
  }

  layout.ties.extend(ties)
  layout
}

pub fn standing(take layout: Layout) -> Site {
  Site.new(layout) catch _ { panic("it doesn't stand") }
}

// Someone at a screen, who starts at the menu with no book. A Session needs no terminal.
pub type Player { pub app: App, pub session: ui.Session, pub screen: Text = "" }

pub fn Player.after(keys: Str, size: (Int, Int) = (80, 24)) -> Player {
  var player = Player { app: App.new(), session: ui.Session.new(size) }
  player.press(keys)
  player
}

// Their places in the menu.
pub const gatehouse = 0
pub const st_botolphs = 1
pub const old_crooked = 2

// Someone who opens that original tower's job, and then types the keys.
pub fn Player.on(tower: Size, keys: Str, size: (Int, Int) = (80, 24)) -> Player {
  Player.after("v".repeat(tower) + "${keys}", size)
}

pub fn Player.press(edit self, keys: Str) {
  @session.send_keys(typed(keys), uses_alt: false)
  frame = @session.render((edit provider) => with ui.View = edit provider { view.show(edit @app) })
  @screen = frame.text()
}

pub Player is Playable {
  fn play(edit self, move: Move) { @press("{key_for(move)}") }
  fn undo(edit self) { @press("{key_for(none)}") }
}

pub fn Player.sees(self, text: Str) -> Bool { @screen.contains(text) }

pub fn Player.job(self) -> Job { @app.attempt().job }

// The two rows under the scene, on a screen of 80 by 24.
pub fn Player.message(self) -> Text {
  @screen.lines()[21..23].map(row => row.trim()).join(" ").trim()
}

// The scene is drawn with just these marks.
pub fn Player.expect_marks(self, highlight: Highlight) {
  var frame = Frame.new((scene.width, 20))
  scene.draw(edit frame, @job(), highlight)
  rows = @screen.lines()
  for index, row in frame.text().lines() { expect rows[1 + index].starts_with(row) }
}

pub fn Player.expect_overload(self, trouble: Str, why: Collapse, is_lasting: Bool) {
  @expect_marks(Highlight { spots: why.spots, breaking: why.supports, is_lasting })
  message = @message()
  expect message.starts_with(trouble) and message.contains(" {why.weight} on the ")
  expect message.ends_with("which can take {why.limit}.")
}

pub fn screen_after(keys: Str) -> Text { Player.on(gatehouse, keys).screen }

pub fn message_after(keys: Str) -> Text { Player.on(gatehouse, keys).message() }

// From the menu, with the Gatehouse chosen, this keeps its lowest two lifts as a new tower.
pub const keep_stump = "n------------$Stump$"

// The same with three lifts, the last of which is sound.
pub const keep_low = "n-----------$Low$"

pub fn Player.on_low(keys: Str) -> Player { Player.after("{keep_low}${keys}") }

// From the menu, this takes a copy of the Gatehouse to turn 61, and then draws another lift low
// down. That moves the sound masonry away from the tie of turn 10.
pub const add_low_lift = "n$Copy$ $>w^w^w^a2t$ w^w^w^a3$ w^w^w^at1$q e vvvvvvvvvvvvv+"

// The job before each of these keys, and then after the last. None of them may be refused.
pub fn replay(tower: Tower, keys: Str) -> List<Job> {
  var attempt = Attempt.new(tower), jobs = List<Job>()
  for step in steps_for(keys) {
    jobs.push(attempt.job)
    attempt.step(step)
    if attempt.refusal is not none { panic("one of {keys} was refused") }
  }

  jobs + [attempt.job]
}

pub fn job_after(tower: Tower, keys: Str) -> Job {
  replay(tower, keys).last() else panic("there's always a last job")
}

// Fails with the refusal, if there is one.
pub fn after_action(job: Job, action: Action) -> Job {
  var later = copy job
  later.act(action)
  later
}

pub fn is_accepted(job: Job, action: Action) -> Bool {
  _ = after_action(job, action) catch _ { return false }
  true
}

fn walkthrough_stages(index: Size) -> List<Job> {
  replay(originals[index].tower, walkthroughs[index]).filter(job => not job.is_finished())
}

pub const stages: List<Job> = walkthrough_stages(0) + walkthrough_stages(1) + walkthrough_stages(2)
