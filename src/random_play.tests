// Random play, for the tests of what the player is told.
import sim
import /test/keys { Playable, Step, steps_for }
import /test/walkthroughs { walkthroughs }
import ./advice
import ./attempt { Attempt, Move }
import ./helpers { Player }
import ./job { Action, Job }
import ./tower { Tower }
import ./words

// Takes each step, and checks the game after it.
pub fn play<Game: Playable>(take game: Game, steps: [Step], check: fn(Game, Step)) {
  for step in steps {
    game.step(step)
    check(game, step)
  }
}

// What a player might do next. Climbing, calling and waiting come up most.
const phrases: List<Text> =
  "w^ w^ w^ $ $ _ 1$ 2$ 3$ 1 2 3 p p a< d> a d w s t ^ v v < > u".words().map(phrase => "{phrase}")

// Each key may draw the whole screen, so a game is kept short.
pub type Choices = List<u8> where it.size <= 40

pub fn likely_steps(choices: [u8]) -> List<Step> {
  choices.flat_map(choice => steps_for(phrases[choice % phrases.size]))
}

pub fn steps_of(actions: [Action]) -> List<Step> { actions.map(action => some(Move.act(action))) }

// Passing up is stopped by weight, and passing down would bring a pole.
pub const stopped_above = ">w^w^w^a2t$ w^w^w^a3$ w^w^w^at1$ putpp$ 1$ vvvv$ p$"

// Places where the mates are near a limit, to play on from.
const tight_spots: List<Text> = [
  "w^a<1$w^w^w^w",
  "w^d1$>2$",
  "w^a<1$2$3$>w^w",
  "w^d2$>w^w^a3$w^w^w^w^",
  ">w^w^w^a2p$w^",
  stopped_above,
]

// Someone at a tight spot, or at a point along a walkthrough.
pub fn some_player() -> Player {
  tower = Sim.below(walkthroughs.size)
  start = if Sim.below(2) == 0 {
    tight_spots[Sim.below(tight_spots.size)]
  } else {
    walkthroughs[tower].first_bytes(Sim.below(walkthroughs[tower].size))
  }

  Player.on(tower, start)
}

// Checks the advice all through an opening, and the steps after it. With no screen to draw, that's
// far quicker than it is with a Player.
pub fn check_advice(tower: Tower, opening: Str, steps: [Step], check: fn(Job, Str)) {
  play(Attempt.new(tower), steps_for(opening) + steps, (attempt, _) => {
    if attempt.job.is_finished() { return }
    message = advice_for(attempt.job)
    expect_to_fit(message)
    check(attempt.job, message)
  })
}

pub fn advice_for(job: Job) -> Text {
  match advice.next_step(job) {
    :tip(message) => message
    :stopped(mate, pass) => words.heavy_pass(mate, pass)
  }
}

// On the smallest screen, a message has two rows of this width.
const row_width = 78
const longest_word = "Unsupported!".size

// This holds wherever the words break. At worst the longest word just misses the first row, and the
// space before it isn't shown.
pub fn expect_to_fit(message: Str) {
  expect message.char_count() <= 2 * row_width - longest_word + 1
}
