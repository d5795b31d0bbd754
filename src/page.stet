// One tower's page in the site book: its job, and its scores.
import ./attempt { Attempt, Move }
import ./drawing { Shape }
import ./job { Job }
import ./tower { Tower }
import ./towers { Contract }

// A job that was finished, and the moves that finished it from the start.
data Finish { job: Job, moves: List<Move> }

pub type Milestone = set_par | beat_best

pub type Page {
  pub readonly name: Text,
  pub readonly contract: Contract? = none,  // none for one of the player's own towers
  pub readonly attempt: Attempt,
  first: Finish? = none,  // the finish that set the par, if there's no contract to give one
  fastest: Finish? = none,
  latest_milestone: Milestone? = none,  // what the latest finish did
}

// A page as it's saved. It has moves in place of jobs and scores, so that opening it checks them
// all against the rules.
pub data Entry {
  name: Text,
  tower: Tower,
  first: List<Move>?,
  fastest: List<Move>?,
  moves: List<Move>,
  latest_milestone: Milestone?,
}

pub fn Page.original(contract: Contract) -> Page {
  Page { name: contract.name, contract, attempt: Attempt.new(contract.tower) }
}

pub fn Page.draft(name: Str, shape: Shape) -> Page { Page { name, attempt: Attempt.new(shape) } }

pub fn Page.is_own(self) -> Bool { @contract is none }

pub fn Page.tower(self) -> read Tower { @attempt.job.tower }

// A draft has none.
pub fn Page.par(self) -> Size? { @contract?.par else @first?.job.turns }

pub fn Page.best(self) -> Size? { @fastest?.job.turns }

// What the ending has to announce. Undo can go back to an earlier finish, which wasn't the best.
pub fn Page.milestone(self) -> Milestone? {
  if @attempt.job.is_finished() and @attempt.job.turns == @best() {
    @latest_milestone
  } else {
    none
  }
}

pub fn Page.play(edit self, move: Move) {
  was_finished = @attempt.job.is_finished()
  @attempt.play(move)
  if was_finished or not @attempt.job.is_finished() { return }

  finish = Finish { job: @attempt.job, moves: @attempt.latest_try() }
  @latest_milestone = none
  if @par() is none { (@first, @latest_milestone) = (finish, :set_par) }
  if @best() is some(best) {
    if finish.job.turns >= best { return }
    @latest_milestone = :beat_best
  }

  @fastest = finish
}

pub fn Page.undo(edit self) { @attempt.undo() }

// A different shape makes it a draft again.
pub fn Page.redraw(edit self, name: Str, shape: Shape) {
  require @is_own()

  if shape == @tower() { @name = name } else { self = Page.draft(name, shape) }
}

pub fn Page.entry(self) -> Entry {
  Entry {
    name: @name,
    tower: @tower(),
    first: @first?.moves,
    fastest: @fastest?.moves,
    moves: @attempt.moves,
    latest_milestone: @latest_milestone,
  }
}

// Plays the entry's finishes and then its job on a blank page, each from the start.
pub fn Page.replayed(self, entry: Entry) -> Page {
  var page = copy self
  for moves in [entry.first, entry.fastest] {
    if moves is some(finish) and page.first?.moves != finish { page.replay(finish) }
  }

  page.replay(entry.moves)
  page.latest_milestone = entry.latest_milestone
  page
}

fn Page.replay(edit self, moves: [Move]) {
  @attempt = Attempt.new(@tower())
  for move in moves { @play(move) }
}
