// One tower's page in the site book: its job, and its scores.
import ./attempt { Attempt, Move }
import ./job { Job }
import ./tower { Tower }
import ./towers { Contract }

// A job that was finished, and the moves that finished it from the start.
data Finish { job: Job, moves: List<Move> }

pub type Milestone = beat_best

pub type Page {
  pub readonly name: Text,
  pub readonly contract: Contract,
  pub readonly attempt: Attempt,
  fastest: Finish? = none,
  latest_milestone: Milestone? = none,  // what the latest finish did
}

pub fn Page.original(contract: Contract) -> Page {
  Page { name: contract.name, contract, attempt: Attempt.new(contract.tower) }
}

pub fn Page.tower(self) -> read Tower { @attempt.job.tower }

pub fn Page.par(self) -> Size { @contract.par }

pub fn Page.best(self) -> Size? { @fastest?.job.turns }

// What the ending has to announce. Undo can go back to an earlier finish, which wasn't the best.
pub fn Page.milestone(self) -> Milestone? {
  if @attempt.job.is_finished() and @attempt.job.turns == @best() {
    @latest_milestone
  } else {
    none
  }
}

pub fn Page.play(edit self, move: Move) {
  was_finished = @attempt.job.is_finished()
  @attempt.play(move)
  if was_finished or not @attempt.job.is_finished() { return }

  @latest_milestone = none
  if @best() is some(best) {
    if @attempt.job.turns >= best { return }
    @latest_milestone = :beat_best
  }

  @fastest = Finish { job: @attempt.job, moves: @attempt.latest_try() }
}

pub fn Page.undo(edit self) { @attempt.undo() }
