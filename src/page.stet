// One tower's page in the site book: its job, and its scores.
import ./attempt { Attempt, Move }
import ./drawing { Shape }
import ./job { Job }
import ./original_towers { Original }
import ./tower { Tower }

// A job that was finished, and the moves that finished it from the start.
type Finish { job: Job, moves: List<Move> }
  claim @job.is_finished()

pub type Milestone = set_par | beat_best

pub type Page {
  pub readonly name: Text,
  pub readonly original: Original? = none,  // none for one of the player's own towers
  pub readonly attempt: Attempt,
  first: Finish? = none,  // the finish that set the par, unless it's an original tower
  fastest: Finish? = none,
  latest_milestone: Milestone? = none,  // what the latest finish did
}
  // Only play makes a Job, so a score is a real finish, and it's of this tower in its present
  // shape.
  claim if @first is some(finish) { finish.job.tower == @attempt.job.tower }
  claim if @fastest is some(finish) { finish.job.tower == @attempt.job.tower }

  // One of the player's towers has a par just when it has a best, and the best is no worse.
  claim if @original is none { (@first is none) == (@fastest is none) } else { @first is none }
  claim if @first is some(par) and @fastest is some(best) { best.job.turns <= par.job.turns }

// A page as it's saved. It has moves in place of jobs and scores, so that opening it checks them
// all against the rules.
pub data Entry {
  name: Text,
  tower: Tower,
  first: List<Move>?,
  fastest: List<Move>?,
  moves: List<Move>,
  latest_milestone: Milestone?,
}

pub fn Page.of_original(original: Original) -> Page {
  Page { name: original.name, original, attempt: Attempt.new(original.tower) }
}

pub fn Page.draft(name: Str, shape: Shape) -> Page { Page { name, attempt: Attempt.new(shape) } }

pub fn Page.is_own(self) -> Bool { @original is none }

pub fn Page.tower(self) -> read Tower { @attempt.job.tower }

// A draft has none.
pub fn Page.par(self) -> Size? { @original?.par else @first?.job.turns }

pub fn Page.best(self) -> Size? { @fastest?.job.turns }

// What the ending has to announce. Undo can go back to an earlier finish, which wasn't the best.
pub fn Page.milestone(self) -> Milestone? {
  if @attempt.job.is_finished() and @attempt.job.turns == @best() {
    @latest_milestone
  } else {
    none
  }
}

pub fn Page.play(edit self, move: Move) {
  claim @name == old @name and @original == old @original and @tower() == old @tower()

  // Only a finish changes a score. It sets a draft's par, and the best is the fewest turns yet.
  claim if @attempt.job.is_finished() and not (old self).attempt.job.is_finished() {
    turns = @attempt.job.turns
    @par() == ((old self).par() else turns) and @best() == min((old self).best() else turns, turns)
  } else {
    @par() == (old self).par() and @best() == (old self).best()
  }

  was_finished = @attempt.job.is_finished()
  @attempt.play(move)
  if was_finished or not @attempt.job.is_finished() { return }

  finish = Finish { job: @attempt.job, moves: @attempt.latest_try() }
  if @par() is none {
    (@first, @fastest, @latest_milestone) = (finish, finish, :set_par)
    return
  }

  match @best() {
    none => (@fastest, @latest_milestone) = (finish, none)
    some(best) if finish.job.turns < best => (@fastest, @latest_milestone) = (finish, :beat_best)
    some(_) => @latest_milestone = none
  }
}

pub fn Page.undo(edit self) {
  claim self == Page { ..old self, attempt: @attempt } and @tower() == old @tower()

  @attempt.undo()
}

// A different shape makes it a draft again, which carries on with the job unless that's finished.
pub fn Page.redraw(edit self, name: Str, shape: Shape) {
  require @is_own()
  claim if shape == old @tower() {
    self == Page { ..old self, name }
  } else {
    @name == name
      and @is_own()
      and @par() is none
      and @best() is none
      and @tower() == shape
      and @attempt
        == if (old @attempt).job.is_finished() {
          Attempt.new(shape)
        } else {
          (old @attempt).carried_to(shape)
        }
  }

  if shape == @tower() {
    @name = name
  } else if @attempt.job.is_finished() {
    self = Page.draft(name, shape)
  } else {
    self = Page { name, attempt: @attempt.carried_to(shape) }
  }
}

pub fn Page.entry(self) -> Entry {
  Entry {
    name: @name,
    tower: @tower(),
    first: @first?.moves,
    fastest: @fastest?.moves,
    moves: @attempt.moves,
    latest_milestone: @latest_milestone,
  }
}

// Plays the entry's finishes and then its job on a blank page, each from the start.
pub fn Page.replayed(self, entry: Entry) -> Page {
  claim result.name == @name and result.original == @original and result.tower() == @tower()

  var page = copy self
  for moves in [entry.first, entry.fastest] {
    if moves is some(finish) and page.first?.moves != finish { page.replay(finish) }
  }

  page.replay(entry.moves)
  page.latest_milestone = entry.latest_milestone
  page
}

fn Page.replay(edit self, moves: [Move]) {
  claim @name == old @name and @original == old @original and @tower() == old @tower()

  @attempt = Attempt.new(@tower())
  for move in moves { @play(move) }
}
