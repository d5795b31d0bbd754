// The player's attempt at one job, with the history that undo goes back through.
import ./job { Action, Job }
import ./scaffolder { Refusal }
import ./tower { Tower }

// Something that the player does to a job, other than undo.
pub type Move = act(Action) | wait_for_crew | change_passing | restart

pub type Attempt {
  pub readonly job: Job,
  pub readonly refusal: Refusal? = none,  // why the last action was refused
  past: List<Job> = [],

  // Playing these on a new attempt gives this job and this past. It leaves out those that were
  // refused, did nothing or have been undone.
  pub readonly moves: List<Move> = [],
}
  claim every earlier in @past { earlier.tower == @job.tower }
  claim every method { @job.tower == old @job.tower }

pub fn Attempt.new(take tower: Tower) -> Attempt { Attempt { job: Job.new(tower) } }

pub fn Attempt.play(edit self, move: Move) {
  match move {
    :act(action) => @act(action)
    :wait_for_crew => @wait_for_crew()
    :change_passing => @change_passing()
    :restart => @restart()
  }
}

pub fn Attempt.act(edit self, action: Action) {
  if @job.is_finished() { return }

  before = copy @job
  @job.act(action) catch refusal {
    @refusal = refusal
    return
  }

  @past.push(before)
  @moves.push(:act(action))
  @refusal = none
}

// Waits until no mate has anything left to do. One undo takes back all of those turns.
pub fn Attempt.wait_for_crew(edit self) {
  @refusal = none
  before = copy @job
  @job.wait_for_crew()
  if @job.turns == before.turns { return }

  @past.push(before)
  @moves.push(:wait_for_crew)
}

pub fn Attempt.change_passing(edit self) {
  @job.change_passing()
  @moves.push(:change_passing)
  @refusal = none
}

// This can be undone too.
pub fn Attempt.restart(edit self) {
  @refusal = none
  if @job.turns == 0 { return }

  @past.push(@job)
  @moves.push(:restart)
  @job = Job.new(@job.tower)
}

pub fn Attempt.undo(edit self) {
  @refusal = none
  @job = @past.pop() else return
  undone = @moves.find_last_where(move => move != :change_passing)
    else panic("a move left each job in the past")
  @moves.truncate(undone)
}

// The moves since the job was last started again.
pub fn Attempt.latest_try(self) -> List<Move> {
  start = if @moves.find_last_where(move => move == :restart) is some(at) { at + 1 } else { 0 }
  copy @moves[start..]
}

// The latest try, played again on another tower as far as the first move that's refused there. The
// tower only decides which moves are allowed, so those before it leave everything as they did here.
pub fn Attempt.carried_to(self, tower: Tower) -> Attempt {
  claim result.job.tower == tower and result.refusal is none

  var carried = Attempt.new(tower)
  for move in @latest_try() {
    carried.play(move)
    if carried.refusal.take() is not none { break }
  }

  carried
}
