// The player's attempt at one job, with the history that undo goes back through.
import ./job { Action, Job }
import ./scaffolder { Refusal }
import ./tower { Tower }

pub type Attempt {
  pub readonly job: Job,
  pub readonly refusal: Refusal? = none,  // why the last action was refused
  past: List<Job> = [],
}

pub fn Attempt.new(take tower: Tower) -> Attempt { Attempt { job: Job.new(tower) } }

pub fn Attempt.act(edit self, action: Action) {
  if @job.is_finished() { return }

  before = copy @job
  @job.act(action) catch refusal {
    @refusal = refusal
    return
  }

  @past.push(before)
  @refusal = none
}

// Waits until no mate has anything left to do. One undo takes back all of those turns.
pub fn Attempt.wait_for_crew(edit self) {
  @refusal = none
  if not @job.is_crew_busy() { return }

  @past.push(@job)
  @job.wait_for_crew()
}

pub fn Attempt.change_passing(edit self) {
  @job.change_passing()
  @refusal = none
}

// This can be undone too.
pub fn Attempt.restart(edit self) {
  @refusal = none
  if @job.turns == 0 { return }

  @past.push(@job)
  @job = Job.new(@job.tower)
}

pub fn Attempt.undo(edit self) {
  @refusal = none
  @job = @past.pop() else return
}
