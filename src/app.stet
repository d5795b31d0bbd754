// The state of the whole program. This module knows nothing about the screen.
import ./job { Action, Job }
import ./scaffolder { Refusal }
import ./tower { Tower }

pub type App {
  pub readonly job: Job,
  pub readonly refusal: Refusal? = none,  // why the last action was refused
  past: List<Job> = [],
}

pub fn App.new(take tower: Tower) -> App { App { job: Job.new(tower) } }

pub fn App.act(edit self, action: Action) {
  if @job.is_finished() { return }

  before = copy @job
  @job.act(action) catch refusal {
    @refusal = refusal
    return
  }

  @past.push(before)
  @refusal = none
}

// Waits until no mate has anything left to do. One undo takes back all of those turns.
pub fn App.wait_for_crew(edit self) {
  @refusal = none
  if not @job.is_crew_busy() { return }

  @past.push(@job)
  while @job.is_crew_busy() { @job.wait() }
}

pub fn App.change_passing(edit self) {
  @job.change_passing()
  @refusal = none
}

pub fn App.undo(edit self) {
  @refusal = none
  @job = @past.pop() else return
}
