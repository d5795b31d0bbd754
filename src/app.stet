// The state of the whole program. This module knows nothing about the screen.
import ./job { Action, Job }
import ./scaffolder { Refusal }
import ./towers

pub type App {
  pub readonly job: Job,
  pub readonly refusal: Refusal? = none,  // why the last action was refused
}

pub fn App.new() -> App { App { job: Job.new(towers.gatehouse) } }

pub fn App.act(edit self, action: Action) {
  @job.act(action) catch refusal {
    @refusal = refusal
    return
  }

  @refusal = none
}

pub fn App.change_passing(edit self) {
  @job.change_passing()
  @refusal = none
}
