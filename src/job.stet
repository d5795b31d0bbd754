// One job on one tower: what the player can do, and what each turn brings.
import ./tower { Direction, Spot, Tower }

pub type Action = move(Direction)

pub type Refusal = no_way

pub type Job { pub readonly tower: Tower, pub readonly scaffolder: Spot, pub readonly turns: Size }

pub fn Job.new(take tower: Tower) -> Job {
  Job { tower, scaffolder: Spot { bay: 1, lift: 0 }, turns: 0 }
}

pub fn Job.act(edit self, action: Action) {
  :move(direction) = action
  next = @scaffolder.toward(direction) else fail Refusal.no_way
  if not (@tower.is_open(next) and next.is_on_ground()) { fail Refusal.no_way }
  @scaffolder = next
  @turns += 1
}
