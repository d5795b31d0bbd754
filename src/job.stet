// One job on one tower: what the player can do, and what each turn brings.
import ./crew { Passing }
import ./layout { Layout, Mate }
import ./scaffolder
import ./site { Site }
import ./tower { Direction, Tower }

pub type Action = move(Direction) | fix_or_remove(Direction) | tie_or_untie | call(Mate) | wait

pub type Job {
  pub readonly tower: Tower,
  pub readonly site: Site,
  pub readonly passing: Passing = :upward,
  pub readonly turns: Size = 0,
}

pub fn Job.new(take tower: Tower) -> Job {
  site = Site.new(Layout.new()) catch _ { panic("nothing is off the ground yet") }
  Job { tower, site }
}

// Takes a turn, or fails with a Refusal.
pub fn Job.act(edit self, action: Action) {
  start = @site.layout.parts
  @site = match action {
    :move(direction) => scaffolder.move(@site.layout, @tower, direction)
    :fix_or_remove(direction) => scaffolder.fix_or_remove(@site.layout, @tower, direction)
    :tie_or_untie => scaffolder.tie_or_untie(copy @site.layout, @tower)
    :call(mate) => scaffolder.call(@site.layout, mate)
    :wait => @site
  }

  crew.pass_spares(edit @site, start, @passing)
  crew.walk(edit @site)
  @turns += 1
}

// This doesn't take a turn.
pub fn Job.change_passing(edit self) { @passing = @passing.next }
