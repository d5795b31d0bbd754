// One job on one tower: what the player can do, and what each turn brings.
import ./crew { Passing }
import ./layout { Layout, Mate }
import ./scaffolder { Refusal }
import ./site { Site }
import ./tower { Direction, Tower }

pub type Action =
  | move(Direction)
  | fix_or_remove(Direction)
  | tie_or_untie
  | call(Mate)
  | mend
  | wait

pub type Job {
  pub readonly tower: Tower,
  pub readonly site: Site,
  pub readonly passing: Passing = :upward,
  pub readonly is_mended: Bool = false,
  pub readonly turns: Size = 0,
}

pub fn Job.new(take tower: Tower) -> Job {
  site = Site.new(Layout.new()) catch _ { panic("nothing is off the ground yet") }
  Job { tower, site }
}

pub fn Job.is_finished(self) -> Bool { @is_mended and @site.layout.is_everyone_down() }

// Takes a turn, or fails with a Refusal.
pub fn Job.act(edit self, action: Action) {
  require not @is_finished()

  start = @site.layout.parts
  @site = match action {
    :move(direction) => scaffolder.move(@site.layout, @tower, direction)
    :fix_or_remove(direction) => scaffolder.fix_or_remove(@site.layout, @tower, direction)
    :tie_or_untie => scaffolder.tie_or_untie(copy @site.layout, @tower)
    :call(mate) => scaffolder.call(@site.layout, mate)
    :mend if @is_mended => fail Refusal.already_mended
    :mend if @site.layout.scaffolder != @tower.clock() => fail Refusal.not_at_clock
    :mend | :wait => @site
  }

  // From here on the spares are needed below.
  if action is :mend { (@is_mended, @passing) = (true, :downward) }

  crew.pass_spares(edit @site, start, @passing)
  crew.walk(edit @site)
  @turns += 1
}

// This doesn't take a turn.
pub fn Job.change_passing(edit self) { @passing = @passing.next }

pub fn Job.wait(edit self) {
  require not @is_finished()

  @act(:wait) catch _ { panic("waiting is never refused") }
}

// Whether waiting a turn would see a mate move or pass anything.
pub fn Job.is_crew_busy(self) -> Bool {
  if @is_finished() { return false }
  var later = copy self
  later.wait()
  later.site.layout != @site.layout
}
