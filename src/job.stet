// One job on one tower: what the player can do, and what each turn brings.
import ./allowed
import ./crew_rules { is_attended, is_passed, is_stopped }
import ./layout { Layout, Mate, has_full_stock }
import ./passing { HeavyPass, Passing }
import ./placement { are_pieces_clear_of, is_next, is_orderly, is_step }
import ./scaffolder { Refusal }
import ./site { Collapse, Site }
import ./statics
import ./tower { Direction, Spot, Tower }
import ./walking

pub type Action =
  | move(Direction)
  | fix_or_remove(Direction)
  | tie_or_untie
  | call(Mate)
  | mend
  | wait

pub type Job {
  pub readonly tower: Tower,
  pub readonly site: Site,
  pub readonly passing: Passing = :upward,
  // whether a piece has been fixed, even one that's out again. Only the opening hint asks
  pub readonly has_built: Bool = false,
  pub readonly is_mended: Bool = false,
  pub readonly turns: Size = 0,
}
  claim has_full_stock(@site.layout.parts)

  // A span holds one part, of the right kind. Stacks and posts are on platforms, within their room.
  claim is_orderly(@site.layout)
  claim are_pieces_clear_of(@tower, @site.layout.parts)

  // A spot that was tied twice would hold twice as much.
  claim @site.layout.ties.size <= 3 and @site.layout.ties.all_distinct(tie => tie)
  claim every tie in @site.layout.ties {
    @tower.courses.get(tie.lift) is some(course) and course.is_sound and course.face == tie.bay
  }

pub fn Job.new(take tower: Tower) -> Job {
  site = Site.new(Layout.new()) catch _ { panic("nothing is off the ground yet") }
  Job { tower, site }
}

pub fn Job.is_finished(self) -> Bool {
  spec layout = @site.layout
  claim result
    == (@is_mended
      and layout.scaffolder.lift == 0
      and every mate in layout.mates { mate.at.lift == 0 })

  @is_mended and @site.layout.is_everyone_down()
}

// The spot is next to the top course of masonry.
spec fn is_at_clock(tower: Tower, spot: Spot) -> Bool {
  spot.lift == tower.courses.size - 1 and spot.bay == tower.courses[spot.lift].face
}

spec fn is_allowed(job: Job, action: Action) -> Bool {
  layout = job.site.layout
  match action {
    :move(direction) => allowed.can_move(layout, job.tower, direction)
    :fix_or_remove(direction) => allowed.can_fix_or_remove(layout, job.tower, direction)
    :tie_or_untie => allowed.can_tie_or_untie(layout, job.tower)
    :call(mate) => allowed.can_call(layout, mate)
    :mend => not job.is_mended and is_at_clock(job.tower, layout.scaffolder)
    :wait => true
  }
}

// The collapse is one that this action would have caused.
spec fn is_caused_by(collapse: Collapse, layout: Layout, action: Action) -> Bool {
  match action {
    :move(direction) => allowed.explains_move(collapse, layout, direction)
    :fix_or_remove(direction) => allowed.explains_fix_or_remove(collapse, layout, direction)
    :tie_or_untie => statics.explains(collapse, allowed.retied(layout))
    :call(_) | :mend | :wait => false
  }
}

// Takes a turn, or fails with a Refusal.
pub fn Job.act(edit self, action: Action) {
  require not @is_finished()
  claim if fails { identical(self, old self) }
  claim @tower == old @tower
  claim if succeeds { @turns == old @turns + 1 }

  // An action is refused just when the rules say so, and a collapse that's shown is the true one.
  claim succeeds == is_allowed(old self, action)
  claim if fails Refusal.collapse(why) { is_caused_by(why, old @site.layout, action) }
  claim if fails Refusal.too_heavy_to_stack(heavy) {
    action is :fix_or_remove(direction)
      and allowed.explains_heavy_part(heavy, old @site.layout, direction)
  }

  // The clock is mended only by the scaffolder, at the clock, and stays so.
  claim @is_mended == (old @is_mended or (succeeds and action is :mend))
  claim if succeeds and action is :mend { is_at_clock(@tower, old @site.layout.scaffolder) }

  // The mates pass in the direction that was called, until mending the clock turns it downward.
  claim @passing == if succeeds and action is :mend { Passing.downward } else { old @passing }

  // A part that moves in a turn goes one reach: between two mates, or to or from the scaffolder.
  claim every index, part in @site.layout.parts {
    (old @site.layout.parts).get(index) is some(was)
      and (part == was
        or (is_passed(@site.layout, was.place, part.place, @passing)
          and is_attended(old @site.layout, @site.layout, was.place)
          and is_attended(old @site.layout, @site.layout, part.place))
        or allowed.is_handled(old @site.layout, was.place, part.place))
  }

  // The piece or the tie that was asked for goes in or comes out, and no other does.
  spec before = old @site.layout
  claim if succeeds and action is :fix_or_remove(direction) {
    allowed.is_toggled(before, @site.layout.parts, direction)
  } else {
    placement.have_same_pieces(before.parts, @site.layout.parts)
  }

  claim @site.layout.ties
    == if succeeds and action is :tie_or_untie { allowed.retied(before).ties } else { before.ties }

  // Nobody goes more than one step in a turn, and that's along a piece or the ground.
  claim if succeeds and action is :move(direction) {
    is_next(before.scaffolder, direction, @site.layout.scaffolder)
      and is_step(before, before.scaffolder, @site.layout.scaffolder)
  } else {
    @site.layout.scaffolder == before.scaffolder
  }

  claim every index, mate in @site.layout.mates {
    mate.at == before.mates[index].at or is_step(@site.layout, before.mates[index].at, mate.at)
  }

  // A post moves only when its mate is called, and a mate who's at their post stays there.
  claim every index, mate in @site.layout.mates {
    was = before.mates[index]
    is_called = succeeds and action is :call(called) and Int(called) == index
    mate.post == (if is_called { before.scaffolder } else { was.post })
      and (was.at != mate.post or mate.at == was.at)
  }

  start = @site.layout.parts
  @site = match action {
    :move(direction) => scaffolder.move(@site.layout, @tower, direction)
    :fix_or_remove(direction) => scaffolder.fix_or_remove(@site.layout, @tower, direction)
    :tie_or_untie => scaffolder.tie_or_untie(copy @site.layout, @tower)
    :call(mate) => scaffolder.call(@site.layout, mate)
    :mend if @is_mended => fail Refusal.already_mended
    :mend if @site.layout.scaffolder != @tower.clock() => fail Refusal.not_at_clock
    :mend | :wait => @site
  }

  if action is :fix_or_remove(_) { @has_built = true }

  // From here on the spares are needed below.
  if action is :mend { (@is_mended, @passing) = (true, :downward) }

  spec handled = @site.layout.parts
  passing.pass_spares(edit @site, start, @passing)

  // Passing moves only spares, so the piece that was asked for is still the only one changed.
  proof allowed.stays_toggled(before, handled, @site.layout.parts)
  walking.walk(edit @site)

  @turns += 1
}

// This doesn't take a turn.
pub fn Job.change_passing(edit self) { @passing = @passing.next }

pub fn Job.wait(edit self) {
  require not @is_finished()

  @act(:wait) catch _ { panic("waiting is never refused") }
}

// The job a turn later, if waiting would see a mate move or pass anything.
fn Job.after_crew_works(self) -> Job? {
  if @is_finished() { return none }
  var later = copy self
  later.wait()
  if later.site.layout != @site.layout { later } else { none }
}

pub fn Job.is_crew_busy(self) -> Bool { @after_crew_works() is not none }

pub fn Job.wait_for_crew(edit self) {
  claim @tower == old @tower

  while @after_crew_works() is some(later) { self = later }
}

// The first mate who's stopped by weight, once the mates have nothing left to do.
pub fn Job.stopped_mate(self) -> (Mate, HeavyPass)? {
  claim if result is some((mate, pass)) { is_stopped(@site.layout, @passing, mate, pass) }

  if @is_crew_busy() { none } else { passing.first_stopped(@site.layout, @passing) }
}
