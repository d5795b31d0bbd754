import sim
import /test/keys { Playable, Step }
import /test/walkthroughs { walkthroughs }
import ./drawing { Drawing, Stroke }
import ./helpers { stages, stump }
import ./original_towers { originals }

fn after(actions: [Action]) -> Attempt {
  var attempt = Attempt.new(stump)
  for action in actions { attempt.act(action) }
  attempt
}

const to_the_clock: List<Action> = [:fix_or_remove(:up), :move(:up)]

test "the clock is mended only from beside it, and only once" {
  expect after([:mend]).refusal == :not_at_clock
  mended = after(to_the_clock + [:mend])
  expect mended.job.is_mended and mended.job.passing == :downward and mended.refusal is none
  expect after(to_the_clock + [:mend, :mend]).refusal == :already_mended
}

test "the job isn't over until the clock is mended and the last mate is down" {
  expect not after(to_the_clock + [:move(:down)]).job.is_finished()

  var attempt = after(to_the_clock + [:fix_or_remove(:left), :call(:col), :mend, :move(:down)])
  expect not attempt.job.is_finished()
  attempt.act(:call(:col))
  expect attempt.job.is_finished() and attempt.job.turns == 7

  attempt.act(:move(:up))
  expect attempt.job.is_finished() and attempt.job.turns == 7
}

test "undo takes back one action at a time, and skips those that were refused" {
  var attempt = after([:fix_or_remove(:up), :tie_or_untie, :move(:up)])
  attempt.undo()
  expect attempt.job.site.layout == after([:fix_or_remove(:up)]).job.site.layout
    and attempt.job.turns == 1
  attempt.undo()
  attempt.undo()
  expect attempt.job.site.layout == after([]).job.site.layout and attempt.job.turns == 0
}

test "waiting for the crew stops when they have nothing to do, and is undone as one" {
  var attempt = after(to_the_clock + [:fix_or_remove(:left), :call(:ada)])
  attempt.wait_for_crew()
  attempt.wait_for_crew()

  // Ada arrives in turn 5, and the two in the yard fill her stack of six in three more.
  expect attempt.job.site.layout.spares_at(stump.clock(), :pole) == 4 and attempt.job.turns == 8
  attempt.undo()
  expect attempt.job.turns == 4
}

test "a mate is passed nothing in the turn in which they get to their post" {
  var attempt = after(to_the_clock + [:fix_or_remove(:left), :call(:ada), :wait])
  arrived = copy attempt.job.site.layout
  expect arrived.posting(:ada).is_at_post()
    and not arrived.parts.any(part => part.place == :stacked(stump.clock()))

  // Ben and Col each pass her one.
  attempt.act(:wait)
  expect attempt.job.site.layout.parts.count(part => part.place == :stacked(stump.clock())) == 2
}

test "starting again can be undone" {
  var attempt = after(to_the_clock)
  attempt.restart()
  attempt.restart()
  expect attempt.job.turns == 0 and attempt.job.site.layout.pieces().is_empty()
  attempt.undo()
  expect attempt.job.turns == 2
}

test "undo goes back through just the jobs that were left, and a refusal leaves none" (
  steps: List<Step>,
) {
  var attempt = Attempt { job: copy stages[Sim.below(stages.size)] }, left = List<Job>()
  for step in steps {
    before = copy attempt.job
    attempt.step(step)
    if step is none {
      expect attempt.job == (left.pop() else before)
    } else if attempt.job.turns != before.turns {
      left.push(before)
    }

    was_refused = step is some(:act(_)) and not before.is_finished() and attempt.job == before
    expect (attempt.refusal is not none) == was_refused
  }
}

fn replayed(moves: [Move]) -> Attempt {
  var attempt = Attempt.new(stump)
  for move in moves { attempt.play(move) }
  attempt
}

test "an attempt's moves give its job and its past again, and its latest try gives its job" (
  steps: List<Step>,
) {
  var attempt = after(to_the_clock.first_items(Sim.below(3)))
  for step in steps { attempt.step(step) }

  expect replayed(attempt.moves) == Attempt { ..attempt, refusal: none }
  expect replayed(attempt.latest_try()).job == attempt.job
  expect not attempt.latest_try().has(:restart)
}

// Each job that undo goes back through, from the present one as far as turn 0.
fn Attempt.undone_to_start(edit self) -> List<Job> {
  var jobs: List<Job> = [@job]
  while @job.turns > 0 {
    @undo()
    jobs.push(@job)
  }

  jobs
}

// A plain model of what another tower allows, which looks at a job and not at any move.
fn could_be_on(job: Job, tower: Tower) -> Bool {
  layout = job.site.layout
  ends = layout.pieces().flat_map(span => [span.first, span.second])
  (ends + [layout.scaffolder] + layout.mates.map(mate => mate.at)).all(spot => tower.is_open(spot))
    and layout.ties.all(tie => tower.is_sound_beside(tie))
    and (not job.is_mended or tower.clock() == job.tower.clock())
}

fn expect_carried(attempt: Attempt, tower: Tower) {
  var original = copy attempt, carried = attempt.carried_to(tower)
  jobs = original.undone_to_start()
  first_kept = if jobs.find_last_where(job => not could_be_on(job, tower)) is some(at) {
    at + 1
  } else {
    0
  }

  kept = carried.undone_to_start()
  expect kept.size == jobs.size - first_kept and carried.past.is_empty()
  for index, job in kept {
    was = jobs[first_kept + index]
    expect job.tower == tower and job.site == was.site and job.passing == was.passing
    expect job.turns == was.turns and job.is_mended == was.is_mended
    expect job.has_built == was.has_built
  }
}

fn along_walkthrough(index: Size, key_count: Size) -> Attempt {
  var attempt = Attempt.new(originals[index].tower)
  attempt.press(walkthroughs[index].first_bytes(key_count))
  attempt
}

// Each stroke is made that many lifts below the one before.
test "another tower gets each job of the present try, up to the first that couldn't be on it" (
  steps: List<Step>,
  strokes: List<(u8, Stroke)>,
) {
  index = Sim.below(originals.size)
  var attempt = along_walkthrough(index, Sim.below(walkthroughs[index].size))
  for step in steps { attempt.step(step) }

  var drawing = Drawing.new(originals[index].tower)
  for (lifts, stroke) in strokes {
    for _ in 0..lifts % 20 {
      drawing.draw(:down) catch _ {}
    }

    drawing.draw(stroke) catch _ {}
  }

  expect_carried(attempt, drawing.tower)
}

test "a nearly finished job is carried as the model says, after any one stroke at any lift" {
  var attempt = along_walkthrough(0, walkthroughs[0].size)
  attempt.undo()
  var at_lift = Drawing.new(attempt.job.tower)
  for _ in attempt.job.tower.courses {
    for stroke in [Stroke.left, :right, :switch_masonry, :insert, :remove] {
      var drawing = copy at_lift
      drawing.draw(stroke) catch _ { continue }
      expect_carried(attempt, drawing.tower)
    }

    at_lift.draw(:down) catch _ {}
  }
}
