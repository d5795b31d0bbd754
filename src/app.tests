import ./helpers { stump }

fn after(actions: [Action]) -> App {
  var app = App.new(stump)
  for action in actions { app.act(action) }
  app
}

const to_the_clock: List<Action> = [:fix_or_remove(:up), :move(:up)]

test "the clock is mended only from beside it, and only once" {
  expect after([:mend]).refusal == :not_at_clock
  mended = after(to_the_clock + [:mend])
  expect mended.job.is_mended and mended.job.passing == :downward and mended.refusal is none
  expect after(to_the_clock + [:mend, :mend]).refusal == :already_mended
}

test "the job isn't over until the clock is mended and the last mate is down" {
  expect not after(to_the_clock + [:move(:down)]).job.is_finished()

  var app = after(to_the_clock + [:fix_or_remove(:left), :call(:col), :mend, :move(:down)])
  expect not app.job.is_finished()
  app.act(:call(:col))
  expect app.job.is_finished() and app.job.turns == 7

  app.act(:move(:up))
  expect app.job.is_finished() and app.job.turns == 7
}

test "undo takes back one action at a time, and skips those that were refused" {
  var app = after([:fix_or_remove(:up), :tie_or_untie, :move(:up)])
  app.undo()
  expect app.job.site.layout == after([:fix_or_remove(:up)]).job.site.layout and app.job.turns == 1
  app.undo()
  app.undo()
  expect app.job.site.layout == after([]).job.site.layout and app.job.turns == 0
}

test "waiting for the crew stops when they have nothing to do, and is undone as one" {
  var app = after(to_the_clock + [:fix_or_remove(:left), :call(:ada)])
  app.wait_for_crew()
  app.wait_for_crew()

  // Ada arrives in turn 5, and the two in the yard fill her stack of six in three more.
  expect app.job.site.layout.spares_at(stump.clock(), :pole) == 4 and app.job.turns == 8
  app.undo()
  expect app.job.turns == 4
}
