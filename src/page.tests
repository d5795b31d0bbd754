import /test/keys { Playable }
import ./helpers { stump }

fn original_after(keys: Str) -> Page {
  var page = Page.of_original(Original { name: "Stump", tower: stump, par: 5, brief: "" })
  page.press(keys)
  page
}

test "the best is the fewest turns of any finish, and undo and starting again leave it" {
  expect original_after("w^m").best() is none
  expect original_after("__w^mv" + each("", "u", "uuuuuuu", "r", "r___w^mv")).best() == 6
  expect original_after("__w^mvr_w^mv" + each("", "uuuuuu", "r__w^mv")).best() == 5
  expect original_after("w^m_vuuv").best() == 4 and original_after("w^m_vuuv").par() == 5
}

test "a job that's finished by waiting for the crew counts" {
  var page = original_after("w^a<1$>mv1")
  expect page.best() is none
  page.press("$")
  expect page.best() == page.attempt.job.turns
}

test "only a finish in fewer turns beats the best" {
  expect original_after("_w^mv").milestone() is none
  expect original_after("_w^mvrw^mv" + each("", "p", "_", "ru")).milestone() == :beat_best

  // These are a tie, a slower finish, and the finish that was beaten.
  expect original_after("_w^mvrw^mv" + each("uv", "rw^mv", "u_v", "uuuuu")).milestone() is none
}

fn own_after(keys: Str) -> Page {
  var page = Page.draft("Stump", stump)
  page.press(keys)
  page
}

test "a draft's first finish sets its par, which later ones don't change" {
  expect own_after("_w^m").par() is none
  expect own_after("_w^mv").milestone() == :set_par
  expect own_after("_w^mv" + each("", "u", "r", "rw^mv", "u_v")).par() == 5
  expect own_after("_w^mvrw^mv").milestone() == :beat_best and own_after("_w^mvrw^mv").best() == 4
  expect own_after("_w^mvuv").milestone() is none
}

test "the same shape loses nothing under a new name, and another shape is a draft again" {
  played = own_after("_w^mvrwp")
  var page = copy played
  page.redraw("Stub", stump)
  expect page == Page { ..played, name: "Stub" }

  shape = Tower.from_drawing(each("..S\n..#", "...#\n..#", "..#\n..#\n..#"))
  page.redraw("Stub", shape)
  var expected = Page.draft("Stub", shape)
  expected.press("wp")
  expect page == expected
}

test "a finished job starts afresh on another shape, even one that would allow every move" {
  var page = own_after(each("w^mv", "w^mvp", "w^mvru"))
  shape = Tower.from_drawing("..S\n..#")
  page.redraw("Stump", shape)
  expect page == Page { name: "Stump", attempt: Attempt.new(shape) }
}

test "a job goes back to just before the first move that the new shape refuses" {
  (played, drawing, kept) = each(
    ("w^tpw^", "...#\n...#\n...#", "w^"),       // a tie in rotten masonry
    ("w^ttw^", "...#\n...#\n...#", "w^"),       // the same, though it's come out again
    ("w^ptw^", "...#\n...S\n...#", "w^p"),      // a tie that's no longer at the wall
    ("w^w^", "..S\n..#", "w^"),                 // a pole above the clock
    ("w^w^", ".#\n..S\n...#", "w^"),            // a pole in the wall
    ("_><", "..#\n..S\n..#", "_"),              // a walk through the wall
    ("w^w^mv", "..#\n..#\n..S\n...#", "w^w^"),  // a mended clock that's moved up
    ("w^w^mv", "...#\n..S\n...#", "w^w^"),      // or along
    (">", "..#\n..S\n..#", ""),
  )

  var page = Page.draft("Hut", Tower.from_drawing("..#\n..S\n...#"))
  page.press(played)
  shape = Tower.from_drawing(drawing)
  page.redraw("Hut", shape)

  var expected = Page.draft("Hut", shape)
  expected.press(kept)
  expect page == expected
}

test "a clock that was mended lower down doesn't give a taller tower a par" {
  var page = own_after("w^m")
  page.redraw("Stump", Tower.from_drawing("..#\n..#\n..#"))
  page.press("v")
  expect not page.attempt.job.is_finished() and page.par() is none
}

test "a job that's just been started again keeps its passing, and nothing to undo" {
  var page = own_after("w^rp")
  page.redraw("Stump", Tower.from_drawing("..S\n..#"))
  page.undo()
  expect page.attempt.job.turns == 0 and page.attempt.job.passing == :held
}
