import ./helpers { move_for, stump }

fn Page.press(edit self, keys: Str) {
  for key in keys.chars {
    if move_for(key) is some(move) { @play(move) } else { @undo() }
  }
}

fn original_after(keys: Str) -> Page {
  var page = Page.original(Contract { name: "Stump", tower: stump, par: 5, brief: "" })
  page.press(keys)
  page
}

test "the best is the fewest turns of any finish, and undo and starting again leave it" {
  expect original_after("w^m").best() is none
  expect original_after("__w^mv" + each("", "u", "uuuuuuu", "r", "r___w^mv")).best() == 6
  expect original_after("__w^mvr_w^mv" + each("", "uuuuuu", "r__w^mv")).best() == 5
  expect original_after("w^m_vuuv").best() == 4 and original_after("w^m_vuuv").par() == 5
}

test "a job that's finished by waiting for the crew counts" {
  var page = original_after("w^a<1$>mv1")
  expect page.best() is none
  page.press("$")
  expect page.best() == page.attempt.job.turns
}

test "only a finish in fewer turns beats the best" {
  expect original_after("_w^mv").milestone() is none
  expect original_after("_w^mvrw^mv" + each("", "p", "_", "ru")).milestone() == :beat_best

  // These are a tie, a slower finish, and the finish that was beaten.
  expect original_after("_w^mvrw^mv" + each("uv", "rw^mv", "u_v", "uuuuu")).milestone() is none
}

fn own_after(keys: Str) -> Page {
  var page = Page.draft("Stump", stump)
  page.press(keys)
  page
}

test "a draft's first finish sets its par, which later ones don't change" {
  expect own_after("_w^m").par() is none
  expect own_after("_w^mv").milestone() == :set_par
  expect own_after("_w^mv" + each("", "u", "r", "rw^mv", "u_v")).par() == 5
  expect own_after("_w^mvrw^mv").milestone() == :beat_best and own_after("_w^mvrw^mv").best() == 4
  expect own_after("_w^mvuv").milestone() is none
}

test "the same shape loses nothing under a new name, and another shape is a draft again" {
  played = own_after("_w^mvrwp")
  var page = copy played
  page.redraw("Stub", stump)
  expect page == Page { ..played, name: "Stub" }

  shape = Tower.from_drawing(each("..S\n..#", "...#\n..#", "..#\n..#\n..#"))
  page.redraw("Stub", shape)
  expect page == Page { name: "Stub", attempt: Attempt.new(shape) }
}
