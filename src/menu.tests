import ./helpers { Player, keep_stump }

// Each name is as long as a name can be.
fn name_of(number: Int) -> Text { "Tower{number.zero_pad(15)}" }

fn with_own_towers(count: Size) -> Player {
  var player = Player.after("")
  for number in 1..=count { player.press("n${name_of(number)}$") }
  player
}

test "each of thirty towers can be chosen and seen, whole" {
  var player = with_own_towers(30)
  for number in reverse 1..=30 {
    expect player.sees("▶ {name_of(number)}, 14 lifts, draft") and not player.sees("…")
    player.press("^")
  }

  player.press("^^")
  expect player.sees("▶ The Gatehouse") and player.sees("↓ 29 more") and not player.sees("↑ 0")
  player.press("^")
  expect player.sees("▶ {name_of(30)}") and player.sees("↑ 29 more")
}

// The row of the menu under the chosen tower's, without the small picture beside it.
fn Player.brief(self) -> Text {
  rows = @screen.lines()
  row = rows.find_where(line => line.contains("▶")) else panic("no tower is chosen")
  rows[row + 1].trim().cut_text("  ").0
}

test "a tower of mine may be impossible until I've finished it, which gives it a par to beat" {
  var player = Player.on_low("q")
  expect player.sees("▶ Low") and player.brief() == "One of yours. It may be impossible."
  player.press("$>w^w^w^__mvvvq")
  expect player.sees("▶ Low, 3 lifts, par 13,") and player.brief() == "One of yours."
  player.press("$r>w^w^w^mvvv")
  expect player.message().contains("A new best! 2 turns under par.")
}

test "x deletes a tower only if the next key is y" {
  var player = with_own_towers(3)
  player.press("^")
  before = copy player.app
  player.press("x")
  expect player.sees("Delete {name_of(2)}? Press y, or any other key to keep it.")

  // The answer does nothing else, and a y that comes later is too late.
  player.press(each("n", "e", "x", "Y", "q", "?", "$", "v", "!", "(y)"))
  player.press("y")
  expect player.app == before and not player.session.has_quit()

  player.press("xy")
  expect player.sees("▶ {name_of(3)}") and player.sees(name_of(1)) and not player.sees(name_of(2))
}

test "an original can't be deleted" {
  var player = Player.after(keep_stump + "v".repeat(each(1..=3)) + "x")
  expect player.sees("The original three can't be redrawn or deleted.")
  player.press("y")
  expect player.app.book.pages.size == 4
}

test "the help and the key bar give x" {
  expect Player.after("").sees("x delete  ? help  q quit")
  expect Player.after("?").sees("n  e  x") and Player.after("?").sees("delete one of yours")
}
