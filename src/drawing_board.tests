// These tests type keys at a screen of 80 by 24, starting from the menu.
import sim
import ./helpers { Player, add_low_lift, at, keep_low, keep_stump }
import ./tower { Tower }

fn Player.refuses(edit self, key: Str, reason: Str) -> Bool {
  before = copy @app
  @press(key)
  @sees(reason) and @app.screen == before.screen and @app.book == before.book
}

test "a new tower starts from the chosen one's shape, and is kept as a draft" {
  var player = Player.after("n" + "-".repeat(12) + "$Stump")
  expect player.app.book.pages.size == 3
  player.press("$")
  expect player.sees("▶ Stump, 2 lifts, draft") and player.app.book.chosen == 3
  expect player.sees("The Gatehouse, 14 lifts, par 155\n")

  player.press("$")
  expect player.sees("Stump · turn 0 · draft")
  player.press(">w^w^__mvv")
  expect player.sees("Its par is now 10.") and player.sees("Stump · turn 10 · par 10")
  player.press("r>w^w^mvv")
  expect player.sees("A new best!")
  player.press("q")
  expect player.sees("▶ Stump, 2 lifts, par 10, best 8 · done in 8")
}

test "the cursor starts at the clock's lift, and the view follows it" {
  var player = Player.after("vvn")
  for lift in reverse 0..=19 {
    row = player.screen.lines().first_where(line => line.contains("◀ cursor")) else ""
    expect row.starts_with(if lift == 0 { "▀" } else { "{lift} ".pad_start(3) })
    player.press("v")
  }

  expect player.sees("The cursor can't go below the ground.")
}

test "a refusal lasts until the next key" {
  expect not Player.after("n^x").sees("can't") and not Player.after("ev").sees("can't")
}

test "Escape abandons a drawing, even while it's being named" {
  before = Player.after(keep_stump + "$w^q")
  player = Player.after(keep_stump + "$w^q" + each("n", "e") + "+s" + each("", "$ab") + "!")
  expect player.app == before.app and player.screen == before.screen
}

test "keys and names that would break a limit are refused, with the reason" {
  var player = Player.after("vvn")
  expect player.refuses("+", "The clock can't be higher than lift 19.")
  expect player.refuses(">", "A lift can't have more than 4 bays open.")
  player.press("!")
  expect player.app.book.pages.size == 3

  player.press("v" + keep_stump + "n-")
  expect player.refuses("-", "The clock can't be lower than lift 1.")
  player.press("v")
  expect player.refuses("s", "The ground's masonry stays rotten.")
  expect player.refuses("-", "The ground can't be removed.")
  player.press("<")
  expect player.refuses("<", "The ground needs at least 2 bays open.")
  player.press("^<<+")
  expect player.refuses("<", "A lift needs at least 1 bay open.")

  player.press("$")
  expect player.refuses("$", "A name can't be empty.")
  for (name, reason) in [
    ("_Stump_", "already has"),
    ("a".repeat(21), "more than 20"),
    ("é", "ASCII"),
  ] {
    player.press(name)
    expect player.refuses("$", reason)
    player.press("~".repeat(name.size))
  }

  player.press("q_x?$")
  expect player.sees("▶ q x?, 2 lifts, draft")
  expect player.app.book.page().tower() == Tower.from_drawing(".#\n.#\n..#")
  player.press("$<w^w^mvv")
  expect player.sees("q x? · turn 8 · par 8")
}

test "redrawing starts from the present name, and only another shape loses a finished job" {
  var player = Player.after(keep_stump + "$>w^w^mvvrwq" + "ess$")
  expect player.sees("Name: Stump")
  player.press("~~b$")
  expect player.sees("▶ Stub, 2 lifts, par 8, best 8 · at turn 1")
  player.press("$uu")
  expect player.sees("Stub · turn 8 · par 8")
  player.press("qes$$$u")
  expect player.sees("Stub · turn 0 · draft")
}

test "a taller tower has everything and everyone where they were" {
  var player = Player.after("n$Copy$" + "$>w^w^w^a2t$pq")
  before = copy player.job().site
  player.press("e+$$")
  expect player.job().site == before
  expect before.layout.scaffolder == at(2, 3) and before.layout.ties == [at(2, 3)]
}

test "a job goes on through two redrawings, by the rules of each new shape" {
  var player = Player.after("n$Copy$" + "$>w^w^w^a2t$q" + "e" + "v".repeat(10) + "s$$")
  player.press("$w^t")
  expect player.sees("Copy · turn 19") and player.sees("1 of 3 ties")
  player.press("qe--$" + "~".repeat(4) + "Short$")
  expect player.sees("▶ Short, 12 lifts, draft · at turn 19")
  expect player.job().site.layout.ties == [at(2, 3), at(2, 4)]
}

test "a job whose clock is mended goes on, if the clock hasn't moved" {
  var player = Player.after(keep_stump + "$>w^w^__mvv" + "r>w^w^mvv" + "r>w^w^m_vv" + "uq")
  expect player.sees("▶ Stump, 2 lifts, par 10, best 8 · at turn 8")
  player.press("es$$")
  expect player.sees("▶ Stump, 2 lifts, draft · at turn 8")
  player.press("$v")
  expect player.sees("Its par is now 9.")
  player.press("q")
  expect player.sees("▶ Stump, 2 lifts, par 9, best 9 · done in 9")
}

fn question(from_turn: Size, to_turn: Size) -> Text {
  "Your job would go back from turn {from_turn} to {to_turn}. Press y to keep this shape."
}

test "a shape that would take a job back is kept only after y" {
  var player = Player.after(add_low_lift)
  before = copy player.app.book
  player.press("$$")
  expect player.sees(question(61, 9)) and player.app.book == before
  player.press("y")
  expect player.sees("▶ Copy, 15 lifts, draft · at turn 9")
  expect player.sees("The new shape rules out turn 10 of 61. Your job is back at turn 9.")
}

test "any other answer only goes back to shaping, with the name remembered" {
  var player = Player.after(add_low_lift)
  before = copy player
  player.press("$cat$")
  for key in ["$", "q", "+", "!", "Y", "?", "v", "~", "\t", "(y)"] {
    expect player.sees(question(61, 9)) and player.sees("Name: Copycat")
    player.press(key)
    expect player.screen == before.screen

    // A y that comes later is too late.
    player.press("y$$")
  }

  player.press("!")
  player.press("!")
  expect player.sees("▶ Copy, 14 lifts, draft · at turn 61") and player.app.book == before.app.book
}

test "the question waits for a name that's accepted" {
  var player = Player.after(add_low_lift + "$" + "~".repeat(4))
  expect player.refuses("$", "A name can't be empty.")
  player.press("y$")
  expect player.sees(question(61, 9))
  player.press("y")
  expect player.sees("▶ y, 15 lifts, draft · at turn 9")
}

test "it asks even if only a step is ruled out, but not if a job is kept whole or was finished" {
  narrowed = Player.after("n$Copy$" + "$>><w^w^w^a2$w^w^q" + "e" + "v".repeat(14) + "<$$")
  expect narrowed.sees(question(20, 0))
  expect Player.after("n$Copy$" + "$>w^w^w^a2t$q" + "e+$$").sees("15 lifts, draft · at turn 16")
  finished = Player.after(keep_low + "$>w^w^w^mvvvq" + "e+$$")
  expect finished.sees("▶ Low, 4 lifts, draft") and finished.job().turns == 0
}

// What a player might type, from wherever they are. Most of these redraw a tower from the menu.
const phrases: List<Text> =
  "e+$$ e-$$ es$$ e<$$ e>$a$ evvv<$$ evvv+$$ e$a$ n-$b$ $$ $ y y y ? !".words()
    .map(phrase => "{phrase}")

// Each key draws the whole screen, so a game is kept short.
type Choices = List<u8> where it.size <= 16

// The turns from and to which a key took an unfinished job back, if it did.
fn setback(before: Player, after: Player) -> (Size, Size)? {
  for index, page in before.app.book.pages {
    (was, now) = (page.attempt.job, after.app.book.pages[index].attempt.job)
    if not was.is_finished() and now.turns < was.turns { return (was.turns, now.turns) }
  }

  none
}

fn Player.is_asked(self) -> Bool { @sees("Press y to keep this shape.") }

test "short of undo or a restart, a job goes back only at a y, and just as the question said" (
  choices: Choices,
) {
  play = "<>>w^w^w^tta2$pmvvv2$r>w^"
  var player = Player.after(keep_low + "$" + play.first_bytes(Sim.below(play.size)) + "q")
  for choice in choices {
    for key in phrases[choice % phrases.size].chars {
      before = copy player
      player.press("{key}")
      is_agreed = before.is_asked() and key == 'y'
      match setback(before, player) {
        some((from_turn, to_turn)) => expect is_agreed and before.sees(question(from_turn, to_turn))
        none => expect not is_agreed
      }

      if (before.is_asked() or player.is_asked()) and not is_agreed {
        expect player.app.book == before.app.book
      }
    }
  }
}

test "the menu says so if the new shape takes a job back, until the next key" {
  var player = Player.after("n$Copy$" + "$>w^w^w^a2t$q" + "e" + "v".repeat(11) + "s$$y")
  expect player.sees("The new shape rules out turn 10 of 16. Your job is back at turn 9.")
  expect player.sees("▶ Copy, 14 lifts, draft · at turn 9")
  player.press("v")
  expect not player.sees("rules out")

  player = Player.after(keep_stump + "$>w^w^mvq" + "e+$$y")
  expect player.sees("The new shape rules out turn 6 of 7. Your job is back at turn 5.")
}

test "nothing is said of a job that's kept whole or was finished, or of a new tower" {
  keys = each("$>w^qe+$$", "$>w^w^mvvqe+$$", "$>w^w^qn-$Twig$")
  player = Player.after(keep_stump + keys)
  expect player.app.screen == :menu and player.app.notice is none
}

test "a finished job starts afresh on another shape, with nothing to undo" {
  var player = Player.after(keep_stump + "$>w^w^mvvq" + "e+$$")
  expect player.sees("▶ Stump, 3 lifts, draft") and not player.sees("at turn")
  player.press("$u")
  expect player.sees("Stump · turn 0 · draft")
}

test "a new tower has a fresh job, and leaves the one that it was drawn from" {
  var player = Player.after(keep_stump + "$>w^q" + "n+$Twig$")
  expect player.sees("▶ Twig, 3 lifts, draft") and player.sees("Stump, 2 lifts, draft · at turn 3")
  player.press("$")
  expect player.sees("Twig · turn 0")
  before = copy player.app
  player.press("u")
  expect player.app == before
}

test "an original can't be redrawn" {
  player = Player.after("v".repeat(each(0..3)) + "e")
  expect player.sees("can't be redrawn") and player.app.screen == :menu
}

test "the help and the key bars give the keys, whole" {
  expect Player.after("").sees("n new  e redraw")
  expect Player.after("n").sees("s masonry  + copy  - remove  enter name  esc abandon  ? help")
  expect Player.after("n$").sees("enter keep  esc abandon")
  expect Player.after(add_low_lift + "$$").sees("y keep  any other key goes back to shaping")
  help = Player.after(each("?", "n?"))
  expect help.sees("draw a new tower") and help.sees("enter names the tower, esc abandons")
  expect Player.after("n-?-!").screen == Player.after("n-q").screen
}

test "a lift that's set far back from its neighbors still has a wall" {
  player = Player.after("n<<<vv<<<v<<<")
  expect player.screen.lines()
    .any(line => line.starts_with("13") and line.contains("·   ___│___│_"))
}
