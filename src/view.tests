// These tests type keys, and read the screen.
import sim
import /test/walkthroughs { walkthroughs }
import ./helpers { Player, at, board, gatehouse, keep_stump, pole, screen_after }
import ./layout { Kind }
import ./original_towers { originals }
import ./scaffolder { HeavyPart }
import ./site { Collapse, Member }

test "the screen shows the tower and the scaffolder" {
  screen = screen_after("")
  expect screen.contains("The Gatehouse · turn 0") and screen.contains("@")
}

test "a step takes a turn, and a step into the wall or the air doesn't" {
  expect screen_after(">").contains("turn 1")
  expect screen_after(">>").contains("turn 1")
  expect screen_after("^").contains("turn 0")
}

test "Backspace undoes, and Escape leaves a job" {
  expect screen_after(">w^~").contains("The Gatehouse · turn 2 ")
  menu_screen = screen_after(">w^!")
  expect menu_screen.contains("▶ The Gatehouse, 14 lifts, par 155 · at turn 3")
}

test "in the help, Escape only closes it, and Backspace undoes nothing" {
  expect screen_after(">w^" + each("?!", "?~?")).contains("The Gatehouse · turn 3 ")
}

test "starting again sets the mates to pass up, except at turn 0, and undo takes that back" {
  (keys, turn, passing) = each(
    ("pr", 0, "Holding spares"),
    ("p>r", 0, "Passing spares up"),
    ("p>ru", 1, "Holding spares"),
  )

  screen = screen_after(keys)
  expect screen.contains("The Gatehouse · turn {turn} ") and screen.contains(passing)
}

test "each piece shows its load" {
  screen = screen_after("w^wa")
  expect screen.contains("@┃1") and screen.contains("╋═══1═══╋") and screen.contains("┃10")
}

// What the sidebar has under this mate's name.
fn Player.line_under(self, name: Str) -> Text {
  rows = @screen.lines()
  row = rows.find_where(line => line.contains(" {name} ")) else panic("{name} isn't on the screen")
  rows[row + 1].char_list()[scene.width + overview.width + 1..]
    .map(cell => "{cell}")
    .join("")
    .trim()
}

test "the sidebar follows the crew and the stock" {
  called = screen_after("w^a2")
  expect called.contains("2 Ben on the ground") and called.contains("going to lift 1")
  expect called.contains("11 of 12 poles spare") and called.contains("5 of 6 boards spare")

  settled = screen_after("w^a2$")
  expect settled.contains("2 Ben at lift 1") and settled.contains("4 poles, 2 boards")
  expect screen_after("p").contains("Holding") and screen_after("pp").contains("spares down")
}

test "the sidebar says why a mate is held up, for as long as they are" {
  var player = Player.on(gatehouse, ">w^w^w^ta2s")
  expect player.job().turns == 11 and player.line_under("Ben") == "cut off from post"
  expect player.message()
    == "Ben has no way to their post. Rebuild it, or call them somewhere else."
  player.press("s")
  expect player.line_under("Ben") == "going to lift 3"

  player = Player.on(gatehouse, "w^w^w^d2$ w^w^w^d3$")
  expect player.job().turns == 22 and player.line_under("Col") == "too heavy to go on"
}

test "the overview shows the scaffolding and the sound masonry" {
  screen = screen_after("w^aw^w^")
  expect screen.contains(" @ ◆██") and screen.contains(" │ ███") and screen.contains("─┤ ███")
}

test "every tower can be finished in par, with nothing refused" {
  index = each(0..originals.size)
  original = originals[index]
  var player = Player.on(index, "")
  for key in walkthroughs[index].chars {
    player.press("{key}")
    expect player.app.attempt().refusal is none
  }

  expect player.job().is_finished() and player.job().turns == original.par
}

test "no clock can be reached without taking out poles from below" {
  expect originals.all(original => original.tower.clock().lift > 12)
}

test "the menu keeps each tower's progress" {
  expect screen_after("w^q").contains("▶ The Gatehouse, 14 lifts, par 155 · at turn 2")
  expect screen_after("w^q^$").contains("Old Crooked · turn 0")
  expect screen_after("w^q^$qv$").contains("The Gatehouse · turn 2")
}

test "a finished job is scored against par" {
  expect screen_after(walkthroughs[0]).contains("everyone is safely down. Right on par.")
  expect screen_after("_" + walkthroughs[0]).contains("1 turn over par.")
  expect screen_after(walkthroughs[0] + "q").contains("done in 155")
}

test "the menu shows the best, and the ending says when it's beaten" {
  slow = "_" + walkthroughs[0]
  expect not screen_after(slow).contains("best")
  expect screen_after(slow + "uq").contains("par 155, best 156 · at turn")
  expect screen_after(slow + "r" + walkthroughs[0]).contains("A new best!")
  expect screen_after(slow + "r" + walkthroughs[0] + "q")
    .contains("▶ The Gatehouse, 14 lifts, par 155, best 155 · done in 155")
}

test "a row of the menu that would be too long takes two" {
  screen = screen_after("_".repeat(845) + walkthroughs[0] + "q")
  expect screen.contains("14 lifts, par 155, best 1000") and screen.contains("· done in 1000")
}

test "help fits on the screen, and takes no turn" {
  expect screen_after("?").contains("arrows") and screen_after("?").contains("back on the ground.")
  expect screen_after("?w?").contains("turn 0") and screen_after("?q").contains("turn 0")
}

test "a mate who's held up says why, and the pole at fault is marked" {
  screen = screen_after("w^w^w^d2$ w^w^w^d3$")
  expect screen.contains("Col can't take the next step. Overloaded!")

  // 11 of poles, 4 of boards, 12 of spares and three people.
  expect screen.contains("42 on the") and screen.contains("┃!!")
}

fn expect_whole(message: Str) {
  var session = ui.Session.new((80, 24))
  frame = session.render((edit provider) => with ui.View = edit provider {
    show_message(message, Style {})
  })

  expect frame.text().words().list() == message.words().list()
}

// Each way of naming a support, with a lift of one digit and of two. The poles on bay 1 hang.
const supports: List<Member> = [4, 14].flat_map(lift => {
  [Member.tie(at(1, lift)), :piece(board(0, lift)), :piece(pole(0, lift)), :piece(pole(1, lift))]
})

test "every overload is whole on a screen of 80 by 24" {
  named = [each(supports), each(supports), supports[0]].first_items(each(1..=3))
  why = Collapse { spots: [at(1, 4), at(1, 14)], weight: 56, supports: named, limit: 54 }
  expect_whole(words.refusal(:collapse(why)))
  expect_whole(words.holdup(:ada, :too_heavy(why)))

  kind = each(Kind.all)
  expect_whole(words.heavy_pass(:ada, HeavyPass { kind, taker: :ben, collapse: why }))
  keeper = if each(true, false) { Mate.ada } else { none }
  expect_whole(words.refusal(:too_heavy_to_stack(HeavyPart { kind, keeper, collapse: why })))
}

test "any keys can be pressed on a screen of any size" (columns: u8, rows: u8, choices: List<u8>) {
  keys = "^v<>wsadt123pm_$ur?"
  index = Sim.below(walkthroughs.size)
  var player = Player.on(index, walkthroughs[index][..Sim.below(60)], (Int(columns), Int(rows)))
  for choice in choices { player.press("{Char(keys[choice % keys.size])}") }
}

test "any keys can be pressed from the menu, on a screen of any size" (
  size: (u8, u8)?,
  choices: List<u8>,
) {
  keys = "nnexy$$$^v<>+-swaq?!"
  (columns, rows) = size else (80, 24)
  var player = Player.after(keep_stump, (Int(columns), Int(rows)))
  for choice in choices.first_items(60) {
    player.press("{Char(keys[choice % keys.size])}")
    if size is none { expect not player.sees("…") }
  }

  expect Book.of(player.app.book.contents())?.contents() == player.app.book.contents()
}

const readme: [u8] = embed "../README.md"

test "the first game in README.md ends on the screen that it shows" {
  rows = Player.after("$ > w^w^w^ ta 2$").screen.lines().map(row => "    {row}")
  expect readme.contains(rows.map(row => row.trim_end()).join("\n"))
}
