// Times the built program on a book of 20 towers, with 500 moves each.
import /src/book { Book }
import /src/book_file
import ./console { Game }
import ./keys { Playable }

const tower_count = 20
const move_count = 500

// This posts all three mates up the Gatehouse. After that, the spares go down the whole chain and
// up again by turns. Those are the longest waits, and so the slowest moves to replay.
const opening = ">w^w^w^a2t$w^w^w^a3$w^w^w^at1$"
const shuttle = "pp$p$"

// Returns the turn that each job is at.
fn write_book() -> Size {
  var book = Book.new()
  book.press((opening + shuttle.repeat(move_count))[..move_count])
  if book.page().attempt.moves.size != move_count { panic("a move did nothing") }

  var contents = book.contents()
  for number in 0..tower_count {
    var entry = copy contents.entries[0]
    entry.name = "Tower {number}"
    contents.entries.push(entry)
  }

  book_file.save(".twelve-poles", contents)
  book.page().attempt.job.turns
}

fn main() {
  turns = write_book()
  started = Clock.monotonic()
  var game = Game.start()
  game.wait_for("at turn {turns}")
  opening_time = Clock.monotonic() - started

  game.press("$")
  var key_times = List<Duration>()
  for later in turns + 1..=turns + 21 {
    pressed = Clock.monotonic()
    game.press("_")
    game.wait_for("turn {later} ")
    key_times.push(Clock.monotonic() - pressed)
  }

  // This gives the last of my towers another lift, which plays all of its job again.
  game.press("q^e+$")
  game.wait_for("Name: Tower")
  kept = Clock.monotonic()
  game.press("$")
  game.wait_for("15 lifts, draft · at turn {turns}")
  Console.print("It kept a job on another shape in {Clock.monotonic() - kept}.")

  // Another lift low down moves the sound masonry away from the first tie.
  game.press("e{"v".repeat(14)}+$$")
  game.wait_for("Your job would go back from turn {turns} to 9. Press y to keep this shape.")
  game.press("y")
  game.wait_for("16 lifts, draft · at turn 9")
  game.press("$")
  game.quit()

  // The median, since the machine may stall on any one key.
  key_time = key_times.sorted()[key_times.size / 2]
  Console.print("It opened in {opening_time}, and answered a key in {key_time}.")
  if opening_time > 2s or key_time > 50ms { panic("it's too slow") }
}
