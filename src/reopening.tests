// These tests run several games, one after another or at once, on a simulated machine.
import extra/tui
import server/scenarios {
  HostProcess, becomes_true, read_file_bytes, set_disk_fault, start_command,
}
import /test/keys { typed }
import ./helpers { add_low_lift, keep_stump }
import ./main

type Game { process: HostProcess }

fn on_a_machine(scene: fn()) { scenarios.run(main.main, autostart: false, scene) }

fn Game.new() -> Game {
  Game { process: start_command("--book book", has_terminal: true) }
}

fn Game.screen(self) -> Text {
  var pane = tui.Pane.new(80, 24, 0)
  _ = pane.push(@process.terminal_output().bytes)
  pane.frame(0).text()
}

// Types the keys, and waits for the screen to show the text.
fn Game.press(self, keys: Str, expected: Str) {
  @process.type_text(typed(keys))
  expect becomes_true(5s, () => @screen().contains(expected))
}

fn start_game() -> Game {
  game = Game.new()
  game.press("", "enter climb")
  game
}

fn Game.quit(self) {
  @process.type_text(if @screen().contains("enter climb") { "q" } else { "qq" })
  expect @process.wait_for_exit(5s) == 0
}

fn Game.reopen(self, is_killed: Bool = false) -> Game {
  if is_killed {
    @process.signal(:kill)
    _ = @process.wait_for_exit(5s)
  } else {
    @quit()
  }

  start_game()
}

test "a job, its passing and its undo outlast quitting or being killed" with scenarios {
  is_killed = each(false, true)
  on_a_machine(() => {
    var game = start_game()
    game.press("$>w^w^w^a2t$p", "Holding spares")
    game = game.reopen(is_killed)
    game.press("", "▶ The Gatehouse, 14 lifts, par 155 · at turn 16")
    game.press("$", "The Gatehouse · turn 16")
    expect ["Ben at lift 3", "2 of 3 ties", "Holding"].all(text => game.screen().contains(text))
    game.press("u", "turn 10")
    expect ["Ben on the ground", "Passing spares up"].all(text => game.screen().contains(text))
    game.quit()
  })
}

test "the chosen tower is kept, and a restart can be undone after reopening" with scenarios {
  on_a_machine(() => {
    var game = start_game()
    game.press("vv$>w^w^w^", "turn 7")
    at_lift_3 = game.screen()
    game.press("r", "turn 0")
    game = game.reopen()
    game.press("", "▶ Old Crooked")
    game.press("$", "Old Crooked · turn 0")
    game.press("u", at_lift_3)
    game.quit()
  })
}

test "a tower of mine keeps its par and best until it's given another shape" with scenarios {
  on_a_machine(() => {
    var game = start_game()
    game.press(keep_stump + "$>w^w^__mvv" + "r>w^w^mvv" + "r>w^w^m_vv", "Stump · turn 9 · par 10")
    game.press("u", "turn 8")
    game = game.reopen()
    game.press("", "▶ Stump, 2 lifts, par 10, best 8 · at turn 8")
    game.press("", "The Gatehouse, 14 lifts, par 155\n")

    game.press("ess$~~b$", "▶ Stub, 2 lifts, par 10, best 8 · at turn 8")
    game = game.reopen()
    game.press("$" + "u".repeat(9), "Stub · turn 8 · par 10")
    game.press("", "everyone is safely down")

    // The job is finished, so it starts afresh.
    game.press("qes$$", "▶ Stub, 2 lifts, draft  ")
    game = game.reopen()
    game.press("$u", "Stub · turn 0 · draft")
    game.press(">w^w^t", "2 of 3 ties")
    game.quit()
  })
}

test "a redrawn tower keeps its job, its passing and its undo" with scenarios {
  reopens = each(false, true)
  on_a_machine(() => {
    var game = start_game()
    game.press("n$Copy$" + "$>w^w^w^a2t$pq" + "e+$$", "▶ Copy, 15 lifts, draft · at turn 16")
    if reopens { game = game.reopen() }
    game.press("", "▶ Copy, 15 lifts, draft · at turn 16")
    game.press("$", "Copy · turn 16 · draft")
    for text in ["Ben at lift 3", "4 poles, 2 boards", "2 of 3 ties", "Holding"] {
      expect game.screen().contains(text)
    }

    game.press("u", "turn 10")
    expect ["Ben on the ground", "Passing spares up"].all(text => game.screen().contains(text))
    game.quit()
  })
}

// Stump has a par of 8, and is three turns into a second try when it's given a third lift.
fn game_on_redrawn_stump() -> Game {
  game = start_game()
  game.press(keep_stump + "$>w^w^mvv", "Its par is now 8.")
  game.press("r>w^q" + "e+$$", "▶ Stump, 3 lifts, draft · at turn 3")
  game
}

test "finishing a job that was kept sets the par and the best, from all of its turns"
    with scenarios {
  on_a_machine(() => {
    var game = game_on_redrawn_stump()
    game.press("$w^w^mvvv", "Its par is now 11.")
    game.press("q", "▶ Stump, 3 lifts, par 11, best 11")
    game = game.reopen()
    game.press("", "▶ Stump, 3 lifts, par 11, best 11")
    game.quit()
  })
}

test "after redrawing, undo stops at the start of the present try" with scenarios {
  reopens = each(false, true)
  on_a_machine(() => {
    var game = game_on_redrawn_stump()
    game.press("$uuu", "Stump · turn 0")
    if reopens {
      game = game.reopen()
      game.press("$", "Stump · turn 0")
    }

    // The wait shows that the undo before it has been dealt with.
    game.press("u_", "Stump · turn 1 ")
    game.quit()
  })
}

test "a drawing isn't in the book until it's kept" with scenarios {
  on_a_machine(() => {
    var game = start_game()
    before = read_file_bytes("book")
    game.press("n-$Hut", "Name: Hut")
    game = game.reopen(is_killed: true)
    expect read_file_bytes("book") == before and not game.screen().contains("Hut")
    game.quit()
  })
}

test "a kill or Ctrl-C at the question about a redrawing leaves the book as it was" with scenarios {
  is_killed = each(false, true)
  on_a_machine(() => {
    var game = start_game()
    game.press(add_low_lift, "15 lifts")
    before = read_file_bytes("book")
    game.press("$$", "Your job would go back from turn 61 to 9.")
    if is_killed {
      game = game.reopen(is_killed)
    } else {
      game.process.type_text("\x03")
      expect game.process.wait_for_exit(5s) == 130
      game = start_game()
    }

    game.press("", "▶ Copy, 14 lifts, draft · at turn 61")
    expect read_file_bytes("book") == before
    game.quit()
  })
}

test "deleting one of thirty towers leaves each other its job, par and best" with scenarios {
  set_time_limit(120s)
  on_a_machine(() => {
    var game = start_game()
    game.press("n" + "-".repeat(13), "1 lift")
    for number in 1..=30 {
      play = "{"_".repeat(number)} >w^m_v uuv u"
      game.press("$T{number}$ ${play}q", "▶ T{number}, 1 lift, par {number + 6}, best {number + 5}")
      if number < 30 { game.press("n", "Drawing") }
    }

    game.press("^".repeat(20) + "x", "Delete T10?")
    game.press("y", "▶ T11")
    game = game.reopen()
    game.press("^".repeat(10), "▶ Old Crooked")
    for number in 1..=30 {
      scores = "par {number + 6}, best {number + 5} · at turn {number + 4}"
      if number != 10 { game.press("v", "▶ T{number}, 1 lift, {scores}") }
    }

    game.quit()
  })
}

fn expect_refused(reason: Str) {
  before = read_file_bytes("book")
  outcome = scenarios.run_command("--book book")
  expect outcome.exit_code == 1 and outcome.stderr.contains(reason)
  expect read_file_bytes("book") == before
}

test "a book that's in use or damaged is refused, with the reason" with scenarios {
  on_a_machine(() => {
    var game = start_game()
    expect_refused("is in use by another game")
    game.press("$>", "turn 1")
    expect_refused("is in use by another game")
    game = game.reopen(is_killed: true)
    game.press("", "at turn 1")
    game.quit()

    scenarios.write_file("book", "hello")
    expect_refused("is damaged")
    expect scenarios.run_command("--book nowhere/book").stderr.contains("can't be opened")
  })
}

test "of two games that start at once on a missing book, just one plays" with scenarios {
  on_a_machine(() => {
    games = [0, 1].map(_ => Game.new())
    expect becomes_true(5s, () => games.any(game => game.process.exit_code() == 1))
    winner = games.first_where(game => game.process.exit_code() is none) else panic("both ended")
    winner.press("", "enter climb")
    winner.quit()
  })
}

const warning = "Your work isn't saved!"

test "if saving fails, play goes on with a warning until a later change saves it all"
    with scenarios {
  on_a_machine(() => {
    var game = start_game()
    set_disk_fault(each(:full, :error))
    game.press("$>", "turn 1")
    expect game.screen().contains(warning)
    game.press("w^", "turn 3")
    game.press("^", "There's no pole there to climb.")
    expect game.screen().contains(warning)
    for (key, text) in [("?", "How to play"), ("?q", "enter climb"), ("n", "Drawing a new tower")] {
      game.press(key, text)
      expect game.screen().contains(warning)
    }

    game.press("!", "enter climb")
    set_disk_fault(:ok)
    game.press("$w", "turn 4")
    expect not game.screen().contains(warning)

    game = game.reopen(is_killed: true)
    game.press("$", "turn 4")
    for turn in reverse 0..4 { game.press("u", "turn {turn}") }
    game.quit()
  })
}

test "quitting saves what couldn't be saved, or says that it's lost" with scenarios {
  is_mended = each(true, false)
  on_a_machine(() => {
    var game = start_game()
    set_disk_fault(:full)
    game.press("$>", warning)
    if is_mended { set_disk_fault(:ok) }
    game.quit()
    expect game.process.terminal_output().contains("your latest work isn't saved") == not is_mended

    set_disk_fault(:ok)
    game = start_game()
    expect game.screen().contains("at turn 1") == is_mended
    game.quit()
  })
}
