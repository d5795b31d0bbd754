import /test/keys { Playable }
import ./helpers { stump }
import ./job { Job }
import ./tower { Tower }

fn with_towers(names: [Str]) -> Book {
  var book = Book.new()
  for name in names { book.add(name, stump) }
  book
}

fn Book.own_names(self) -> List<Text> { @pages[3..].map(page => copy page.name) }

test "my towers follow the originals, oldest first, and a new one is chosen" {
  book = with_towers(["b", "  a c ", "B", " {"~".repeat(20)} "])
  expect book.own_names() == ["b", "a c", "B", "~".repeat(20)] and book.chosen == 6
}

test "a name that breaks a limit is refused, with the reason" {
  expect with_towers([each("", "   ")]) fails :empty
  expect with_towers([each("é", "a\tb", "\ta", "a\n", "\x7f")]) fails :unprintable
  expect with_towers(["a".repeat(21)]) fails :too_long
  expect with_towers(["a", each(" a ", "Old Crooked")]) fails :taken
}

test "a tower that's redrawn keeps its place, and may keep its name but not take another's" {
  var book = with_towers(["a", "b"])
  book.choose_next(-1)
  book.redraw("a", stump)
  expect book.redraw("b", stump) fails :taken
  book.redraw("c", stump)
  expect book.own_names() == ["c", "b"] and book.chosen == 3
}

test "deleting a tower chooses the next, or else the last" {
  var book = with_towers(["a", "b", "c"])
  book.choose_next(-1)
  book.delete()
  expect book.own_names() == ["a", "c"] and book.page().name == "c"
  book.delete()
  expect book.page().name == "a"
  book.delete()
  expect book.page().name == "Old Crooked" and book.pages.size == 3
}

// Each page, with every job that undo goes back through.
fn Book.histories(self) -> List<(Entry, Size?, Size?, List<Job>)> {
  @pages.map(page => {
    var rest = copy page.value
    var jobs: List<Job> = [rest.attempt.job]
    for _ in page.attempt.moves {
      rest.undo()
      jobs.push(rest.attempt.job)
    }

    (page.value.entry(), page.value.par(), page.value.best(), jobs)
  })
}

type Step =
  | play(Move)
  | undo
  | finish(delay: u8)
  | choose_next
  | add(name: u8, shape: u8)
  | redraw(name: u8, shape: u8)
  | delete

// Each is finished by w^mv.
const shapes: List<Tower> = [stump, Tower.from_drawing("..S\n..#"), Tower.from_drawing("..#\n...#")]

fn Book.take_step(edit self, step: Step) {
  match step {
    :play(move) => @play(move)
    :undo => @undo()
    :finish(delay) => @press("r" + "_".repeat(delay % 3) + "w^mv")
    :choose_next => @choose_next(1)
    :add(name, shape) => @add("{name % 3}", shapes[shape % 3]) catch _ {}
    :redraw(name, shape) => if @page().is_own() {
      @redraw("{name % 3}", shapes[shape % 3]) catch _ {}
    }
    :delete => if @page().is_own() { @delete() }
  }
}

test "reopening changes nothing, now or in what's played afterward" (steps: List<(Step, Bool)>) {
  var kept_open = with_towers(["0"]), reopened = with_towers(["0"])
  for (step, reopens) in steps {
    kept_open.take_step(step)
    reopened.take_step(step)
    if reopens {
      reopened = Book.of(reopened.contents()) else panic("it didn't reopen")
    }

    expect reopened.chosen == kept_open.chosen
    expect reopened.histories() == kept_open.histories()
  }
}

test "a job that's kept whole, cut short or begun afresh is the same after reopening" {
  var book = with_towers(["0"])
  book.redraw("0", shapes[1])
  book.press("w^mvr" + each("", "p", "w^", "w^t", "w^ttp", "w^m", "w^mv"))
  book.redraw("0", each(stump, Tower.from_drawing("..#\n..S\n..#")))
  book.press(each("", "u", "mv", "w^mvv"))
  expect Book.of(book.contents())?.histories() == book.histories()
}

// A plain model of the scores: every finish of each tower in its present shape, in order.
test "par is the first finish and the best is the fewest, and other towers are left alone" (
  steps: List<Step>,
) {
  var book = with_towers(["0"]), finishes = List.filled(4, List<Size>())
  for step in steps {
    before = copy book
    book.take_step(step)
    (was, page) = (before.page(), book.page())
    var others = copy before.pages
    if book.pages.size > before.pages.size {
      others.push(book.pages[book.chosen])
      finishes.push([])
    } else if book.pages.size < before.pages.size {
      _ = others.remove(before.chosen)
      _ = finishes.remove(before.chosen)
    } else if step is not :choose_next {
      others[book.chosen] = book.pages[book.chosen]
      if page.tower() != was.tower() { finishes[book.chosen] = [] }
      could_finish = step is :finish(_) or (step is :play(_) and not was.attempt.job.is_finished())
      if could_finish and page.attempt.job.is_finished() {
        finishes[book.chosen].push(page.attempt.job.turns)
      }
    }

    expect book.pages == others
    expect page.best() == finishes[book.chosen].min()
    if page.is_own() { expect page.par() == finishes[book.chosen].first() }
  }
}

test "contents that no play could have left are refused" {
  var book = with_towers(["a", "b"])
  book.press("__w^mvr_w^mvrw")
  var contents = book.contents()
  expect Book.of(contents) is not none

  edit entry = contents.entries[4]
  (slow, fast) = (copy entry.first, copy entry.fastest)
  match each(0..15) {
    0 => entry.moves.push(:act(:mend))  // from the ground
    1 => entry.moves.append([:act(:move(:up)), :act(:fix_or_remove(:down))])  // the pole underfoot
    2 => entry.moves.append([:act(:move(:up)), :act(:mend), :act(:move(:down))])  // beats the best
    3 => entry.fastest = [Move.act(:wait)]
    4 => entry.fastest = none
    5 => entry.first = none
    6 => (entry.first, entry.fastest) = (fast, slow)
    7 => entry.tower = Tower.from_drawing("..#\n..#\n..#")
    8 => contents.entries[3].tower = Tower.from_drawing(each("..#", "..#\n.#", "..#\n..S"))
    9 => entry.name = each("a", "", " b", "The Gatehouse", "\x1b")
    10 => contents.entries[0].tower = stump
    11 => contents.entries[0].name = "Mine"
    12 => contents.entries[0].fastest = fast
    13 => contents.chosen = 5
    else => contents = Contents { entries: copy contents.entries[..2], chosen: 0 }
  }

  expect Book.of(contents) is none
}
