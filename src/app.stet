// The state of the whole program. This module knows nothing about drawing.
import ./attempt { Attempt }
import ./book { BadName, Book }
import ./drawing { Drawing, Limit }

// How far another shape takes an unfinished job back.
pub data Setback { from_turn: Size, to_turn: Size }

pub type Stage = shaping | naming | confirming(Setback)

// A drawing that isn't in the book yet. Unless it's new, it's of the chosen tower.
pub data Sheet { drawing: Drawing, is_new: Bool, name: Text, stage: Stage = :shaping }

// A deletion is of the chosen tower, and is asked about over the menu.
pub type Screen = menu | confirming_deletion | job | drawing(Sheet)

// A remark in the menu or on a drawing. It lasts until the next key, and doesn't take that key.
pub type Notice = is_original | limit(Limit) | bad_name(BadName) | job_went_back(Setback)

pub type App {
  pub screen: Screen = :menu,
  pub is_help_open: Bool = false,
  pub has_just_waited: Bool = false,  // whether the last key was Enter or Space, at a job
  pub notice: Notice? = none,
  pub is_unsaved: Bool = false,  // whether the latest change to the book couldn't be saved
  pub book: Book,
}

pub fn App.new(take book: Book = Book.new()) -> App { App { book } }

pub fn App.attempt(self) -> read Attempt { @book.page().attempt }

pub fn App.is_naming(self) -> Bool { @screen is :drawing(sheet) and sheet.stage == :naming }

pub fn App.begin_drawing(edit self, is_new: Bool) {
  page = @book.page()
  if not is_new and not page.is_own() {
    @notice = :is_original
    return
  }

  name = if is_new { "" } else { copy page.name }
  @screen = :drawing(Sheet { drawing: Drawing.new(page.tower()), is_new, name })
}

pub fn App.ask_to_delete(edit self) {
  if @book.page().is_own() { @screen = :confirming_deletion } else { @notice = :is_original }
}

// Puts the drawing in the book and goes back to the menu, unless its name is refused. If that would
// take an unfinished job back, it only asks.
pub fn App.keep(edit self, sheet: Sheet) {
  require not @is_asking()
  spec before = (old self).attempt()

  // No unfinished job goes back. Only an answer can do that.
  claim if not sheet.is_new and not before.job.is_finished() {
    @attempt().job.turns >= before.job.turns
  }

  // Asking changes nothing, and names the job's turn and the one that it would be carried to.
  claim if @screen is :drawing(asked) and asked.stage is :confirming(setback) {
    @book == old @book
      and asked == Sheet { ..sheet, stage: asked.stage }
      and not before.job.is_finished()
      and setback.from_turn == before.job.turns
      and setback.to_turn == before.carried_to(sheet.drawing.tower).job.turns
      and setback.to_turn < setback.from_turn
  }

  // Keeping the shape carries it to just there.
  claim if not sheet.is_new and not before.job.is_finished() and @attempt() != before {
    @attempt() == before.carried_to(sheet.drawing.tower)
  }

  {
    if sheet.is_new { @add_tower(sheet) } else { @redraw_or_ask(sheet) }
  } catch reason {
    @notice = :bad_name(reason)
  }
}

fn App.add_tower(edit self, sheet: Sheet) {
  @book.add(sheet.name, sheet.drawing.tower)
  @screen = :menu
}

// The shape is tried on a copy of the book, so the question's turns come from the code that a yes
// then runs.
fn App.redraw_or_ask(edit self, sheet: Sheet) {
  var book = copy @book
  book.redraw(sheet.name, sheet.drawing.tower)
  (before, after) = (@attempt().job, book.page().attempt.job)
  if not before.is_finished() and after.turns < before.turns {
    setback = Setback { from_turn: before.turns, to_turn: after.turns }
    @screen = :drawing(Sheet { ..sheet, stage: :confirming(setback) })
  } else {
    (@book, @screen) = (book, :menu)
  }
}

// Whether there's a question on the screen, which takes the next key as its answer.
pub fn App.is_asking(self) -> Bool {
  @screen is :confirming_deletion | :drawing(Sheet { stage: :confirming(_), .. })
}

pub fn App.answer(edit self, is_yes: Bool) {
  spec before = (old self).attempt()
  claim if not is_yes { @book == old @book }

  // Agreeing to a shape carries the job to just where the question said.
  claim if old @screen is :drawing(sheet)
      and not before.job.is_finished()
      and @attempt() != before {
    @attempt() == before.carried_to(sheet.drawing.tower)
  }

  match copy @screen {
    :confirming_deletion => @answer_deletion(is_yes)
    :drawing(sheet) if sheet.stage is :confirming(setback) => @answer_redraw(sheet, setback, is_yes)
    else => panic("nothing was asked")
  }
}

fn App.answer_deletion(edit self, is_yes: Bool) {
  if is_yes { @book.delete() }
  @screen = :menu
}

fn App.answer_redraw(edit self, sheet: Sheet, setback: Setback, is_yes: Bool) {
  if is_yes {
    @book.redraw(sheet.name, sheet.drawing.tower) catch _ { panic("the name was just accepted") }
    (@screen, @notice) = (:menu, :job_went_back(setback))
  } else {
    @screen = :drawing(Sheet { ..sheet, stage: :shaping })
  }
}
