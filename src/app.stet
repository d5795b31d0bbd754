// The state of the whole program. This module knows nothing about drawing.
import ./attempt { Attempt }
import ./book { BadName, Book }
import ./drawing { Drawing, Limit }

// A drawing that isn't in the book yet. Unless it's new, it's of the chosen tower.
pub data Sheet { drawing: Drawing, is_new: Bool, name: Text, is_naming: Bool = false }

pub type Screen = menu | job | drawing(Sheet)

// What the menu or a drawing has to say until the next key.
pub type Notice =
  | is_original
  | confirm_delete(name: Text)
  | limit(Limit)
  | bad_name(BadName)
  | confirm_redraw(from_turn: Size, to_turn: Size)
  | job_went_back(from_turn: Size, to_turn: Size)

pub type App {
  pub screen: Screen = :menu,
  pub is_help_open: Bool = false,
  pub has_just_waited: Bool = false,  // whether the last key was Enter or Space, at a job
  pub notice: Notice? = none,
  pub is_unsaved: Bool = false,  // whether the latest change to the book couldn't be saved
  pub book: Book,
}

pub fn App.new(take book: Book = Book.new()) -> App { App { book } }

pub fn App.attempt(self) -> read Attempt { @book.page().attempt }

pub fn App.is_naming(self) -> Bool { @screen is :drawing(sheet) and sheet.is_naming }

pub fn App.begin_drawing(edit self, is_new: Bool) {
  page = @book.page()
  if not is_new and not page.is_own() {
    @notice = :is_original
    return
  }

  name = if is_new { "" } else { copy page.name }
  @screen = :drawing(Sheet { drawing: Drawing.new(page.tower()), is_new, name })
}

pub fn App.ask_to_delete(edit self) {
  page = @book.page()
  @notice = if page.is_own() { Notice.confirm_delete(page.name) } else { Notice.is_original }
}

// Puts the drawing in the book and goes back to the menu, unless its name is refused. If that would
// take an unfinished job back, and the player hasn't agreed, it only asks.
pub fn App.keep(edit self, sheet: Sheet, is_agreed: Bool) {
  spec before = (old self).attempt()

  // No unfinished job goes back unless the player has agreed.
  claim if not is_agreed and not sheet.is_new and not before.job.is_finished() {
    @attempt().job.turns >= before.job.turns
  }

  // Asking changes nothing, and names the job's turn and the one that it would be carried to.
  claim if old @notice is none and @notice is some(:confirm_redraw(from, to)) {
    @book == old @book
      and not before.job.is_finished()
      and from == before.job.turns
      and to == before.carried_to(sheet.drawing.tower).job.turns
      and to < from
  }

  // Keeping the shape carries it to just there.
  claim if not sheet.is_new and not before.job.is_finished() and @attempt() != before {
    @attempt() == before.carried_to(sheet.drawing.tower)
  }

  var book = copy @book
  shape = sheet.drawing.tower
  {
    if sheet.is_new { book.add(sheet.name, shape) } else { book.redraw(sheet.name, shape) }
  } catch reason {
    @notice = :bad_name(reason)
    return
  }

  (from_turn, to_turn) = (@attempt().job.turns, book.page().attempt.job.turns)
  if not sheet.is_new and not @attempt().job.is_finished() and to_turn < from_turn {
    if not is_agreed {
      @notice = :confirm_redraw(from_turn, to_turn)
      return
    }

    @notice = :job_went_back(from_turn, to_turn)
  }

  (@book, @screen) = (book, :menu)
}

// Keeps the shape that was asked about, or else goes back to shaping it.
pub fn App.answer_redraw(edit self, is_agreed: Bool) {
  :drawing(sheet) = edit @screen else panic("only a drawing asks this")
  if is_agreed { @keep(copy sheet, is_agreed) } else { sheet.is_naming = false }
}
