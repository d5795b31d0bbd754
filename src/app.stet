// The state of the whole program. This module knows nothing about drawing.
import ./attempt { Attempt }
import ./book { BadName, Book }
import ./drawing { Drawing, Limit }

// A drawing that isn't in the book yet. Unless it's new, it's of the chosen tower.
pub data Sheet { drawing: Drawing, is_new: Bool, name: Text, is_naming: Bool = false }

pub type Screen = menu | job | drawing(Sheet)

// What the menu or a drawing has to say until the next key.
pub type Notice =
  | is_original
  | confirm_delete(name: Text)
  | limit(Limit)
  | bad_name(BadName)
  | job_went_back(from_turn: Size, to_turn: Size)

pub type App {
  pub screen: Screen = :menu,
  pub is_help_open: Bool = false,
  pub has_just_waited: Bool = false,  // whether the last key was Enter or Space, at a job
  pub notice: Notice? = none,
  pub is_unsaved: Bool = false,  // whether the latest change to the book couldn't be saved
  pub book: Book,
}

pub fn App.new(take book: Book = Book.new()) -> App { App { book } }

pub fn App.attempt(self) -> read Attempt { @book.page().attempt }

pub fn App.is_naming(self) -> Bool { @screen is :drawing(sheet) and sheet.is_naming }

pub fn App.begin_drawing(edit self, is_new: Bool) {
  page = @book.page()
  if not is_new and not page.is_own() {
    @notice = :is_original
    return
  }

  name = if is_new { "" } else { copy page.name }
  @screen = :drawing(Sheet { drawing: Drawing.new(page.tower()), is_new, name })
}

pub fn App.ask_to_delete(edit self) {
  page = @book.page()
  @notice = if page.is_own() { Notice.confirm_delete(page.name) } else { Notice.is_original }
}

// Puts the drawing in the book and goes back to the menu, unless its name is refused.
pub fn App.keep(edit self, sheet: Sheet) {
  (shape, before) = (sheet.drawing.tower, copy @attempt().job)
  {
    if sheet.is_new { @book.add(sheet.name, shape) } else { @book.redraw(sheet.name, shape) }
  } catch reason {
    @notice = :bad_name(reason)
    return
  }

  @screen = :menu
  turns = @attempt().job.turns
  if not sheet.is_new and not before.is_finished() and turns < before.turns {
    @notice = :job_went_back(before.turns, turns)
  }
}
