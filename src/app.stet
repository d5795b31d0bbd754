// The state of the whole program. This module knows nothing about drawing.
import ./attempt { Attempt }
import ./book { Book }

pub type Screen = menu | job

pub type App {
  pub screen: Screen = :menu,
  pub is_help_open: Bool = false,
  pub has_just_waited: Bool = false,  // whether the last key was Enter or Space, at a job
  pub book: Book,
}

pub fn App.new() -> App { App { book: Book.new() } }

pub fn App.attempt(self) -> read Attempt { @book.page().attempt }
