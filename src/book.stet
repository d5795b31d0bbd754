// The site book, which has a page for each tower. This module knows nothing about files.
import ./attempt { Move }
import ./page { Page }
import ./towers { contracts }

// The screen copies the book at every key. The pages are frozen so that it doesn't copy their jobs.
pub type Book { pub readonly pages: List<Frozen<Page>>, pub readonly chosen: Size = 0 }

pub fn Book.new() -> Book {
  Book { pages: contracts.map(contract => Frozen.of(Page.original(contract))) }
}

pub fn Book.page(self) -> read Page { @pages[@chosen].value }

// Moves along the menu, which wraps around.
pub fn Book.choose_next(edit self, step: Int) { @chosen = (@chosen + step).floor_mod(@pages.size) }

pub fn Book.play(edit self, move: Move) { @pages[@chosen].edit_value(page => page.play(move)) }

pub fn Book.undo(edit self) { @pages[@chosen].edit_value(page => page.undo()) }
