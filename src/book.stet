// The site book, which has a page for each tower. This module knows nothing about files.
import bytes { Bytes }
import parallel
import ./attempt { Move }
import ./drawing { Shape }
import ./original_towers { originals }
import ./page { Entry, Page }

pub const max_name_size = 20

pub type BadName = empty | unprintable | too_long | taken

// The screen copies the book at every key. The pages are frozen so that it doesn't copy their jobs.
pub type Book { pub readonly pages: List<Frozen<Page>>, pub readonly chosen: Size = 0 }
  claim @chosen < @pages.size
  claim @pages.all_distinct(page => page.name)
  claim every page in @pages { is_name(page.name) }

  // The original three come first, as they were drawn.
  claim @pages.size >= 3 and every index, page in @pages {
    if index < 3 {
      page.original == originals[index]
        and page.name == originals[index].name
        and page.value.tower() == originals[index].tower
    } else {
      page.original is none
    }
  }

// 1 to 20 printable ASCII characters, with no space at either end.
spec fn is_name(name: Str) -> Bool {
  1 <= name.size <= 20
    and name[0] != ' '
    and name[name.size - 1] != ' '
    and every byte in name.bytes { 32 <= byte <= 126 }
}

// The same tower is chosen, and every other is just as it was.
spec fn leaves_others(before: Book, after: Book) -> Bool {
  after.chosen == before.chosen
    and after.pages.size == before.pages.size
    and every index, page in after.pages { index == after.chosen or page == before.pages[index] }
}

// A book as it's saved.
pub data Contents { entries: List<Entry>, chosen: Size }
pub Contents is Bytes { is_saved = true }

pub fn Book.new() -> Book {
  Book { pages: originals.map(original => Frozen.of(Page.of_original(original))) }
}

pub fn Book.contents(self) -> Contents {
  Contents { entries: @pages.map(page => page.value.entry()), chosen: @chosen }
}

// Returns none if no play could have left these contents.
pub fn Book.of(contents: Contents) -> Book? {
  Contents { entries, chosen } = contents
  if entries.size < originals.size or chosen >= entries.size { return none }

  var blank = Book.new()
  for entry in entries[originals.size..] {
    blank.add(entry.name, try Shape.of(copy entry.tower)) catch _ { return none }
  }

  // Replaying takes nearly all of the time that a book takes to open.
  pages =
    parallel.filled_by(entries.size, at => Frozen.of(blank.pages[at].value.replayed(entries[at])))
  book = Book { pages, chosen }

  // A move that's refused isn't kept, and nor is a finish that isn't one, so they'd be missing
  // here.
  if book.contents() == contents { book } else { none }
}

pub fn Book.page(self) -> read Page { @pages[@chosen].value }

// Moves along the menu, which wraps around.
pub fn Book.choose_next(edit self, step: Int) {
  claim @pages == old @pages

  @chosen = (@chosen + step).floor_mod(@pages.size)
}

pub fn Book.play(edit self, move: Move) {
  claim leaves_others(old self, self)

  @pages[@chosen].edit_value(page => page.play(move))
}

pub fn Book.undo(edit self) {
  claim leaves_others(old self, self)

  @pages[@chosen].edit_value(page => page.undo())
}

// Adds a draft at the end and chooses it, or fails with a BadName.
pub fn Book.add(edit self, typed_name: Str, shape: Shape) {
  claim if fails { self == old self }
  claim if succeeds {
    @chosen == @pages.size - 1 and @pages[..@chosen] == old @pages
  }

  name = @checked_name(typed_name, owner: @pages.size)
  @pages.push(Frozen.of(Page.draft(name, shape)))
  @chosen = @pages.size - 1
}

// Gives the chosen tower this name and shape, or fails with a BadName.
pub fn Book.redraw(edit self, typed_name: Str, shape: Shape) {
  require @page().is_own()
  claim if fails { self == old self }
  claim leaves_others(old self, self)

  name = @checked_name(typed_name, owner: @chosen)
  @pages[@chosen].edit_value(page => page.redraw(name, shape))
}

// Deletes the chosen tower, and chooses the next, or else the last.
pub fn Book.delete(edit self) {
  require @page().is_own()
  claim @pages == (old @pages)[..old @chosen] + (old @pages)[old @chosen + 1..]

  _ = @pages.remove(@chosen)
  @chosen = min(@chosen, @pages.size - 1)
}

// `owner` is the place in the book of the tower that's being named.
fn Book.checked_name(self, typed_name: Str, owner: Size) -> Text {
  spec wanted = typed_name.trim_chars(" ")
  claim if succeeds { result == wanted }
  claim succeeds
    == (is_name(wanted) and every index, page in @pages { index == owner or page.name != wanted })

  name = typed_name.trim_chars(" ")
  if name.is_empty() { fail BadName.empty }
  if not name.bytes.all(byte => byte is ' '..='~') { fail BadName.unprintable }
  if name.size > max_name_size { fail BadName.too_long }
  for index, page in @pages {
    if index != owner and page.name == name { fail BadName.taken }
  }

  name
}
