import ./helpers { stump }

fn with_towers(names: [Str]) -> Book {
  var book = Book.new()
  for name in names { book.add(name, stump) }
  book
}

fn Book.own_names(self) -> List<Text> { @pages[3..].map(page => copy page.name) }

test "my towers follow the originals, oldest first, and a new one is chosen" {
  book = with_towers(["b", "  a c ", "B", " {"~".repeat(20)} "])
  expect book.own_names() == ["b", "a c", "B", "~".repeat(20)] and book.chosen == 6
}

test "a name that breaks a limit is refused, with the reason" {
  expect with_towers([each("", "   ")]) fails :empty
  expect with_towers([each("é", "a\tb", "\ta", "a\n", "\x7f")]) fails :unprintable
  expect with_towers(["a".repeat(21)]) fails :too_long
  expect with_towers(["a", each(" a ", "Old Crooked")]) fails :taken
}

test "a tower that's redrawn keeps its place, and may keep its name but not take another's" {
  var book = with_towers(["a", "b"])
  book.choose_next(-1)
  book.redraw("a", stump)
  expect book.redraw("b", stump) fails :taken
  book.redraw("c", stump)
  expect book.own_names() == ["c", "b"] and book.chosen == 3
}

test "deleting a tower chooses the next, or else the last" {
  var book = with_towers(["a", "b", "c"])
  book.choose_next(-1)
  book.delete()
  expect book.own_names() == ["a", "c"] and book.page().name == "c"
  book.delete()
  expect book.page().name == "a"
  book.delete()
  expect book.page().name == "Old Crooked" and book.pages.size == 3
}
