import system { FakeDisk }
import ./helpers { Player, keep_stump }

with Fs, Disk, FileInfo, FileControl = FakeDisk.new()

fn played() -> Contents {
  Player.after(keep_stump + "$>w^w^_mvvr>w^w^mvvrwp").app.book.contents()
}

test "a missing book is begun afresh, and what's saved opens again" {
  expect open("book").book == Book.new()
  expect Fs.files["book"] == encode(Book.new().contents())
  save("book", played())
  expect open("book").book.contents() == played()
}

fn expect_damaged(saved: [u8]) {
  Fs.files["book"] = copy saved
  expect open("book") fails Fault.damaged
  expect Fs.files["book"] == saved
}

test "a book that's cut short, added to or changed in any byte is damaged, and left as it was" {
  saved = encode(played())
  expect_damaged("hello")
  expect_damaged([0, 0, 0, 0])
  expect_damaged(saved + [0])
  for at in 0..saved.size {
    expect_damaged(saved[..at])
    var changed = copy saved
    changed[at] ^= 1 << (at % 8)
    expect_damaged(changed)
  }
}

test "a book with a job that breaks the rules is refused, and left as it was" {
  var contents = played()
  contents.entries[0].moves = [:act(:mend)]
  save("book", contents)
  expect open("book") fails Fault.breaks_rules
  expect Fs.files["book"] == encode(contents)
}

test "a book is in use until its game ends, under a link too, however often it's saved" {
  file_details.make_symlink("book", "link")
  first = open(if each(true, false) { "book" } else { "link" })
  for _ in 0..2 {
    expect open("book") fails Fault.in_use
    expect open("link") fails Fault.in_use
    save(first.path, played())
  }

  expect open("other") succeeds
  _ = take first
  expect open("book").book.contents() == played()
}

test "a book that can't be opened isn't begun afresh" {
  save("book", played())
  Fs.read.answer_next(:failed(:denied))
  expect open("book") fails io.Error { reason: :denied, .. }
  expect Fs.files["book"] == encode(played())

  io.make_folders("folder")
  expect open("folder") fails io.Error { reason: :is_folder, .. }
  expect open("nowhere/book") fails io.Error { reason: :missing, .. }
}

test "a power cut during a save leaves the old book or the new one" {
  _ = open("book")
  Disk.power_loss_after = each(0..10)
  is_saved = {
    save("book", played())
    true
  } catch _ {
    false
  }

  Disk.restart(each(0..5))
  contents = open("book").book.contents()
  expect contents == played() or (not is_saved and contents == Book.new().contents())
}
