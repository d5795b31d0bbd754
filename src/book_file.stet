// Keeps the site book in a file, which has the book's contents and then their CRC-32.
import bytes
import crc
import file_details
import io
import ./book { Book, Contents }

const checksum_size = 4

// Why a book can't be used, apart from an io.Error.
pub table Fault | message: LogLine {
  damaged       | "is damaged"
  breaks_rules  | "holds a tower or a job that breaks the rules"
  in_use        | "is in use by another game"
}

// No other game can open the book until this is dropped.
pub type Opened { pub book: Book, pub path: Path, pub lock: io.Lock }

// Opens the book, or begins one if it's missing. Fails with a Fault or an io.Error.
pub fn open(given: Path) -> Opened {
  // A link to the book has to lead to the same lock.
  path = file_details.resolve_link(given)
  if io.stat(path) is some(stat) and stat.kind != :file {
    fail io.error(path, if stat.kind == :folder { :is_folder } else { :not_file })
  }

  // Each save puts a new file at the book's name, so a lock on the book itself wouldn't last.
  lock = io.lock("{path}.lock", 0s) catch io.Error { reason: :busy, .. } { fail Fault.in_use }
  saved = io.read(path) catch io.Error { reason: :missing, .. } {
    book = Book.new()
    io.save_new(path, encode(book.contents()))
    return Opened { book, path, lock }
  }

  contents = decode(saved) else fail Fault.damaged
  book = Book.of(contents) else fail Fault.breaks_rules
  Opened { book, path, lock }
}

// If this fails or is killed, the file still has a whole book.
pub fn save(path: Path, contents: Contents) { io.save(path, encode(contents)) }

fn encode(contents: Contents) -> List<u8> {
  var saved = bytes.encode(contents)
  saved.put_be32(crc.crc32(0, saved))
  saved
}

fn decode(saved: [u8]) -> Contents? {
  end = try Size.of(saved.size - checksum_size)
  if saved.be32(end) != crc.crc32(0, saved[..end]) { return none }
  bytes.try_decode<Contents>(saved[..end])
}
