// The file in which exclusions and preferences outlast a restart.
import io
import json { Json }
import settings
import ./name { Name }
import ./orders { Orders }

// The orders of each measurement that has any, whether or not the config lists it.
pub data Book { orders: Map<Name, Orders> }

pub Book is Json { is_saved = true }

pub fn Book.new() -> Book { Book { orders: Map() } }

pub fn Book.of(self, measurement: Str) -> Orders { @orders.get(measurement) else Orders {} }

pub fn Book.set(edit self, measurement: Name, orders: Orders) {
  if orders == Orders {} { @orders.swap_remove(measurement) } else { @orders[measurement] = orders }
}

// The file may be on a disk that isn't mounted, so this mustn't be taken to mean no orders.
data BrokenLink { file: Text }

BrokenLink is Shown {
  fn text(self) -> LogLine { "{@file} is a link to a file that doesn't exist" }
}

pub fn load(file: Path) -> Book fails settings.Invalid {
  read_book(file) catch e { fail settings.invalid("--orders", "{e}") }
}

fn read_book(file: Path) -> Book {
  contents = io.read(file) catch e {
    if e.reason is not :missing or is_folder_missing(file) { fail e }
    if io.stat_no_follow(file) is not none { fail BrokenLink { file: file.display() } }
    return Book()
  }

  json.decode_strict<Book>(contents)
}

// The limits in package.stet allow nothing else to be asked of the folder.
fn is_folder_missing(file: Path) -> Bool {
  file.display().ends_with("/") or Disk.sync_parent(file) is :failed(:missing)
}

pub fn save(file: Path, book: Book, durable: Bool = true) {
  io.save(file, "{json.encode(book)}\n", durable)
}

// A save can fail after it has replaced the file, and a restart mustn't then carry out the order.
// If the disk won't sync, a power cut may leave the file unreadable, which is at least noticed.
pub fn put_back(file: Path, book: Book) {
  for durable in [true, false] {
    if holds(file, book) { return }
    save(file, book, durable) catch _ {}
  }

  if not holds(file, book) {
    Log.line("the orders file may not hold the orders that are in force")
  }
}

fn holds(file: Path, book: Book) -> Bool {
  (read_book(file) catch _ { return false }) == book
}
