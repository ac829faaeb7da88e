// The file in which exclusions and preferences outlast a restart.
import io
import json { Json }
import settings
import ./name { Name }
import ./orders { Orders }

// Each measurement's orders, whether or not the config lists it.
pub data Book is Json { orders: Map<Name, Orders> }

pub fn Book.new() -> Book { Book { orders: Map() } }

pub fn load(file: Path) -> Book fails settings.Invalid {
  read_book(file) catch e { fail settings.invalid("--orders", "{e}") }
}

fn read_book(file: Path) -> Book {
  contents = io.read(file) catch e {
    if e.reason is :missing and not is_folder_missing(file) { return Book() }
    fail e
  }

  json.decode_strict<Book>(contents)
}

// The limits in package.stet allow nothing else to be asked of the folder.
fn is_folder_missing(file: Path) -> Bool {
  file.display().ends_with("/") or Disk.sync_parent(file) is :failed(:missing)
}
