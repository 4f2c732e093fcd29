// Keeps the logbook in a file between runs.
import io
import ./logbook { Logbook }
import ./save_format

pub port Saves {
  // Replaces the saved logbook, all at once.
  store(book: Logbook) keeps within forever -> stored | failed
}

pub type Trouble = unreadable(io.Error) | damaged

pub type SaveFile { path: Path }

// Returns the save and its logbook, without changing it. It fails with a Trouble.
pub fn open(path: Path) -> (SaveFile, Logbook) {
  found = read(path) catch e { fail Trouble.unreadable(e) }
  book = if found is some(saved) {
    save_format.decode(saved) else fail Trouble.damaged
  } else {
    Logbook.new()
  }

  // If this fails then so will saving, and the screen will say so.
  _ = make_room(path) catch _ {}
  (SaveFile { path }, book)
}

// Returns none if the save is missing.
fn read(path: Path) -> List<u8>? {
  stat = try io.stat(path)

  // Reading a pipe or a device might never end.
  if stat.kind is not :file | :folder { fail io.error(path, :not_file) }
  io.read(path)
}

fn make_room(path: Path) {
  if path.parent() is some(folder) { io.make_folders(folder) }
}

pub SaveFile is Saves {
  fn store(self, book: Logbook) -> Saves.store {
    io.save(@path, save_format.encode(book)) catch _ { return :failed }
    :stored
  }
}
