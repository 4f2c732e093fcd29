// Keeps the logbook in a file between runs.
part save_lock, save_path

import file_details
import io
import system { FsError }
import xxh
import ./logbook { Logbook }
import ./save_format

pub port Saves {
  // Replaces the saved logbook, all at once.
  store(book: Logbook) keeps within forever -> stored | failed(Failure)

  // Returns where it's saved, to show the player.
  place() readonly -> Text
}

// Why a save failed. Under the longest reveal, the side panel has one line for the reason.
pub table Failure | reason: Str {
  full            | "the disk is full"
  read_only       | "the disk is read-only"
  denied          | "permission is denied"
  file_as_folder  | "a file is in the folder's place"
  not_a_file      | "something else is in the save's place"
  no_lock         | "the save can't be locked"
  in_use          | "another game has the save"
  written         | "another game has written the save"
  other           | "the system reported an error"
}

table failure_for(reason: FsError) -> Failure {
  :full                   => :full
  :read_only              => :read_only
  :denied                 => :denied
  :not_folder             => :file_as_folder
  :is_folder or :not_file => :not_a_file
  else                    => :other
}

pub type Trouble = unreadable(io.Error) | no_folder | damaged | in_use

pub data SaveFile { path: Path }

// This game's hold on the save.
pub type Tenancy {
  lock: HeldLock? = none,
  // Where the path led at the start. A link can't be followed there once it's been removed.
  folder: Path?,
  // Hashes of what it found there, and of all that it has tried to write.
  versions: Set<u64> = Set(),
}

pub shared port Tenant = Tenancy { has_lock_on, hold, first_folder, knows, learn }

fn Tenancy.has_lock_on(self, file: io.Stat) -> Bool {
  @lock is some(held) and held.device == file.device and held.inode == file.inode
}

fn Tenancy.hold(edit self, take lock: HeldLock) { @lock = lock }

fn Tenancy.first_folder(self) -> Path? { @folder }

fn Tenancy.knows(self, version: u64) -> Bool { @versions.has(version) }

fn Tenancy.learn(edit self, version: u64) { @versions.add(version) }

// Locks the save and returns its logbook, without changing it. It fails with a Trouble.
pub fn open(path: Path) -> (Tenancy, Logbook) {
  // This comes first, so that no lock is left beside a folder or a device.
  vet(path) catch io.Error(e) { fail Trouble.unreadable(e) }

  // Where no lock can be made, play goes on as it does when saving fails.
  var tenancy = Tenancy { folder: folder_of(path) catch _ { none } }
  _ = {
    make_folder(path, none)
    tenancy.hold(take_lock(path))
  } catch e {
    if e is Failure(:in_use) { fail Trouble.in_use }
  }

  found = read(path) catch e { fail Trouble.unreadable(e) }
  saved = found else return (tenancy, Logbook.new())
  book = save_format.decode(saved) else fail Trouble.damaged
  tenancy.learn(xxh.xxh64(saved))
  (tenancy, book)
}

fn read(path: Path) -> List<u8>? {
  fail_unless_file(path, try io.stat(path))
  io.read(path)
}

pub SaveFile is Saves {
  fn store(self, book: Logbook) -> Saves.store {
    replace_save(@path, save_format.encode(book)) catch e {
      return :failed(match e {
        Failure(failure) => failure
        io.Error(error) => failure_for(error.reason)
      })
    }

    :stored
  }

  fn place(self) -> Text { @path.display() }
}

fn replace_save(path: Path, saved: [u8]) {
  recover_place(path)

  // Another game may have saved while there was no lock, or after someone removed it.
  if read(path) is some(found) and not Tenant.knows(xxh.xxh64(found)) { fail Failure.written }

  // Even a save that fails may have replaced the file.
  Tenant.learn(xxh.xxh64(saved))
  io.save(path, saved)
}

// Puts back the folder and the lock, if they've gone since the last save.
fn recover_place(path: Path) {
  {
    if not has_lock(path) { make_and_lock(path) }
  } catch io.Error(_) {
    // Even looking for the lock fails if a link leads to a folder that's been removed.
    make_and_lock(path)
  }
}

fn make_and_lock(path: Path) {
  make_folder(path, Tenant.first_folder())

  // Taking a lock that this game still has would fail, as if another game had it.
  if not has_lock(path) { Tenant.hold(take_lock(path)) }
}
