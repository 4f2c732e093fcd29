// Which paths a save can have, and the folder that it's in.
part of save

// Fails unless the path names a file, or a place where one could be made.
fn vet(path: Path) {
  if io.stat(path) is some(found) { return fail_unless_file(path, found) }
  if not can_make_file(path) { fail Trouble.no_folder }
}

// Nothing else is ever read, since reading a pipe or a device might never end.
fn fail_unless_file(path: Path, found: io.Stat) {
  match found.kind {
    :file => {}
    :folder => fail io.error(path, :is_folder)
    else => fail io.error(path, :not_file)
  }
}

// Returns whether this missing file could be saved once its folders were made. A file that's in a
// folder's place doesn't count against it, as saving says so until that's put right.
fn can_make_file(path: Path) -> Bool {
  target = file_details.resolve_link(path) catch e {
    if e.reason is not :not_folder { return false }  // It's a link into a missing folder.
    path
  }

  if can_only_name_a_folder(target) { return false }

  var above = target.parent()
  while above is some(folder) and io.stat(folder) is none {
    if not can_make_folder(folder) { return false }
    above = folder.parent()
  }

  true
}

// A path that ends in . or .. has no name. One such as nodir/ has, but its slash asks for a folder.
fn can_only_name_a_folder(path: Path) -> Bool {
  path.name() is none or path.display().ends_with("/")
}

fn can_make_folder(missing: Path) -> Bool {
  // io.exists sees a link itself, where io.stat follows it. So if only io.exists finds something,
  // it's a link that leads nowhere, and no folder can be made with its name.
  is_broken_link = io.exists(missing)

  // io.make_folders never makes a folder just to climb out of it, so nodir/.. would stay missing.
  climbs_out = missing.display().ends_with("/..")
  not is_broken_link and not climbs_out
}

// Returns the folder that the save is really in, if the path names one.
fn folder_of(path: Path) -> Path? {
  file_details.resolve_link(try file_details.resolve_link(path).parent())
}

// Makes the folder that the path leads to. A link can't be followed into a folder that's been
// removed, so if that fails, it begins with the one that the path led to at the start.
fn make_folder(path: Path, first_folder: Path?) {
  {
    if file_details.resolve_link(path).parent() is some(folder) { io.make_folders(folder) }
  } catch e {
    io.make_folders(first_folder else fail e)
    make_folder(path, none)
  }
}
