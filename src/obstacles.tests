// Lets tests make saving fail on a simulated machine, and let it work again.
import io
import system { any_path }
import server/scenarios { HostProcess, main_host, set_disk_fault, write_file }
import ./machine { by_hand, home, home_folder, home_lock, home_save, press, quit, start }
import ./screens { fly, mark_dry }

// What can stop a save, and what the player has to be told of it.
pub table Obstacle | reason: Str {
  full_disk        | "the disk is full"
  failing_disk     | "the system reported an error"
  no_permission    | "permission is denied"
  file_as_folder   | "a file is in the folder's place"
  folder_as_save   | "something else is in the save's place"
  no_locks         | "the save can't be locked"
  running_game     | "another game has the save"
  finished_game    | "another game has written the save"
}

// Returns the other game, if it leaves one running.
pub fn obstruct(obstacle: Obstacle) -> HostProcess? {
  if obstacle is :no_locks | :running_game | :finished_game { scenarios.remove_file(home_lock) }
  match obstacle {
    :full_disk => set_disk_fault(:full, optional: true)
    :failing_disk => set_disk_fault(:error, optional: true, checks_next_run: false)
    :no_permission => main_host().edit_disk(disk => disk.denied = [home_save, home_lock])
    :file_as_folder => put_file_in_folders_place()
    :folder_as_save => by_hand(() => io.make_folders(any_path(home_save)))
    :no_locks => main_host().edit_disk(disk => disk.has_flock = false)
    :running_game => return start("")
    :finished_game => quit(start("--level terrace --field 12"), "\rq")
  }

  none
}

pub fn clear_away(obstacle: Obstacle, other: HostProcess?) {
  match obstacle {
    :full_disk | :failing_disk => set_disk_fault(:ok)
    :no_permission => main_host().edit_disk(disk => disk.denied = [])
    :file_as_folder => put_folder_back()
    :folder_as_save => by_hand(() => io.remove(any_path(home_save)))
    :no_locks => main_host().edit_disk(disk => disk.has_flock = true)
    :running_game => quit(other else panic("no other game is running"))
    :finished_game => scenarios.remove_file(home_save)
  }
}

const hiding_place = "{home}/away"

pub fn put_file_in_folders_place() {
  by_hand(() => io.rename(any_path(home_folder), any_path(hiding_place)))
  write_file(home_folder, "in the way")
}

pub fn put_folder_back() {
  scenarios.remove_file(home_folder)
  by_hand(() => io.rename(any_path(hiding_place), any_path(home_folder)))
}

pub fn remove_folder() { by_hand(() => io.remove_tree(any_path(home_folder))) }

// Wins nursery 2 with one pass, of which only the pass is saved.
pub fn win_unsaved() -> HostProcess {
  running = start("--field 2")
  _ = press(running, fly("1"))
  put_file_in_folders_place()
  won = press(running, mark_dry("C3 D3 C4 E4 D5") + "wy")
  expect won.contains("3 stars") and won.contains("Not saved")
  running
}
