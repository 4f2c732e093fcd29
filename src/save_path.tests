// Which paths the game refuses, and which folders it makes.
import file_details
import io
import system { any_path }
import server/scenarios { main_host, read_file_bytes, run_command, start_command, write_file }
import ./machine {
  by_hand, is_kept_out, is_there, kill, on_a_machine, press, quit, screen, start, untroubled_save,
}
import ./obstacles { remove_folder }
import ./screens { down, fly, listed, rows }

fn names_here() -> List<Text> {
  main_host().run_function(() => {
    entries = io.walk(".", _ => true) catch e { panic("{e}") }
    entries.map(entry => entry.name)
  })
}

test "a path into a missing folder is refused, and a link to a missing file isn't" with scenarios {
  on_a_machine(() => {
    by_hand(() => file_details.make_symlink("gone/save", "link"))
    path = each("nodir/", "link")
    expect run_command("--save {path}") == scenarios.CommandResult {
      exit_code: 1,
      stderr: "paddy: the save's path leads into a missing folder: {path}\n",
    }

    expect not is_there("nodir") and not is_there("gone")

    by_hand(() => io.make_folders("gone"))
    quit(start("--save link"), "{down}q")
    expect not is_there("gone/save")
    quit(start("--save link"), "\rq")
    expect is_there("gone/save")
    by_hand(() => { expect io.stat_no_follow("link")?.kind == :link })
  })
}

test "on a sound disk, any path is either saved to, or refused with nothing made" with scenarios {
  set_time_limit(120s)
  on_a_machine(() => {
    (top, middle, last) = (
      each("real", "linked", "new", "dangling"),
      each("", "/.", "/..", "/more", "/more/.."),
      each("/mine", "", "/", "/.", "/.."),
    )
    is_by_link = each(false, true)
    by_hand(() => {
      io.make_folders("real")
      file_details.make_symlink("real", "linked")
      file_details.make_symlink("gone", "dangling")
      file_details.make_symlink(any_path(top + middle + last), "link")
    })

    path: Text = if is_by_link { "link" } else { top + middle + last }
    before = names_here()
    running = start_command("--save {path} --field 2", has_terminal: true)
    if running.wait_for_exit(1s) is some(exit_code) {
      expect exit_code == 1 and names_here() == before
      expect running.stderr().contains(path.replace("/./", "/"))  // as every Path is shown

      // A name in plain folders is never refused, though some of them have yet to be made.
      expect is_by_link or top == "dangling" or middle.ends_with("..") or last != "/mine"
    } else {
      expect not press(running, "\r").contains("Not saved")
      quit(running)
      again = start("--save {path}")
      expect screen(again).contains("11 of 12")
      quit(again)
    }
  })
}

test "with a file in the folder's place the game starts, and saves once that's removed"
    with scenarios {
  on_a_machine(() => {
    write_file("file", "in the way")
    running = start("--save {each("file/mine", "file/more/mine")}")
    expect press(running, "\rl").contains("a file is in the folder's place")
    scenarios.remove_file("file")
    expect not press(running, " h").contains("Not saved")
    quit(running)
  })
}

test "a folder that's removed in play is made again, with every round and its lock" with scenarios {
  on_a_machine(() => {
    quit(start("--field 3"), "wyq")
    first = start("--field 1")
    _ = press(first, fly("1"))
    remove_folder()
    expect not press(first, fly("2")).contains("Not saved") and is_kept_out()
    kill(first)

    second = start("")
    back = screen(second)
    expect back.contains("nursery field 1,") and back.contains("10 of 12")
    expect screens.Board.on(back).totals().map(total => total.count) == [1, 1]
    expect listed(rows(press(second, "l")))
      == ["▸ nursery 1 open 2 8 0 -", "nursery 3 lost 0 7 0 ☆☆☆ 0"]
    quit(second, " q")
  })
}

test "whatever is taken away in play, the next change saves it all and keeps a second game out"
    with scenarios {
  on_a_machine(() => {
    by_hand(() => {
      io.make_folders("far/near")
      file_details.make_symlink("far/near/mine", "link")
      file_details.make_symlink("link", "link_to_link")
      file_details.make_symlink("far/near", "linked_folder")
    })

    path = each("far/near/mine", "link", "link_to_link", "linked_folder/mine")
    running = start("--save {path} --field 2")
    _ = press(running, "\r")
    gone: Path = each("far/near/mine", "far/near/mine.lock", "far/near", "far")
    is_moved = each(true, false)
    by_hand(() => if is_moved { io.rename(gone, "away") } else { io.remove_tree(gone) })

    expect not press(running, "x").contains("Not saved")
    expect read_file_bytes("far/near/mine") == untroubled_save("\rx") and is_kept_out(path)
    quit(running)
  })
}
