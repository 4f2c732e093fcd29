// These tests start the real game again and again, on a simulated machine.
import file_details
import io
import random
import system { any_path }
import tasks
import server/scenarios {
  HostProcess, main_host, read_file_bytes, run_command, set_disk_fault, start_command, write_file,
}
import ./machine {
  by_hand, crash_during, home_lock, home_save, is_kept_out, kill, on_a_machine, press, quit,
  saved_fields, saved_rounds, screen, start, untroubled_save,
}
import ./obstacles { Obstacle, obstruct, remove_folder, win_unsaved }
import ./screens { charges_on, down, fly, listed, mark_dry, rows, side_panel }

test "a damaged save stops the game, and keeps its bytes" with scenarios {
  on_a_machine(() => {
    quit(start("--save deep/in/mine"), "\rq")
    whole = read_file_bytes("deep/in/mine") else panic("it wasn't saved")
    damaged: List<u8> = each(copy "hello".bytes, copy whole[..whole.size / 2], [])
    write_file("deep/in/mine", damaged)
    ended = run_command("--save deep/in/mine")
    expect ended.exit_code == 1
      and ended.stderr.contains("is damaged")
      and ended.stderr.contains("deep/in/mine")
    expect read_file_bytes("deep/in/mine") == damaged
  })
}

test "play goes on while saving fails, and the next change saves everything" with scenarios {
  on_a_machine(() => {
    first = start("--level terrace --field 12")
    expect not press(first, fly("2")).contains("Not saved")
    set_disk_fault(each(:full, :error))
    failing = press(first, fly("3"))
    expect failing.contains("Row 3 has 3 dry plots.") and failing.contains("Not saved")
    expect press(first, "q").contains("Saving has failed. Quit")

    set_disk_fault(:ok)
    expect press(first, "n").contains("Not saved")
    expect not press(first, mark_dry("C2")).contains("Not saved")
    quit(first)

    second = start("")
    expect screen(second).contains("12 of 14") and screen(second).contains("2 │   │   │ x │")
    quit(second)
  })
}

test "every page says that a round isn't saved, even after leaving that round" with scenarios {
  on_a_machine(() => {
    first = start("--field 3")
    set_disk_fault(:full)
    for keys in ["\rwy", "?", " l"] { expect press(first, keys).contains("Not saved") }
    expect press(first, "\r").contains("Saving has failed. Go to the chosen field")
    expect rows(press(first, "y"))[0].ends_with("practice Not saved")
    expect press(first, "n").contains("Saving has failed. Go to a new")

    set_disk_fault(:ok)
    expect not press(first, " \r").contains("Not saved")
    kill(first)
    second = start("--field 3")
    expect rows(press(second, "l"))[7] == "▸ nursery 3 lost 1 7 0 ☆☆☆ 0"
    quit(second, " q")
  })
}

test "a second game is refused until the first is killed, by any name for the save" with scenarios {
  on_a_machine(() => {
    by_hand(() => file_details.make_symlink("mine", "link"))
    first = start("--save {each("mine", "link")} --field 1")
    _ = press(first, each("", "\r"))
    saved = read_file_bytes("mine")
    for name in ["mine", "./mine", "link"] { expect is_kept_out(name) }
    expect read_file_bytes("mine") == saved
    quit(start("--save other"))
    kill(first)
    quit(start("--save mine"))
  })
}

test "of several games that start at once, just one runs" with scenarios {
  on_a_machine(() => {
    games = simulate(only: [], () => tasks.map_index(3, _ => start_command("", has_terminal: true)))
    scenarios.wait(5s)
    expect games.count(running => running.exit_code() == 1) == 2
    for running in games {
      if running.exit_code() is none { quit(running) }
    }
  })
}

test "a game that couldn't make its lock plays on, and takes it when it can" with scenarios {
  on_a_machine(() => {
    main_host().edit_disk(disk => disk.denied = ["mine.lock"])
    first = start("--save mine --field 1")
    expect press(first, "\r").contains("Not saved")
    main_host().edit_disk(disk => disk.denied = [])
    expect not press(first, "h").contains("Not saved")
    expect is_kept_out("mine")
    quit(first)
  })
}

test "a game whose lock was removed doesn't write over what another has saved" with scenarios {
  on_a_machine(() => {
    first = start("--save mine --field 1")
    _ = press(first, "\r")
    scenarios.remove_file("mine.lock")
    quit(start("--save mine --field 2"), "wyq")
    saved = read_file_bytes("mine")
    expect press(first, "h").contains("Not saved") and read_file_bytes("mine") == saved
    quit(first, "qy")
  })
}

test "whenever the game or the power stops, what the screen showed comes back" with scenarios {
  on_a_machine(() => {
    first = start("--field 1")
    shown = crash_during(first, () => {
      first.type_text("\r")
      scenarios.wait(15ms)
      first.type_text("{down}\r")
      scenarios.wait(5ms * each(0..8))
    })

    second = start("--field 1")
    expect charges_on(screen(second)) >= 10
    expect shown.contains("Not saved") or charges_on(screen(second)) <= charges_on(shown)
    quit(second)
  })
}

test "the logbook and q say that a file is in the folder's place, and the reveal still fits"
    with scenarios {
  on_a_machine(() => {
    running = win_unsaved()
    harvest = side_panel(screen(running))
    expect rows(press(running, "l"))[8..10]
      == ["Not saved: a file is in the folder's place.", home_save]
    expect side_panel(press(running, " q"))
      == "{harvest} Saving has failed. Quit, and lose what isn't saved? A file is in the folder's place."
    quit(running, "y")
  })
}

test "a disk with no locks is told from a full one, even with a long path and a long list"
    with scenarios {
  on_a_machine(() => {
    path = "{"a".repeat(200)}/{"b".repeat(94)}/mine"
    for number in 1..=30 { quit(start("--save {path} --field {number}"), "\rq") }
    (has_flock, reason) = each((false, "he save can't be locked."), (true, "he disk is full."))
    main_host().edit_disk(disk => disk.has_flock = has_flock)
    running = start("--save {path}")
    if has_flock { set_disk_fault(:full) }
    expect press(running, fly("2")).contains("Not saved")

    listing = rows(press(running, "l" + down.repeat(29)))
    expect listing.last_items(4) == [
      "▸ nursery 1 open 1 8 0 -",
      "Not saved: t{reason}",
      "…{path.last_bytes(77)}",
      "Up Down choose Enter resume d drop other keys go back",
    ]

    expect side_panel(press(running, " q")).ends_with("T{reason}")
    quit(running, "y")
  })
}

test "whatever stopped the latest save is named in full, even under the longest reveal"
    with scenarios {
  on_a_machine(() => {
    // The win's save is denied, which leaves the lock free for another game.
    main_host().edit_disk(disk => disk.denied = [home_lock])
    running = start("--field 2")
    harvest = side_panel(press(running, fly("1") + mark_dry("C3 D3 C4 E4 D5") + "wy"))
    expect harvest.ends_with("Come for dinner at harvest!\"")
    main_host().edit_disk(disk => disk.denied = [])

    obstacle = each(Obstacle.all)
    other = obstruct(obstacle)
    expect rows(press(running, "l\ryl")).last_items(3)[..2]
      == ["Not saved: {obstacle.reason}.", home_save]
    expect side_panel(press(running, " " + fly("1") + mark_dry("C3 D3 C4 E4 D5") + "wyq"))
      .lower_ascii()
      .ends_with(
        "harvest!\" saving has failed. quit, and lose what isn't saved? {obstacle.reason}."
      )
    quit(running, "y")
    if other is some(game) { quit(game) }
  })
}

test "a folder that's removed in play is made again, with every round and its lock" with scenarios {
  on_a_machine(() => {
    quit(start("--field 3"), "wyq")
    first = start("--field 1")
    _ = press(first, fly("1"))
    remove_folder()
    expect not press(first, fly("2")).contains("Not saved") and is_kept_out()
    kill(first)

    second = start("")
    back = screen(second)
    expect back.contains("nursery field 1,") and back.contains("10 of 12")
    expect screens.Board.on(back).totals().map(total => total.count) == [1, 1]
    expect listed(rows(press(second, "l")))
      == ["▸ nursery 1 open 2 8 0 -", "nursery 3 lost 0 7 0 ☆☆☆ 0"]
    quit(second, " q")
  })
}

test "what another game saved in a folder that it made again is left alone" with scenarios {
  on_a_machine(() => {
    first = start("--field 1")
    _ = press(first, fly("1"))
    remove_folder()
    quit(start("--level terrace --field 12"), fly("2") + "q")
    saved = read_file_bytes(home_save)

    expect press(first, fly("2")).contains("Not saved")
    expect side_panel(press(first, "q")).ends_with("Another game has written the save.")
    quit(first, "y")
    expect read_file_bytes(home_save) == saved
    expect saved_rounds() is [only] and only.starts_with("▸ terrace 12 open 1 ")
  })
}

test "whatever is taken away in play, the next change saves it all and keeps a second game out"
    with scenarios {
  on_a_machine(() => {
    by_hand(() => {
      io.make_folders("far/near")
      file_details.make_symlink("far/near/mine", "link")
      file_details.make_symlink("link", "link_to_link")
      file_details.make_symlink("far/near", "linked_folder")
    })

    path = each("far/near/mine", "link", "link_to_link", "linked_folder/mine")
    running = start("--save {path} --field 2")
    _ = press(running, "\r")
    gone: Path = each("far/near/mine", "far/near/mine.lock", "far/near", "far")
    is_moved = each(true, false)
    by_hand(() => if is_moved { io.rename(gone, "away") } else { io.remove_tree(gone) })

    expect not press(running, "x").contains("Not saved")
    expect read_file_bytes("far/near/mine") == untroubled_save("\rx") and is_kept_out(path)
    quit(running)
  })
}

test "games that share a path never write over each other's rounds" (seed: Int) with scenarios {
  set_time_limit(120s)
  on_a_machine(() => {
    var rng = random.new(seed), games: List<HostProcess?> = [none, none, none]
    for _ in 0..40 {
      match rng.below(6) {
        0 => remove_folder()
        1 => by_hand(() => io.remove(any_path(home_lock)))
        else => {}
      }

      // The players act at the same time, each on a field of their own.
      before = saved_fields()
      for player, game in copy games {
        if rng.chance(0.4) { continue }
        match game {
          some(running) => running.type_text(if rng.chance(0.3) { "\x03" } else { " " })
          none => games[player] = start_command("--field {player + 1}", has_terminal: true)
        }
      }

      scenarios.wait(1s)
      expect before.all(field => saved_fields().has(field))
      games = games.map(game => if game?.exit_code() is none { game } else { none })
    }

    for running in games.filter_map(it => it) { kill(running) }
  })
}

fn is_there(path: Path) -> Bool {
  main_host().run_function(() => (io.stat_no_follow(path) catch e { panic("{e}") }) is not none)
}

test "a path into a missing folder is refused, and a link to a missing file isn't" with scenarios {
  on_a_machine(() => {
    by_hand(() => file_details.make_symlink("gone/save", "link"))
    path = each("nodir/", "link")
    expect run_command("--save {path}") == scenarios.CommandResult {
      exit_code: 1,
      stderr: "paddy: the save's path leads into a missing folder: {path}\n",
    }

    expect not is_there("nodir") and not is_there("gone")

    by_hand(() => io.make_folders("gone"))
    quit(start("--save link"), "{down}q")
    expect not is_there("gone/save")
    quit(start("--save link"), "\rq")
    expect is_there("gone/save")
    by_hand(() => { expect io.stat_no_follow("link")?.kind == :link })
  })
}

fn names_here() -> List<Text> {
  main_host().run_function(() => {
    entries = io.walk(".", _ => true) catch e { panic("{e}") }
    entries.map(entry => entry.name)
  })
}

test "on a sound disk, any path is either saved to, or refused with nothing made" with scenarios {
  set_time_limit(120s)
  on_a_machine(() => {
    (top, middle, last) = (
      each("real", "linked", "new", "dangling"),
      each("", "/.", "/..", "/more", "/more/.."),
      each("/mine", "", "/", "/.", "/.."),
    )
    is_by_link = each(false, true)
    by_hand(() => {
      io.make_folders("real")
      file_details.make_symlink("real", "linked")
      file_details.make_symlink("gone", "dangling")
      file_details.make_symlink(any_path(top + middle + last), "link")
    })

    path: Text = if is_by_link { "link" } else { top + middle + last }
    before = names_here()
    running = start_command("--save {path} --field 2", has_terminal: true)
    if running.wait_for_exit(1s) is some(exit_code) {
      expect exit_code == 1 and names_here() == before
      expect running.stderr().contains(path.replace("/./", "/"))  // as every Path is shown

      // A name in plain folders is never refused, though some of them have yet to be made.
      expect is_by_link or top == "dangling" or middle.ends_with("..") or last != "/mine"
    } else {
      expect not press(running, "\r").contains("Not saved")
      quit(running)
      again = start("--save {path}")
      expect screen(again).contains("11 of 12")
      quit(again)
    }
  })
}

test "with a file in the folder's place the game starts, and saves once that's removed"
    with scenarios {
  on_a_machine(() => {
    write_file("file", "in the way")
    running = start("--save {each("file/mine", "file/more/mine")}")
    expect press(running, "\rl").contains("a file is in the folder's place")
    scenarios.remove_file("file")
    expect not press(running, " h").contains("Not saved")
    quit(running)
  })
}
