// The save on a disk that's damaged, failing or cut off, and what the player is told of that.
import server/scenarios { main_host, read_file_bytes, run_command, set_disk_fault, write_file }
import ./machine {
  crash_during, home_lock, home_save, kill, on_a_machine, press, quit, screen, start,
}
import ./obstacles { Obstacle, obstruct, put_file_in_folders_place, put_folder_back, win_unsaved }
import ./screens { charges_on, down, fly, mark_dry, rows, side_panel }

test "a damaged save stops the game, and keeps its bytes" with scenarios {
  on_a_machine(() => {
    quit(start("--save deep/in/mine"), "\rq")
    whole = read_file_bytes("deep/in/mine") else panic("it wasn't saved")
    damaged: List<u8> = each(copy "hello".bytes, copy whole[..whole.size / 2], [])
    write_file("deep/in/mine", damaged)
    ended = run_command("--save deep/in/mine")
    expect ended.exit_code == 1
      and ended.stderr.contains("is damaged")
      and ended.stderr.contains("deep/in/mine")
    expect read_file_bytes("deep/in/mine") == damaged
  })
}

test "whenever the game or the power stops, what the screen showed comes back" with scenarios {
  on_a_machine(() => {
    first = start("--field 1")
    shown = crash_during(first, () => {
      first.type_text("\r")
      scenarios.wait(15ms)
      first.type_text("{down}\r")
      scenarios.wait(5ms * each(0..8))
    })

    second = start("--field 1")
    expect charges_on(screen(second)) >= 10
    expect shown.contains("Not saved") or charges_on(screen(second)) <= charges_on(shown)
    quit(second)
  })
}

test "play goes on while saving fails, and the next change saves everything" with scenarios {
  on_a_machine(() => {
    first = start("--level terrace --field 12")
    expect not press(first, fly("2")).contains("Not saved")
    set_disk_fault(each(:full, :error))
    failing = press(first, fly("3"))
    expect failing.contains("Row 3 has 3 dry plots.") and failing.contains("Not saved")
    expect press(first, "q").contains("Saving has failed. Quit")

    set_disk_fault(:ok)
    expect press(first, "n").contains("Not saved")
    expect not press(first, mark_dry("C2")).contains("Not saved")
    quit(first)

    second = start("")
    expect screen(second).contains("12 of 14") and screen(second).contains("2 │   │   │ x │")
    quit(second)
  })
}

test "every page says that a round isn't saved, even after leaving that round" with scenarios {
  on_a_machine(() => {
    first = start("--field 3")
    set_disk_fault(:full)
    for keys in ["\rwy", "?", " l"] { expect press(first, keys).contains("Not saved") }
    expect press(first, "\r").contains("Saving has failed. Go to the chosen field")
    expect rows(press(first, "y"))[0].ends_with("practice Not saved")
    expect press(first, "n").contains("Saving has failed. Go to a new")

    set_disk_fault(:ok)
    expect not press(first, " \r").contains("Not saved")
    kill(first)
    second = start("--field 3")
    expect rows(press(second, "l"))[7] == "▸ nursery 3 lost 1 7 0 ☆☆☆ 0"
    quit(second, " q")
  })
}

test "the logbook and q say that a file is in the folder's place, and the reveal still fits"
    with scenarios {
  on_a_machine(() => {
    running = win_unsaved()
    harvest = side_panel(screen(running))
    expect rows(press(running, "l"))[8..10]
      == ["Not saved: a file is in the folder's place.", home_save]
    expect side_panel(press(running, " q"))
      == "{harvest} Saving has failed. Quit, and lose what isn't saved? A file is in the folder's place."
    quit(running, "y")
  })
}

test "a disk with no locks is told from a full one, even with a long path and a long list"
    with scenarios {
  on_a_machine(() => {
    path = "{"a".repeat(200)}/{"b".repeat(94)}/mine"
    for number in 1..=30 { quit(start("--save {path} --field {number}"), "\rq") }
    (has_flock, reason) = each((false, "he save can't be locked."), (true, "he disk is full."))
    main_host().edit_disk(disk => disk.has_flock = has_flock)
    running = start("--save {path}")
    if has_flock { set_disk_fault(:full) }
    expect press(running, fly("2")).contains("Not saved")

    listing = rows(press(running, "l" + down.repeat(29)))
    expect listing.last_items(4) == [
      "▸ nursery 1 open 1 8 0 -",
      "Not saved: t{reason}",
      "…{path.last_bytes(77)}",
      "Up Down choose Enter resume d drop other keys go back",
    ]

    expect side_panel(press(running, " q")).ends_with("T{reason}")
    quit(running, "y")
  })
}

test "whatever stopped the latest save is named in full, even under the longest reveal"
    with scenarios {
  on_a_machine(() => {
    // The win's save is denied, which leaves the lock free for another game.
    main_host().edit_disk(disk => disk.denied = [home_lock])
    running = start("--field 2")
    harvest = side_panel(press(running, fly("1") + mark_dry("C3 D3 C4 E4 D5") + "wy"))
    expect harvest.ends_with("Come for dinner at harvest!\"")
    main_host().edit_disk(disk => disk.denied = [])

    obstacle = each(Obstacle.all)
    other = obstruct(obstacle)
    expect rows(press(running, "l\ryl")).last_items(3)[..2]
      == ["Not saved: {obstacle.reason}.", home_save]
    expect side_panel(press(running, " " + fly("1") + mark_dry("C3 D3 C4 E4 D5") + "wyq"))
      .lower_ascii()
      .ends_with(
        "harvest!\" saving has failed. quit, and lose what isn't saved? {obstacle.reason}."
      )
    quit(running, "y")
    if other is some(game) { quit(game) }
  })
}

test "a warning is about saving while that fails, and then about the practice round"
    with scenarios {
  on_a_machine(() => {
    running = start("--field 3")
    put_file_in_folders_place()
    _ = press(running, "wyl\ry" + fly("2"))
    expect side_panel(press(running, "n")).contains("Saving has failed. Go to a new field anyway?")
    expect press(running, " l\r").contains("Saving has failed. Go to the chosen field anyway?")

    expect press(running, "  ").contains("Not saved")
    put_folder_back()
    expect not press(running, mark_dry("A2")).contains("Not saved")
    expect press(running, "n").contains("Give up this field for a new one?")
    expect press(running, " l\r").contains("Give up this field for the chosen one?")
    quit(running, "  qy")
  })
}
