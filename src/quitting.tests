// What each way of stopping the game saves, and what it says.
import system { any_path }
import server/scenarios { main_host, read_file_bytes, set_disk_fault }
import ./machine {
  Stop, home_folder, home_lock, home_save, is_there, kill, on_a_machine, press, quit, saved_rounds,
  screen, start, stop, untroubled_save,
}
import ./obstacles {
  Obstacle, clear_away, obstruct, put_file_in_folders_place, put_folder_back, remove_folder,
  win_unsaved,
}
import ./screens { fly, marks_on, rows }

test "with nothing unsaved, stopping writes nothing and says nothing" with scenarios {
  on_a_machine(() => {
    running = start("--field 2")
    _ = press(running, each("", "\r", "wyl\r\r"))
    changes = main_host().edit_disk(disk => disk.changes_tried)
    expect stop(running, each(Stop.all)) == ""
    expect main_host().edit_disk(disk => disk.changes_tried) == changes
  })
}

test "a win that wasn't saved is saved on quitting, with no question" with scenarios {
  on_a_machine(() => {
    running = win_unsaved()
    put_folder_back()
    match each(none, Stop.ctrl_c, Stop.sigterm, Stop.hang_up, Stop.small_window) {
      none => quit(running)
      some(how) => _ = stop(running, how)
    }

    expect running.stderr() == "" and saved_rounds() == ["▸ nursery 2 won 1 9 0 ★★★ 3"]
  })
}

test "once q has saved, it goes on as if saving had never failed" with scenarios {
  on_a_machine(() => {
    running = start("--field 3")
    put_file_in_folders_place()
    expect rows(press(running, "wyl\ry" + fly("2")))[0].ends_with("practice Not saved")
    put_folder_back()
    asking = press(running, "q")
    expect asking.contains("Quit, and leave this field unwatered?")
    expect not asking.contains("Not saved")
    kill(running)
    expect saved_rounds() == ["▸ nursery 3 lost 0 7 0 ☆☆☆ 0"]
  })
}

test "y tries once more before quitting" with scenarios {
  on_a_machine(() => {
    running = win_unsaved()
    expect press(running, "q").contains("Saving has failed. Quit")
    put_folder_back()
    quit(running, "y")
    expect running.stderr() == "" and saved_rounds() == ["▸ nursery 2 won 1 9 0 ★★★ 3"]
  })
}

test "if the last try fails, the game says what's lost, why and where" with scenarios {
  on_a_machine(() => {
    expect stop(win_unsaved(), each(:q, :ctrl_c))
      == "paddy: your latest play wasn't saved, as a file is in the folder's place: {home_save}\n"

    put_folder_back()
    resumed = start("")
    back = screen(resumed)
    expect back.contains("nursery field 2,") and back.contains("11 of 12")
    expect marks_on(back, 5) == "◆"
    quit(resumed)
  })
}

test "however it's stopped, the game saves if it can, and otherwise says why not" with scenarios {
  set_time_limit(120s)
  on_a_machine(() => {
    (how, obstacle) = (each(Stop.all), each(Obstacle.all))
    main_host().edit_disk(disk => disk.denied = [home_lock])
    running = start("--field 2")
    expect press(running, "\rx").contains("Not saved")
    main_host().edit_disk(disk => disk.denied = [])
    other = obstruct(obstacle)

    if each(true, false) {
      clear_away(obstacle, other)
      expect stop(running, how) == "" and read_file_bytes(home_save) == untroubled_save("\rx")
    } else {
      found = read_file_bytes(home_save)
      expect stop(running, how)
        == "paddy: your latest play wasn't saved, as {obstacle.reason}: {home_save}\n"
      expect read_file_bytes(home_save) == found
      clear_away(obstacle, other)
    }
  })
}

test "every kind of play is saved on stopping, whatever page or question is showing"
    with scenarios {
  set_time_limit(120s)
  on_a_machine(() => {
    how = each(Stop.all)
    keys = each("\t\r", "u", "h?", "on", "ow", "ldy", "old", "oq", "wyl\ry\r", "wyn1")
    running = start("--field 2")
    _ = press(running, "\rx")
    set_disk_fault(:full)
    expect press(running, keys).contains("Not saved")
    set_disk_fault(:ok)
    if how is :q { _ = press(running, "--") }  // Go back to the field.
    expect stop(running, how) == ""
    expect read_file_bytes(home_save) == untroubled_save("\rx" + keys.trim_suffix("q"))
  })
}

test "a signal loses no play, even if it comes during a save or during the last try"
    with scenarios {
  on_a_machine(() => {
    running = start("--field 2")
    is_last_try = each(true, false)
    if is_last_try {
      set_disk_fault(:full)
      _ = press(running, "\r")
    }

    set_disk_fault(:slow(10ms), optional: true)
    running.type_text(if is_last_try { "\x03" } else { "\r" })
    scenarios.wait(1ms + 5ms * each(0..5))
    running.signal(each(:term, :hup, :int))
    expect running.wait_for_exit(5s) is not none and running.stderr() == ""
    expect saved_rounds() == ["▸ nursery 2 open 1 9 0 -"]
  })
}

test "the last try after a signal has all the time that a slow disk needs" with scenarios {
  on_a_machine(() => {
    running = win_unsaved()
    put_folder_back()
    set_disk_fault(:slow(10s))
    running.signal(:term)
    expect running.wait_for_exit(10m) == 143 and running.stderr() == ""
    set_disk_fault(:ok)
    expect saved_rounds() == ["▸ nursery 2 won 1 9 0 ★★★ 3"]
  })
}

test "a q that only closes a page or a question doesn't try to save" with scenarios {
  on_a_machine(() => {
    running = start("--field 1")
    put_file_in_folders_place()
    _ = press(running, fly("1"))
    put_folder_back()
    back = press(running, each("l", "?", "w", "n") + "q")
    expect back.contains("Enter fly") and back.contains("Not saved")
    expect read_file_bytes(home_save) is none
    quit(running)
    expect saved_rounds() == ["▸ nursery 1 open 1 8 0 -"]
  })
}

test "quitting doesn't make a save again that was removed after the last change" with scenarios {
  on_a_machine(() => {
    running = start("--field 1")
    _ = press(running, fly("1"))
    remove_folder()
    quit(running)
    expect running.stderr() == "" and not is_there(any_path(home_folder))
  })
}
