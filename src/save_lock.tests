// Games that share a save, and what keeps them from writing over each other.
import file_details
import io
import random
import system { any_path }
import tasks
import server/scenarios { HostProcess, main_host, read_file_bytes, start_command }
import ./machine {
  by_hand, home_lock, home_save, is_kept_out, kill, on_a_machine, press, quit, saved_fields,
  saved_rounds, start,
}
import ./obstacles { remove_folder }
import ./screens { fly, side_panel }

test "a second game is refused until the first is killed, by any name for the save" with scenarios {
  on_a_machine(() => {
    by_hand(() => file_details.make_symlink("mine", "link"))
    first = start("--save {each("mine", "link")} --field 1")
    _ = press(first, each("", "\r"))
    saved = read_file_bytes("mine")
    for name in ["mine", "./mine", "link"] { expect is_kept_out(name) }
    expect read_file_bytes("mine") == saved
    quit(start("--save other"))
    kill(first)
    quit(start("--save mine"))
  })
}

test "of several games that start at once, just one runs" with scenarios {
  on_a_machine(() => {
    games = simulate(only: [], () => tasks.map_index(3, _ => start_command("", has_terminal: true)))
    scenarios.wait(5s)
    expect games.count(running => running.exit_code() == 1) == 2
    for running in games {
      if running.exit_code() is none { quit(running) }
    }
  })
}

test "a game that couldn't make its lock plays on, and takes it when it can" with scenarios {
  on_a_machine(() => {
    main_host().edit_disk(disk => disk.denied = ["mine.lock"])
    first = start("--save mine --field 1")
    expect press(first, "\r").contains("Not saved")
    main_host().edit_disk(disk => disk.denied = [])
    expect not press(first, "h").contains("Not saved")
    expect is_kept_out("mine")
    quit(first)
  })
}

test "a game whose lock was removed doesn't write over what another has saved" with scenarios {
  on_a_machine(() => {
    first = start("--save mine --field 1")
    _ = press(first, "\r")
    scenarios.remove_file("mine.lock")
    quit(start("--save mine --field 2"), "wyq")
    saved = read_file_bytes("mine")
    expect press(first, "h").contains("Not saved") and read_file_bytes("mine") == saved
    quit(first, "qy")
  })
}

test "what another game saved in a folder that it made again is left alone" with scenarios {
  on_a_machine(() => {
    first = start("--field 1")
    _ = press(first, fly("1"))
    remove_folder()
    quit(start("--level terrace --field 12"), fly("2") + "q")
    saved = read_file_bytes(home_save)

    expect press(first, fly("2")).contains("Not saved")
    expect side_panel(press(first, "q")).ends_with("Another game has written the save.")
    quit(first, "y")
    expect read_file_bytes(home_save) == saved
    expect saved_rounds() is [only] and only.starts_with("▸ terrace 12 open 1 ")
  })
}

test "games that share a path never write over each other's rounds" (seed: Int) with scenarios {
  set_time_limit(120s)
  on_a_machine(() => {
    var rng = random.new(seed), games: List<HostProcess?> = [none, none, none]
    for _ in 0..40 {
      match rng.below(6) {
        0 => remove_folder()
        1 => by_hand(() => io.remove(any_path(home_lock)))
        else => {}
      }

      // The players act at the same time, each on a field of their own.
      before = saved_fields()
      for player, game in copy games {
        if rng.chance(0.4) { continue }
        match game {
          some(running) => running.type_text(if rng.chance(0.3) { "\x03" } else { " " })
          none => games[player] = start_command("--field {player + 1}", has_terminal: true)
        }
      }

      scenarios.wait(1s)
      expect before.all(field => saved_fields().has(field))
      games = games.map(game => if game?.exit_code() is none { game } else { none })
    }

    for running in games.filter_map(it => it) { kill(running) }
  })
}
