// Which round the game starts on, and what comes back with it and is in the logbook.
import server/scenarios { read_file_bytes }
import ./machine { home_save, kill, on_a_machine, press, quit, screen, start }
import ./screens { down, fly, listed, mark_dry, rows, side_panel }

test "a round comes back after a kill, with its undo history and its hints" with scenarios {
  on_a_machine(() => {
    killed = start("--level terrace --field 12")
    _ = press(killed, fly("2 C") + mark_dry("C2 D2") + "h")
    kill(killed)

    resumed = start("")
    back = screen(resumed)
    expect back.contains("terrace field 12,") and back.contains("12 of 14 passes left")
    expect screens.Board.on(back).totals().map(total => total.count) == [4, 2]
    expect back.contains("2 │   │   │ x │ x │")
    expect press(resumed, "u").contains("2 │   │   │ x │   │")

    refused = press(resumed, fly("2"))
    expect refused.contains("flown this line already") and refused.contains("12 of 14")
    harvest = side_panel(press(resumed, "wy"))
    expect harvest.contains("Not quite right. ☆☆☆ no stars")
    expect harvest.contains("You flew 2 passes, and took 1 hint.")
    quit(resumed)
  })
}

test "the logbook adds up over several runs, and practice leaves it alone" with scenarios {
  on_a_machine(() => {
    two = start("--field 2")
    totals = screens.Board.on(press(two, fly("1 2 3 4 5"))).totals().map(total => total.count)
    expect totals == [0, 0, 2, 3, 1]
    expect press(two, mark_dry("C3 D3 C4 E4 D5") + "wy").contains("3 stars")
    quit(two)
    four = start("--field 4")
    expect press(four, fly("1 2 3 4 5 A B C D") + mark_dry("B4 C4 D4 A5 B5 D5") + "wy")
      .contains("2 stars")
    quit(four)
    quit(start("--field 1"), fly("1") + "q")

    three = start("--field 3")
    listing = rows(press(three, "wyl"))
    expect listing[2] == "nursery 2 of 3 5 0 2"
    expect listing[7..11] == [
      "▸ nursery 3 lost 0 7 0 ☆☆☆ 0",
      "nursery 1 open 1 8 0 -",
      "nursery 4 won 9 8 0 ★★☆ 2",
      "nursery 2 won 5 9 0 ★★★ 3",
    ]

    saved = read_file_bytes(home_save)
    practice = press(three, "\r")
    expect rows(practice)[0].ends_with("practice") and practice.contains("12 of 12")
    expect press(three, fly("2") + "q").contains("Quit, and leave")
    harvest = press(three, "n" + mark_dry("A2 B2 A3 B3 C3 A4 A5 B5") + "wy")
    expect harvest.contains("A perfect survey!") and harvest.contains("no stars")
    expect rows(press(three, "l"))[1..] == listing[1..]
    quit(three, " q")
    expect saved is not none and read_file_bytes(home_save) == saved

    one = start("")
    expect screen(one).contains("nursery field 1,") and screen(one).contains("11 of 12")
    quit(one)
    again = start("--field 4")
    expect rows(screen(again))[0].ends_with("practice")
    quit(again)
  })
}

test "quitting from a small window gives back no charge, and only looking keeps nothing"
    with scenarios {
  on_a_machine(() => {
    first = start("--field 1")
    _ = press(first, fly("1 2 3 4 5 A B C D E") + "\\\r/\r")
    first.resize(79, 24)
    scenarios.wait(1s)
    quit(first)

    flat = start("--field 1")
    expect screen(flat).contains("0 of 12 passes left")
    expect press(flat, "\\\r").contains("The battery is flat.")
    quit(flat)
    quit(start("--field 2"), "{down}q")

    last = start("")
    expect rows(press(last, "l"))[7..9]
      == ["▸ nursery 1 open 12 8 0 -", "Up Down choose Enter resume d drop other keys go back"]
    quit(last, " q")
  })
}

test "the open round that changed last is resumed, unless a level or a field is given"
    with scenarios {
  on_a_machine(() => {
    for arguments in ["--field 7", "--level terrace --field 12", "--field 8"] {
      quit(start(arguments), "\rq")
    }

    quit(start("--level terrace --field 12"), "hq")
    quit(start("--field 7"))

    (arguments, title, battery) = each(
      ("", "terrace field 12,", "13 of 14"),
      ("--level terrace", "terrace field", "14 of 14"),
      ("--level nursery", "nursery field", "12 of 12"),
      ("--field 12", "nursery field 12,", "12 of 12"),
      ("--save elsewhere", "nursery field", "12 of 12"),
    )
    running = start(arguments)
    expect screen(running).contains(title) and screen(running).contains(battery)
    quit(running)
  })
}

test "a hint that was showing doesn't come back with its round, and counts again" with scenarios {
  on_a_machine(() => {
    running = start("--field 1")
    hinted = side_panel(press(running, "h"))
    expect hinted.contains("▸ ─ row 1") and hinted.contains("I can't get any more")
    expect side_panel(press(running, "l\r"))
      .ends_with("not flown Here's your round, as you left it. Press ? for the rules.")
    expect side_panel(press(running, "h")) == hinted
    expect listed(rows(press(running, "l"))) == ["▸ nursery 1 open 0 8 2 -"]
    quit(running, " q")
  })
}

test "undo moves a round up the logbook, unless there was nothing to undo" with scenarios {
  on_a_machine(() => {
    for number in [1, 2] { quit(start("--field {number}"), "oq") }
    two_above_one: List<Text> = ["▸ nursery 2 open 0 9 0 -", "nursery 1 open 0 8 0 -"]
    one = start("--field 1")
    expect listed(rows(press(one, "l"))) == two_above_one
    expect listed(rows(press(one, " ul"))) == ["▸ nursery 1 open 0 8 0 -", "nursery 2 open 0 9 0 -"]
    quit(one, " q")

    quit(start("--field 2"), "uq")
    again = start("--field 1")
    expect listed(rows(press(again, "ul"))) == two_above_one
    quit(again, " q")
  })
}

test "two numbers that deal the same field count as separate fields" with scenarios {
  on_a_machine(() => {
    quit(start("--field 31"), "wyq")
    twin = start("--field 148")
    expect not screen(twin).contains("practice")
    expect press(twin, mark_dry("A2 A3 A4 B4 B5") + "wy").contains("★★★ 3 stars")
    listing = rows(press(twin, "l"))
    expect listing[2] == "nursery 1 of 2 3 1 1"
    expect listed(listing) is [won, lost]
      and won.starts_with("▸ nursery 148 won")
      and lost.starts_with("nursery 31 lost")
    quit(twin, " q")
  })
}
