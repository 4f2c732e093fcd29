// Dropping a round, and what becomes of that once the game is started again.
import server/scenarios { set_disk_fault }
import ./machine { crash_during, kill, on_a_machine, press, quit, screen, start }
import ./screens { charges_on, down, escape, fly, listed, mark_dry, marks_on, rows }

test "a dropped round stays off the list over a kill, until its field is played again"
    with scenarios {
  on_a_machine(() => {
    quit(start("--field 1"), "xq")
    two = start("--field 2")
    listing = rows(press(two, fly("1 2 3 4 5") + mark_dry("C3 D3 C4 E4 D5") + "wyl{down}"))
    expect listing[2] == "nursery 1 of 1 3 1 1"
    expect listing[7..9] == ["nursery 2 won 5 9 0 ★★★ 3", "▸ nursery 1 open 0 8 0 -"]
    expect press(two, "d").contains("Drop nursery field 1 from the logbook?")
    expect rows(press(two, escape)) == listing
    dropped = rows(press(two, "dy"))
    expect dropped[..7] == listing[..7] and listed(dropped) == ["▸ nursery 2 won 5 9 0 ★★★ 3"]
    kill(two)

    fresh = start("")
    expect screen(fresh).contains("nursery field") and screen(fresh).contains("12 of 12")
    expect not screen(fresh).contains("field 1,") and marks_on(screen(fresh), 5) == "◆"
    expect rows(press(fresh, "l"))[1..] == dropped[1..]
    quit(fresh, " q")

    one = start("--field 1")
    blank = press(one, "-")
    expect not blank.contains("practice") and marks_on(blank, 5) == "◆" and press(one, "u") == blank
    expect rows(press(one, "l"))[1..] == dropped[1..]
    flown = screens.Board.on(press(one, " " + fly("1 2 3 4 5")))
    expect flown.totals().map(total => total.count) == [1, 1, 2, 2, 4]
    expect press(one, mark_dry("E1 E2 D3 E3 B4 E4 B5 C5 E5") + "wy").contains("★★★ 3 stars")
    expect rows(press(one, "l"))[2] == "nursery 2 of 2 6 2 2"
    quit(one, " q")
  })
}

test "once every round is dropped, the logbook stays empty" with scenarios {
  on_a_machine(() => {
    for number in [1, 3] { quit(start("--field {number}"), "oq") }
    four = start("--field 4")
    expect listed(rows(press(four, "ol")))
      == ["▸ nursery 4 open 0 8 0 -", "nursery 3 open 0 7 0 -", "nursery 1 open 0 8 0 -"]
    expect listed(rows(press(four, "{down}dy")))
      == ["nursery 4 open 0 8 0 -", "▸ nursery 1 open 0 8 0 -"]
    expect listed(rows(press(four, "dy"))) == ["▸ nursery 4 open 0 8 0 -"]
    expect press(four, "dy").contains("The logbook is empty.")

    back = press(four, escape)
    expect back.contains("nursery field 4,") and marks_on(back, 5) == "◆"
    expect back.contains("5 │   │   │ ◆ │")
    quit(four)
    again = start("")
    expect press(again, "l").contains("The logbook is empty.")
    quit(again, " q")
  })
}

test "a lost round can't be dropped" with scenarios {
  on_a_machine(() => {
    three = start("--field 3")
    listing = rows(press(three, "wyl"))
    expect listing[2] == "nursery 0 of 1 0 0 0"
    expect listing[7..]
      == ["▸ nursery 3 lost 0 7 0 ☆☆☆ 0", "Up Down choose Enter practice other keys go back"]
    expect rows(press(three, "d"))
      == listing[..8] + ["Only open rounds can be dropped.", listing[8]]
    quit(three, " q")
  })
}

test "a drop that couldn't be saved is saved with the next change" with scenarios {
  on_a_machine(() => {
    quit(start("--level terrace --field 12"), fly("2") + "q")
    first = start("--field 1")
    _ = press(first, "x")
    set_disk_fault(each(:full, :error))
    failing = rows(press(first, "ldy"))
    expect failing[0].ends_with("Not saved") and listed(failing).size == 1
    expect failing[7].starts_with("▸ terrace 12 open 1")

    set_disk_fault(:ok)
    expect press(first, "\r").contains("Saving has failed. Go to the chosen field")
    expect not press(first, "y" + mark_dry("C2")).contains("Not saved")
    quit(first)

    second = start("")
    back = screen(second)
    expect back.contains("13 of 14") and back.contains("2 │   │   │ x │")
    expect screens.Board.on(back).totals().map(total => total.count) == [4]
    expect listed(rows(press(second, "l"))) == listed(failing)
    quit(second, " q")
  })
}

test "whenever the game or the power stops, a drop that was shown lasts, and refunds nothing"
    with scenarios {
  on_a_machine(() => {
    first = start("--field 1")
    _ = press(first, "\rxld")
    shown = crash_during(first, () => {
      first.type_text("y")
      scenarios.wait(each(5ms * each(0..8), 1s))
    })

    second = start("--field 1")
    back = screen(second)
    is_dropped = press(second, "l").contains("The logbook is empty.")
    expect is_dropped or shown.contains("Not saved") or not shown.contains("The logbook is empty.")
    expect charges_on(back) == 11 and marks_on(back, 5).has('x') == not is_dropped
    quit(second, " q")
  })
}
