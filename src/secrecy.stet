// The proof that no key gives the field away.
part of controls

// Presses the same key in two games. Nothing calls this: it's here for its claim.
pub fn hides_the_field(edit a: App, edit b: App, key: Key) -> ProofOnly<Bool> {
  // Games that look alike still do, hints and messages included, unless the key watered them or
  // bought a total that differs. The keys that go to another field are left out.
  claim result

  spec looked_alike = a.looks_like(b) and not asks_for_field(a, key)
  followup_a = press(edit a, key)
  followup_b = press(edit b, key)

  // The claims on `play` are about one game, so comparing two needs its code, and its helpers'.
  proof {
    unfold command
    unfold play
    unfold App.move
    unfold App.ask_for_hint
    unfold App.fly
    unfold App.toggle
    unfold App.cycle_mark
    unfold App.mark_cursor
    unfold App.fill_line
  }

  // Taking the other pages first spares the prover a long search.
  spec page = (old a).page
  prove if looked_alike and page is :field(some(:new_field)) { a.game == (old a).game }
  prove if looked_alike and page is :field(some(:new_field)) { b.game == (old b).game }
  prove if looked_alike and page is :field(some(:new_field | :quit)) { a.looks_like(b) }
  prove if looked_alike and page is :logbook(_, none) | :help { a.looks_like(b) }
  prove if looked_alike and page is :logbook(_, some(_)) { a.looks_like(b) }
  prove if looked_alike and page is :field(none) { a.game.marks == b.game.marks }

  // These compare the games a part at a time, which is as much as the prover can follow at once.
  prove if looked_alike { a.game.is_watered == b.game.is_watered }
  prove if looked_alike { a.game.marks == b.game.marks }
  prove if looked_alike and page is :field(none) and key != :enter {
    a.game.looks_like(b.game) or a.game.is_watered
  }

  prove if looked_alike {
    a.game.continues((old a).game) and b.game.continues((old b).game)
  }

  prove if looked_alike and a.game.looks_like(b.game) {
    (a.game == (old a).game) == (b.game == (old b).game)
  }

  prove if looked_alike and a.game.looks_like(b.game) { a.hint == b.hint }
  spec is_revealed = a.game.is_watered and b.game.is_watered
  spec totals_differ = a.game.survey.passes.size == b.game.survey.passes.size
    and any index, pass in a.game.survey.passes { pass.total != b.game.survey.passes[index].total }
  prove if looked_alike and not totals_differ { a.game.survey == b.game.survey }
  prove if looked_alike and not totals_differ and not is_revealed { a.game.looks_like(b.game) }
  prove if looked_alike and key is :up | :down | :left | :right { a.cursor == b.cursor }
  prove if looked_alike and key == :char('h') { a.cursor == b.cursor }
  prove if looked_alike { a.cursor == b.cursor and a.direction == b.direction }
  prove if looked_alike { a.flight_path == b.flight_path }
  prove if looked_alike and not totals_differ { a.message == b.message }
  proof_only(
    not looked_alike
      or (followup_a == followup_b and (a.looks_like(b) or is_revealed or totals_differ))
  )
}

// The same goes for what q leaves to be finished.
pub fn quitting_hides_the_field(edit a: App, edit b: App) -> ProofOnly<Bool> {
  claim result

  spec looked_alike = a.looks_like(b)
  quit_or_ask(edit a)
  quit_or_ask(edit b)
  proof_only(not looked_alike or a.looks_like(b))
}
