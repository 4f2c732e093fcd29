import ./puzzle { FieldNumber }

fn nursery_id(number: FieldNumber) -> FieldId { FieldId { level: :nursery, number } }

fn round_of(number: FieldNumber, state: State) -> Round {
  Round { field: nursery_id(number), par: 8, hints: 0, state }
}

fn book_of(rounds: [Round]) -> Logbook {
  var book = Logbook.new()
  for round in rounds { book.keep(round) }
  book
}

fn stars_for(state: State, hints: Size) -> Int { Round { ..round_of(1, state), hints }.stars() }

test stars_for {
  :won(8), 0         => 3
  :won(0), 0         => 3
  :won(9), 0         => 2
  :won(8), 1         => 2
  :won(9), 1         => 1
  :lost(8), 0        => 0
  :open(Moves {}), 0 => 0
}

test "a round that changes goes to the end, and a closed one never changes" {
  open = State.open(Moves {})
  book =
    book_of([round_of(1, open), round_of(2, :lost(3)), round_of(3, open), round_of(1, :won(8))])
  expect book.rounds.map(round => round.field.number) == [2, 3, 1]
  expect book.last_open()?.field == nursery_id(3)

  var later = copy book
  later.keep(round_of(each(1, 2), each(open, :won(1), :lost(1))))
  expect later == book
}

test "the same number on another level is another round" {
  terrace = Round { ..round_of(1, :won(9)), field: FieldId { level: :terrace, number: 1 } }
  book = book_of([round_of(1, :lost(0)), terrace])
  expect book.tally(:nursery) == Tally { closed: 1 } and book.tally(:terrace).won == 1
  expect book.tally(:delta) == Tally {} and book.last_open() is none
}

test "a field that's in the logbook is passed over, even the last" {
  book = book_of([1, 5, 6, 999_999].map(number => round_of(number, :open(Moves {}))))
  expect [4, 5, 999_999].map(number => book.unplayed_from(nursery_id(number)).number) == [4, 7, 2]
  expect book.unplayed_from(FieldId { level: :delta, number: 5 }).number == 5
}

test "a dropped round leaves the list, and keeps only its passes and hints" {
  flights = [Flight { origin: 0, direction: :row }]
  played = State.open(Moves { flights, markings: [moves.Marking { plots: [1], soil: :dry }] })
  var book =
    book_of([round_of(1, played), round_of(2, :won(8)), Round { ..round_of(3, played), hints: 2 }])
  book.drop_round(nursery_id(3))
  expect book.listed().map(round => round.field.number) == [2, 1]
  expect book.listed_count() == 2
  expect [0, 1, 2].map(row => book.listed_at(row)?.field) == [nursery_id(2), nursery_id(1), none]
  expect book.round_on(nursery_id(3))?.value == Round { ..round_of(3, :dropped(flights)), hints: 2 }
  expect book.last_open()?.field == nursery_id(1)
    and book.unplayed_from(nursery_id(3)) == nursery_id(4)
  expect book.tally(:nursery) == Tally { won: 1, closed: 1, stars: 3, run: 1, best_run: 1 }
}

test "only an open round can be dropped" {
  book = book_of([round_of(1, :won(8)), round_of(2, :lost(8)), round_of(3, :dropped([]))])
  var later = copy book
  later.drop_round(nursery_id(each(1, 2, 3, 4)))
  expect later == book
}

// The model writes a letter at each watering, and reads the tally off that text.
test "the tally is that of the waterings, in their order" (changes: List<(u8, u8)>) {
  var book = Logbook.new(), watered = Set<Int>(), results = ""
  for (choice, ending) in changes {
    number = 1 + Int(choice % 16)
    states: List<State> = [:open(Moves {}), :lost(8), :won(8), :won(9)]
    book.keep(round_of(number, states[ending % 4]))
    if ending % 4 > 0 and watered.add(number) { results.push(" L32"[ending % 4]) }
  }

  runs = results.split('L').map(run => run.size)
  tally = book.tally(:nursery)
  expect tally.closed == results.size and tally.won == runs.sum()
  expect tally.stars == 3 * results.count("3") + 2 * results.count("2")
  expect tally.run == runs.last() and tally.best_run == runs.max()
}
