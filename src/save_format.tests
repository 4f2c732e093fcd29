import codec
import ./app { App }
import ./helpers { at }
import ./moves { Flight, Marking, Moves }
import ./puzzle { FieldId }
import ./screens { after, fly, mark_dry, type_keys }

// Returns a logbook with a won round, a lost one and an open one.
fn sample_book() -> Logbook {
  won = after(mark_dry("C3 D3 C4 E4 D5") + "wy", 2)
  lost = after("\rwy", 3, won.book)
  after(fly("2 C") + "Oh", 1, lost.book).book
}

fn sample_book_with_drop() -> Logbook {
  var book = sample_book()
  book.drop_round(FieldId { level: :nursery, number: 1 })
  book
}

test "a logbook reads back" {
  book = each(Logbook.new(), sample_book(), sample_book_with_drop())
  expect decode(encode(book)) == book
}

// The game wrote these bytes for `sample_book()` before rounds could be dropped.
const first_save = "3f8dc81181ed806384e505c74a3e6d767c82766b447c02c07310c1c7d800090084e505c74a3e"
  + "6d767c82766b447c03c07310c10f9101070084e505c74a3e6d767c82766b447c01c07310c197"
  + "1782771ae1f6a1025420683145020a121a22c03ef9a20207183043c0755908c0df27020801"

test "a save from the first game that kept rounds still loads" {
  expect decode(codec.from_hex(first_save) else panic("it isn't hex")) == sample_book()
}

test "a save that's cut short, added to or changed in any bit is damaged" {
  saved = encode(sample_book())
  expect decode("hello") is none and decode(saved + [0]) is none
  for at_byte, byte in saved {
    expect decode(saved[..at_byte]) is none
    for bit in 0..8 {
      var changed = copy saved
      changed[at_byte] = byte ^ (1 << bit)
      expect decode(changed) is none
    }
  }
}

fn with_checksum(contents: [u8]) -> List<u8> {
  concat([crc.crc32(0, contents).be_bytes(), contents])
}

fn is_accepted(rounds: [Round]) -> Bool {
  contents = Contents { rounds: rounds.map(round => Frozen.of(round)) }
  decode(with_checksum(bytes.encode(contents))) is not none
}

test "a round that couldn't be played is damage, even under the right checksum" {
  fair = Round { field: FieldId { level: :nursery, number: 1 }, par: 8, hints: 0, state: :won(12) }
  flight = Flight { origin: at("A1"), direction: :row }
  expect is_accepted([fair]) and not is_accepted([fair, fair])
  expect not is_accepted([Round { ..fair, par: each(6, 10) }])

  impossible: List<logbook.State> = [
    :won(13),
    :lost(13),
    :open(Moves { flights: [flight, flight] }),
    :dropped([flight, flight]),
    :dropped([Flight { ..flight, origin: at("F1") }]),
    :open(Moves { markings: [Marking { plots: [at("F1")], soil: :dry }] }),
  ]
  for state in impossible { expect not is_accepted([Round { ..fair, state }]) }
}

test "no edit that's accepted gives a false total or overdraws the battery" {
  set_time_limit(120s)
  contents = copy encode(sample_book())[checksum_size..]
  var resumed = 0
  for at_byte, byte in contents {
    for bit in 0..8 {
      var changed = copy contents
      changed[at_byte] = byte ^ (1 << bit)
      book = decode(with_checksum(changed)) else continue
      open = book.last_open() else continue
      dealt = puzzle.deal(open.field.level, open.field.number)
      var honest = App.new(dealt)
      game = App.new(dealt, book).game
      for pass in game.survey.passes {
        (honest.cursor, honest.direction) = (pass.line.plots[0], pass.line.direction)
        _ = type_keys(edit honest, "\r")
      }

      expect game.survey == honest.game.survey and game.charges_left() == honest.game.charges_left()
      resumed += 1
    }
  }

  expect resumed > 50
}
