// Turns a logbook into the bytes of a save, and back.
import bytes { Bytes }
import crc
import ./logbook { Logbook, Round }

data Contents { rounds: List<Frozen<Round>> }

Contents is Bytes { is_saved = true }

// The contents come after their CRC-32.
const checksum_size = 4

pub fn encode(book: Logbook) -> List<u8> {
  contents = bytes.encode(Contents { rounds: book.rounds })
  concat([crc.crc32(0, contents).be_bytes(), contents])
}

// Returns none if the save is damaged. It deals no fields, as thousands of them would take minutes.
pub fn decode(saved: [u8]) -> Logbook? {
  claim if result is some(book) { book.is_possible() }

  checksum = try saved.be32(0)
  contents = saved[checksum_size..]
  if crc.crc32(0, contents) != checksum { return none }
  Contents { rounds } = try bytes.try_decode<Contents>(contents)
  if not rounds.all(round => round.is_possible()) { return none }
  Logbook.of(rounds)
}

// The game never takes a save of its own for a damaged one, or reads back anything else.
pub proof fn reads_back(book: Logbook) {
  require book.is_possible()
  claim decode(encode(book)) == book
}
