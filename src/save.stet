// The bytes of a save. It holds a career's seed and moves, and reading it plays them again.
//
// So a change to the rules of play, or to the order of their random numbers, changes the careers in
// old saves. save.tests keeps one to catch that.
import bytes { Bytes }
import crc
import ./career { Career, Move }

// A save is this line, a `Save`, and the checksum of both.
const heading = "Everybody Gets a Shift\n"
const checksum_size = 4

// No career needs more, since a period has at most 38 shifts, each with at most two moves.
pub const max_bytes = 16 << 10

data Save { seed: Int, moves: List<Move>, earlier_best: Int? }
Save is Bytes { is_saved = true }

pub table Flaw | reason: Str {
  not_a_save   | "it isn't a saved career"
  damaged      | "the save is damaged"
}

pub fn encode(career: Career) -> List<u8> {
  save = Save { seed: career.seed, moves: career.moves, earlier_best: career.earlier_best }
  var contents = concat([heading, bytes.encode(save)])
  contents.extend(checksum(contents))
  contents
}

// A career that was saved during a shift comes back where that shift ends.
pub fn decode(contents: [u8]) -> Career {
  if not contents.starts_with(heading) { fail Flaw.not_a_save }
  end = contents.size - checksum_size
  if end < heading.size or contents[end..] != checksum(contents[..end]) { fail Flaw.damaged }
  save = bytes.try_decode<Save>(contents[heading.size..end]) else fail Flaw.damaged

  var career = Career.new(save.seed, save.earlier_best)
  for move in save.moves {
    if not career.replay(move) { fail Flaw.damaged }
  }

  career
}

fn checksum(contents: [u8]) -> [u8; checksum_size] { crc.crc32(0, contents).be_bytes() }
