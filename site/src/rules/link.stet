// A puzzle as the fragment of a link. It carries the whole letter, so no server ever has to.
import codec
import json { Json }
import ./layout { Layout }
import ./letter { Letter }
import ./puzzle { Puzzle }
import ./sheet { Paper }

// The number would change if the handwriting's measurements ever did.
pub const prefix = "letter-1-"

data Envelope { letter: Letter, paper: Paper, solution: Layout }
Envelope is Json

pub fn seal(puzzle: Puzzle) -> Text {
  envelope = Envelope { letter: puzzle.letter, paper: puzzle.paper, solution: puzzle.solution }
  prefix + codec.base64_url(json.encode(envelope))
}

// Returns none for a link that's been cut short, or whose layout doesn't fit its letter.
pub fn unseal(fragment: Str) -> Puzzle? {
  bytes = try codec.from_base64(try fragment.strip_prefix(prefix))
  envelope = try json.try_decode<Envelope>(try bytes.utf8())
  Puzzle.of(envelope.letter, envelope.paper, envelope.solution)
}

// A friend gets the very puzzle that was sealed.
pub proof fn opens_as_sealed(puzzle: Puzzle) { claim unseal(seal(puzzle)) == puzzle }
