// Turns a route's steps, which count characters, into the byte offsets that callers use.
import ./characters { Character, offset_after }
import ./steps { Kind, Step }

// The bytes `start..end` of a text.
pub data Span { start: Size, end: Size }

// A part of the query, and the part of the text that it stands for, which is empty for a separator.
pub data Piece { kind: Kind, query: Span, text: Span }

pub fn of_steps(steps: [Step], text: [Character], query: [Character]) -> List<Piece> {
  var pieces = List<Piece>()
  for step in steps {
    kind = step.kind else continue
    pieces.push(Piece {
      kind,
      query: span_of(query, step.start.symbol, step.end.symbol),
      text: span_of(text, step.start.character, step.end.character),
    })
  }

  pieces
}

pub fn highlights(pieces: [Piece]) -> List<Span> {
  var spans = List<Span>()
  for piece in pieces {
    if piece.kind == :separator { continue }
    if spans.last()?.end == piece.text.start {
      spans[spans.size - 1].end = piece.text.end
    } else {
      spans.push(piece.text)
    }
  }

  spans
}

fn span_of(characters: [Character], start: Size, end: Size) -> Span {
  Span { start: offset_after(characters, start), end: offset_after(characters, end) }
}
