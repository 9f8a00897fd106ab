// Turns a route's steps, which count characters, into the byte offsets that callers use.
import ./characters { Character, are_in_order, is_between, offset_after }
import ./steps { Kind, Step, are_joined }

// The bytes `start..end` of a text.
pub data Span { start: Size, end: Size }

// A part of the query, and the part of the text that it stands for, which is empty for a separator.
pub data Piece { kind: Kind, query: Span, text: Span }

pub fn of_steps(steps: [Step], text: [Character], query: [Character]) -> List<Piece> {
  proved require are_joined(steps) and are_in_order(query) and are_in_order(text)
  claim account_for(result, offset_after(query, steps.last()?.end.symbol else 0))
  claim every piece in result { is_whole(query, piece.query) and is_whole(text, piece.text) }

  var pieces = List<Piece>()
  for i, step in steps {
    invariant if pieces.last() is some(last) {
      any count in 0..text.size + 1 {
        count <= steps[i - 1].end.character and last.text.end == offset_after(text, count)
      }
    }

    kind = step.kind else continue
    pieces.push(Piece {
      kind,
      query: span_of(query, step.start.symbol, step.end.symbol),
      text: span_of(text, step.start.character, step.end.character),
    })
  }

  pieces
}

pub fn highlights(pieces: [Piece]) -> List<Span> {
  claim every span in result { has_edges_from(pieces, span) }

  var spans = List<Span>()
  for piece in pieces {
    if piece.kind == :separator { continue }
    if spans.last()?.end == piece.text.start {
      spans[spans.size - 1].end = piece.text.end
    } else {
      spans.push(piece.text)
    }
  }

  spans
}

fn span_of(characters: [Character], start: Size, end: Size) -> Span {
  Span { start: offset_after(characters, start), end: offset_after(characters, end) }
}

// The pieces divide up a query of `size` bytes, with no gap, overlap or empty piece, and they're in
// the same order in the text.
pub spec fn account_for(pieces: [Piece], size: Int) -> Bool {
  (pieces.last()?.query.end else 0) == size and every i, piece in pieces {
    piece.query.start < piece.query.end
      and piece.text.start <= piece.text.end
      and if i == 0 {
        piece.query.start == 0
      } else {
        piece.query.start == pieces[i - 1].query.end and piece.text.start >= pieces[i - 1].text.end
      }
  }
}

pub spec fn is_whole(characters: [Character], span: Span) -> Bool {
  is_between(characters, span.start) and is_between(characters, span.end)
}

spec fn has_edges_from(pieces: [Piece], span: Span) -> Bool {
  (any piece in pieces { piece.text.start == span.start })
    and any piece in pieces { piece.text.end == span.end }
}
