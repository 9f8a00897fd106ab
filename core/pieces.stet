// Turns a route's steps, which count characters, into the byte offsets that callers use.
import ./characters { Character, are_in_order, is_between, offset_after }
import ./lattice { Lattice }
import ./steps { Kind, Step, are_joined, is_route, is_step }

// The bytes `start..end` of a text.
pub data Span { start: Size, end: Size }

// A part of the query, and the part of the text that it stands for, which is empty for a separator.
pub data Piece { kind: Kind, query: Span, text: Span }

pub fn of_steps(steps: [Step], text: [Character], query: [Character]) -> List<Piece> {
  proved require are_joined(steps) and are_in_order(query) and are_in_order(text)
  claim account_for(result, offset_after(query, steps.last()?.end.symbol else 0))
  claim every piece in result { is_whole(query, piece.query) and is_whole(text, piece.text) }
  claim result == pieces_of(steps, text, query)
  claim every step in steps { step.kind is none or step.end.character <= text.size }

  var pieces = List<Piece>()
  for i, step in steps {
    invariant if pieces.last() is some(last) {
      any count in 0..text.size + 1 {
        count <= steps[i - 1].end.character and last.text.end == offset_after(text, count)
      }
    }

    kind = step.kind else continue
    pieces.push(Piece {
      kind,
      query: span_of(query, step.start.symbol, step.end.symbol),
      text: span_of(text, step.start.character, step.end.character),
    })
  }

  pieces
}

pub fn highlights(pieces: [Piece]) -> List<Span> {
  proved require are_in_text_order(pieces)
  claim every span in result { has_edges_from(pieces, span) }
  claim cover_the_same(result, pieces) and are_apart(result)
  claim if result.is_empty() {
    every piece in pieces { piece.kind == :separator }
  }

  var spans = List<Span>()
  for i, piece in pieces {
    invariant cover_the_same(spans, pieces[..i]) and are_apart(spans)
    invariant if spans.last() is some(last) { i > 0 and last.end <= pieces[i - 1].text.end }

    if piece.kind == :separator { continue }
    if spans.last()?.end == piece.text.start {
      spans[spans.size - 1].end = piece.text.end
    } else {
      spans.push(piece.text)
    }
  }

  spans
}

fn span_of(characters: [Character], start: Size, end: Size) -> Span {
  Span { start: offset_after(characters, start), end: offset_after(characters, end) }
}

// The pieces divide up a query of `size` bytes, with no gap, overlap or empty piece, and they're in
// the same order in the text.
pub spec fn account_for(pieces: [Piece], size: Int) -> Bool {
  (pieces.last()?.query.end else 0) == size and every i, piece in pieces {
    piece.query.start < piece.query.end
      and piece.text.start <= piece.text.end
      and if i == 0 {
        piece.query.start == 0
      } else {
        piece.query.start == pieces[i - 1].query.end and piece.text.start >= pieces[i - 1].text.end
      }
  }
}

pub spec fn is_whole(characters: [Character], span: Span) -> Bool {
  is_between(characters, span.start) and is_between(characters, span.end)
}

spec fn has_edges_from(pieces: [Piece], span: Span) -> Bool {
  (any piece in pieces { piece.text.start == span.start })
    and any piece in pieces { piece.text.end == span.end }
}

// A byte of the text is in a highlight exactly when it's in a piece.
pub spec fn cover_the_same(spans: [Span], pieces: [Piece]) -> Bool {
  every byte: Size {
    (any span in spans { span.has(byte) }) == any piece in pieces { piece.text.has(byte) }
  }
}

spec fn Span.has(self, byte: Int) -> Bool { @start <= byte < @end }

// The spans are in order, and none is empty or touches the next.
pub spec fn are_apart(spans: [Span]) -> Bool {
  every i, span in spans {
    span.start < span.end and (i == 0 or spans[i - 1].end < span.start)
  }
}

spec fn are_in_text_order(pieces: [Piece]) -> Bool {
  every i, piece in pieces {
    has_text_unless_separator(piece) and (i == 0 or pieces[i - 1].text.end <= piece.text.start)
  }
}

pub spec fn has_text_unless_separator(piece: Piece) -> Bool {
  if piece.kind == :separator {
    piece.text.start == piece.text.end
  } else {
    piece.text.start < piece.text.end
  }
}

// The piece's part of the query is an allowed way, of the piece's kind, to type its part of the
// text.
pub spec fn types_its_text(lattice: Lattice, query: [Character], piece: Piece) -> Bool {
  opaque
  any step: Step {
    is_step(lattice, query, step) and piece_of(step, lattice.characters, query) == piece
  }
}

// No letter or digit of the text lies between one piece and the next.
pub spec fn skip_no_letter(pieces: [Piece], text: [Character]) -> Bool {
  every i in 1..pieces.size {
    has_no_letter(text, pieces[i - 1].text.end, pieces[i].text.start)
  }
}

spec fn has_no_letter(text: [Character], start: Int, end: Int) -> Bool {
  every character in text {
    not (start < character.end <= end and character.role == :letter)
  }
}

pub spec fn pieces_of(steps: [Step], text: [Character], query: [Character]) -> [Piece] {
  last = steps.last() else return []
  earlier = pieces_of(steps[..steps.size - 1], text, query)
  if piece_of(last, text, query) is some(piece) { earlier + [piece] } else { earlier }
}

spec fn piece_of(step: Step, text: [Character], query: [Character]) -> Piece? {
  Piece {
    kind: try step.kind,
    query: try bytes_of(query, step.start.symbol, step.end.symbol),
    text: try bytes_of(text, step.start.character, step.end.character),
  }
}

// The bytes of the characters `start..end`. This shares no code with `span_of`, which it checks.
spec fn bytes_of(characters: [Character], start: Size, end: Size) -> Span? {
  if start > end or end > characters.size { return none }
  Span { start: characters.get(start - 1)?.end else 0, end: characters.get(end - 1)?.end else 0 }
}

pub proof fn pieces_are_true(lattice: Lattice, query: [Character], start: Int, route: [Step]) {
  require is_route(lattice, query, start, route) and are_in_order(lattice.characters)
  require every step in route {
    step.kind is none or step.end.character <= lattice.characters.size
  }

  spec text = lattice.characters
  spec pieces = pieces_of(route, text, query)
  claim every piece in pieces {
    types_its_text(lattice, query, piece) and has_text_unless_separator(piece)
  }

  claim skip_no_letter(pieces, text)
  claim if every piece in pieces { piece.kind == :separator } {
    every symbol in query.first_items(route.last()?.end.symbol else 0) { symbol.role == :separator }
  }

  claim if pieces.last() is some(piece) {
    route.last() is some(step)
      and bytes_of(text, 0, step.end.character) is some(done)
      and has_no_letter(text, piece.text.end, done.end)
  }

  if route.size > 0 {
    pieces_are_true(lattice, query, start, route[..route.size - 1])
  }
}
