// What makes one match better than another.
import ./characters { Character, without_separators }
import ./steps { Step }

// The fields are compared in this order, and each only breaks the ties of those above it.
pub data Score {
  // The letters and digits of the query that aren't in a shortened reading. More is better. This is
  // a count and not a fraction, so that a full reading beats its initials even when those happen to
  // spell out something else in the same text. Nothing else counts here, or initials could win by
  // being padded with spaces or punctuation.
  complete: Int,
  // The same for its punctuation, apart from separators, so that きー beats its initial too.
  marks: Int = 0,
  // The apostrophes and hyphens of the query that are part of a whole reading. More is better.
  joiners: Int = 0,
  // The sum of 100 minus the commonness of each reading that was used. Less is better.
  rarity: Int,
  // The characters of the text that weren't matched, including any that was typed as only some of
  // its letters, as Ⅷ is by "vii". Fewer is better.
  unmatched: Int,
  // The characters of the text that come before the match. Fewer is better.
  leading: Int,
}

// Returns true if this score is strictly better than the other.
pub fn Score.beats(self, other: Score) -> Bool {
  claim result == exact(self).is_above(exact(other))

  if @complete != other.complete { return @complete > other.complete }
  if @marks != other.marks { return @marks > other.marks }
  if @joiners != other.joiners { return @joiners > other.joiners }
  if @rarity != other.rarity { return @rarity < other.rarity }
  if @unmatched != other.unmatched { return @unmatched < other.unmatched }
  @leading < other.leading
}

// Returns the score of a match that has taken no step yet.
pub fn initial(text_size: Size, start: Size) -> Score {
  Score { complete: 0, marks: 0, joiners: 0, rarity: 0, unmatched: text_size, leading: start }
}

// A step never makes a worse score overtake a better one. The search relies on that when it keeps
// only the best way to reach each position.
pub fn after(take score: Score, query: [Character], step: Step) -> Score {
  claim exact(result) == exact(old score).plus(query, step)

  kind = step.kind else {
    // Punctuation that's passed over before anything has matched still comes before the match.
    if score.leading == step.start.character { score.leading += 1 }
    return score
  }

  if kind != :shortened {
    typed = query[step.start.symbol..step.end.symbol]
    score.complete += typed.count(symbol => symbol.role == :letter)
    score.marks += typed.count(symbol => symbol.role == :punctuation)
    if kind == :full {
      score.joiners += typed.count(symbol => symbol.role == :separator)
    }
  }

  score.rarity += step.rarity
  if not step.is_partial { score.unmatched -= step.end.character - step.start.character }
  score
}

// A score for claims, whose numbers have no limit.
pub spec data Total {
  complete: Int,
  marks: Int,
  joiners: Int,
  rarity: Int,
  unmatched: Int,
  leading: Int,
}

pub spec fn exact(score: Score) -> Total {
  Total {
    complete: score.complete,
    marks: score.marks,
    joiners: score.joiners,
    rarity: score.rarity,
    unmatched: score.unmatched,
    leading: score.leading,
  }
}

pub spec fn Total.is_above(self, other: Total) -> Bool {
  (-@complete, -@marks, -@joiners, @rarity, @unmatched, @leading)
    < (-other.complete, -other.marks, -other.joiners, other.rarity, other.unmatched, other.leading)
}

pub spec fn Total.plus(self, query: [Character], step: Step) -> Total {
  if step.kind is none {
    return if @leading == step.start.character {
      Total { ..self, leading: @leading + 1 }
    } else {
      self
    }
  }

  Total {
    complete: @complete + complete_in(query, step),
    marks: @marks + marks_in(query, step),
    joiners: @joiners + joiners_in(query, step),
    rarity: @rarity + step.rarity,
    unmatched: @unmatched
      - if step.is_partial { 0 } else { step.end.character - step.start.character },
    leading: @leading,
  }
}

pub spec fn total_of(text_size: Int, query: [Character], start: Int, steps: [Step]) -> Total {
  last = steps.last() else return starting_total(text_size, start)
  total_of(text_size, query, start, steps[..steps.size - 1]).plus(query, last)
}

pub spec fn starting_total(text_size: Int, start: Int) -> Total {
  Total { complete: 0, marks: 0, joiners: 0, rarity: 0, unmatched: text_size, leading: start }
}

pub spec fn letters_in(symbols: [Character]) -> Int {
  symbols.count(symbol => symbol.role == :letter)
}

pub spec fn punctuation_in(symbols: [Character]) -> Int {
  symbols.count(symbol => symbol.role == :punctuation)
}

pub proof fn separators_are_not_counted(symbols: [Character]) {
  claim letters_in(without_separators(symbols)) == letters_in(symbols)
  claim punctuation_in(without_separators(symbols)) == punctuation_in(symbols)
}

pub spec fn complete_in(query: [Character], step: Step) -> Int {
  opaque
  if step.kind == :shortened { 0 } else { letters_in(step.typed(query)) }
}

pub spec fn marks_in(query: [Character], step: Step) -> Int {
  opaque
  if step.kind == :shortened { 0 } else { punctuation_in(step.typed(query)) }
}

pub spec fn joiners_in(query: [Character], step: Step) -> Int {
  opaque
  if step.kind == :full { step.typed(query).count(symbol => symbol.role == :separator) } else { 0 }
}
