// What makes one match better than another.
import ./steps { Step }

// The fields are compared in this order, and each only breaks the ties of those above it.
pub data Score {
  // The symbols of the query that aren't in a shortened reading. More is better. This is a count
  // and not a fraction, so that a full reading beats its initials even when those happen to spell
  // out something else in the same text.
  complete: Int,
  // The sum of 100 minus the commonness of each reading that was used. Less is better.
  rarity: Int,
  // The characters of the text that weren't matched. Fewer is better.
  unmatched: Int,
  // The characters of the text that come before the match. Fewer is better.
  leading: Int,
}

// Returns true if this score is strictly better than the other.
pub fn Score.beats(self, other: Score) -> Bool {
  claim result == exact(self).is_above(exact(other))

  if @complete != other.complete { return @complete > other.complete }
  if @rarity != other.rarity { return @rarity < other.rarity }
  if @unmatched != other.unmatched { return @unmatched < other.unmatched }
  @leading < other.leading
}

// Returns the score of a match that has taken no step yet.
pub fn initial(text_size: Size, start: Size) -> Score {
  Score { complete: 0, rarity: 0, unmatched: text_size, leading: start }
}

// A step adds the same amounts to any score. The search relies on that when it keeps only the best
// way to reach each position.
pub fn after(score: Score, step: Step) -> Score {
  kind = step.kind else return score
  typed = step.end.symbol - step.start.symbol
  Score {
    complete: score.complete + if kind == :shortened { 0 } else { typed },
    rarity: score.rarity + step.rarity,
    unmatched: score.unmatched - (step.end.character - step.start.character),
    leading: score.leading,
  }
}

// A score for claims, whose numbers have no limit.
pub spec data Total { complete: Int, rarity: Int, unmatched: Int, leading: Int }

pub spec fn exact(score: Score) -> Total {
  Total {
    complete: score.complete,
    rarity: score.rarity,
    unmatched: score.unmatched,
    leading: score.leading,
  }
}

pub spec fn Total.is_above(self, other: Total) -> Bool {
  (-@complete, @rarity, @unmatched, @leading)
    < (-other.complete, other.rarity, other.unmatched, other.leading)
}

pub spec fn Total.plus(self, step: Step) -> Total {
  if step.kind is none { return self }
  Total {
    complete: @complete
      + if step.kind == :shortened { 0 } else { step.end.symbol - step.start.symbol },
    rarity: @rarity + step.rarity,
    unmatched: @unmatched + step.start.character - step.end.character,
    leading: @leading,
  }
}

pub spec fn total_of(text_size: Int, start: Int, steps: [Step]) -> Total {
  last = steps.last()
    else return Total { complete: 0, rarity: 0, unmatched: text_size, leading: start }

  total_of(text_size, start, steps[..steps.size - 1]).plus(last)
}
