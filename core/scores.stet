// What makes one match better than another.
import ./steps { Step }

// The fields are compared in this order, and each only breaks the ties of those above it.
pub data Score {
  // The symbols of the query that aren't in a shortened reading. More is better. This is a count
  // and not a fraction, so that a full reading beats its initials even when those happen to spell
  // out something else in the same text.
  complete: Int,
  // The sum of 100 minus the commonness of each reading that was used. Less is better.
  rarity: Int,
  // The characters of the text that weren't matched. Fewer is better.
  unmatched: Int,
  // The characters of the text that come before the match. Fewer is better.
  leading: Int,
}

// Returns true if this score is strictly better than the other.
pub fn Score.beats(self, other: Score) -> Bool {
  if @complete != other.complete { return @complete > other.complete }
  if @rarity != other.rarity { return @rarity < other.rarity }
  if @unmatched != other.unmatched { return @unmatched < other.unmatched }
  @leading < other.leading
}

// Returns the score of a match that has taken no step yet.
pub fn initial(text_size: Size, start: Size) -> Score {
  Score { complete: 0, rarity: 0, unmatched: text_size, leading: start }
}

// A step adds the same amounts to any score. The search relies on that when it keeps only the best
// way to reach each position.
pub fn after(score: Score, step: Step) -> Score {
  kind = step.kind else return score
  typed = step.end.symbol - step.start.symbol
  Score {
    complete: score.complete + if kind == :shortened { 0 } else { typed },
    rarity: score.rarity + step.rarity,
    unmatched: score.unmatched - (step.end.character - step.start.character),
    leading: score.leading,
  }
}
