// Works out which words an edit kept.
//
// An ordinary diff may take "the but" to "but but" by removing the first word and adding a last,
// which would leave a pupil's cells on the wrong "but". This one counts that as one replacement.

// Each has an index into the old words. A word is added ahead of the one at its index.
pub type WordChange = replaced(Size, Text) | removed(Size) | added(Size, Text)

// Keeps as many words as it can, and then replaces as many as it can. The changes are in order.
pub fn changes(old_words: [Text], new_words: [Text]) -> List<WordChange> {
  scores = best_scores(old_words, new_words)
  var found = List<WordChange>(), from = 0, to = 0
  while from < old_words.size and to < new_words.size {
    best = scores[from][to]
    if best == with_pair(scores[from + 1][to + 1], old_words[from], new_words[to]) {
      if old_words[from] != new_words[to] { found.push(:replaced(from, new_words[to])) }
      from += 1
      to += 1
    } else if best == scores[from + 1][to] {
      found.push(:removed(from))
      from += 1
    } else {
      found.push(:added(from, new_words[to]))
      to += 1
    }
  }

  for index in from..old_words.size { found.push(:removed(index)) }
  for word in new_words[to..] { found.push(:added(from, word)) }
  found
}

data Score { kept: Int = 0, replaced: Int = 0 }

Score is Ordered

fn with_pair(score: Score, old_word: Str, new_word: Str) -> Score {
  if old_word == new_word { return Score { ..score, kept: score.kept + 1 } }
  Score { ..score, replaced: score.replaced + 1 }
}

// `result[from][to]` is the best score for turning `old_words[from..]` into `new_words[to..]`.
fn best_scores(old_words: [Text], new_words: [Text]) -> List<List<Score>> {
  var scores = List.filled(old_words.size + 1, List.filled(new_words.size + 1, Score {}))
  for from, old_word in reverse old_words {
    for to, new_word in reverse new_words {
      paired = with_pair(scores[from + 1][to + 1], old_word, new_word)
      scores[from][to] = max(paired, max(scores[from + 1][to], scores[from][to + 1]))
    }
  }

  scores
}
