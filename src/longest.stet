// The longest-phrase rule, which settles matches that overlap.

// A place where a phrase occurs. `start` and `end` are byte offsets in the slip, and `phrase` is an
// index in the phrase list. `length` counts the phrase's own characters, so extra spaces in the
// slip don't make it longer.
pub data Match { start: Size, end: Size, phrase: Size, length: Size } where start < end

spec fn overlap(a: Match, b: Match) -> Bool { a.start < b.end and b.start < a.end }

// The longer phrase wins, and of two that are as long, the earlier.
spec fn prevails(winner: Match, loser: Match) -> Bool {
  winner.length > loser.length or (winner.length == loser.length and winner.start <= loser.start)
}

spec fn is_settled(found: Match, standing: [Match]) -> Bool {
  standing.has(found) or any kept in standing { overlap(kept, found) and prevails(kept, found) }
}

// Returns the matches that stand, in the order of the slip, which is `slip_size` bytes long.
pub fn settle(matches: [Match], slip_size: Size) -> List<Match> {
  require every found in matches { found.end <= slip_size }

  // Nothing is made up.
  claim every kept in result { matches.has(kept) }

  // No part of the slip is read as two phrases.
  claim every i in 0..result.size {
    every j in 0..i { result[j].end <= result[i].start }
  }

  // A match is only dropped for one that stands, overlaps it and prevails over it.
  claim every found in matches { is_settled(found, result) }

  ranked = matches.sorted_by(found => (-found.length, found.start))
  var standing = List<Match>(), is_taken = List.filled(slip_size, false)
  for rank, found in ranked {
    invariant every at in 0..slip_size {
      is_taken[at] == any kept in standing { kept.start <= at < kept.end }
    }

    invariant every i in 0..standing.size {
      every j in 0..i { not overlap(standing[j], standing[i]) }
    }

    invariant every earlier in ranked[..rank] { is_settled(earlier, standing) }

    prove every kept in standing { prevails(kept, found) }

    // If two matches overlap, they share the byte where the later one starts.
    prove every kept in standing {
      if overlap(kept, found) { is_taken[max(kept.start, found.start)] }
    }

    if try_to_take(edit is_taken, found) { standing.push(found) }
  }

  standing.sort_by(kept => kept.start)
  standing
}

// Marks the match's bytes as taken, unless one of them already is.
fn try_to_take(edit is_taken: List<Bool>, found: Match) -> Bool {
  require found.end <= is_taken.size
  claim is_taken.size == old is_taken.size
  claim result == every at in found.start..found.end { not (old is_taken)[at] }
  claim every at in 0..is_taken.size {
    is_taken[at] == ((old is_taken)[at] or (result and found.start <= at < found.end))
  }

  for at in found.start..found.end {
    if is_taken[at] { return false }
  }

  for at in found.start..found.end { is_taken[at] = true }
  true
}
