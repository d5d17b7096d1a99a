// Chooses a largest set of pairs that nest without crossing.
import ./strand { Pair, Strand }

// Each list is in the order in which its pairs open.
pub data Split { nested: List<Pair>, interlocked: List<Pair> }

// Where several sets are as large, this prefers the pairs that open first.
pub fn split(strand: Strand) -> Split {
  var is_nested = List.filled(strand.size(), false)
  for pair in largest_nested(strand) { is_nested[pair.left] = true }

  pairs = strand.pairs()
  Split {
    nested: pairs.filter(pair => is_nested[pair.left]),
    interlocked: pairs.filter(pair => not is_nested[pair.left]),
  }
}

// Takes time in proportion to the pairs' total span, and memory in proportion to the strand.
fn largest_nested(strand: Strand) -> List<Pair> {
  inside = count_inside_pairs(strand)
  var nested = outermost(strand, inside, 0, strand.size()), opened = 0
  while opened < nested.size {
    pair = nested[opened]
    nested.append(outermost(strand, inside, pair.left + 1, pair.right))
    opened += 1
  }

  nested
}

// For each position that opens a pair, returns the most pairs that can nest inside that pair.
fn count_inside_pairs(strand: Strand) -> List<Int> {
  var inside = List.filled(strand.size(), 0)
  for left in reverse 0..strand.size() {
    if strand.partners[left] is some(right) and left < right {
      inside[left] = count_suffixes(strand, inside, left + 1, right)[0]
    }
  }

  inside
}

// Item i of the result is the most pairs that can nest in `from + i..to`.
fn count_suffixes(strand: Strand, inside: [Int], from: Size, to: Size) -> List<Int> {
  var counts = List.filled(to - from + 1, 0)
  for at in reverse from..to {
    var most = counts[at + 1 - from]
    if strand.partners[at] is some(right) and at < right < to {
      most = max(most, 1 + inside[at] + counts[right + 1 - from])
    }

    counts[at - from] = most
  }

  counts
}

// Returns the pairs that no other pair encloses, in a largest nested set within `from..to`.
fn outermost(strand: Strand, inside: [Int], from: Size, to: Size) -> List<Pair> {
  counts = count_suffixes(strand, inside, from, to)
  var pairs = List<Pair>(), at = from
  while at < to {
    if strand.partners[at] is some(right)
        and at < right < to
        and counts[at - from] == 1 + inside[at] + counts[right + 1 - from] {
      pairs.push(Pair { left: at, right })
      at = right + 1
    } else {
      at += 1
    }
  }

  pairs
}
