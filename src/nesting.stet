// Chooses a largest set of pairs that nest without crossing.
import ./strand { Pair, Strand }

part proofs/nesting

pub data Split {
  nested: List<Pair>,       // Outer pairs come before inner ones.
  interlocked: List<Pair>,  // These are in the order in which they open.
}

spec fn encloses(outer: Pair, inner: Pair) -> Bool {
  outer.left < inner.left and inner.right < outer.right
}

// Of any two pairs, one comes before the other or encloses it. So none is listed twice.
pub spec fn nests(pairs: [Pair]) -> Bool {
  every i, a in pairs {
    every j, b in pairs {
      i == j or a.right < b.left or b.right < a.left or encloses(a, b) or encloses(b, a)
    }
  }
}

// The rival has a pair that `chosen` lacks, and has given up none of those that open before it.
pub spec fn opens_earlier(rival: [Pair], chosen: [Pair]) -> Bool {
  any extra in rival {
    not chosen.has(extra) and every pair in chosen { pair.left >= extra.left or rival.has(pair) }
  }
}

pub fn split(strand: Strand) -> Split {
  // Each of the strand's pairs is in just one of the lists, and they have no other pairs.
  claim every pair: Pair {
    strand.has(pair) == (result.nested.has(pair) or result.interlocked.has(pair))
  }

  claim every pair in result.interlocked { not result.nested.has(pair) }

  // The nested pairs don't cross, and no larger set of the strand's pairs nests.
  claim nests(result.nested)
  claim every rival: [Pair] {
    if nests(rival) and (every pair in rival { strand.has(pair) }) {
      rival.size <= result.nested.size
    }
  }

  // Where several sets are as large, the pairs that open first are kept.
  claim every rival: [Pair] {
    if nests(rival)
        and (every pair in rival { strand.has(pair) })
        and rival.size == result.nested.size {
      not opens_earlier(rival, result.nested)
    }
  }

  nested = largest_nested(strand)
  proof none_beats_most(strand)
  proof none_opens_earlier(strand, nested)

  chosen = Set.of(nested)
  Split { nested, interlocked: strand.pairs().filter(pair => not chosen.has(pair)) }
}

// Takes time in proportion to the pairs' total span, and memory in proportion to the strand.
fn largest_nested(strand: Strand) -> List<Pair> {
  claim every pair in result { strand.has(pair) }
  claim nests(result)
  claim result.size == most(strand, 0, strand.size())
  claim every pair: Pair {
    if prefers(strand, 0, strand.size(), pair) { result.has(pair) }
  }

  inside = count_inside_pairs(strand)
  var nested = outermost(strand, inside, 0, strand.size()), opened = 0
  while opened < nested.size {
    invariant every pair in nested { strand.has(pair) }
    invariant nests(nested)

    // A pair that encloses nothing yet can be filled without crossing any other.
    invariant every i in opened..nested.size {
      every b in nested { not encloses(nested[i], b) }
    }

    invariant opened + worth(strand, nested[opened..]) == most(strand, 0, strand.size())
    invariant every wanted: Pair {
      if prefers(strand, 0, strand.size(), wanted) {
        any i in 0..nested.size {
          nested[i] == wanted
            or (i >= opened and prefers(strand, nested[i].left + 1, nested[i].right, wanted))
        }
      }
    }

    pair = nested[opened]
    inner = outermost(strand, inside, pair.left + 1, pair.right)
    nested.append(inner)
    opened += 1
  }

  nested
}

// For each position that opens a pair, returns the most pairs that can nest inside that pair.
fn count_inside_pairs(strand: Strand) -> List<Int> {
  claim is_counted_from(strand, result, 0)

  var inside = List.filled(strand.size(), 0)
  for left in reverse 0..strand.size() {
    // A pair can only enclose pairs that open after it, and those are already counted.
    invariant is_counted_from(strand, inside, left)

    if strand.partners[left] is some(right) and left < right {
      inside[left] = count_suffixes(strand, inside, left + 1, right)[0]
    }
  }

  inside
}

// Item i of the result is the most pairs that can nest in `from + i..to`.
fn count_suffixes(strand: Strand, inside: [Int], from: Size, to: Size) -> List<Int> {
  proved require from <= to <= strand.size(), is_counted_from(strand, inside, from)
  claim result.size == to - from + 1
  claim every i, count in result { count == most(strand, from + i, to) }

  var counts = List.filled(to - from + 1, 0)
  for at in reverse from..to {
    var count = counts[at + 1 - from]
    if strand.partners[at] is some(right) and at < right < to {
      count = max(count, 1 + inside[at] + counts[right + 1 - from])
    }

    counts[at - from] = count
  }

  counts
}

// Returns the pairs that no other pair encloses, in a largest nested set within `from..to`.
fn outermost(strand: Strand, inside: [Int], from: Size, to: Size) -> List<Pair> {
  proved require from <= to <= strand.size(), is_counted_from(strand, inside, 0)
  claim every pair in result { strand.has(pair) and from <= pair.left and pair.right < to }
  claim is_side_by_side(result)
  claim worth(strand, result) == most(strand, from, to)
  claim every wanted: Pair {
    if prefers(strand, from, to, wanted) { leads_to(strand, result, wanted) }
  }

  counts = count_suffixes(strand, inside, from, to)
  var pairs = List<Pair>(), at = from
  while at < to {
    invariant every pair in pairs { strand.has(pair) and from <= pair.left and pair.right < at }
    invariant worth(strand, pairs) + most(strand, at, to) == most(strand, from, to)
    invariant every wanted: Pair {
      if prefers(strand, from, to, wanted) {
        leads_to(strand, pairs, wanted) or prefers(strand, at, to, wanted)
      }
    }

    if strand.partners[at] is some(right)
        and at < right < to
        and counts[at - from] == 1 + inside[at] + counts[right + 1 - from] {
      pairs.push(Pair { left: at, right })
      at = right + 1
    } else {
      at += 1
    }
  }

  pairs
}
